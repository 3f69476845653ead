// Every screen writes its volumes with the marks of the browser's language.
import test_tabs { BrowserTab, css, open_blank_tab }
import server/scenarios { TestClient }
import ../fieldwork
import ../forest { new_forest, publish_survey, start_survey }
import ../main { play }
import ./report { table_rows }

with scenarios, test_tabs

fn tab_in(language: Str, person: TestClient, browser: Str) -> BrowserTab {
  person.open_tab("/", browser: browser).close()
  tab = open_blank_tab(browser)
  tab.set_language(language)
  tab
}

test "a German owner and crew see the statement's marks on other screens, but not in the download" {
  play(() => {
    site = new_forest()
    for (year, rows) in [(2010, "1,1200.040\n2,5.212"), (2015, "1,1200.140\n2,5.312")] {
      id = start_survey(site.crew, site.ridge, "{year}-06-01")
      site.crew.send(Server.fieldwork.record_many(id, rows))
      publish_survey(site.chief, id)
    }

    tab = tab_in("de", site.ann, "owner")
    tab.visit("/")
    expect tab.is_visible("1.205,5 m³")
    tab.click("Ridge")
    expect tab.texts(css(".stats dd")) == ["1.205,252 m³", "0,000 m³", "+0,200 m³", "1.205,452 m³"]
    tab.click("Survey of Jun 1, 2015")
    expect table_rows(tab)[1] == "2||Standing|5,212|–|+0,100|5,312|"
    tab.click("Download CSV")
    expect tab.downloads()[0].text().contains(",1200.140,")
    tab.click("Tree 2")
    expect tab.texts(css(".life strong")) == ["5,212 m³", "5,312 m³"]

    sheet = tab_in("de", site.crew, "crew")
    sheet.visit("/surveys/{start_survey(site.crew, site.ridge, "2020-06-01")}")
    sheet.type(css("#quick-tag"), "2")
    expect sheet.is_visible("Tree 2 had 5,312 m³ last time.")
  })
}
