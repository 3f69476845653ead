// Every screen writes its volumes with the marks of the browser's language.
import test_tabs { BrowserTab, css }
import server/scenarios { wait }
import ../fieldwork
import ../forest {
  Forest, new_forest, open_second_survey, publish_rows, publish_survey, record, start_survey,
  surveyed_forest,
}
import ../main { play }
import ../plots { add_plot }
import ./screens { tab_in, table_rows }

with scenarios, test_tabs

test "a German owner and crew see the statement's marks on other screens, but not in the download" {
  play(() => {
    site = new_forest()
    publish_rows(site, 2010, "1,1200.040\n2,5.212")
    publish_rows(site, 2015, "1,1200.140\n2,5.312")
    tab = tab_in("de", site.ann, "/")
    expect tab.is_visible("1.205,5 m³")
    tab.click("Ridge")
    expect tab.texts(css(".stats dd")) == ["1.205,252 m³", "0,000 m³", "+0,200 m³", "1.205,452 m³"]
    tab.click("Survey of Jun 1, 2015")
    expect table_rows(tab)[1] == "2||Standing|5,212|–|+0,100|5,312|"
    tab.click("Download CSV")
    expect tab.downloads()[0].text().contains(",1200.140,")
    tab.click("Tree 2")
    expect tab.texts(css(".life strong")) == ["5,212 m³", "5,312 m³"]

    id = start_survey(site.crew, site.ridge, "2020-06-01")
    sheet = tab_in("de", site.crew, "/surveys/{id}", browser: "crew")
    sheet.type(css("#quick-tag"), "2")
    expect sheet.is_visible("Tree 2 had 5,312 m³ last time.")
  })
}

test "a plot is still found by its volume as it's shown" {
  play(() => {
    site = surveyed_forest()
    _ = add_plot(site.chief, "Vale", site.ann_id)
    tab = tab_in("de", site.chief, "/")
    tab.type(css("input[type=search]"), "30,000")
    wait(2s)
    expect tab.texts(css("tbody .row-link")) == ["Ridge"]
  })
}

// Swaps each point and comma that's between two digits. A date has none.
fn with_german_marks(english: Str) -> Text {
  var bytes = Text(english).into_bytes()
  for i in 1..max(1, bytes.size - 1) {
    if not (bytes[i - 1].is_digit() and bytes[i + 1].is_digit()) { continue }
    if bytes[i] == '.' { bytes[i] = ',' } else if bytes[i] == ',' { bytes[i] = '.' }
  }

  bytes.utf8_lossy()
}

// All that each screen and dialog with a volume on it says.
fn tour(tab: BrowserTab, site: Forest, open_survey: Str) -> List<Text> {
  var seen = List<Text>()
  plot = "/plots/{site.ridge}"
  for path in [
    "/",
    "/owners/{site.ann_id}",
    plot,
    "{plot}/surveys/1",
    "{plot}/surveys/2",
    "{plot}/trees/2",
    "/surveys/{open_survey}",
  ] {
    tab.visit(path)
    seen.extend(tab.texts(css("main")))
  }

  for tag in ["1", "5"] {  // growing and shrinking
    tab.type(css("#quick-tag"), tag)
    seen.extend(tab.texts(css(".hint")))
  }

  for button in ["Publish", "Edit tree 2"] {
    tab.click(button)
    seen.extend(tab.texts(css("dialog[open]")))
    tab.click("Cancel")
  }

  tab.click("What the owner will see")
  seen.extend(tab.texts(css("main")))
  seen
}

test "every screen says the same in German as in English, but for the marks in its volumes" {
  set_time_limit(2m)
  play(() => {
    site = surveyed_forest()
    second = open_second_survey(site)
    record(site.crew, second, "20", :standing(1_500.25))
    publish_survey(site.chief, second)
    id = start_survey(site.crew, site.ridge, "2026-06-01")
    record(site.crew, id, "2", :standing(1_003.4), corrected_to: 1_003.3)
    site.crew.send(Server.fieldwork.record_many(id, "1,5\n5,17\n11,dead\n12,2.5\n20,1501"))

    english = tour(tab_in("en-US", site.chief, "/", browser: "english"), site, id)
    german = tour(tab_in("de", site.chief, "/", browser: "german"), site, id)
    expect english.size == 12 and german.size == 12
    for i, screen in english {
      expect german[i] == with_german_marks(screen) and german[i] != screen
    }
  })
}
