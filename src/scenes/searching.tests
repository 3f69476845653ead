// Searching a survey's trees, on the sheet and in its report.
import test_tabs { BrowserTab, css }
import server/scenarios { wait }
import ../fieldwork
import ../forest { new_forest, publish_survey, start_survey }
import ../main { play }

with scenarios, test_tabs

// Imports two surveys, and opens the second's sheet or its report.
fn open_second(first_rows: Str, second_rows: Str, is_published: Bool) -> BrowserTab {
  site = new_forest()
  first = start_survey(site.crew, site.ridge, "2010-06-01")
  site.crew.send(Server.fieldwork.record_many(first, first_rows))
  publish_survey(site.chief, first)
  id = start_survey(site.crew, site.ridge, "2015-06-01")
  site.crew.send(Server.fieldwork.record_many(id, "Tag,Volume,Species,Former tag\n{second_rows}"))
  if not is_published { return site.crew.open_tab("/surveys/{id}") }
  publish_survey(site.chief, id)
  site.ann.open_tab("/plots/{site.ridge}/surveys/2")
}

fn found(tab: BrowserTab, search: Str) -> List<Text> {
  tab.type(css("input[type=search]"), search)
  wait(1s)
  tab.texts(css("tbody .tag"))
}

test "a tree is found by its tag or its former tag, with their leading zeros" {
  is_published = each(false, true)
  play(() => {
    tab = open_second("007,5,Oak\n017,3,Ash\nA-007,1,Yew", "7,6\n0501,4,,17\nA-007,2", is_published)
    expect found(tab, "007") == ["7", "A-007"]
    expect found(tab, "017") == ["501"] and found(tab, "0501") == ["501"]
    expect found(tab, "007 oak") == ["7"] and found(tab, "007 ash").is_empty()
    expect found(tab, "") == ["7", "501", "A-007"]
  })
}
