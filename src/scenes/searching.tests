// Searching a survey's trees, on the sheet and in its report.
import test_tabs { BrowserTab, css }
import server/scenarios { wait }
import ../../share/trees
import ../fieldwork
import ../forest { new_forest, publish_survey, start_survey }
import ../main { play }

with scenarios, test_tabs

// Imports two surveys, and opens the second's sheet or its report.
fn open_second(first_rows: Str, second_rows: Str, is_published: Bool) -> BrowserTab {
  site = new_forest()
  first = start_survey(site.crew, site.ridge, "2010-06-01")
  site.crew.send(Server.fieldwork.record_many(first, first_rows))
  publish_survey(site.chief, first)
  id = start_survey(site.crew, site.ridge, "2015-06-01")
  site.crew.send(Server.fieldwork.record_many(id, "Tag,Volume,Species,Former tag\n{second_rows}"))
  if not is_published { return site.crew.open_tab("/surveys/{id}") }
  publish_survey(site.chief, id)
  site.ann.open_tab("/plots/{site.ridge}/surveys/2")
}

fn found(tab: BrowserTab, search: Str) -> List<Text> {
  tab.type(css("input[type=search]"), search)
  wait(1s)
  tab.texts(css("tbody .tag"))
}

test "a tree is found by its tag or its former tag, with their leading zeros" {
  is_published = each(false, true)
  play(() => {
    tab = open_second("007,5,Oak\n017,3,Ash\nA-007,1,Yew", "7,6\n0501,4,,17\nA-007,2", is_published)
    expect found(tab, "007") == ["7", "A-007"]
    expect found(tab, "017") == ["501"] and found(tab, "0501") == ["501"]
    expect found(tab, "007 oak") == ["7"] and found(tab, "007 ash").is_empty()
    expect found(tab, "") == ["7", "501", "A-007"]
  })
}

test "however a tag is spelled, Search finds its tree, the rows that have that text, and no others" {
  set_time_limit(2m)

  // Each row's tag, former tag and species. Most are a part of another's, or of a padded one.
  rows: List<(Str, Str, Str)> = [
    ("0", "", "Ash"),
    ("7", "", "Ash"),
    ("17", "", "Clone 007"),
    ("70", "", "Ash"),
    ("107", "700", "Ash"),
    ("1007", "", "Ash"),
    ("A-07", "1", "Ash"),
  ]
  is_published = each(false, true)
  play(() => {
    first = rows.map(((tag, former, _)) => "{if former.is_empty() { tag } else { former }},1")
    second = rows.map(((tag, former, species)) => "{tag},2,{species},{former}")
    tab = open_second(first.join("\n"), second.join("\n"), is_published)
    for bare in ["0", "1", "7", "17", "70", "107", "700", "1007", "a-07", "a-7"] {
      for typed in ["{bare}", "0{bare}", "00{bare}", bare.pad_start(12, '0')] {
        meant = Text(trees.read_tag(typed) else never)
        expected = rows.filter(((tag, former, species)) => {
          tag == meant
            or former == meant
            or "{tag} {former} {species}".contains(typed.upper_ascii())
        })

        expect found(tab, typed) == expected.map(row => Text(row.0))
      }
    }
  })
}

test "what Search finds can be sorted and paged, and Reset brings the rest back" {
  play(() => {
    rows = List.filled_by(30, i => "{i + 1},{40 - i}").join("\n")
    tab = open_second(rows, rows, is_published: true)
    tab.click("Next page")
    expect tab.texts(css("tbody .tag")) == ["26", "27", "28", "29", "30"]
    expect found(tab, "0") == ["10", "20", "30"]
    tab.click("Now")
    expect tab.texts(css("tbody .tag")) == ["30", "20", "10"]
    expect found(tab, "03") == ["3"]
    tab.click("Reset")
    expect tab.count(css("tbody .tag")) == 25
  })
}
