// Searching a survey's trees, on the sheet and in its report.
import test_tabs { BrowserTab, css }
import server/scenarios { wait }
import ../../share/trees
import ../forest { Forest, headings, import_survey, new_forest, publish_rows, publish_survey }
import ../main { play }

with scenarios, test_tabs

// Opens the sheet of Ridge's second survey, or publishes that and opens its report.
fn sheet_or_report(site: Forest, id: Str, is_published: Bool) -> BrowserTab {
  if not is_published { return site.crew.open_tab("/surveys/{id}") }
  publish_survey(site.chief, id)
  site.ann.open_tab("/plots/{site.ridge}/surveys/2")
}

fn found(tab: BrowserTab, search: Str) -> List<Text> {
  tab.type(css("input[type=search]"), search)
  wait(1s)
  tab.texts(css("tbody .tag"))
}

test "a tree is found by its tag or its former tag, with their leading zeros" {
  is_published = each(false, true)
  play(() => {
    site = new_forest()
    publish_rows(site, 2010, "007,5,Oak\n017,3,Ash\nA-007,1,Yew")
    id = import_survey(site, 2015, "{headings}\n7,6\n0501,4,,17\nA-007,2")
    tab = sheet_or_report(site, id, is_published)
    expect found(tab, "007") == ["7", "A-007"]
    expect found(tab, "017") == ["501"] and found(tab, "0501") == ["501"]
    expect found(tab, "007 oak") == ["7"] and found(tab, "007 ash").is_empty()
    expect found(tab, "") == ["7", "501", "A-007"]
  })
}

test "however a tag is spelled, Search finds its tree, the rows that have that text, and no others" {
  set_time_limit(2m)

  // Each row's tag, former tag and species. Most are a part of another's, or of a padded one.
  rows: List<(Str, Str, Str)> = [
    ("0", "", "Ash"),
    ("7", "", "Ash"),
    ("17", "", "Clone 007"),
    ("70", "", "Ash"),
    ("107", "700", "Ash"),
    ("1007", "", "Ash"),
    ("A-07", "1", "Ash"),
  ]
  is_published = each(false, true)
  play(() => {
    first = rows.map(((tag, former, _)) => "{if former.is_empty() { tag } else { former }},1")
    second = rows.map(((tag, former, species)) => "{tag},2,{species},{former}")
    site = new_forest()
    publish_rows(site, 2010, first.join("\n"))
    id = import_survey(site, 2015, "{headings}\n{second.join("\n")}")
    tab = sheet_or_report(site, id, is_published)
    for bare in ["0", "1", "7", "17", "70", "107", "700", "1007", "a-07", "a-7"] {
      for typed in ["{bare}", "0{bare}", "00{bare}", bare.pad_start(12, '0')] {
        meant = Text(trees.read_tag(typed) else never)
        expected = rows.filter(((tag, former, species)) => {
          tag == meant
            or former == meant
            or "{tag} {former} {species}".contains(typed.upper_ascii())
        })

        expect found(tab, typed) == expected.map(row => Text(row.0))
      }
    }
  })
}

test "what Search finds can be sorted and paged, and Reset brings the rest back" {
  play(() => {
    rows = List.filled_by(30, i => "{i + 1},{40 - i}").join("\n")
    site = new_forest()
    for year in [2010, 2015] { publish_rows(site, year, rows) }
    tab = site.ann.open_tab("/plots/{site.ridge}/surveys/2")
    tab.click("Next page")
    expect tab.texts(css("tbody .tag")) == ["26", "27", "28", "29", "30"]
    expect found(tab, "0") == ["10", "20", "30"]
    tab.click("Now")
    expect tab.texts(css("tbody .tag")) == ["30", "20", "10"]
    expect found(tab, "03") == ["3"]
    tab.click("Reset")
    expect tab.count(css("tbody .tag")) == 25
  })
}
