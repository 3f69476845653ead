// An import loses nothing of a file without saying so.
import test_tabs { BrowserTab, css }
import server/scenarios
import ../../share/trees { Reading }
import ../fieldwork
import ../forest { forest_of, new_forest, standing, start_survey }
import ../main { play }
import ./screens { table_rows }

with scenarios, test_tabs

test "ditto marks are refused at the line of the first, and a quoted species is still read" {
  dittos = "Tag,Volume,Species\n1,2.1,Oak\n2,3.2,\"\n3,1.5,\"\n4,2.0,Ash"
  files: List<(Text, Int)> = [
    (dittos, 3),
    (dittos.replace(",", "\t"), 3),
    (dittos.replace(",", ";"), 3),
    ("1,2,Oak,\"\n2,3,Ash,x\n3,1,Ash,\"\n4,1,Ash", 1),
  ]
  play(() => {
    site = new_forest()
    id = start_survey(site.crew, site.ridge, "2025-06-01")
    untouched = site.crew.send(Server.fieldwork.sheet(id))
    tab = site.crew.open_tab("/surveys/{id}")
    tab.click("Import")
    for (rows, line) in files {
      refusal = "Line {line} can't be read. Check its quotation marks."
      tab.type("Rows", rows)
      expect tab.texts(css("dialog p[role=status]")) == [refusal]
      tab.click("Record them")
      expect tab.has_text(css("dialog .form-error"), refusal)
      expect site.crew.send(Server.fieldwork.sheet(id)) == untouched
    }

    tab.type("Rows", "1,2,\"Oak, red\"\n2,3,Ash")
    tab.click("Record them")
    expect table_rows(tab) == ["1|Oak, red|New|–|–|+2.000|2.000||", "2|Ash|New|–|–|+3.000|3.000||"]
  })
}

fn preview(tab: BrowserTab, rows: Str) -> Text {
  tab.type("Rows", "")
  tab.paste("Rows", rows)
  tab.texts(css("dialog p[role=status]")).join("|")
}

test "the preview names the columns that won't be imported, and the rest is still recorded" {
  play(() => {
    site = forest_of([[standing(6)]], from: 2020)
    id = start_survey(site.crew, site.ridge, "2025-06-01")
    tab = site.crew.open_tab("/surveys/{id}")
    tab.click("Import")
    counts = "1 matched · 0 new · 0 still missing"
    expect preview(tab, "Tag,Volume,Species,Note,Former tag\n501,6.2,Oak,,1") == counts
    expect preview(tab, "1,2,Oak,,forked top") == "{counts} Not imported: column 5"

    headings = "Tag,Volume,Species,Corrected previous volume (m³),Reason"
    expect preview(tab, "{headings}\n1,60,Oak,58,Slipped decimal")
      == "{counts} Not imported: Corrected previous volume (m³), Reason"
    tab.click("Record them")
    expect site.crew.send(Server.fieldwork.sheet(id)).lines.map(line => copy line.reading)
      == [Reading { finding: :standing(60), species: "Oak" }]
  })
}

// Each file has two trees, and two later columns that may have anything over them and in them.
test "whatever is in a later column, it's either read as a former tag or named in the preview" {
  set_time_limit(2m)
  headings: List<Str> = ["", " ", " Note", "Former tag"]
  fillings: List<(Str, Str)> = [("", " "), ("7", ""), ("", "8")]
  has_headings = each(true, false)
  play(() => {
    site = new_forest()
    tab = site.crew.open_tab("/surveys/{start_survey(site.crew, site.ridge, "2025-06-01")}")
    tab.click("Import")
    kinds = headings.size * fillings.size
    for choice in 0..kinds * kinds {
      var top = "Tag,Volume,Species", first = "1,2,Oak", second = "2,dead,"
      var dropped = List<Text>(), has_former_tags = false
      for i, kind in [choice % kinds, choice / kinds] {
        (heading, cells) = (headings[kind % headings.size], fillings[kind / headings.size])
        top.add(",{heading}")
        first.add(",{cells.0}")
        if not (i == 1 and cells.1.is_empty()) { second.add(",{cells.1}") }
        if has_headings and heading == "Former tag" and not has_former_tags {
          has_former_tags = true
        } else if not (cells.0.is_blank() and cells.1.is_blank()) {
          is_named = has_headings and not heading.is_blank()
          dropped.push(if is_named { heading.trim() } else { "column {i + 4}" })
        }
      }

      shown =
        preview(tab, if has_headings { "{top}\n{first}\n{second}" } else { "{first}\n{second}" })
      notice: Text = if dropped.is_empty() { "" } else { " Not imported: {dropped.join(", ")}" }
      expect shown.ends_with("0 still missing{notice}")
    }
  })
}
