// Importing a file, which loses nothing of it without saying so.
import test_tabs { BrowserTab, css }
import server/scenarios
import ../../share/trees { Reading }
import ../fieldwork
import ../forest {
  Forest, enter_survey, forest_of, import_survey, new_forest, publish_rows, publish_survey, record,
  standing, start_survey, surveyed_forest, two_trees,
}
import ../main { play }
import ./screens { table_rows }

with scenarios, test_tabs

// Opens the sheet of a survey, and its dialog for importing.
fn open_import(site: Forest, id: Str) -> BrowserTab {
  tab = site.crew.open_tab("/surveys/{id}")
  tab.click("Import")
  tab
}

fn preview(tab: BrowserTab, rows: Str) -> Text {
  tab.type("Rows", "")
  tab.paste("Rows", rows)
  tab.texts(css("dialog p[role=status]")).join("|")
}

// The preview and the server both give this reason, and nothing is recorded.
fn expect_refusal(site: Forest, id: Str, tab: BrowserTab, rows: Str, reason: Str) {
  untouched = site.crew.send(Server.fieldwork.sheet(id))
  tab.type("Rows", rows)
  expect tab.texts(css("dialog p[role=status]")) == [reason]
  tab.click("Record them")
  expect tab.has_text(css("dialog .form-error"), reason)
  expect site.crew.send(Server.fieldwork.sheet(id)) == untouched
}

test "an import matches tags, and records nothing if it contradicts an entry" {
  play(() => {
    site = surveyed_forest()
    id = start_survey(site.crew, site.ridge, "2025-06-01")
    record(site.crew, id, "2", :standing(3.2), corrected_to: 3)
    tab = open_import(site, id)
    tab.type("Rows", "1,4.75\n2,3.3")
    tab.click("Record them")
    expect tab.has_text(css("dialog"), "Tree 2 already has a different entry.")
    expect table_rows(tab)[0] == "1|Oak|Missing|4.000|–|–|–||"

    tab.add_file("logger.csv", "text/csv", "1,4.75\n2,3.2\n3,dead\n11,0.125,Ash")
    tab.type(css("input[type=file]"), "logger.csv")
    expect tab.is_visible("3 matched · 1 new · 3 still missing")
    tab.click("Record them")
    expect table_rows(tab).filter(row => not row.contains("Missing")) == [
      "1|Oak|Standing|4.000|–|+0.750|4.750||",
      "2|Oak|Standing|1.000|+2.000|+0.200|3.200||",
      "3|Oak|Dead|2.000|–|−2.000|0.000||",
      "11|Ash|New|–|–|+0.125|0.125||",
    ]
  })
}

test "an import's preview counts a retagged tree as matched" {
  play(() => {
    (site, id) = two_trees()
    tab = open_import(site, id)
    tab.type("Rows", "501,5.4,Oak,17")
    expect tab.is_visible("0 matched · 1 new · 2 still missing")
    for _ in 0..2 {
      tab.type("Rows", "Tag,Volume,Species,Notes,FORMER TAG\n501,5.4,,nail gone,17\n18,2.1,,,")
      expect tab.is_visible("2 matched · 0 new · 0 still missing")
      tab.click("Record them")
      expect tab.is_visible("2 recorded · 0 missing · 0 shrinking")
      tab.click("Import")
    }
  })
}

test "a blank species is the previous survey's, or for a retagged tree the last that it had" {
  play(() => {
    site = new_forest()
    publish_rows(site, 2010, "1,5,Oak\n2,3,Ash\n3,2,Yew\n4,1,Elm")
    cleared = [standing(5.5, species: ""), standing(3.5, tag: "2", species: "")]
    second = enter_survey(site, 2015, cleared)
    site.crew.send(Server.fieldwork.record_many(second, "3,2.5\n4,1.5"))
    publish_survey(site.chief, second)

    id = import_survey(site, 2020, "{forest.headings}\n1,6\n502,4,,2\n3,dead\n4,2,Wych elm")
    expect site.crew.send(Server.fieldwork.sheet(id)).lines.map(it => "{it.tag}:{it.species}")
      == ["1:", "502:Ash", "3:Yew", "4:Wych elm"]
  })
}

// ## Files that are refused

test "an import refuses diameters, and takes volumes with a heading or without" {
  play(() => {
    site = new_forest()
    id = start_survey(site.crew, site.ridge, "2025-06-01")
    refusal = "The second column has to be the volume, with a heading such as “Volume”."
    tab = open_import(site, id)
    expect_refusal(site, id, tab, "Tag,DBH,Species,Volume\n1,35,Oak,1.2", refusal)

    tab.type("Rows", each("Tag,Net VOL (m³),Species\n1,1.2,Oak", "1,1.2,Oak"))
    tab.click("Record them")
    expect table_rows(tab) == ["1|Oak|New|–|–|+1.200|1.200||"]
  })
}

test "an import refuses other units, and a third column that isn't the species" {
  not_cubic_meters = "Volumes have to be in cubic meters, under a heading such as “Volume (m³)”."
  not_species = "The third column has to be the species, with a heading such as “Species”."
  not_volume = "The second column has to be the volume, with a heading such as “Volume”."
  files: List<(Str, Str)> = [
    ("Tag,Vol (ft³)\n1,1.2", not_cubic_meters),
    ("Tag,Vol (dm³)\n1,1.2", not_cubic_meters),
    ("Tag,Vol (m³/ha)\n1,1.2", not_cubic_meters),
    ("Tag,Volume 2020\n1,1.2", not_cubic_meters),
    ("Tag,Vol (ft³),Status\n1,1.2", not_cubic_meters),
    ("Tag,DBH,Status\n1,1.2", not_volume),
    ("Tag,Volume,Status\n1,1.2,Live", not_species),
  ]
  play(() => {
    site = surveyed_forest()
    id = start_survey(site.crew, site.ridge, "2025-06-01")
    tab = open_import(site, id)
    for (rows, refusal) in files { expect_refusal(site, id, tab, rows, refusal) }
    expect tab.has_text(css("dialog hgroup"), "its volume in m³")
  })
}

test "ditto marks are refused at the line of the first, and a quoted species is still read" {
  dittos = "Tag,Volume,Species\n1,2.1,Oak\n2,3.2,\"\n3,1.5,\"\n4,2.0,Ash"
  files: List<(Text, Int)> = [
    (dittos, 3),
    (dittos.replace(",", "\t"), 3),
    (dittos.replace(",", ";"), 3),
    ("1,2,Oak,\"\n2,3,Ash,x\n3,1,Ash,\"\n4,1,Ash", 1),
  ]
  play(() => {
    site = new_forest()
    id = start_survey(site.crew, site.ridge, "2025-06-01")
    tab = open_import(site, id)
    for (rows, line) in files {
      expect_refusal(site, id, tab, rows, "Line {line} can't be read. Check its quotation marks.")
    }

    tab.type("Rows", "1,2,\"Oak, red\"\n2,3,Ash")
    tab.click("Record them")
    expect table_rows(tab) == ["1|Oak, red|New|–|–|+2.000|2.000||", "2|Ash|New|–|–|+3.000|3.000||"]
  })
}

// ## Columns that are left out

test "the preview names the columns that won't be imported, and the rest is still recorded" {
  play(() => {
    site = forest_of([[standing(6)]], from: 2020)
    id = start_survey(site.crew, site.ridge, "2025-06-01")
    tab = open_import(site, id)
    counts = "1 matched · 0 new · 0 still missing"
    expect preview(tab, "Tag,Volume,Species,Note,Former tag\n501,6.2,Oak,,1") == counts
    expect preview(tab, "1,2,Oak,,forked top") == "{counts} Not imported: column 5"

    top = "Tag,Volume,Species,Corrected previous volume (m³),Reason"
    expect preview(tab, "{top}\n1,60,Oak,58,Slipped decimal")
      == "{counts} Not imported: Corrected previous volume (m³), Reason"
    tab.click("Record them")
    expect site.crew.send(Server.fieldwork.sheet(id)).lines.map(line => copy line.reading)
      == [Reading { finding: :standing(60), species: "Oak" }]
  })
}

test "one file can have padded tags, a retagging, short rows and columns that are left out" {
  rows = """
    Tag,Volume,Species,Height,Former tag,,Reason
    007,1200.14,,20
    0501,5.312,,,017,x,slip
    A-007,dead
    70,2.9
    """
  play(() => {
    site = new_forest()
    publish_rows(site, 2010, "007,1200.04,Oak\n017,5.212,Ash\nA-007,1,Yew\n70,3,Elm")
    tab = open_import(site, start_survey(site.crew, site.ridge, "2015-06-01"))
    expect preview(tab, rows)
      == "4 matched · 0 new · 0 still missing Not imported: Height, column 6, Reason"
    tab.click("Record them")
    expect table_rows(tab) == [
      "7|Oak|Standing|1,200.040|–|+0.100|1,200.140||",
      "70|Elm|Shrinking|3.000|–|−0.100|2.900||",
      "501 formerly 17|Ash|Standing|5.212|–|+0.100|5.312||",
      "A-007|Yew|Dead|1.000|–|−1.000|0.000||",
    ]
  })
}

// Each file has two trees, and two later columns that may have anything over them and in them.
test "whatever is in a later column, it's either read as a former tag or named in the preview" {
  set_time_limit(2m)
  headings: List<Str> = ["", " ", " Note", "Former tag"]
  fillings: List<(Str, Str)> = [("", " "), ("7", ""), ("", "8")]
  has_headings = each(true, false)
  play(() => {
    site = new_forest()
    tab = open_import(site, start_survey(site.crew, site.ridge, "2025-06-01"))
    kinds = headings.size * fillings.size
    for choice in 0..kinds * kinds {
      var top = "Tag,Volume,Species", first = "1,2,Oak", second = "2,dead,"
      var dropped = List<Text>(), has_former_tags = false
      for i, kind in [choice % kinds, choice / kinds] {
        (heading, cells) = (headings[kind % headings.size], fillings[kind / headings.size])
        top.add(",{heading}")
        first.add(",{cells.0}")
        if not (i == 1 and cells.1.is_empty()) { second.add(",{cells.1}") }
        if has_headings and heading == "Former tag" and not has_former_tags {
          has_former_tags = true
        } else if not (cells.0.is_blank() and cells.1.is_blank()) {
          is_named = has_headings and not heading.is_blank()
          dropped.push(if is_named { heading.trim() } else { "column {i + 4}" })
        }
      }

      shown =
        preview(tab, if has_headings { "{top}\n{first}\n{second}" } else { "{first}\n{second}" })
      notice: Text = if dropped.is_empty() { "" } else { " Not imported: {dropped.join(", ")}" }
      expect shown.ends_with("0 still missing{notice}")
    }
  })
}
