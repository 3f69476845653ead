// The crew at work on a survey.
import test_tabs { BrowserTab, css }
import server/scenarios { becomes_true, wait }
import ../fieldwork
import ../forest {
  dead, enter_survey, new_forest, publish_rows, record, start_survey, surveyed_forest,
}
import ../main { play }
import ./screens { tab_in, table_rows }

with scenarios, test_tabs

fn measure(tab: BrowserTab, tag: Str, volume: Str) {
  tab.type(css("#quick-tag"), tag)
  tab.type("Volume (m³)", volume)
  tab.press_in("Volume (m³)", "enter")
}

test "the crew starts a first survey, and tags trees from the keyboard" {
  play(() => {
    site = new_forest()
    tab = site.crew.open_tab("/plots/{site.ridge}")
    tab.click("Start a survey")
    tab.click("Start")
    expect tab.is_visible("Survey of Mar 1, 2027")
    tab.type("Species of the new tree", "Ash")
    measure(tab, "10", "1.25")
    expect tab.is_focused(css("#quick-tag")) and tab.value("Volume (m³)") == ""
    measure(tab, "9", "2")
    expect table_rows(tab) == ["9|Ash|New|–|–|+2.000|2.000||", "10|Ash|New|–|–|+1.250|1.250||"]
  })
}

test "a volume that can't be right isn't saved" {
  play(() => {
    site = new_forest()
    tab = site.crew.open_tab("/surveys/{start_survey(site.crew, site.ridge, "2025-06-01")}")
    for volume in ["", "0", "-1", "2001", "1.2345", "big"] {
      measure(tab, "1", volume)
      expect tab.count(css(".field-error, .form-error")) == 1
      expect tab.is_visible("0 recorded · 0 missing · 0 shrinking")
    }
  })
}

test "a volume that a German browser makes ambiguous is refused, until it has a fourth decimal" {
  play(() => {
    site = new_forest()
    id = start_survey(site.crew, site.ridge, "2025-06-01")
    tab = tab_in("de", site.crew, "/surveys/{id}")
    for volume in ["4,255", "4.255"] {
      measure(tab, "1", volume)
      expect tab.count(css(".field-error")) == 1
      expect site.crew.send(Server.fieldwork.sheet(id)).lines.is_empty()
    }

    measure(tab, "1", "4,2550")
    measure(tab, "2", "4,25")
    expect site.crew.send(Server.fieldwork.sheet(id)).lines
        .map(line => line.reading?.volume() else 0)
      == [4.255, 4.25]
  })
}

test "tags are matched as they're typed, and a colleague's entries come in" {
  play(() => {
    site = surveyed_forest()
    id = start_survey(site.crew, site.ridge, "2025-06-01")
    tab = site.crew.open_tab("/")
    tab.click("Open the survey of Ridge")
    tab.type(css("#quick-tag"), "03")
    expect tab.is_visible("Tree 3 (Oak) had 2.000 m³ last time.")
    tab.type("Volume (m³)", "2.1")
    tab.click("Dead")
    expect tab.is_visible("A dead tree takes no volume. Clear it, or press Record.")
    tab.type("Volume (m³)", "")
    tab.click("Dead")
    tab.type(css("#quick-tag"), "4")
    tab.click("Harvested")
    measure(tab, "5", "17.1")
    expect tab.is_visible("Tree 5 (Oak) is recorded at 17.100 m³, down from 17.500. Check it.")

    record(site.chief, id, "1", :standing(4.5))
    expect becomes_true(15s, () => tab.is_visible("4 recorded · 2 missing · 1 shrinking"))
    expect tab.texts(css("tbody .dot, tbody .badge"))
      == ["Standing", "Missing", "Dead", "Harvested", "Shrinking", "Missing"]
    tab.type(css("#quick-tag"), "1")
    expect tab.is_disabled("Record") and tab.is_disabled("Dead")
  })
}

test "a tree is recorded, with no complaint, whatever the network does" {
  play(() => {
    site = surveyed_forest()
    tab = site.crew.open_tab("/surveys/{start_survey(site.crew, site.ridge, "2025-06-01")}")
    tab.set_network(each(:lost_request(1), :lost_reply(1), :repeat(5s)))
    measure(tab, "1", "4.5")
    wait(45s)
    expect tab.is_visible("1 recorded · 5 missing · 0 shrinking")
    expect tab.count(css(".form-error")) == 0 and tab.value(css("#quick-tag")) == ""
  })
}

test "an import matches tags, and records nothing if it contradicts an entry" {
  play(() => {
    site = surveyed_forest()
    id = start_survey(site.crew, site.ridge, "2025-06-01")
    record(site.crew, id, "2", :standing(3.2), corrected_to: 3)
    tab = site.crew.open_tab("/surveys/{id}")
    tab.click("Import")
    tab.type("Rows", "1,4.75\n2,3.3")
    tab.click("Record them")
    expect tab.has_text(css("dialog"), "Tree 2 already has a different entry.")
    expect table_rows(tab)[0] == "1|Oak|Missing|4.000|–|–|–||"

    tab.add_file("logger.csv", "text/csv", "1,4.75\n2,3.2\n3,dead\n11,0.125,Ash")
    tab.type(css("input[type=file]"), "logger.csv")
    expect tab.is_visible("3 matched · 1 new · 3 still missing")
    tab.click("Record them")
    expect table_rows(tab).filter(row => not row.contains("Missing")) == [
      "1|Oak|Standing|4.000|–|+0.750|4.750||",
      "2|Oak|Standing|1.000|+2.000|+0.200|3.200||",
      "3|Oak|Dead|2.000|–|−2.000|0.000||",
      "11|Ash|New|–|–|+0.125|0.125||",
    ]
  })
}

test "an import refuses diameters, and takes volumes with a heading or without" {
  play(() => {
    site = new_forest()
    id = start_survey(site.crew, site.ridge, "2025-06-01")
    untouched = site.crew.send(Server.fieldwork.sheet(id))
    refusal = "The second column has to be the volume, with a heading such as “Volume”."
    tab = site.crew.open_tab("/surveys/{id}")
    tab.click("Import")
    tab.type("Rows", "Tag,DBH,Species,Volume\n1,35,Oak,1.2")
    expect tab.texts(css("dialog p[role=status]")) == [refusal]
    tab.click("Record them")
    expect tab.has_text(css("dialog .form-error"), refusal)
    expect site.crew.send(Server.fieldwork.sheet(id)) == untouched

    tab.type("Rows", each("Tag,Net VOL (m³),Species\n1,1.2,Oak", "1,1.2,Oak"))
    tab.click("Record them")
    expect table_rows(tab) == ["1|Oak|New|–|–|+1.200|1.200||"]
  })
}

test "an import refuses other units, and a third column that isn't the species" {
  not_cubic_meters = "Volumes have to be in cubic meters, under a heading such as “Volume (m³)”."
  not_species = "The third column has to be the species, with a heading such as “Species”."
  not_volume = "The second column has to be the volume, with a heading such as “Volume”."
  files: List<(Str, Str)> = [
    ("Tag,Vol (ft³)\n1,1.2", not_cubic_meters),
    ("Tag,Vol (dm³)\n1,1.2", not_cubic_meters),
    ("Tag,Vol (m³/ha)\n1,1.2", not_cubic_meters),
    ("Tag,Volume 2020\n1,1.2", not_cubic_meters),
    ("Tag,Vol (ft³),Status\n1,1.2", not_cubic_meters),
    ("Tag,DBH,Status\n1,1.2", not_volume),
    ("Tag,Volume,Status\n1,1.2,Live", not_species),
  ]
  play(() => {
    site = surveyed_forest()
    id = start_survey(site.crew, site.ridge, "2025-06-01")
    untouched = site.crew.send(Server.fieldwork.sheet(id))
    tab = site.crew.open_tab("/surveys/{id}")
    tab.click("Import")
    for (rows, refusal) in files {
      tab.type("Rows", rows)
      expect tab.texts(css("dialog p[role=status]")) == [refusal]
      tab.click("Record them")
      expect tab.has_text(css("dialog .form-error"), refusal)
      expect site.crew.send(Server.fieldwork.sheet(id)) == untouched
    }

    expect tab.has_text(css("dialog hgroup"), "its volume in m³")
  })
}

test "a large plot's progress is drawn, and the missing trees that don't fit are counted" {
  play(() => {
    site = new_forest()
    publish_rows(site, 2020, List.filled_by(30, i => "{i},1").join("\n"))
    tab = site.crew.open_tab("/surveys/{enter_survey(site, 2025, [dead()])}")
    expect tab.count(css(".danger .tag")) == 24 and tab.is_visible("and 5 more")
    expect tab.attribute(css("progress"), "value") == "1"
    expect tab.attribute(css("progress"), "max") == "30"
  })
}
