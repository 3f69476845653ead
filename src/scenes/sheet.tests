// The crew at work on a survey.
import test_tabs { BrowserTab, css }
import server/scenarios { becomes_true, wait }
import ../fieldwork
import ../forest {
  dead, enter_survey, new_forest, open_second_survey, publish_rows, record, start_survey,
  surveyed_forest,
}
import ../main { play }
import ./screens { tab_in, table_rows }

with scenarios, test_tabs

fn measure(tab: BrowserTab, tag: Str, volume: Str) {
  tab.type(css("#quick-tag"), tag)
  tab.type("Volume (m³)", volume)
  tab.press_in("Volume (m³)", "enter")
}

test "the crew starts a first survey, and tags trees from the keyboard" {
  play(() => {
    site = new_forest()
    tab = site.crew.open_tab("/plots/{site.ridge}")
    tab.click("Start a survey")
    tab.click("Start")
    expect tab.is_visible("Survey of Mar 1, 2027")
    tab.type("Species of the new tree", "Ash")
    measure(tab, "10", "1.25")
    expect tab.is_focused(css("#quick-tag")) and tab.value("Volume (m³)") == ""
    measure(tab, "9", "2")
    expect table_rows(tab) == ["9|Ash|New|–|–|+2.000|2.000||", "10|Ash|New|–|–|+1.250|1.250||"]
  })
}

test "a volume that can't be right isn't saved" {
  play(() => {
    site = new_forest()
    tab = site.crew.open_tab("/surveys/{start_survey(site.crew, site.ridge, "2025-06-01")}")
    for volume in ["", "0", "-1", "2001", "1.2345", "big"] {
      measure(tab, "1", volume)
      expect tab.count(css(".field-error, .form-error")) == 1
      expect tab.is_visible("0 recorded · 0 missing · 0 shrinking")
    }
  })
}

test "a volume that a German browser makes ambiguous is refused, until it has a fourth decimal" {
  play(() => {
    site = new_forest()
    id = start_survey(site.crew, site.ridge, "2025-06-01")
    tab = tab_in("de", site.crew, "/surveys/{id}")
    for volume in ["4,255", "4.255"] {
      measure(tab, "1", volume)
      expect tab.count(css(".field-error")) == 1
      expect site.crew.send(Server.fieldwork.sheet(id)).lines.is_empty()
    }

    measure(tab, "1", "4,2550")
    measure(tab, "2", "4,25")
    expect site.crew.send(Server.fieldwork.sheet(id)).lines
        .map(line => line.reading?.volume() else 0)
      == [4.255, 4.25]
  })
}

test "tags are matched as they're typed, and a colleague's entries come in" {
  play(() => {
    site = surveyed_forest()
    id = start_survey(site.crew, site.ridge, "2025-06-01")
    tab = site.crew.open_tab("/")
    tab.click("Open the survey of Ridge")
    tab.type(css("#quick-tag"), "03")
    expect tab.is_visible("Tree 3 (Oak) had 2.000 m³ last time.")
    tab.type("Volume (m³)", "2.1")
    tab.click("Dead")
    expect tab.is_visible("A dead tree takes no volume. Clear it, or press Record.")
    tab.type("Volume (m³)", "")
    tab.click("Dead")
    tab.type(css("#quick-tag"), "4")
    tab.click("Harvested")
    measure(tab, "5", "17.1")
    expect tab.is_visible("Tree 5 (Oak) is recorded at 17.100 m³, down from 17.500. Check it.")

    record(site.chief, id, "1", :standing(4.5))
    expect becomes_true(15s, () => tab.is_visible("4 recorded · 2 missing · 1 shrinking"))
    expect tab.texts(css("tbody .dot, tbody .badge"))
      == ["Standing", "Missing", "Dead", "Harvested", "Shrinking", "Missing"]
    tab.type(css("#quick-tag"), "1")
    expect tab.is_disabled("Record") and tab.is_disabled("Dead")
  })
}

test "a bad tag or a long species is refused, with the reason" {
  play(() => {
    site = new_forest()
    id = start_survey(site.crew, site.ridge, "2025-06-01")
    tab = site.crew.open_tab("/surveys/{id}")
    measure(tab, "1234567890123", "1")
    expect tab.is_visible("Enter a tag of up to 12 letters, digits and dashes.")
    tab.type("Species of the new tree", "x".repeat(61))
    measure(tab, "1", "1")
    expect tab.is_visible("Keep the species to 60 characters.")
    expect site.crew.send(Server.fieldwork.sheet(id)).lines.is_empty()

    tab.type("Species of the new tree", "x".repeat(60))
    measure(tab, "1", "1")
    expect table_rows(tab) == ["1|{"x".repeat(60)}|New|–|–|+1.000|1.000||"]
  })
}

test "the hint says what's known of a typed tag, and offers what can be done about it" {
  hints: List<(Str, List<Text>)> = [
    ("3", ["Tree 3 (Oak) is recorded as dead.", "Change its entry"]),
    ("4", ["Tree 4 (Oak) is recorded as harvested.", "Change its entry"]),
    ("10", ["Tree 10 (Oak) is recorded as struck off.", "Change its entry"]),
    (
      "99",
      ["No tree with that tag was standing last time.", "Was it overlooked?", "Was it retagged?"],
    ),
  ]
  play(() => {
    site = surveyed_forest()
    tab = site.crew.open_tab("/surveys/{open_second_survey(site)}")
    for (tag, hint) in hints {
      tab.type(css("#quick-tag"), tag)
      expect tab.texts(css(".hint span, .hint button")) == hint
    }

    tab.type(css("#quick-tag"), "a b")
    expect tab.texts(css(".hint")) == ["Type a tag and its volume, and press Enter."]
  })
}

test "a hint's link opens the tree's entry without what was typed, and clears the form" {
  links: List<(Str, Str)> = [
    ("1", "Was that a mistake?"),
    ("99", "Was it overlooked?"),
    ("99", "Was it retagged?"),
  ]
  play(() => {
    site = surveyed_forest()
    tab = site.crew.open_tab("/surveys/{start_survey(site.crew, site.ridge, "2025-06-01")}")
    for (tag, link) in links {
      tab.type(css("#quick-tag"), tag)
      tab.type("Volume (m³)", "7")
      tab.click(link)
      expect tab.texts(css("dialog h2")) == ["Tree {tag}"]
      expect tab.is_visible("The previous survey reported 4.000 m³.") == (tag == "1")
      expect tab.value("Volume now (m³)") == ""
      tab.click("Cancel")
      expect tab.value(css("#quick-tag")) == "" and tab.value("Volume (m³)") == ""
    }

    measure(tab, "1", "4.5")
    tab.type(css("#quick-tag"), "1")
    tab.click("Change its entry")
    expect tab.value("Volume now (m³)") == "4.500"
  })
}

test "a tree is recorded, with no complaint, whatever the network does" {
  play(() => {
    site = surveyed_forest()
    tab = site.crew.open_tab("/surveys/{start_survey(site.crew, site.ridge, "2025-06-01")}")
    tab.set_network(each(:lost_request(1), :lost_reply(1), :repeat(5s)))
    measure(tab, "1", "4.5")
    wait(45s)
    expect tab.is_visible("1 recorded · 5 missing · 0 shrinking")
    expect tab.count(css(".form-error")) == 0 and tab.value(css("#quick-tag")) == ""
  })
}

test "a large plot's progress is drawn, and the missing trees that don't fit are counted" {
  play(() => {
    site = new_forest()
    publish_rows(site, 2020, List.filled_by(30, i => "{i},1").join("\n"))
    tab = site.crew.open_tab("/surveys/{enter_survey(site, 2025, [dead()])}")
    expect tab.count(css(".danger .tag")) == 24 and tab.is_visible("and 5 more")
    expect tab.attribute(css("progress"), "value") == "1"
    expect tab.attribute(css("progress"), "max") == "30"
  })
}
