// Correcting the previous survey, and changing an entry.
import test_tabs { css }
import server/scenarios { becomes_true, wait }
import ../../share/trees
import ../fieldwork
import ../forest { open_second_survey, publish_survey, record, start_survey, surveyed_forest }
import ../main { play }
import ./screens { table_rows }

with scenarios, test_tabs

test "a shrinking tree turns out to be a mistake, which doesn't count as growth" {
  play(() => {
    site = surveyed_forest()
    id = start_survey(site.crew, site.ridge, "2025-06-01")
    record(site.crew, id, "5", :standing(1.9))
    tab = site.crew.open_tab("/surveys/{id}")
    expect tab.texts(css(".danger .tag")) == ["1", "2", "3", "4", "10"]
    expect tab.texts(css(".warning .tag")) == ["5"]

    tab.click("Check tree 5")
    expect tab.texts(css(".causes .dot")) == ["Growth −15.600"]
    tab.click("The previous volume was a mistake")
    tab.type("What it really had then (m³)", "1.75")
    tab.type("What went wrong?", " ")
    tab.click("Save")
    expect tab.is_visible("Say why, in up to 300 characters.")
    tab.type("What went wrong?", "A slipped decimal point")
    expect tab.texts(css(".causes .dot")) == ["Corrections −15.750", "Growth +0.150"]
    tab.click("Save")
    expect table_rows(tab)[4] == "5|Oak|Standing|17.500|−15.750|+0.150|1.900||"
    expect tab.count(css(".warning .tag")) == 0

    tab.click("Edit tree 5")
    tab.click("Clear entry")
    expect table_rows(tab)[4] == "5|Oak|Missing|17.500|–|–|–||"
  })
}

test "one tree is struck off, and another that was overlooked is added" {
  play(() => {
    site = surveyed_forest()
    tab = site.crew.open_tab("/surveys/{start_survey(site.crew, site.ridge, "2025-06-01")}")
    tab.click("Check tree 1")
    tab.click("The previous volume was a mistake")
    tab.type("What did you find?", "struck_off")
    tab.type("Why shouldn't it count?", "Outside the plot")
    tab.click("Save")
    expect table_rows(tab)[0] == "1|Oak|Struck off|4.000|−4.000|–|0.000||"

    tab.type(css("#quick-tag"), "77")
    tab.click("Was it overlooked?")
    tab.type("Volume now (m³)", "6.5")
    tab.type("What it really had then (m³)", "6")
    tab.type("What went wrong?", "Hidden in the gully")
    tab.click("Save")
    expect table_rows(tab)[6] == "77||Overlooked|–|+6.000|+0.500|6.500||"
  })
}

test "a tree that the crew says was overlooked isn't saved as a new one" {
  play(() => {
    site = surveyed_forest()
    id = start_survey(site.crew, site.ridge, "2025-06-01")
    tab = site.crew.open_tab("/surveys/{id}")
    tab.type(css("#quick-tag"), "77")
    tab.click("Was it overlooked?")
    tab.type("Volume now (m³)", "6.5")
    tab.click("Save")
    expect site.crew.send(Server.fieldwork.sheet(id)).bridge.changes.new_trees == 0
    expect tab.is_focused("What it really had then (m³)")

    // They can still change their mind.
    tab.click("The previous survey should have counted it")
    tab.click("Save")
    expect table_rows(tab)[6] == "77||New|–|–|+6.500|6.500||"
    tab.click("Edit tree 77")
    expect not tab.is_checked("The previous survey should have counted it")
  })
}

test "whatever its past and its fate, a tree that's entered as overlooked is a correction" {
  (fate, change) =
    each(("standing", "Growth +0.500"), ("dead", "Death −6.000"), ("harvested", "Harvest −6.000"))
  play(() => {
    site = surveyed_forest()
    publish_survey(site.chief, open_second_survey(site))
    id = start_survey(site.crew, site.ridge, "2026-06-01")
    tab = site.crew.open_tab("/surveys/{id}")
    for tag in ["77", "3", "4", "10"] {  // unused, dead, harvested and struck off
      tab.type(css("#quick-tag"), tag)
      tab.click("Was it overlooked?")
      expect tab.is_checked("The previous survey should have counted it")
      tab.type("What did you find?", fate)
      if fate == "standing" { tab.type("Volume now (m³)", "6.5") }
      tab.type("What it really had then (m³)", "6")
      tab.type("What went wrong?", "Hidden in the gully")
      expect tab.texts(css(".causes .dot")) == ["Corrections +6.000", change]
      tab.click("Save")
    }

    changes = site.crew.send(Server.fieldwork.sheet(id)).bridge.changes
    expect changes.corrections == 24 and changes.new_trees == 0
  })
}

test "an entry's fields refuse a bad tag or a long species in the same words as the sheet" {
  play(() => {
    site = surveyed_forest()
    tab = site.crew.open_tab("/surveys/{open_second_survey(site)}")
    tab.click("Edit tree 11")
    tab.type("Former tag", "1234567890123")
    tab.type("Its species", "x".repeat(61))
    tab.click("Save")
    expect tab.is_visible(trees.bad_tag) and tab.is_visible(trees.long_species)
  })
}

test "an entry doesn't replace a colleague's until its maker says so" {
  play(() => {
    site = surveyed_forest()
    id = start_survey(site.crew, site.ridge, "2025-06-01")
    tab = site.crew.open_tab("/surveys/{id}")
    tab.click("Edit tree 1")
    tab.type("Volume now (m³)", "4.2")
    record(site.chief, id, "1", :standing(4.9))
    wait(each(0s, 15s))
    tab.click("Save")
    expect becomes_true(15s, () => tab.is_visible("Keep mine"))
    expect site.chief.send(Server.fieldwork.sheet(id)).lines[0].reading?.volume() == 4.9
    tab.click("Keep mine")
    tab.click("Save")
    expect table_rows(tab)[0] == "1|Oak|Standing|4.000|–|+0.200|4.200||"
  })
}
