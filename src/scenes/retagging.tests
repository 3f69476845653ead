// A tree that has lost its tag, and is given another.
import csv
import test_tabs { css }
import server/scenarios { becomes_true, wait }
import ../forest { harvested, publish_entries, publish_survey, record, standing, two_trees }
import ../main { play }
import ./screens { table_rows }

with scenarios, test_tabs

test "the crew starts from the new tag, and picks its tree from the missing ones" {
  play(() => {
    (site, id) = two_trees()
    record(site.crew, id, "18", :standing(2.1))
    tab = site.crew.open_tab("/surveys/{id}")
    tab.type(css("#quick-tag"), "501")
    tab.click("Was it retagged?")
    tab.type("Volume now (m³)", "5.4")
    tab.type("Former tag", each("", " "))
    tab.click("Save")
    expect tab.is_focused("Former tag")  // It isn't saved as a new tree.

    tab.type("Former tag", "1")
    expect tab.texts(css("[role=option]")) == ["17 Oak 5.000 m³"]
    tab.click(css("[role=option]"))
    expect tab.is_visible("The previous survey reported 5.000 m³.")
    expect tab.texts(css(".causes .dot")) == ["Growth +0.400"]
    tab.click("Save")
    expect table_rows(tab)[1] == "501 formerly 17|Oak|Standing|5.000|–|+0.400|5.400||"

    tab.type(css("#quick-tag"), "17")
    expect tab.is_visible("Tree 17 has been retagged as 501.")
  })
}

test "the crew starts from the missing tree, whether or not its new tag has an entry" {
  play(() => {
    (site, id) = two_trees()
    record(site.crew, id, "502", :standing(2.1), species: "")
    tab = site.crew.open_tab("/surveys/{id}")
    tab.click("Check tree 17")
    tab.click("It has a new tag")
    tab.type("New tag", "0501")
    tab.click("Continue")
    expect tab.value("Former tag") == "17"
    tab.type("Volume now (m³)", "5.4")
    tab.click("Save")

    tab.click("Check tree 18")
    tab.click("It has a new tag")
    for (typed, why) in [
      ("18", "Tag 18 has been used before."),
      ("501", "Tree 17 has been retagged as 501."),
      ("5 02", "Enter a tag of up to 12 letters, digits and dashes."),
    ] {
      tab.type("New tag", typed)
      tab.click("Continue")
      expect tab.is_visible(why)
    }

    tab.type("New tag", "50")
    expect tab.texts(css("[role=option] .tag")) == ["502"]
    tab.click(css("[role=option]"))
    tab.click("Continue")
    tab.click("Save")
    expect table_rows(tab) == [
      "501 formerly 17|Oak|Standing|5.000|–|+0.400|5.400||",
      "502 formerly 18|Ash|Standing|2.000|–|+0.100|2.100||",
    ]
  })
}

test "a colleague whose sheet still shows the tree as missing can't retag it again" {
  play(() => {
    (site, id) = two_trees()
    tab = site.crew.open_tab("/surveys/{id}")
    tab.click("Check tree 17")
    tab.click("It has a new tag")
    tab.type("New tag", "502")
    tab.click("Continue")
    tab.type("Volume now (m³)", "5.5")
    record(site.chief, id, "501", :standing(5.4), formerly: "17")
    wait(each(0s, 15s))
    tab.click("Save")
    expect tab.has_text(css("dialog .form-error"), "Tree 17 has been retagged as 501.")
  })
}

test "a saved entry is given a former tag, loses it, and has it back with a correction" {
  play(() => {
    (site, id) = two_trees()
    record(site.crew, id, "18", :standing(2.1))
    record(site.crew, id, "501", :standing(4.8))
    tab = site.crew.open_tab("/surveys/{id}")
    expect tab.texts(css(".danger .tag")) == ["17"] and tab.is_disabled("Hand in")

    tab.click("Edit tree 501")
    for (typed, why) in [
      ("18", "Tree 18 already has an entry."),
      ("1234567890123", "Enter a tag of up to 12 letters, digits and dashes."),
    ] {
      tab.type("Former tag", typed)
      tab.click("Save")
      expect tab.is_visible(why)
    }

    tab.type("Former tag", " 017")
    tab.click("Save")
    expect table_rows(tab)[1] == "501 formerly 17|Oak|Shrinking|5.000|–|−0.200|4.800||"
    expect tab.is_visible("2 recorded · 0 missing · 1 shrinking")
    tab.click("What the owner will see")
    expect tab.texts(css(".amount"))
      == ["7.000", "0.000", "−0.100", "0.000", "0.000", "0.000", "6.900"]

    tab.click("Check tree 501")
    expect tab.value("Former tag") == "17"
    tab.type("Former tag", each("", " "))
    expect tab.texts(css(".causes .dot")) == ["New trees +4.800"]
    tab.click("Save")
    tab.click("Trees")
    expect tab.texts(css("tbody .dot, tbody .badge")) == ["Missing", "Standing", "New"]

    tab.click("Edit tree 501")
    tab.type("Former tag", "17")
    tab.click("The previous volume was a mistake")
    tab.type("What it really had then (m³)", "4.5")
    tab.type("What went wrong?", "Misread the tape")
    tab.click("Save")
    tab.click("What the owner will see")
    expect tab.texts(css(".amount"))
      == ["7.000", "−0.500", "+0.400", "0.000", "0.000", "0.000", "6.900"]
  })
}

test "a retagged tree has one row, which either tag finds, and is listed and downloaded" {
  play(() => {
    (site, id) = two_trees()
    record(site.crew, id, "18", :standing(2.1), species: "Ash")
    record(site.crew, id, "501", :standing(5.4), species: "", formerly: "017")
    (ash, oak) = (
      "18|Ash|Standing|2.000|–|+0.100|2.100|",
      "501 formerly 17|Oak|Standing|5.000|–|+0.400|5.400|",
    )
    listed: List<Text> = ["Tree 17 is now tree 501"]
    sheet = site.crew.open_tab("/surveys/{id}")
    expect table_rows(sheet) == ["{ash}|", "{oak}|"]
    expect sheet.is_visible("2 recorded · 0 missing · 0 shrinking")
    for tag in ["17", "501"] {
      sheet.type(css("input[type=search]"), tag)
      expect becomes_true(2s, () => table_rows(sheet) == ["{oak}|"])
    }

    sheet.click("What the owner will see")
    expect sheet.is_visible("Retagged trees") and sheet.texts(css(".retaggings li")) == listed

    publish_survey(site.chief, id)
    tab = site.ann.open_tab("/plots/{site.ridge}/surveys/2")
    expect tab.texts(css(".amount"))
      == ["7.000", "0.000", "+0.500", "0.000", "0.000", "0.000", "7.500"]
    expect tab.is_visible("Retagged trees") and tab.texts(css(".retaggings li")) == listed
    expect table_rows(tab) == [ash, oak]
    tab.type(css("input[type=search]"), "17")
    expect becomes_true(2s, () => table_rows(tab) == [oak])
    tab.click("Download CSV")
    expect csv.rows(tab.downloads()[0].text(), ',')
        .map(cells => "{cells[0]}:{cells[cells.size - 1]}")
      == ["Tag:Former tag", "18:", "501:17"]

    tab.visit("/plots/{site.ridge}/surveys/1")
    expect tab.texts(css("tbody td:first-child")) == ["17", "18"]
    expect not tab.is_visible("Retagged trees")
  })
}

test "a dead tree that comes back under a new tag is said to be brought back" {
  play(() => {
    (site, second) = two_trees()
    for tag in ["17", "18"] { record(site.crew, second, tag, :dead, species: "") }
    publish_survey(site.chief, second)
    back = standing(5.6, corrected_to: 5.3, tag: "501", species: "", formerly: "17")
    publish_entries(site, 2020, [back])
    tab = site.ann.open_tab("/plots/{site.ridge}/surveys/3")
    expect table_rows(tab) == ["501 formerly 17|Oak|Brought back|–|+5.300|+0.300|5.600|"]
    expect tab.texts(css(".corrections span"))
      == ["Tree 501 had been reported as dead, but had 5.300 m³"]
  })
}

test "a new tag is no part of a tree's history until it's published" {
  play(() => {
    (site, id) = two_trees()
    record(site.crew, id, "501", :standing(5.4), formerly: "17")
    tab = site.ann.open_tab("/plots/{site.ridge}/trees/17")
    expect tab.texts(css("h1, .life strong, .life small")) == ["Tree 17", "5.000 m³"]
    tab.visit("/plots/{site.ridge}/trees/501")
    expect tab.is_visible("No published survey of this plot has that tag.")
  })
}

test "any of a tree's tags opens its whole history, which says where each changed" {
  play(() => {
    (site, second) = two_trees()
    record(site.crew, second, "501", :standing(54), formerly: "17")
    record(site.crew, second, "18", :dead)
    publish_survey(site.chief, second)
    publish_entries(site, 2020, [
      standing(5.9, corrected_to: 5.4, tag: "902", formerly: "501"),
      standing(2.2, corrected_to: 2.1, tag: "903", formerly: "18"),
    ])
    publish_entries(site, 2025, [harvested(tag: "902"), harvested(tag: "903")])

    tab = site.ann.open_tab("/")
    for tag in ["17", "501", "0902"] {
      tab.visit("/plots/{site.ridge}/trees/{tag}")
      expect tab.texts(css("h1, .life strong, .life small")) == [
        "Tree 902",
        "5.000 m³",
        "Its tag changed from 17 to 501.",
        "54.000 m³",
        "Its tag changed from 501 to 902.",
        "Last time it was reported as 54.000 m³, but had 5.400: Misread the tape",
        "5.900 m³",
        "Harvested",
      ]
    }

    tab.visit("/plots/{site.ridge}/trees/18")
    expect tab.texts(css("h1, .life small")) == [
      "Tree 903",
      "Its tag changed from 18 to 903.",
      "Last time it had been reported as dead, but had 2.100 m³: Misread the tape",
    ]
  })
}
