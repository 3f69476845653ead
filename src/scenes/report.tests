// A published survey, as its owner reads it.
import calls { Edit }
import csv
import test_tabs { css }
import server/scenarios
import ../../share/trees { Correction, Reading }
import ../fieldwork
import ../forest { open_second_survey, publish_survey, surveyed_forest }
import ../main { play }
import ../people { invited }
import ./screens { table_rows }

with scenarios, test_tabs

test "a report explains every tree, and gives the reason for each correction" {
  play(() => {
    site = surveyed_forest()
    publish_survey(site.chief, open_second_survey(site))
    tab = site.ann.open_tab("/plots/{site.ridge}/surveys/1")
    expect tab.texts(css(".stats dd")) == ["30.000 m³", "6"]
    tab.click("The next survey")
    expect tab.is_visible("Measured by cy. Published by Chief forester on Mar 1, 2027.")
    expect tab.texts(css(".amount"))
      == ["30.000", "+3.500", "+0.850", "+0.125", "−2.000", "−5.000", "27.475"]
    expect tab.texts(css(".corrections span")) == [
      "Tree 2 was reported as 1.000 m³, but had 3.000",
      "Tree 10 shouldn't have been counted",
      "Tree 12 was left out, but had 2.000 m³",
    ]
    expect tab.texts(css(".corrections small"))
      == ["Misread the tape", "Outside the plot", "Misread the tape"]
    expect tab.texts(css(".corrections strong")) == ["+2.000 m³", "−0.500 m³", "+2.000 m³"]
    expect table_rows(tab) == [
      "1|Oak|Standing|4.000|–|+0.750|4.750|",
      "2|Oak|Standing|1.000|+2.000|+0.200|3.200|",
      "3|Oak|Dead|2.000|–|−2.000|0.000|",
      "4|Oak|Harvested|5.000|–|−5.000|0.000|",
      "5|Oak|Shrinking|17.500|–|−0.400|17.100|",
      "10|Oak|Struck off|0.500|−0.500|–|0.000|",
      "11|Oak|New|–|–|+0.125|0.125|",
      "12|Oak|Overlooked|–|+2.000|+0.300|2.300|",
    ]

    tab.click("Download CSV")
    file = csv.rows(tab.downloads()[0].text(), ',').map(cells => cells.join(","))
    expect file.size == 9
    expect file[0].contains("Old volume,Corrections,Growth,New trees,Death,Harvest,New volume")
    expect file[2] == "2,Oak,Standing,1.000,2.000,0.200,0.000,0.000,0.000,3.200,Misread the tape,,"
    expect file[3] == "3,Oak,Dead,2.000,0.000,0.000,0.000,-2.000,0.000,0.000,,,"
  })
}

test "the download tells a spreadsheet its encoding, and which cells are words" {
  play(() => {
    site = surveyed_forest()
    id = open_second_survey(site)
    correction = Correction { volume: 1, reason: "3-4" }
    reading = Reading { finding: :standing(2), correction, species: "Épicéa", note: "007" }
    _ = site.crew.send(Server.fieldwork.record(id, "20", Edit.of(none, some(reading))))
    publish_survey(site.chief, id)
    tab = site.ann.open_tab("/plots/{site.ridge}/surveys/2")
    tab.click("Download CSV")
    file = tab.downloads()[0]
    expect file.body.starts_with("\u{feff}Tag,")
    expect csv.rows(file.text(), ',')[9].join(",")
      == "20,Épicéa,Overlooked,0.000,1.000,1.000,0.000,0.000,0.000,2.000,'3-4,'007,"
  })
}

test "an owner follows one tree through the surveys" {
  play(() => {
    site = surveyed_forest()
    publish_survey(site.chief, open_second_survey(site))
    tab = site.ann.open_tab("/plots/{site.ridge}/surveys/1")
    tab.click("Tree 2")
    expect tab.texts(css(".life strong")) == ["1.000 m³", "3.200 m³"]
    expect tab.texts(css(".life .dot"))
      == ["New trees +1.000", "Corrections +2.000", "Growth +0.200"]
    expect tab.is_visible("Last time it was reported as 1.000 m³, but had 3.000: Misread the tape")
  })
}

test "a tree's address finds it however its tag is spelled" {
  play(() => {
    site = surveyed_forest()
    id = open_second_survey(site)
    site.crew.send(Server.fieldwork.record_many(id, "A7,1.5"))
    publish_survey(site.chief, id)
    tab = site.ann.open_tab("/plots/{site.ridge}/trees/002")
    expect tab.texts(css("h1, .life strong")) == ["Tree 2", "1.000 m³", "3.200 m³"]
    tab.visit("/plots/{site.ridge}/trees/a7")
    expect tab.texts(css("h1, .life strong")) == ["Tree A7", "1.500 m³"]
    tab.visit("/plots/{site.ridge}/trees/a_7")
    expect tab.is_visible("No published survey of this plot has that tag.")
  })
}

test "another owner who follows a link to a report is told that it can't be found" {
  play(() => {
    site = surveyed_forest()
    tab = invited("bo").0.open_tab("/plots/{site.ridge}/surveys/1")
    expect tab.is_visible("That plot can't be found.")
  })
}
