// A tree that was written off, and is found again.
import csv
import test_tabs { css }
import server/scenarios
import ../../share/trees { Finding }
import ../forest {
  Entry, dead, forest_of, harvested, new_forest, publish_entries, publish_survey, record, standing,
  start_survey, struck_off,
}
import ../main { play }
import ./screens { table_rows }

with scenarios, test_tabs

test "an oak that was reported as harvested is brought back" {
  play(() => {
    site = forest_of([[standing(5)], [harvested()]])
    id = start_survey(site.crew, site.ridge, "2020-06-01")
    sheet = site.crew.open_tab("/surveys/{id}")
    sheet.type(css("#quick-tag"), "1")
    sheet.click("Was it overlooked?")
    sheet.type("Volume now (m³)", "5.6")
    sheet.type("What it really had then (m³)", "5.3")
    sheet.type("What went wrong?", "Wrong stump")
    sheet.click("Save")
    expect table_rows(sheet) == ["1|Oak|Brought back|–|+5.300|+0.300|5.600||"]
    sheet.click("What the owner will see")
    what_was_wrong = "had been reported as harvested, but had 5.300 m³"
    expect sheet.texts(css(".corrections span")) == ["Tree 1 {what_was_wrong}"]

    publish_survey(site.chief, id)
    tab = site.ann.open_tab("/plots/{site.ridge}/surveys/3")
    expect table_rows(tab) == ["1|Oak|Brought back|–|+5.300|+0.300|5.600|"]
    expect tab.texts(css(".corrections span")) == ["Tree 1 {what_was_wrong}"]
    tab.click("Download CSV")
    expect csv.rows(tab.downloads()[0].text(), ',')[1][..3] == ["1", "Oak", "Brought back"]
    tab.click("Tree 1")
    expect tab.texts(css("hgroup p")) == ["Oak"]
    expect tab.is_visible("Last time it {what_was_wrong}: Wrong stump")

    tab.visit("/")
    tab.type("Period", "2015")
    expect tab.texts(css(".amount")) == ["5.0", "0.0", "+0.6", "0.0", "0.0", "0.0", "5.6"]
  })
}

test "a tree is brought back however long it was gone, and only an unknown one is overlooked" {
  play(() => {
    gone_by_2015: List<List<Entry>> = [
      [standing(1), standing(1, tag: "2")],
      [dead(), struck_off(tag: "2")],
      [],
    ]
    site = forest_of(gone_by_2015, from: 2005)
    publish_entries(site, 2020, [
      standing(2.1, corrected_to: 2, species: "Ash"),
      Entry { tag: "2", found: :dead, corrected_to: 3, species: "" },
      standing(1.1, corrected_to: 1, tag: "3", species: ""),
    ])
    tab = site.ann.open_tab("/plots/{site.ridge}/surveys/4")
    expect table_rows(tab) == [
      "1|Ash|Brought back|–|+2.000|+0.100|2.100|",
      "2|Oak|Dead|–|+3.000|−3.000|0.000|",
      "3||Overlooked|–|+1.000|+0.100|1.100|",
    ]
    expect tab.texts(css(".corrections span")) == [
      "Tree 1 had been reported as dead, but had 2.000 m³",
      "Tree 2 had been struck off, but had 3.000 m³",
      "Tree 3 was left out, but had 1.000 m³",
    ]
  })
}

// A tree's number picks what becomes of it in each of four surveys, so 128 trees have every life.
fn fate(tree: Int, survey: Int, was_standing: Bool) -> Finding? {
  if survey == 1 {
    return if tree < 64 { :standing(2) } else { none }
  }

  match tree / 4.pow(survey - 2) % 4 {
    0 => :standing(2)
    1 => :dead
    2 => :harvested
    else => if was_standing { :struck_off("Outside") } else { none }
  }
}

test "whatever its life, a tree is described by the last thing that its owner was told of it" {
  set_time_limit(2m)
  play(() => {
    site = new_forest()
    var last_told = Map<Int, Finding>(), expected = List<(List<Text>, List<Text>)>()
    for survey in 1..=4 {
      id = start_survey(site.crew, site.ridge, "{2020 + survey}-06-01")
      var labels = List<Text>(), sentences = List<Text>()
      for tree in 0..128 {
        told = copy last_told.get(tree)
        was_standing = told is some(:standing(_))
        finding = fate(tree, survey, was_standing) else continue
        is_correction = survey > 1 and not was_standing
        record(site.crew, id, "{tree}", finding, corrected_to: if is_correction { 1 } else { none })
        last_told[tree] = finding
        labels.push(label_for(finding, told, is_correction))
        if is_correction {
          sentences.push("Tree {tree} {words_for(told)}, but had 1.000 m³")
        }

        if finding is :struck_off(_) { sentences.push("Tree {tree} shouldn't have been counted") }
      }

      sheet = site.crew.open_tab("/surveys/{id}")
      sheet.click("What the owner will see")
      expect sheet.texts(css(".corrections span")) == sentences
      sheet.close()
      publish_survey(site.chief, id)
      expected.push((labels, sentences))
    }

    // A report doesn't go by the surveys that came after it.
    for i, (labels, sentences) in expected {
      tab = site.ann.open_tab("/plots/{site.ridge}/surveys/{i + 1}")
      expect tab.texts(css(".corrections span")) == sentences
      tab.click("Download CSV")
      expect csv.rows(tab.downloads()[i].text(), ',')[1..].map(cells => copy cells[2]) == labels
    }
  })
}

table label_for(finding: Finding, told: Finding?, is_correction: Bool) -> Str {
  :dead          | _                  | _     => "Dead"
  :harvested     | _                  | _     => "Harvested"
  :struck_off(_) | _                  | _     => "Struck off"
  _              | none               | false => "New"
  _              | none               | true  => "Overlooked"
  _              | some(:standing(_)) | _     => "Standing"
  _              | _                  | _     => "Brought back"
}

fn words_for(told: Finding?) -> Str {
  match told else return "was left out" {
    :dead => "had been reported as dead"
    :harvested => "had been reported as harvested"
    :struck_off(_) => "had been struck off"
    :standing(_) => panic("only a tree that wasn't standing is corrected here")
  }
}
