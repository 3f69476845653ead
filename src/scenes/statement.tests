// An owner's first screen.
import test_tabs { css }
import server/scenarios { becomes_true }
import ../forest {
  Entry, forest_of, harvested, new_forest, open_second_survey, publish_survey, standing,
  surveyed_forest,
}
import ../main { play }

with scenarios, test_tabs

test "an owner's chart leads from the old total to the new, once that's published" {
  play(() => {
    site = surveyed_forest()
    id = open_second_survey(site)
    tab = site.ann.open_tab("/")
    expect tab.texts(css(".amount")) == ["0.0", "0.0", "0.0", "+30.0", "0.0", "0.0", "30.0"]
    expect tab.has_text(css(".alert"), "the first survey of Ridge")

    publish_survey(site.chief, id)
    figures: List<Text> = ["30.0", "+3.5", "+0.9", "+0.1", "−2.0", "−5.0", "27.5"]
    expect becomes_true(15s, () => tab.texts(css(".amount")) == figures)
    expect tab.texts(css(".name strong"))
      == ["Old total", "Corrections", "Growth", "New trees", "Death", "Harvest", "New total"]
    expect tab.texts(css(".stats dd")) == ["30.0 m³", "+3.5 m³", "−6.0 m³", "27.5 m³"]
    expect tab.texts(css("tbody td"))[1..] == figures
    expect tab.is_visible("Jun 1, 2020 to Jun 1, 2025") and tab.count(css(".alert")) == 0

    // The scale runs from 24 to 36, so the corrections' bar starts halfway up.
    expect tab.has_text(css("figcaption"), "The scale starts at 24")
    expect tab.texts(css(".scale span")) == ["24", "26", "28", "30", "32", "34", "36"]
    expect (tab.attribute(css(".scale div:last-child"), "style") else "").contains("bottom: 100%")
    corrections = tab.attribute(css("li.cause-corrections"), "style") else ""
    expect corrections.contains("--low: 50%") and corrections.contains("--size: 29.16")
    harvest = tab.attribute(css("li.cause-harvest"), "style") else ""
    expect harvest.contains("--low: 28.95") and harvest.contains("--size: 41.66")

    tab.type("Period", "2020")
    from_2020: List<Text> = ["0.0", "+2.0", "+0.9", "+31.6", "−2.0", "−5.0", "27.5"]
    expect tab.texts(css(".amount")) == from_2020
    expect tab.texts(css(".stats dd")) == ["0.0 m³", "+2.0 m³", "+25.5 m³", "27.5 m³"]
    expect tab.texts(css("tbody td"))[1..] == from_2020
    tab.type("Period", "")
    expect tab.texts(css(".amount")) == figures
  })
}

test "a run of surveys says which mistakes it leaves out, to an owner and to a forester" {
  play(() => {
    site = surveyed_forest()
    publish_survey(site.chief, open_second_survey(site))
    sentence = "Mistakes that were both made and corrected within this period are left out, except that an overlooked or struck-off tree may show under Corrections."
    for tab in [site.ann.open_tab("/"), site.crew.open_tab("/owners/{site.ann_id}")] {
      expect not tab.is_visible(sentence)
      tab.type("Period", "2020")
      expect tab.is_visible(sentence)
    }
  })
}

test "a retagged tree's harvest is repeated with a correction, and each period explains it" {
  // The old total, corrections, growth, new trees, death, harvest and the new total.
  periods: List<(Str, List<Text>)> = [
    ("2005", ["0.0", "0.0", "+1.0", "+5.0", "0.0", "−6.0", "0.0"]),
    ("2010", ["5.0", "0.0", "+1.0", "0.0", "0.0", "−6.0", "0.0"]),
    ("2015", ["60.0", "−54.0", "0.0", "0.0", "0.0", "−6.0", "0.0"]),
    ("2020", ["0.0", "+6.0", "0.0", "0.0", "0.0", "−6.0", "0.0"]),
  ]
  life: List<List<Entry>> = [
    [standing(5, tag: "17")],
    [standing(60, tag: "501", formerly: "17")],
    [harvested(tag: "501")],
    [harvested(corrected_to: 6, tag: "501")],
  ]
  play(() => {
    site = forest_of(life, from: 2005)
    tab = site.ann.open_tab("/")
    for (year, figures) in periods {
      tab.type("Period", year)
      expect tab.texts(css(".amount")) == figures
    }

    tab.visit("/plots/{site.ridge}/surveys/4")
    expect tab.texts(css(".corrections span"))
      == ["Tree 501 had been reported as harvested, but had 6.000 m³"]
  })
}

test "an owner whose plot hasn't been surveyed is told so" {
  play(() => {
    tab = new_forest().ann.open_tab("/")
    expect tab.is_visible("Not surveyed yet") and tab.count(css(".chart")) == 0
  })
}
