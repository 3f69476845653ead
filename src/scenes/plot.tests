// The list of plots, and one plot's screen.
import test_tabs { css }
import server/scenarios
import ../forest { new_forest, open_second_survey, publish_survey, surveyed_forest }
import ../main { play }
import ./screens { table_rows }

with scenarios, test_tabs

test "a chief forester adds a plot, renames it and removes it" {
  play(() => {
    site = new_forest()
    tab = site.chief.open_tab("/")
    tab.click("Add a plot")
    tab.type("Name", "ridge")
    tab.type("Owner", site.ann_id)
    tab.click("Add")
    expect tab.is_visible("That owner already has a plot with this name.")
    tab.type("Name", "Holow")
    tab.click("Add")
    expect tab.is_visible("No survey of this plot has been published yet.")

    tab.click("Edit plot")
    tab.type("Name", "Hollow")
    tab.click("Save")
    expect tab.texts(css("h1")) == ["Hollow"]
    tab.click("Edit plot")
    tab.click("Remove plot")
    expect table_rows(tab) == ["Ridge|ann|Never|–"]
  })
}

test "the crew goes from the list to a plot's surveys, and on to its owner's statement" {
  play(() => {
    site = surveyed_forest()
    publish_survey(site.chief, open_second_survey(site))
    tab = site.crew.open_tab("/")
    expect table_rows(tab) == ["Ridge|ann|Jun 1, 2025|27.475"] and not tab.is_visible("Add a plot")
    tab.click("Ridge")
    expect table_rows(tab) == [
      "Survey of Jun 1, 2025 5 standing trees|30.000|+3.500|+0.850|+0.125|−2.000|−5.000|27.475",
      "Survey of Jun 1, 2020 6 standing trees|0.000|–|–|+30.000|–|–|30.000",
    ]
    expect tab.texts(css(".total .amount")) == ["30.000", "27.475"]
    expect tab.texts(css(".total small")) == ["Jun 1, 2020", "Jun 1, 2025"]
    expect not tab.is_visible("Edit plot")
    tab.click("ann")
    expect tab.is_visible("ann's timber") and tab.is_visible("27.5 m³")
  })
}
