// A statement shows its volumes to one decimal.
import test_tabs { BrowserTab, css }
import server/scenarios
import ../../share/trees { Volume }
import ../forest {
  Entry, Forest, dead, forest_of, harvested, new_forest, publish_entries, publish_rows, standing,
}
import ../main { play }
import ../plots { add_plot }
import ./screens { tab_in, table_rows }

with scenarios, test_tabs

// Gives Ann a second plot, with surveys in the same years as Ridge's.
fn add_vale(site: Forest, surveys: [List<Entry>]) {
  vale = add_plot(site.chief, "Vale", site.ann_id)
  for i, entries in surveys { publish_entries(site, 2010 + 5 * i, entries, plot_id: vale) }
}

fn headline(tab: BrowserTab) -> Text { tab.texts(css(".stats dd")).join("|") }

fn chart(tab: BrowserTab) -> Text { tab.texts(css(".amount")).join("|") }

// The table's rows, without the plots' names.
fn rows(tab: BrowserTab) -> List<Text> { table_rows(tab).map(row => Text(row.cut('|').1 else "")) }

const thinned: List<List<Entry>> = [
  [standing(1_200.412), standing(34.12, tag: "2")],
  [standing(1_230.431), harvested(tag: "2")],
]

const misread: List<List<Entry>> = [[standing(54.01)], [standing(5.91, corrected_to: 5.4)]]

test "a statement has one decimal for an owner and a forester, and a report keeps three" {
  play(() => {
    site = forest_of(thinned)
    for tab in [site.ann.open_tab("/"), site.chief.open_tab("/owners/{site.ann_id}")] {
      expect headline(tab) == "1,234.5 m³|0.0 m³|−4.1 m³|1,230.4 m³"
      expect chart(tab) == "1,234.5|0.0|+30.0|0.0|0.0|−34.1|1,230.4"
      expect rows(tab) == ["1,234.5|–|+30.0|–|–|−34.1|1,230.4"]
      for path in ["/plots/{site.ridge}", "/plots/{site.ridge}/surveys/2"] {
        tab.visit(path)
        expect headline(tab) == "1,234.532 m³|0.000 m³|−4.101 m³|1,230.431 m³"
        expect chart(tab) == "1,234.532|0.000|+30.019|0.000|0.000|−34.120|1,230.431"
      }
    }
  })
}

test "the one decimal is in the browser's language" {
  play(() => {
    tab = tab_in(each("de", "de-DE", "en-DE"), forest_of(thinned).ann, "/")
    expect headline(tab) == "1.234,5 m³|0,0 m³|−4,1 m³|1.230,4 m³"
    expect chart(tab) == "1.234,5|0,0|+30,0|0,0|0,0|−34,1|1.230,4"
    expect rows(tab) == ["1.234,5|–|+30,0|–|–|−34,1|1.230,4"]
    expect tab.texts(css(".scale span"))[..2] == ["1.210", "1.220"]
    expect tab.has_text(css("figcaption"), "The scale starts at 1.210,")
  })
}

test "halves go away from zero, in gains and in losses" {
  play(() => {
    site = forest_of([[standing(5), standing(2.25, tag: "2")], [standing(5.25), dead(tag: "2")]])
    tab = site.ann.open_tab("/")
    expect headline(tab) == "7.3 m³|0.0 m³|−2.0 m³|5.3 m³"
    expect chart(tab) == "7.3|0.0|+0.3|0.0|−2.3|0.0|5.3"
    expect rows(tab) == ["7.3|–|+0.3|–|−2.3|–|5.3"]
  })
}

test "a change that rounds to zero has no sign, but isn't a dash and keeps its bar" {
  play(() => {
    tab = forest_of([[standing(5)], [standing(4.98)]]).ann.open_tab("/")
    expect headline(tab) == "5.0 m³|0.0 m³|0.0 m³|5.0 m³"
    expect chart(tab) == "5.0|0.0|0.0|0.0|0.0|0.0|5.0"
    expect rows(tab) == ["5.0|–|0.0|–|–|–|5.0"]
    expect tab.count(css(".bar.nothing")) == 4 and tab.count(css(".cause-growth .nothing")) == 0
    expect tab.texts(css(".scale span")) == ["4.97", "4.975", "4.98", "4.985", "4.99", "4.995", "5"]
  })
}

test "a correction is rounded too, over any period" {
  play(() => {
    tab = forest_of(misread).ann.open_tab("/")
    expect headline(tab) == "54.0 m³|−48.6 m³|+0.5 m³|5.9 m³"
    expect chart(tab) == "54.0|−48.6|+0.5|0.0|0.0|0.0|5.9"
    expect rows(tab) == ["54.0|−48.6|+0.5|–|–|–|5.9"]
    tab.type("Period", "2010")
    expect headline(tab) == "0.0 m³|0.0 m³|+5.9 m³|5.9 m³"
    expect chart(tab) == "0.0|0.0|+0.5|+5.4|0.0|0.0|5.9"
    expect rows(tab) == ["0.0|–|+0.5|+5.4|–|–|5.9"]
  })
}

test "an estate and each of its plots are rounded" {
  play(() => {
    site = forest_of(thinned)
    add_vale(site, misread)
    tab = site.ann.open_tab("/")
    expect headline(tab) == "1,288.5 m³|−48.6 m³|−3.6 m³|1,236.3 m³"
    expect chart(tab) == "1,288.5|−48.6|+30.5|0.0|0.0|−34.1|1,236.3"
    expect rows(tab) == ["1,234.5|–|+30.0|–|–|−34.1|1,230.4", "54.0|−48.6|+0.5|–|–|–|5.9"]
  })
}

test "the trees aren't rounded first" {
  play(() => {
    site = new_forest()
    for (year, volume) in [(2010, "1.000"), (2015, "1.040")] {
      publish_rows(site, year, List.filled_by(100, i => "{i + 1},{volume}").join("\n"))
    }

    tab = site.ann.open_tab("/")
    expect headline(tab) == "100.0 m³|0.0 m³|+4.0 m³|104.0 m³"
    expect chart(tab) == "100.0|0.0|+4.0|0.0|0.0|0.0|104.0"
    expect rows(tab) == ["100.0|–|+4.0|–|–|–|104.0"]
  })
}

test "the plots aren't rounded first" {
  play(() => {
    surveys: List<List<Entry>> = [[standing(1)], [standing(1.04)]]
    site = forest_of(surveys)
    add_vale(site, surveys)
    tab = site.ann.open_tab("/")
    expect chart(tab) == "2.0|0.0|+0.1|0.0|0.0|0.0|2.1"
    expect rows(tab) == ["1.0|–|0.0|–|–|–|1.0", "1.0|–|0.0|–|–|–|1.0"]
  })
}

test "where the rounded figures don't lead to the new total, the difference is listed" {
  play(() => {
    site = forest_of([[standing(1.04)], [standing(1.08)]])
    tab = site.ann.open_tab("/?from=2010")
    expect chart(tab) == "0.0|0.0|0.0|+1.0|0.0|0.0|+0.1|1.1"
    expect rows(tab) == ["0.0|–|0.0|+1.0|–|–|+0.1|1.1"]

    // The figures at the top have just two changes, and those add up as they are.
    expect headline(tab) == "0.0 m³|0.0 m³|+1.1 m³|1.1 m³"
    tab.type("Period", "")
    expect headline(tab) == "1.0 m³|0.0 m³|0.0 m³|+0.1 m³|1.1 m³"
    expect chart(tab) == "1.0|0.0|0.0|0.0|0.0|0.0|+0.1|1.1"
    expect rows(tab) == ["1.0|–|0.0|–|–|–|+0.1|1.1"]
    expect tab.texts(css(".stats dt"))[3..] == ["Rounding", "Standing timber"]
    expect tab.texts(css(".name strong"))[6..] == ["Rounding", "New total"]
    expect tab.texts(css("thead th"))[7..] == ["Rounding", "New total"]
    expect tab.count(css(".bar")) == 7

    tab.click("Ridge")
    expect chart(tab) == "1.040|0.000|+0.040|0.000|0.000|0.000|1.080"
    expect not tab.has_text(css("main"), "Rounding")
  })
}

test "each plot has its own rounding, and the column comes and goes with the period" {
  play(() => {
    site = forest_of([[standing(1.05)], [standing(1.1)]])
    add_vale(site, misread)
    publish_entries(site, 2020, [standing(1.3)])
    tab = site.ann.open_tab("/")
    for _ in 0..2 {
      expect rows(tab) == ["1.1|–|+0.2|–|–|–|1.3", "54.0|−48.6|+0.5|–|–|–|5.9"]
      expect not tab.has_text(css("main"), "Rounding")
      tab.type("Period", "2015")
      expect rows(tab) == ["1.1|–|+0.3|–|–|–|−0.1|1.3", "54.0|−48.6|+0.5|–|–|–|–|5.9"]
      expect chart(tab) == "55.1|−48.6|+0.8|0.0|0.0|0.0|−0.1|7.2"
      tab.type("Period", "")
    }
  })
}

test "however wrong a corrected figure was, rounding shows the same growth" {
  play(() => {
    before: Volume = each(1.001, 1.04, 1.05, 10.449)
    corrected_to: Volume? = if before == 1.04 { none } else { 1.04 }
    site = forest_of([[standing(before)], [standing(1.08, corrected_to)]])
    tab = site.ann.open_tab("/")
    expect tab.texts(css(".cause-growth .amount")) == ["0.0"]
    expect tab.texts(css(".stats dd"))[2] == "0.0 m³"
  })
}
