// A statement shows its volumes to one decimal.
import test_tabs { BrowserTab, css, open_blank_tab }
import server/scenarios
import ../../share/trees { Finding, Volume }
import ../fieldwork
import ../forest { Forest, new_forest, publish_survey, record, start_survey }
import ../main { play }
import ../plots { add_plot }
import ./report { table_rows }

with scenarios, test_tabs

// What a tree had in 2010, what was found in 2015, and any correction that was made then.
data Tree { before: Volume, after: Finding, corrected_to: Volume? = none }

fn survey_twice(site: Forest, plot_id: Str, trees: [Tree]) {
  first = start_survey(site.crew, plot_id, "2010-06-01")
  for i, tree in trees { record(site.crew, first, "{i + 1}", :standing(tree.before)) }
  publish_survey(site.chief, first)
  second = start_survey(site.crew, plot_id, "2015-06-01")
  for i, tree in trees {
    record(site.crew, second, "{i + 1}", tree.after, tree.corrected_to)
  }

  publish_survey(site.chief, second)
}

fn forest_of(trees: [Tree]) -> Forest {
  site = new_forest()
  survey_twice(site, site.ridge, trees)
  site
}

fn headline(tab: BrowserTab) -> Text { tab.texts(css(".stats dd")).join("|") }

fn chart(tab: BrowserTab) -> Text { tab.texts(css(".amount")).join("|") }

// The table's rows, without the plots' names.
fn rows(tab: BrowserTab) -> List<Text> { table_rows(tab).map(row => Text(row.cut('|').1 else "")) }

const thinned: List<Tree> = [
  Tree { before: 1_200.412, after: :standing(1_230.431) },
  Tree { before: 34.12, after: :harvested },
]

const misread: List<Tree> = [Tree { before: 54.01, after: :standing(5.91), corrected_to: 5.4 }]

test "a statement has one decimal for an owner and a forester, and a report keeps three" {
  play(() => {
    site = forest_of(thinned)
    for tab in [site.ann.open_tab("/"), site.chief.open_tab("/owners/{site.ann_id}")] {
      expect headline(tab) == "1,234.5 m³|0.0 m³|−4.1 m³|1,230.4 m³"
      expect chart(tab) == "1,234.5|0.0|+30.0|0.0|0.0|−34.1|1,230.4"
      expect rows(tab) == ["1,234.5|–|+30.0|–|–|−34.1|1,230.4"]
      for path in ["/plots/{site.ridge}", "/plots/{site.ridge}/surveys/2"] {
        tab.visit(path)
        expect headline(tab) == "1,234.532 m³|0.000 m³|−4.101 m³|1,230.431 m³"
        expect chart(tab) == "1,234.532|0.000|+30.019|0.000|0.000|−34.120|1,230.431"
      }
    }
  })
}

test "the one decimal is in the browser's language" {
  play(() => {
    _ = forest_of(thinned).ann.open_tab("/", browser: "german")
    tab = open_blank_tab("german")
    tab.set_language(each("de", "de-DE", "en-DE"))
    tab.visit("/")
    expect headline(tab) == "1.234,5 m³|0,0 m³|−4,1 m³|1.230,4 m³"
    expect chart(tab) == "1.234,5|0,0|+30,0|0,0|0,0|−34,1|1.230,4"
    expect rows(tab) == ["1.234,5|–|+30,0|–|–|−34,1|1.230,4"]
    expect tab.texts(css(".scale span"))[..2] == ["1.210", "1.220"]
    expect tab.has_text(css("figcaption"), "The scale starts at 1.210,")
  })
}

test "halves go away from zero, in gains and in losses" {
  play(() => {
    site =
      forest_of([Tree { before: 5, after: :standing(5.25) }, Tree { before: 2.25, after: :dead }])
    tab = site.ann.open_tab("/")
    expect headline(tab) == "7.3 m³|0.0 m³|−2.0 m³|5.3 m³"
    expect chart(tab) == "7.3|0.0|+0.3|0.0|−2.3|0.0|5.3"
    expect rows(tab) == ["7.3|–|+0.3|–|−2.3|–|5.3"]
  })
}

test "a change that rounds to zero has no sign, but isn't a dash and keeps its bar" {
  play(() => {
    tab = forest_of([Tree { before: 5, after: :standing(4.98) }]).ann.open_tab("/")
    expect headline(tab) == "5.0 m³|0.0 m³|0.0 m³|5.0 m³"
    expect chart(tab) == "5.0|0.0|0.0|0.0|0.0|0.0|5.0"
    expect rows(tab) == ["5.0|–|0.0|–|–|–|5.0"]
    expect tab.count(css(".bar.nothing")) == 4 and tab.count(css(".cause-growth .nothing")) == 0
    expect tab.texts(css(".scale span")) == ["4.97", "4.975", "4.98", "4.985", "4.99", "4.995", "5"]
  })
}

test "a correction is rounded too, over any period" {
  play(() => {
    tab = forest_of(misread).ann.open_tab("/")
    expect headline(tab) == "54.0 m³|−48.6 m³|+0.5 m³|5.9 m³"
    expect chart(tab) == "54.0|−48.6|+0.5|0.0|0.0|0.0|5.9"
    expect rows(tab) == ["54.0|−48.6|+0.5|–|–|–|5.9"]
    tab.type("Period", "2010")
    expect headline(tab) == "0.0 m³|0.0 m³|+5.9 m³|5.9 m³"
    expect chart(tab) == "0.0|0.0|+0.5|+5.4|0.0|0.0|5.9"
    expect rows(tab) == ["0.0|–|+0.5|+5.4|–|–|5.9"]
  })
}

test "an estate and each of its plots are rounded" {
  play(() => {
    site = forest_of(thinned)
    survey_twice(site, add_plot(site.chief, "Vale", site.ann_id), misread)
    tab = site.ann.open_tab("/")
    expect headline(tab) == "1,288.5 m³|−48.6 m³|−3.6 m³|1,236.3 m³"
    expect chart(tab) == "1,288.5|−48.6|+30.5|0.0|0.0|−34.1|1,236.3"
    expect rows(tab) == ["1,234.5|–|+30.0|–|–|−34.1|1,230.4", "54.0|−48.6|+0.5|–|–|–|5.9"]
  })
}

test "the trees aren't rounded first" {
  play(() => {
    site = new_forest()
    for (date, volume) in [("2010-06-01", "1.000"), ("2015-06-01", "1.040")] {
      id = start_survey(site.crew, site.ridge, date)
      file = List.filled_by(100, i => "{i + 1},{volume}").join("\n")
      site.crew.send(Server.fieldwork.record_many(id, file))
      publish_survey(site.chief, id)
    }

    tab = site.ann.open_tab("/")
    expect headline(tab) == "100.0 m³|0.0 m³|+4.0 m³|104.0 m³"
    expect chart(tab) == "100.0|0.0|+4.0|0.0|0.0|0.0|104.0"
    expect rows(tab) == ["100.0|–|+4.0|–|–|–|104.0"]
  })
}

test "the plots aren't rounded first" {
  play(() => {
    trees = [Tree { before: 1, after: :standing(1.04) }]
    site = forest_of(trees)
    survey_twice(site, add_plot(site.chief, "Vale", site.ann_id), trees)
    tab = site.ann.open_tab("/")
    expect chart(tab) == "2.0|0.0|+0.1|0.0|0.0|0.0|2.1"
    expect rows(tab) == ["1.0|–|0.0|–|–|–|1.0", "1.0|–|0.0|–|–|–|1.0"]
  })
}

test "where the rounded figures don't lead to the new total, the difference is listed" {
  play(() => {
    site = forest_of([Tree { before: 1.04, after: :standing(1.08) }])
    tab = site.ann.open_tab("/?from=2010")
    expect chart(tab) == "0.0|0.0|0.0|+1.0|0.0|0.0|+0.1|1.1"
    expect rows(tab) == ["0.0|–|0.0|+1.0|–|–|+0.1|1.1"]

    // The figures at the top have just two changes, and those add up as they are.
    expect headline(tab) == "0.0 m³|0.0 m³|+1.1 m³|1.1 m³"
    tab.type("Period", "")
    expect headline(tab) == "1.0 m³|0.0 m³|0.0 m³|+0.1 m³|1.1 m³"
    expect chart(tab) == "1.0|0.0|0.0|0.0|0.0|0.0|+0.1|1.1"
    expect rows(tab) == ["1.0|–|0.0|–|–|–|+0.1|1.1"]
    expect tab.texts(css(".stats dt"))[3..] == ["Rounding", "Standing timber"]
    expect tab.texts(css(".name strong"))[6..] == ["Rounding", "New total"]
    expect tab.texts(css("thead th"))[7..] == ["Rounding", "New total"]
    expect tab.count(css(".bar")) == 7

    tab.click("Ridge")
    expect chart(tab) == "1.040|0.000|+0.040|0.000|0.000|0.000|1.080"
    expect not tab.has_text(css("main"), "Rounding")
  })
}

test "each plot has its own rounding, and the column comes and goes with the period" {
  play(() => {
    site = forest_of([Tree { before: 1.05, after: :standing(1.1) }])
    survey_twice(site, add_plot(site.chief, "Vale", site.ann_id), misread)
    third = start_survey(site.crew, site.ridge, "2020-06-01")
    record(site.crew, third, "1", :standing(1.3))
    publish_survey(site.chief, third)
    tab = site.ann.open_tab("/")
    for _ in 0..2 {
      expect rows(tab) == ["1.1|–|+0.2|–|–|–|1.3", "54.0|−48.6|+0.5|–|–|–|5.9"]
      expect not tab.has_text(css("main"), "Rounding")
      tab.type("Period", "2015")
      expect rows(tab) == ["1.1|–|+0.3|–|–|–|−0.1|1.3", "54.0|−48.6|+0.5|–|–|–|–|5.9"]
      expect chart(tab) == "55.1|−48.6|+0.8|0.0|0.0|0.0|−0.1|7.2"
      tab.type("Period", "")
    }
  })
}

test "however wrong a corrected figure was, rounding shows the same growth" {
  play(() => {
    before: Volume = each(1.001, 1.04, 1.05, 10.449)
    corrected_to: Volume? = if before == 1.04 { none } else { 1.04 }
    site = forest_of([Tree { before, after: :standing(1.08), corrected_to }])
    tab = site.ann.open_tab("/")
    expect tab.texts(css(".cause-growth .amount")) == ["0.0"]
    expect tab.texts(css(".stats dd"))[2] == "0.0 m³"
  })
}
