// Statements of real surveys, whose figures were worked out by hand.
import server/scenarios
import ../share/bridge { Changes }
import ../share/trees { CubicMeters, Finding, Volume }
import ./forest {
  Entry, Forest, dead, enter_survey, forest_of, harvested, open_second_survey, publish_entries,
  publish_survey, record, standing, start_survey, struck_off, surveyed_forest,
}
import ./main { play }
import ./people { invited }
import ./plots { add_plot }
import ./reports

with scenarios

test "a statement adds up an owner's plots, and nobody else's, over any period" {
  play(() => {
    site = surveyed_forest()
    publish_survey(site.chief, open_second_survey(site))
    _ = add_plot(site.chief, "Unsurveyed", site.ann_id)
    for owner_id in [copy site.ann_id, invited("bo").1] {
      id = start_survey(site.crew, add_plot(site.chief, "Hollow", owner_id), "2023-12-31")
      record(site.crew, id, "1", :standing(10))
      publish_survey(site.chief, id)
    }

    changes = Changes { corrections: 3.5, growth: 0.85, new_trees: 0.125, death: -2, harvest: -5 }
    cases: List<(Int?, CubicMeters, Changes)> = [
      (none, 30, Changes { ..changes, new_trees: 10.125 }),
      (2020, 0, Changes { ..changes, corrections: 2, new_trees: 41.625 }),
      (2023, 30, Changes { ..changes, new_trees: 10.125 }),
      (2025, 40, changes),
      (9999, 37.475, Changes {}),
    ]
    for (year, old_total, expected) in cases {
      statement = site.ann.send(Server.statements.of(none, year))
      expect statement.bridge == Bridge { old_total, changes: expected, new_total: 37.475 }
      expect statement.years == [2025, 2023, 2020]
      expect site.crew.send(Server.statements.of(site.ann_id, year)) == statement
    }
  })
}

test "an owner can't ask for another's statement" {
  play(() => {
    (site, (bo, _)) = (surveyed_forest(), invited("bo"))
    expect bo.send(Server.statements.of(site.ann_id, none)) fails e and e.kind is :not_found
    expect bo.send(Server.statements.of(none, none)).plots.is_empty()
  })
}

// ## Mistakes in a run of surveys

// The old total, the changes and the new total that Ann is shown.
fn since(site: Forest, year: Int?) -> (CubicMeters, Changes, CubicMeters) {
  statement = site.ann.send(Server.statements.of(none, year))
  expect statement.plots.map(plot => plot.bridge) == [statement.bridge]
  (statement.bridge.old_total, statement.bridge.changes, statement.bridge.new_total)
}

test "a slipped decimal point stops counting as growth once its correction is published" {
  play(() => {
    site = forest_of([[standing(1)], [standing(12)]])
    id = enter_survey(site, 2020, [standing(1.4, corrected_to: 1.2)])
    expect since(site, 2015) == (1, Changes { growth: 11 }, 12)

    publish_survey(site.chief, id)
    expect since(site, 2015) == (1, Changes { growth: 0.4 }, 1.4)
    expect since(site, 2010) == (0, Changes { new_trees: 1, growth: 0.4 }, 1.4)
    expect since(site, 2020) == (12, Changes { corrections: -10.8, growth: 0.2 }, 1.4)
    expect since(site, none) == since(site, 2020)
    expect site.ann.send(Server.reports.survey(site.ridge, 2)).bridge.changes
      == Changes { growth: 11 }
  })
}

test "a harvest that was put right isn't a harvest" {
  play(() => {
    site = forest_of([[standing(5)], [harvested()], [standing(5.6, corrected_to: 5.3)]])
    expect since(site, 2015) == (5, Changes { growth: 0.6 }, 5.6)
  })
}

test "a tree that ends struck off never grew, and was never new" {
  play(() => {
    site = forest_of([[standing(5)], [standing(6)], [struck_off()]])
    expect since(site, 2015) == (5, Changes { corrections: -5 }, 0)
    expect since(site, 2010) == (0, Changes {}, 0)
  })
}

test "a tree grows to its corrected volume, and dies at that" {
  play(() => {
    site = forest_of([[standing(2)], [standing(22)], [dead(corrected_to: 2.2)]])
    expect since(site, 2015) == (2, Changes { growth: 0.2, death: -2.2 }, 0)
  })
}

test "a new tree counts at its corrected volume, and an overlooked one stays a correction" {
  play(() => {
    site = forest_of([
      [standing(1)],
      [standing(1), standing(3, tag: "2")],
      [
        standing(1),
        standing(0.5, corrected_to: 0.3, tag: "2"),
        standing(6.5, corrected_to: 6, tag: "3"),
      ],
    ])
    expect since(site, 2015) == (1, Changes { corrections: 6, growth: 0.7, new_trees: 0.3 }, 8)
  })
}

test "of two corrections in a row, only one to the old total is listed" {
  play(() => {
    site = forest_of([
      [standing(1)],
      [standing(3.1, corrected_to: 3)],
      [standing(3.4, corrected_to: 3.2)],
    ])
    expect since(site, 2015) == (1, Changes { corrections: 2, growth: 0.4 }, 3.4)
    expect since(site, 2010) == (0, Changes { new_trees: 3, growth: 0.4 }, 3.4)
  })
}

test "a figure that was struck off doesn't return as growth when its tree is brought back" {
  cases: List<(Volume, CubicMeters)> = [(50, -44.7), (5, 0.3)]
  (slip, corrections) = cases[each(0..2)]
  play(() => {
    site = forest_of([[standing(slip)], [struck_off()], [standing(5.6, corrected_to: 5.3)]])
    expect since(site, 2015) == (slip, Changes { corrections, growth: 0.3 }, 5.6)
    expect since(site, 2010) == (0, Changes { corrections: 5.3, growth: 0.3 }, 5.6)
    expect since(site, 2020) == since(site, 2010)
    expect site.ann.send(Server.reports.survey(site.ridge, 2)).bridge.changes
      == Changes { corrections: -slip }
  })
}

test "a tree that's brought back runs from its return to its last entry" {
  play(() => {
    site = forest_of(
      [
        [standing(4)],
        [standing(40)],
        [struck_off()],
        [standing(5.6, corrected_to: 5.3)],
        [harvested(corrected_to: 5.5)],
      ],
      from: 2005,
    )
    expect since(site, 2010) == (4, Changes { corrections: 1.3, growth: 0.2, harvest: -5.5 }, 0)
  })
}

test "a tree that's struck off twice starts at its last return, once that's published" {
  play(() => {
    site = forest_of(
      [[standing(9)], [struck_off()], [standing(20, corrected_to: 19)], [struck_off()]],
      from: 2005,
    )
    id = enter_survey(site, 2025, [standing(2.1, corrected_to: 2)])
    expect since(site, 2010) == (9, Changes { corrections: -9 }, 0)

    publish_survey(site.chief, id)
    expect since(site, 2010) == (9, Changes { corrections: -7, growth: 0.1 }, 2.1)
  })
}

// ## Repeats

test "a harvested tree's volume is corrected by entering it again, and the last repeat decides" {
  play(() => {
    site = forest_of([[standing(50)], [harvested()], [harvested(corrected_to: 5)]])
    expect since(site, 2015) == (50, Changes { corrections: -45, harvest: -5 }, 0)
    expect since(site, 2010) == (0, Changes { new_trees: 5, harvest: -5 }, 0)
    expect since(site, none) == (0, Changes { corrections: 5, harvest: -5 }, 0)

    publish_entries(site, 2025, [harvested(corrected_to: 5.5)])
    expect since(site, 2015) == (50, Changes { corrections: -44.5, harvest: -5.5 }, 0)
    expect since(site, 2020) == (0, Changes { corrections: 5.5, harvest: -5.5 }, 0)

    // Each survey's own figures stay as they were published.
    expect site.ann.send(Server.reports.surveys(site.ridge)).map(survey => survey.bridge.changes)
      == [
        Changes { new_trees: 50 },
        Changes { harvest: -50 },
        Changes { corrections: 5, harvest: -5 },
        Changes { corrections: 5.5, harvest: -5.5 },
      ]
  })
}

test "a repeat may come after a survey that has no entry for the tree" {
  play(() => {
    site =
      forest_of([[standing(5)], [standing(60)], [dead()], [], [dead(corrected_to: 6)]], from: 2005)
    expect since(site, 2010) == (5, Changes { growth: 1, death: -6 }, 0)
    expect since(site, 2015) == (60, Changes { corrections: -54, death: -6 }, 0)
  })
}

test "a harvest doesn't repeat a death" {
  play(() => {
    site = forest_of([[standing(5)], [dead()], [harvested(corrected_to: 5.3)]])
    expect since(site, 2015) == (5, Changes { growth: 0.3, harvest: -5.3 }, 0)
  })
}

// ## Retagged trees

test "a period follows a tree through all of its tags" {
  play(() => {
    site = forest_of([
      [standing(5, tag: "17")],
      [standing(54, tag: "501", formerly: "17")],
      [standing(5.9, corrected_to: 5.4, tag: "902", formerly: "501")],
    ])
    id = enter_survey(site, 2025, [harvested(tag: "902")])
    expect record(site.crew, id, "17", :standing(6), corrected_to: 5) fails e
      and e.message == "Tree 17 has been retagged as 902."

    publish_survey(site.chief, id)
    expect since(site, 2010) == (0, Changes { growth: 0.9, new_trees: 5, harvest: -5.9 }, 0)
    expect since(site, 2015) == (5, Changes { growth: 0.9, harvest: -5.9 }, 0)
    expect since(site, 2020) == (54, Changes { corrections: -48.6, growth: 0.5, harvest: -5.9 }, 0)
  })
}

test "a tree that was written off comes back under a new tag, as a correction" {
  (loss, from_2015) = each(
    (Finding.dead, Changes { growth: 0.6 }),
    (Finding.struck_off("Outside"), Changes { corrections: 0.3, growth: 0.3 }),
  )
  play(() => {
    site = forest_of([[standing(5, tag: "17")], [Entry { tag: "17", found: loss }]])
    id = start_survey(site.crew, site.ridge, "2020-06-01")
    why = "Tree 17 was written off in an earlier survey. If that was a mistake, correct it."
    expect record(site.crew, id, "501", :standing(5.6), formerly: "17") fails e and e.message == why
    record(site.crew, id, "501", :standing(5.6), corrected_to: 5.3, formerly: "17")
    publish_survey(site.chief, id)
    expect since(site, 2020) == (0, Changes { corrections: 5.3, growth: 0.3 }, 5.6)
    expect since(site, 2015) == (5, from_2015, 5.6)
  })
}
