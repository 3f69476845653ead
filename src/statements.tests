import server/scenarios
import ../share/bridge { Changes }
import ./forest { open_second_survey, publish_survey, record, start_survey, surveyed_forest }
import ./main { play }
import ./people { invited }
import ./plots { add_plot }

with scenarios

test "a statement adds up an owner's plots, and nobody else's, over any period" {
  play(() => {
    site = surveyed_forest()
    publish_survey(site.chief, open_second_survey(site))
    _ = add_plot(site.chief, "Unsurveyed", site.ann_id)
    for owner_id in [copy site.ann_id, invited("bo").1] {
      id = start_survey(site.crew, add_plot(site.chief, "Hollow", owner_id), "2023-12-31")
      record(site.crew, id, "1", :standing(10))
      publish_survey(site.chief, id)
    }

    changes = Changes { corrections: 3.5, growth: 0.85, new_trees: 0.125, death: -2, harvest: -5 }
    cases: List<(Int?, CubicMeters, Changes)> = [
      (none, 30, Changes { ..changes, new_trees: 10.125 }),
      (2020, 0, Changes { ..changes, new_trees: 40.125 }),
      (2023, 30, Changes { ..changes, new_trees: 10.125 }),
      (2025, 40, changes),
      (9999, 37.475, Changes {}),
    ]
    for (year, old_total, expected) in cases {
      statement = site.ann.send(Server.statements.of(none, year))
      expect statement.bridge == Bridge { old_total, changes: expected, new_total: 37.475 }
      expect statement.years == [2025, 2023, 2020]
      expect site.crew.send(Server.statements.of(site.ann_id, year)) == statement
    }
  })
}

test "an owner can't ask for another's statement" {
  play(() => {
    (site, (bo, _)) = (surveyed_forest(), invited("bo"))
    expect bo.send(Server.statements.of(site.ann_id, none)) fails e and e.kind is :not_found
    expect bo.send(Server.statements.of(none, none)).plots.is_empty()
  })
}
