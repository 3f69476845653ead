import server/scenarios { anonymous }
import ../share/bridge { Changes }
import ../share/trees { Finding }
import ./forest {
  forest_of, new_forest, open_second_survey, publish_survey, record, seen_now, standing,
  start_survey, surveyed_forest,
}
import ./main { play }
import ./people { invited }
import ./review

with scenarios

test "an owner sees a survey once it's published, and the earlier one stays as it was" {
  play(() => {
    site = surveyed_forest()
    (first, second) = (Server.reports.survey(site.ridge, 1), Server.reports.survey(site.ridge, 2))
    as_published = site.ann.send(first)
    id = open_second_survey(site)
    expect site.ann.send(second) fails e and e.kind is :not_found
    expect site.ann.send(Server.reports.tree(site.ridge, "11")) fails e and e.kind is :not_found

    publish_survey(site.chief, id)
    changes = Changes { corrections: 3.5, growth: 0.85, new_trees: 0.125, death: -2, harvest: -5 }
    expect site.ann.send(second).bridge == Bridge { old_total: 30, changes, new_total: 27.475 }
    expect not as_published.is_corrected_later
    expect site.ann.send(first) == Report { ..as_published, is_corrected_later: true }
  })
}

test "a report points to the next survey only if that corrects it" {
  (finding, is_correction) = each((Finding.struck_off("Outside"), true), (Finding.dead, false))
  play(() => {
    site = surveyed_forest()
    id = start_survey(site.crew, site.ridge, "2025-06-01")
    for tag in ["1", "2", "3", "4", "5"] { record(site.crew, id, tag, :standing(20)) }
    record(site.crew, id, "10", finding)
    publish_survey(site.chief, id)
    expect site.ann.send(Server.reports.survey(site.ridge, 1)).is_corrected_later == is_correction
  })
}

test "a tree's history skips the surveys between its death and its return, even on one day" {
  play(() => {
    site = new_forest()
    for number in 1..=4 {
      id = start_survey(site.crew, site.ridge, "2020-06-01")
      match number {
        1 => record(site.crew, id, "1", :standing(1))
        2 => record(site.crew, id, "1", :dead)
        3 => record(site.crew, id, "2", :harvested, corrected_to: 5)
        else => record(site.crew, id, "1", :standing(3), corrected_to: 2)
      }

      publish_survey(site.chief, id)
    }

    expect site.ann.send(Server.reports.tree(site.ridge, "1")).map(it => it.number) == [1, 2, 4]
  })
}

test "a first survey may have no trees, and the next one's are then new" {
  play(() => {
    site = forest_of([[], [standing(1, tag: "A")]], from: 2020)
    expect site.ann.send(Server.reports.surveys(site.ridge)).map(it => it.bridge)
      == [Bridge {}, Bridge { changes: Changes { new_trees: 1 }, new_total: 1 }]
  })
}

test "nobody else's owner, and no visitor, can read a plot's surveys" {
  play(() => {
    (site, (bo, _)) = (surveyed_forest(), invited("bo"))
    expect bo.send(Server.reports.survey(site.ridge, 1)) fails e and e.kind is :not_found
    expect bo.send(Server.reports.surveys(site.ridge)) fails e and e.kind is :not_found
    expect bo.send(Server.reports.tree(site.ridge, "1")) fails e and e.kind is :not_found
    expect anonymous().send(Server.reports.survey(site.ridge, 1)) fails e and e.kind is :signed_out
    for number in [0, -1, Int.min_value(), Int.max_value()] {
      expect site.ann.send(Server.reports.survey(site.ridge, number)) fails e
        and e.kind is :not_found
    }
  })
}

test "a survey is published once, even if the server crashes or its disk fails" {
  play(() => {
    site = surveyed_forest()
    publishing = Server.review.publish(seen_now(site.chief, open_second_survey(site)), "")
    same_call = site.chief.with_header("idempotency-key", "second-survey")
    _ = simulate(() => same_call.post_call(publishing))
    expect same_call.send(publishing) == 2
    expect site.ann.send(Server.reports.surveys(site.ridge)).map(it => it.tree_count) == [6, 5]
  })
}
