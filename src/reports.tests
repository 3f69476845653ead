import server/scenarios { anonymous }
import ../share/bridge { Changes }
import ./forest { open_second_survey, publish_survey, seen_now, surveyed_forest }
import ./main { play }
import ./people { invited }
import ./review

with scenarios

test "an owner sees a survey once it's published, and the earlier one stays as it was" {
  play(() => {
    site = surveyed_forest()
    (first, second) = (Server.reports.survey(site.ridge, 1), Server.reports.survey(site.ridge, 2))
    as_published = site.ann.send(first)
    id = open_second_survey(site)
    expect site.ann.send(second) fails e and e.kind is :not_found
    expect site.ann.send(Server.reports.tree(site.ridge, "11")) fails e and e.kind is :not_found

    publish_survey(site.chief, id)
    changes = Changes { corrections: 3.5, growth: 0.85, new_trees: 0.125, death: -2, harvest: -5 }
    expect site.ann.send(second).bridge == Bridge { old_total: 30, changes, new_total: 27.475 }
    expect not as_published.is_corrected_later
    expect site.ann.send(first) == Report { ..as_published, is_corrected_later: true }
  })
}

test "nobody else's owner, and no visitor, can read a plot's surveys" {
  play(() => {
    (site, (bo, _)) = (surveyed_forest(), invited("bo"))
    expect bo.send(Server.reports.survey(site.ridge, 1)) fails e and e.kind is :not_found
    expect bo.send(Server.reports.surveys(site.ridge)) fails e and e.kind is :not_found
    expect bo.send(Server.reports.tree(site.ridge, "1")) fails e and e.kind is :not_found
    expect anonymous().send(Server.reports.survey(site.ridge, 1)) fails e and e.kind is :signed_out
    for number in [0, -1, Int.min_value(), Int.max_value()] {
      expect site.ann.send(Server.reports.survey(site.ridge, number)) fails e
        and e.kind is :not_found
    }
  })
}

test "a survey is published once, even if the server crashes or its disk fails" {
  play(() => {
    site = surveyed_forest()
    publishing = Server.review.publish(seen_now(site.chief, open_second_survey(site)), "")
    same_call = site.chief.with_header("idempotency-key", "second-survey")
    _ = simulate(() => same_call.post_call(publishing))
    expect same_call.send(publishing) == 2
    expect site.ann.send(Server.reports.surveys(site.ridge)).map(it => it.tree_count) == [6, 5]
  })
}
