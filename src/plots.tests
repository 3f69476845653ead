import test_tabs { css, open_tab }
import server/scenarios { TestClient, anonymous }
import ./account { join_by_form, signed_in }
import ./forest { new_forest, record, start_survey, surveyed_forest }
import ./main { play }
import ./people { invited }
import ./reports

pub fn add_plot(chief: TestClient, name: Str, owner_id: Str) -> Text {
  chief.send(Server.plots.add(Details { name, location: "", owner_id }))
}

test "an owner is shown their own plots, and a forester everyone's" with scenarios {
  play(() => {
    (chief, (crew, _)) = (signed_in("admin"), invited("cy", :crew))
    ((ann, ann_id), (_, bo_id)) = (invited("ann"), invited("bo"))
    _ = add_plot(chief, "Ridge", ann_id)
    _ = add_plot(chief, "Hollow", bo_id)
    expect ann.send(Server.plots.list()).map(plot => Text(plot.details.name)) == ["Ridge"]
    expect crew.send(Server.plots.list()).size == 2
    expect anonymous().send(Server.plots.list()) fails e and e.kind is :signed_out
  })
}

test "only a chief forester adds a plot, for an owner, under a name of its own" with scenarios {
  play(() => {
    (chief, (crew, crew_id)) = (signed_in("admin"), invited("cy", :crew))
    (ann, ann_id) = invited("ann")
    expect add_plot(crew, "Ridge", ann_id) fails e and e.kind is :forbidden
    expect add_plot(ann, "Ridge", ann_id) fails e and e.kind is :forbidden
    expect add_plot(chief, "Ridge", crew_id) fails e and e.message == "Choose one of the owners."
    _ = add_plot(chief, "Ridge", ann_id)
    expect add_plot(chief, "RIDGE", ann_id) fails e and e.message.contains("already has a plot")
  })
}

test "a forester is told how a survey is going, and an owner isn't" with scenarios {
  play(() => {
    site = surveyed_forest()
    id = start_survey(site.crew, site.ridge, "2025-06-01")
    for tag in ["1", "2"] { record(site.crew, id, tag, :standing(3)) }
    expect site.crew.send(Server.plots.one(site.ridge)).under_way?.tally
      == Tally { recorded: 2, missing: 4, shrinking: 1 }
    anns = site.ann.send(Server.plots.one(site.ridge))
    expect anns.under_way is none and anns.volume == 30
  })
}

test "a plot's surveys go with it to its new owner" with scenarios {
  play(() => {
    (site, (bo, bo_id)) = (surveyed_forest(), invited("bo"))
    details = site.chief.send(Server.plots.one(site.ridge)).details
    selling =
      Server.plots.update(site.ridge, Edit.of(details, Details { ..details, owner_id: bo_id }))
    expect bo.send(selling) fails e and e.kind is :forbidden
    _ = site.chief.send(selling)
    expect bo.send(Server.reports.survey(site.ridge, 1)).bridge.new_total == 30
    expect site.ann.send(Server.reports.survey(site.ridge, 1)) fails e and e.kind is :not_found
  })
}

test "an owner sees every plot while they're crew, and only their own afterward" with scenarios {
  play(() => {
    (site, (bo, bo_id)) = (surveyed_forest(), invited("bo"))
    hollow = add_plot(site.chief, "Hollow", bo_id)
    site.chief.send(Server.people.set_role(bo_id, :crew))
    expect bo.send(Server.plots.list()).size == 2
    expect bo.send(Server.reports.survey(site.ridge, 1)).bridge.new_total == 30
    site.chief.send(Server.people.set_role(bo_id, :owner))
    expect bo.send(Server.plots.list()).map(plot => copy plot.id) == [hollow]
    expect bo.send(Server.reports.survey(site.ridge, 1)) fails e and e.kind is :not_found
  })
}

test "a plot is only removed if it has no surveys" with scenarios {
  play(() => {
    site = new_forest()
    _ = add_plot(site.chief, "Mistake", site.ann_id)
    _ = start_survey(site.crew, site.ridge, "2025-06-01")
    removals = site.chief.send(Server.plots.list())
      .map(it => Server.plots.remove(it.id, Seen.of(it.details)))
    expect site.chief.send(removals[0]) fails e and e.message.contains("has surveys")
    site.chief.send(removals[1])
    expect site.ann.send(Server.plots.list()).size == 1
  })
}

test "an invitation isn't withdrawn from someone who has a plot" with scenarios {
  play(() => {
    chief = signed_in("admin")
    chief.send(Server.people.invite("ann", "ann@example.com", :owner))
    ann_id = chief.send(Server.people.list())[1].id
    _ = add_plot(chief, "Ridge", ann_id)
    expect chief.send(Server.people.withdraw(ann_id)) fails e and e.message.contains("own a plot")
  })
}

test "someone who joins has no plots, and a sign-out clears every tab" with scenarios, test_tabs {
  play(() => {
    _ = add_plot(signed_in("admin"), "Ridge", invited("bo").1)
    tab = open_tab("/")
    join_by_form(tab, "ann")
    expect not tab.has_text(css("main"), "Ridge")
    open_tab("/").click("Sign out")
    expect tab.is_visible("Sign in")
  })
}
