import test_tabs { css, open_tab }
import server/scenarios { TestClient, anonymous }
import ./account { join_by_form, signed_in }
import ./main { play }
import ./people { invited }

pub fn add_plot(chief: TestClient, name: Str, owner_id: Str) -> Text {
  chief.send(Server.plots.add(Details { name, location: "", owner_id }))
}

test "an owner is shown their own plots, and a forester everyone's" with scenarios {
  play(() => {
    (chief, (crew, _)) = (signed_in("admin"), invited("cy", :crew))
    ((ann, ann_id), (_, bo_id)) = (invited("ann"), invited("bo"))
    _ = add_plot(chief, "Ridge", ann_id)
    _ = add_plot(chief, "Hollow", bo_id)
    expect ann.send(Server.plots.list()).map(plot => plot.name) == ["Ridge"]
    expect crew.send(Server.plots.list()).size == 2
    expect anonymous().send(Server.plots.list()) fails e and e.kind is :signed_out
  })
}

test "only a chief forester adds a plot, for an owner, under a name of its own" with scenarios {
  play(() => {
    (chief, (crew, crew_id)) = (signed_in("admin"), invited("cy", :crew))
    (ann, ann_id) = invited("ann")
    expect add_plot(crew, "Ridge", ann_id) fails e and e.kind is :forbidden
    expect add_plot(ann, "Ridge", ann_id) fails e and e.kind is :forbidden
    expect add_plot(chief, "Ridge", crew_id) fails e and e.message == "Choose one of the owners."
    _ = add_plot(chief, "Ridge", ann_id)
    expect add_plot(chief, "RIDGE", ann_id) fails e and e.message.contains("already has a plot")
  })
}

test "an invitation isn't withdrawn from someone who has a plot" with scenarios {
  play(() => {
    chief = signed_in("admin")
    chief.send(Server.people.invite("ann", "ann@example.com", :owner))
    ann_id = chief.send(Server.people.list())[1].id
    _ = add_plot(chief, "Ridge", ann_id)
    expect chief.send(Server.people.withdraw(ann_id)) fails e and e.message.contains("own a plot")
  })
}

test "someone who joins has no plots, and a sign-out clears every tab" with scenarios, test_tabs {
  play(() => {
    _ = add_plot(signed_in("admin"), "Ridge", invited("bo").1)
    tab = open_tab("/")
    join_by_form(tab, "ann")
    expect not tab.has_text(css("main"), "Ridge")
    open_tab("/").click("Sign out")
    expect tab.is_visible("Sign in")
  })
}
