import calls { Edit, Seen }
import server/access_test { Customer }
import server/request_search
import server/scenarios { TestClient, anonymous }
import server/two_worlds
import ../share/trees { Finding, Reading }
import ./account { joined, signed_in }
import ./forest { day, open_second_survey, record, seen_now, start_survey, surveyed_forest }
import ./main { play }
import ./people { id_of, invited }
import ./plots { Details, add_plot }
import ./review
import ./fieldwork

// This fails if an owner can see or change what's another's, or if anyone can use what's only for a
// higher role. It finds each export by itself.
test "each route keeps users apart" with scenarios {
  set_time_limit(5m)
  access_test.run(play, set_up_users, [
    :shared("/_calls/account/join"),
    :shared("/_calls/reset/*"),
  ])
}

// This covers the rules that are only checked at each save, where a missing refusal would be a 500.
test "no run of requests breaks a rule or panics" with scenarios {
  set_time_limit(5m)

  // As a parameter, the seed would have 128 values under --thorough, which takes over nine minutes.
  // The search can't read a mailed link, so reset.tests covers setting a password.
  request_search.run(play, each(1, 2, 3, 4), set_up_users, except: [
    "POST /_calls/reset/set_password",
  ])
}

// This plays a scene twice, changing only a secret, and fails if any route then sends an outsider
// something different.
test "only a chief forester can tell what someone's email address is" with scenarios {
  set_time_limit(5m)
  two_worlds.run(play, worlds => {
    (admin, (bo, _)) = (signed_in("admin"), invited("bo"))
    _ = worlds.secretly_either(
      owner: admin,
      outsiders: [bo, anonymous()],
      () => admin.post_call(Server.people.invite("Ann", "ann@example.com", :owner)),
      () => admin.post_call(Server.people.invite("Ann", "amy@example.com", :owner)),
    )
    ann_id = admin.send(Server.people.list())[2].id
    expect add_plot(bo, "Ridge", ann_id) fails e and e.kind is :forbidden
    expect add_plot(anonymous(), "Ridge", ann_id) fails e and e.kind is :signed_out
    change_passwords([bo, anonymous()])
  })
}

test "an owner can't tell that a survey is under way" with scenarios {
  set_time_limit(5m)
  two_worlds.run(play, worlds => {
    site = surveyed_forest()
    sheet = worlds.secretly(owner: site.crew, outsiders: [site.ann, anonymous()], () => {
      started = open_second_survey(site)
      site.crew.send(Server.review.hand_in(seen_now(site.crew, started)))
      site.crew.post_call(Server.fieldwork.sheet(started))
    })

    // Even someone who has guessed its id and its date learns nothing.
    id = sheet.text_at("id")
    for outsider in [copy site.ann, anonymous()] {
      _ = outsider.post_call(
        Server.fieldwork.set_date(id, Edit.of(day("2025-06-01"), day("2025-06-02")))
      )
      _ = outsider.post_call(Server.fieldwork.record_many(id, "1,9"))
    }
  })
}

test "an owner can't tell that someone else's survey has been published" with scenarios {
  set_time_limit(5m)
  two_worlds.run(play, worlds => {
    (site, (bo, _)) = (surveyed_forest(), invited("bo"))
    seen = seen_now(site.chief, open_second_survey(site))
    _ = worlds.secretly(owner: site.ann, outsiders: [bo, anonymous()], () => {
      site.chief.post_call(Server.review.publish(seen, "A good year"))
    })

    change_passwords([bo, anonymous()])
  })
}

// two_worlds can't guess a password, so the scene has to send this call for it.
fn change_passwords(outsiders: [TestClient]) {
  for outsider in outsiders {
    _ = outsider.post_call(Server.account.change_password("a-password", "ann@example.com"))
  }
}

// What the crew may use is listed after `except`, so a route that's added later is refused too.
const only_for_chiefs = """
  /_calls/people/* /_calls/plots/* /_calls/review/*
  except /_calls/plots/list /_calls/plots/one /_calls/review/hand_in
  """

// This is called for each of two owners, on one server.
fn set_up_users(name: Str) -> Customer {
  ((owner, owner_id), signed_out, chief) = (invited(name), joined("old-{name}"), signed_in("admin"))
  expect signed_out.post("/_calls/sign_out", "").status() == 204
  ((crew, _), (leaver, leaver_id)) = (invited("crew-{name}", :crew), invited("left-{name}", :chief))
  new_session = owner.post_call(Server.account.change_password("a-password", "a-password"))
  make_slips(chief, owner_id, "stray-{name}")
  plot_id = add_plot(chief, "{name} wood", owner_id)
  take_every_step(chief, crew, plot_id, name)
  Customer {
    people: [owner.with_login(new_session)],
    staff: [copy chief, copy crew],  // They may see every owner's plots.
    staff_only: [
      "/_calls/people/*", "/_calls/plots/add", "/_calls/plots/update", "/_calls/plots/remove",
      "/_calls/fieldwork/*", "/_calls/review/*",
    ],
    refused: [(signed_out, "/_calls/account/me"), (crew, only_for_chiefs)],
    leavers: [(leaver, chief.new_call(Server.people.set_disabled(leaver_id, true)))],
  }
}

// A chief forester adds a plot and a person by mistake, and changes each. The plot is removed, and
// the invitation is left for the tests to withdraw.
fn make_slips(chief: TestClient, owner_id: Str, name: Str) {
  id = add_plot(chief, "{name} wood", owner_id)
  details = chief.send(Server.plots.one(id)).details
  moved = chief.send(Server.plots.update(id, Edit.of(details, Details {
    ..details,
    location: "By {name}",
  })))

  chief.send(Server.plots.remove(id, Seen.of(moved)))

  chief.send(Server.people.invite(name, "{name}@example.com", :owner))
  person_id = id_of(chief, name)
  chief.send(Server.people.set_role(person_id, :crew))
  for is_disabled in [true, false] {
    chief.send(Server.people.set_disabled(person_id, is_disabled))
  }
}

// This leaves the plot with a published survey, and another that's under way. The crew's part comes
// first, so that the test can have them try each of the chief forester's steps.
fn take_every_step(chief: TestClient, crew: TestClient, plot_id: Str, name: Str) {
  false_start = start_survey(chief, plot_id, "2020-06-01")
  chief.send(Server.review.discard(seen_now(chief, false_start)))
  first = start_survey(crew, plot_id, "2020-06-01")

  // A list of surveys has only figures, so a leak of it is known by a volume that's this owner's.
  crew.send(Server.fieldwork.record_many(first, "1,1\n2,1{name.size}34.567\n3,1\n4,1"))
  crew.send(Server.review.hand_in(seen_now(crew, first)))
  chief.send(Server.review.send_back(seen_now(chief, first), "Check for {name}"))
  _ = chief.send(Server.review.publish(seen_now(chief, first), "Remarks for {name}"))
  second = start_survey(chief, plot_id, "2025-06-01")
  _ = chief.send(Server.fieldwork.set_date(second, Edit.of(day("2025-06-01"), day("2025-06-02"))))
  record(chief, second, "1", :dead, corrected_to: 2)
  record(chief, second, "2", :harvested)
  record(chief, second, "5", :standing(1), formerly: "4")

  // Each kind of finding is both entered and replaced.
  struck_off = Finding.struck_off("Not in {name} wood")
  var was: Reading? = none
  for finding in [copy struck_off, :standing(1), :dead, :harvested, copy struck_off] {
    was = chief.send(Server.fieldwork.record(second, "3", Edit.of(was, some(Reading { finding }))))
  }
}
