import tasks
import server/scenarios
import ./forest {
  day, open_second_survey, publish_survey, record, seen_now, start_survey, surveyed_forest,
}
import ./main { play }
import ./plots

with scenarios

test "a survey can't be handed in or published until every tree is accounted for" {
  play(() => {
    site = surveyed_forest()
    id = start_survey(site.crew, site.ridge, "2025-06-01")
    expect site.crew.send(Server.review.hand_in(seen_now(site.crew, id))) fails e
      and e.message.ends_with("Still missing: 1, 2, 3, 4, 5 and 1 more.")

    // A new tree doesn't make up for a missing one.
    for tag in ["1", "2", "4", "5", "10", "11"] { record(site.crew, id, tag, :standing(1)) }
    expect publish_survey(site.chief, id) fails e and e.message.ends_with("Still missing: 3.")
    record(site.crew, id, "3", :dead)
    publish_survey(site.chief, id)
  })
}

test "only a chief forester publishes, sends back or discards" {
  play(() => {
    site = surveyed_forest()
    seen = seen_now(site.crew, open_second_survey(site))
    for other in [copy site.crew, copy site.ann] {
      expect other.send(Server.review.publish(seen, "")) fails e and e.kind is :forbidden
      expect other.send(Server.review.send_back(seen, "No")) fails e and e.kind is :forbidden
      expect other.send(Server.review.discard(seen)) fails e and e.kind is :forbidden
    }

    expect site.ann.send(Server.review.hand_in(seen)) fails e and e.kind is :forbidden
  })
}

test "a survey that's handed in is locked until it's sent back" {
  play(() => {
    site = surveyed_forest()
    id = open_second_survey(site)
    expect site.chief.send(Server.review.send_back(seen_now(site.chief, id), "No")) fails e
      and e.message == "The crew still has this survey."
    site.crew.send(Server.review.hand_in(seen_now(site.crew, id)))
    expect record(site.crew, id, "20", :standing(1)) fails e and e.message.contains("handed in")
    expect site.crew.send(Server.fieldwork.record_many(id, "20,1")) fails e
      and e.message.contains("handed in")
    redating = Server.fieldwork.set_date(id, calls.Edit.of(day("2025-06-01"), day("2025-06-02")))
    expect site.crew.send(redating) fails e and e.message.contains("handed in")
    site.chief.send(Server.review.send_back(seen_now(site.chief, id), "Look by the stream"))
    record(site.crew, id, "20", :standing(1))
  })
}

test "nobody publishes or discards an entry that they haven't seen" {
  play(() => {
    site = surveyed_forest()
    id = open_second_survey(site)
    seen = seen_now(site.chief, id)
    record(site.crew, id, "20", :standing(900))
    expect site.chief.send(Server.review.publish(seen, "")) fails e
      and e.code == "changed_elsewhere"
    expect site.chief.send(Server.review.discard(seen)) fails e and e.code == "changed_elsewhere"
  })
}

test "a late entry lands neither in the published survey nor in the next one" {
  play(() => {
    site = surveyed_forest()
    id = open_second_survey(site)
    publish_survey(site.chief, id)
    expect start_survey(site.crew, site.ridge, "2025-05-31") fails e
      and e.message == "The previous survey was on 2025-06-01, so this one can't be earlier."
    next = start_survey(site.crew, site.ridge, "2025-06-01")
    expect record(site.crew, id, "20", :standing(1)) fails e
      and e.message.contains("no longer under way")
    expected = site.crew.send(Server.fieldwork.sheet(next)).lines
    expect expected.all(line => line.is_missing())
    expect expected.map(line => Text(line.tag)).sorted() == ["1", "11", "12", "2", "5"]
  })
}

type Racer = publishing | discarding | recording

test "when publishing races with an entry and a discard, just one of them happens" {
  // They set off in each of the six orders, and the simulation varies the rest.
  (first, step) = (each(0..3), each(1, 2))
  racers = List.filled_by(3, i => Racer.all[(first + i * step) % 3])
  play(() => {
    site = surveyed_forest()
    id = open_second_survey(site)
    seen = seen_now(site.chief, id)
    refusals = simulate(only: [], () => {
      tasks.map_index(3, i => match racers[i] {
        :publishing => site.chief.send(Server.review.publish(seen, "")) fails _
        :discarding => site.chief.send(Server.review.discard(seen)) fails _
        :recording => record(site.crew, id, "20", :standing(1)) fails _
      })
    })

    expect refusals.count(was_refused => not was_refused) == 1
    winner = racers[refusals.find(false) else never]
    plot = site.crew.send(Server.plots.one(site.ridge))
    expect plot.volume == if winner is :publishing { 27.475 } else { 30 }
    expect plot.under_way?.tally.recorded == if winner is :recording { some(9) } else { none }
  })
}
