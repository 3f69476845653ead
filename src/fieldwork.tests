import tasks
import server/scenarios { TestClient, kill }
import ../share/trees { Correction, Finding, Species }
import ./forest {
  day, import_survey, new_forest, open_second_survey, publish_survey, start_survey, surveyed_forest,
}
import ./main { play }
import ./people { invited }
import ./reports

with scenarios

const measured: Reading? = Reading { finding: :standing(1.5), species: "Oak" }

test "the crew records a tree, which outlasts a restart, and takes it back" {
  play(() => {
    site = new_forest()
    id = start_survey(site.crew, site.ridge, "2020-06-01")
    forest.record(site.crew, id, " 007", :standing(1.5))
    kill()
    scenarios.start([])
    expect site.crew.send(Server.fieldwork.sheet(id)).lines
      == [Line { tag: "7", species: "Oak", reported: none, reading: measured }]
    _ = site.crew.send(Server.fieldwork.record(id, "7", Edit.of(measured, none)))
    expect site.crew.send(Server.fieldwork.sheet(id)).lines.is_empty()
  })
}

test "a reading that makes no sense is refused, with the reason" {
  play(() => {
    site = new_forest()
    id = start_survey(site.crew, site.ridge, "2020-06-01")
    expect forest.record(site.crew, id, "9", :dead) fails e
      and e.message == "Tree 9 wasn't standing in the previous survey. Check the tag."
    expect forest.record(site.crew, id, "a b", :standing(1)) fails e
      and e.message.starts_with("Enter a tag")
  })
}

test "a tag that was written off is refused, typed or imported, until it's a correction" {
  play(() => {
    site = surveyed_forest()
    publish_survey(site.chief, open_second_survey(site))
    id = start_survey(site.crew, site.ridge, "2026-06-01")
    for tag in ["3", "4", "10"] {  // dead, harvested and struck off
      why = "Tree {tag} was written off in an earlier survey. If that was a mistake, correct it."
      expect forest.record(site.crew, id, tag, :standing(1)) fails e and e.message == why
      expect site.crew.send(Server.fieldwork.record_many(id, "20,1\n00{tag},1")) fails e
        and e.message == why
      forest.record(site.crew, id, tag, :standing(1), corrected_to: 0.9)
    }

    expect site.crew.send(Server.fieldwork.sheet(id)).bridge.changes
      == bridge.Changes { corrections: 2.7, growth: 0.3 }
  })
}

// Of a tree's number, four bits say which surveys give its species, and three which find it gone.
test "only a tree that's brought back has a blank species filled in, with the last that it had" {
  set_time_limit(2m)
  loss = each(Finding.dead, :harvested, :struck_off("Outside"))
  play(() => {
    site = new_forest()
    var last_named = Map<Int, Species>(), gone = Set<Int>()
    for survey in 0..4 {
      id = start_survey(site.crew, site.ridge, "{2020 + survey}-06-01")
      var expected = Map<Text, Species>()
      for tree in 0..128 {
        is_named = (tree >> survey) % 2 == 1
        is_lost = survey > 0 and (tree >> (survey + 3)) % 2 == 1
        if is_lost and gone.has(tree) { continue }
        is_back = gone.swap_remove(tree)
        typed = Species.of(if is_named { "Kind {survey}" } else { " ".repeat(tree % 3) }) else never
        reading = Reading {
          finding: if is_lost { loss } else { :standing(2) },
          correction: if is_back { Correction { volume: 1, reason: "Found" } } else { none },
          species: typed,
        }

        species = if is_back and not is_named { last_named.get(tree) else typed } else { typed }
        entry = Server.fieldwork.record(id, "{tree}", Edit.of(none, some(reading)))
        expect site.crew.send(entry) == Reading { ..reading, species }
        expected["{tree}"] = species
        if is_named { last_named[tree] = typed }
        if is_lost { gone.add(tree) }
      }

      publish_survey(site.chief, id)
      published = site.ann.send(Server.reports.survey(site.ridge, survey + 1)).lines
      expect Map.of(published, line => (Text(line.tag), copy line.species)) == expected
    }
  })
}

test "a survey isn't dated in the future, or in a mistyped year" {
  play(() => {
    site = new_forest()
    wrong = each("2027-03-02", "0027-03-01")
    expect start_survey(site.crew, site.ridge, wrong) fails e
      and e.message.contains("can't be dated")
    id = start_survey(site.crew, site.ridge, "2027-03-01")
    redating = Server.fieldwork.set_date(id, Edit.of(day("2027-03-01"), day(wrong)))
    expect site.crew.send(redating) fails e and e.message.contains("can't be dated")
  })
}

test "a survey's date is from 1900 to today, wherever on earth that's latest" {
  first_midnight = time.parse("2027-03-01T10:00:00Z") else never  // on Kiritimati
  expect check_date(day("2027-03-02"), none, first_midnight) succeeds
  expect check_date(day("2027-03-02"), none, first_midnight - 1ms) fails _
  expect check_date(day("1900-01-01"), none, first_midnight) succeeds
  expect check_date(day("1899-12-31"), none, first_midnight) fails _
}

test "a date can be moved back to the previous survey's, but not past it or over a colleague's" {
  play(() => {
    site = surveyed_forest()
    id = start_survey(site.crew, site.ridge, "2025-06-01")
    expect redate(site.crew, id, "2025-06-01", "2020-05-31") fails e
      and e.message.ends_with("can't be earlier.")
    redate(site.crew, id, "2025-06-01", "2020-06-01")
    expect redate(site.chief, id, "2025-06-01", "2025-06-02") fails e
      and e.code == "changed_elsewhere"
    expect site.chief.send(Server.fieldwork.sheet(id)).date == day("2020-06-01")
  })
}

fn redate(forester: TestClient, id: Str, was: Str, now: Str) {
  _ = forester.send(Server.fieldwork.set_date(id, Edit.of(day(was), day(now))))
}

test "a correction that corrects nothing is refused, with the reason" {
  play(() => {
    site = surveyed_forest()
    id = start_survey(site.crew, site.ridge, "2025-06-01")
    expect forest.record(site.crew, id, "1", :standing(5), corrected_to: 4) fails e
      and e.message == "Tree 1 already had that volume in the previous survey."
    expect forest.record(site.crew, id, "1", :struck_off("Twice"), corrected_to: 3) fails e
      and e.message == "Tree 1 can't be both struck off and given a corrected volume."
  })
}

test "an owner can't start, read or change a survey, even of their own plot" {
  play(() => {
    site = new_forest()
    expect start_survey(site.ann, site.ridge, "2020-06-01") fails e and e.kind is :forbidden
    id = start_survey(site.crew, site.ridge, "2020-06-01")
    expect site.ann.send(Server.fieldwork.sheet(id)) fails e and e.kind is :forbidden
    expect site.ann.send(Server.fieldwork.record_many(id, "1,9")) fails e and e.kind is :forbidden
    redating = Server.fieldwork.set_date(id, Edit.of(day("2020-06-01"), day("2020-06-02")))
    expect site.ann.send(redating) fails e and e.kind is :forbidden
    expect forest.record(site.ann, id, "1", :standing(9)) fails e and e.kind is :forbidden
  })
}

test "of three people who act at once, one starts the survey and one records each tree" {
  // They set off in each of the six orders, and the simulation varies the rest.
  (first, step) = (each(0..3), each(1, 2))
  play(() => {
    site = new_forest()
    people = [copy site.crew, copy site.chief, invited("di", :crew).0]
    crew = List.filled_by(3, i => copy people[(first + i * step) % 3])
    simulate(only: [], () => {
      starting = Server.fieldwork.start(site.ridge, day("2020-06-01"))
      started = tasks.map_index(3, i => some(crew[i].send(starting)) catch _ { none })
      [id] = started.filter_map(it => copy it) else panic("exactly one should have started")
      replies = tasks.map_index(3, i => {
        forest.record(crew[i], id, "OWN-{i}", :standing(1))
        reading = Reading { finding: :standing(1), note: "By number {i}" }
        crew[i].post_call(Server.fieldwork.record(id, "1", Edit.of(none, some(reading))))
      })

      expect replies.count(reply => reply.status() == 200) == 1
      saved = site.crew.send(Server.fieldwork.sheet(id)).lines
      winner = replies.find_where(reply => reply.status() == 200) else never
      expect saved.size == 4
      expect saved.first_where(line => line.tag == "1")?.reading?.note == "By number {winner}"
    })
  })
}

test "a plot that's full can still be resurveyed, but takes no more trees" {
  set_time_limit(2m)
  play(() => {
    site = new_forest()
    for year in 2020..=2021 {
      rows = List.filled_by(2_000, i => "{i},{year - 21},Giant sequoia")
      id = import_survey(site, year, rows.join("\n"))
      expect forest.record(site.crew, id, "EXTRA", :standing(1)) fails e
        and e.message.contains("up to 2,000 trees")
      expect site.crew.send(Server.fieldwork.sheet(id)).bridge.new_total.to_int(:down)
        == 2_000 * (year - 21)
      publish_survey(site.chief, id)
    }
  })
}
