import calls { Edit }
import tasks
import server/scenarios
import ../share/bridge { Bridge, Changes }
import ../share/lines { Tally }
import ../share/trees { Correction, Finding, Reading }
import ./fieldwork
import ./forest {
  Forest, enter_survey, headings, import_survey, new_forest, publish_entries, publish_rows,
  publish_survey, record, standing, start_survey, two_trees,
}
import ./main { play }
import ./people
import ./plots
import ./reports
import ./review
import ./statements

with scenarios

// Changes a saved entry, or with none, clears it.
fn amend(site: Forest, id: Str, tag: Str, reading: Reading?) {
  saved = site.crew.send(Server.fieldwork.sheet(id)).lines.first_where(it => it.tag == tag)?.reading
  _ = site.crew.send(Server.fieldwork.record(id, tag, Edit.of(saved, reading)))
}

test "a retagged tree is the same tree, and has its species" {
  play(() => {
    (site, id) = two_trees()
    record(site.crew, id, "18", :standing(2.1))
    record(site.crew, id, "501", :standing(5.4), species: each("", " "), formerly: " 017")
    sheet = site.crew.send(Server.fieldwork.sheet(id))
    expect sheet.lines.map(line => copy line.tag) == ["501", "18"]
    expect sheet.lines[0].reading
      == Reading { finding: :standing(5.4), species: "Oak", former_tag: "17" }
    expect site.crew.send(Server.plots.one(site.ridge)).under_way?.tally
      == Tally { recorded: 2, missing: 0, shrinking: 0 }

    publish_survey(site.chief, id)
    expect site.ann.send(Server.reports.survey(site.ridge, 2)).bridge
      == Bridge { old_total: 7, changes: Changes { growth: 0.5 }, new_total: 7.5 }
    expect site.ann.send(Server.reports.survey(site.ridge, 1)).lines.map(line => copy line.tag)
      == ["17", "18"]
  })
}

test "a former tag can be changed, and clearing its entry undoes the retagging" {
  play(() => {
    (site, id) = two_trees()
    record(site.crew, id, "501", :standing(5.4), formerly: "17")
    amend(site, id, "501", Reading { finding: :standing(5.4), former_tag: "18" })
    expect site.crew.send(Server.fieldwork.sheet(id)).lines
        .map(line => "{line.tag} {line.species} {line.reported else 0} {line.is_missing()}")
      == ["17 Oak 5.000 true", "501 Ash 2.000 false"]
    amend(site, id, "501", none)
    expect lines.tally(site.crew.send(Server.fieldwork.sheet(id)).lines).missing == 2
    expect record(site.crew, id, "501", :standing(5.4), formerly: "1 7") fails e
      and e.message.starts_with("Enter a tag")
  })
}

test "a blank species is the last that the tree had, under any of its tags" {
  play(() => {
    (site, id) = two_trees()
    record(site.crew, id, "17", :standing(5), species: "")
    record(site.crew, id, "502", :standing(2), species: "Elm", formerly: "18")
    publish_survey(site.chief, id)
    publish_entries(site, 2020, [
      standing(5, tag: "501", species: "", formerly: "17"),
      standing(2, tag: "502", species: ""),
    ])
    fourth = enter_survey(site, 2025, [
      standing(5, tag: "901", species: "", formerly: "501"),
      standing(2, tag: "902", species: "", formerly: "502"),
    ])
    expect site.crew.send(Server.fieldwork.sheet(fourth)).lines.map(line => copy line.species)
      == ["Oak", "Elm"]
  })
}

// ## Refusals

// Trees 17, 18 and 19 stood in 2010. The survey of 2015 so far has 18, and 501 for 17.
fn three_trees() -> (Forest, Text) {
  site = new_forest()
  publish_rows(site, 2010, "17,5\n18,2\n19,1")
  id = enter_survey(site, 2015, [
    standing(2.1, tag: "18"),
    standing(5.4, tag: "501", formerly: "17"),
  ])
  (site, id)
}

test "an entry that would confuse two trees is refused with the first reason, and changes nothing" {
  refused: List<(Str, Tag?, Finding, Str)> = [
    ("17", none, :standing(6), "Tree 17 has been retagged as 501."),
    ("502", "17", :standing(6), "Tree 17 has been retagged as 501."),
    ("19", "18", :standing(6), "Tag 19 has been used before."),
    ("502", "99", :standing(6), "No earlier survey has tree 99."),
    ("502", "501", :standing(6), "No earlier survey has tree 501."),
    ("502", "18", :standing(6), "Tree 18 already has an entry."),
    ("502", "19", :dead, "Only a standing tree can be retagged."),
    ("502", "19", :harvested, "Only a standing tree can be retagged."),
    ("502", "19", :struck_off("Outside"), "Only a standing tree can be retagged."),
    ("19", "19", :standing(6), "Tag 19 has been used before."),
    ("502", "502", :standing(6), "No earlier survey has tree 502."),

    // Each of these has a later fault too.
    ("17", "99", :dead, "Tree 17 has been retagged as 501."),
    ("19", "17", :dead, "Tree 17 has been retagged as 501."),
    ("19", "99", :dead, "Tag 19 has been used before."),
    ("502", "99", :dead, "No earlier survey has tree 99."),
    ("502", "18", :dead, "Tree 18 already has an entry."),
  ]
  play(() => {
    (site, id) = three_trees()
    untouched = site.crew.send(Server.fieldwork.sheet(id))
    for (tag, formerly, finding, why) in refused {
      expect record(site.chief, id, tag, finding, formerly: formerly) fails e and e.message == why
      expect record(site.chief, id, tag, finding, corrected_to: 0.5, formerly: formerly) fails e
        and e.message == why
      expect site.crew.send(Server.fieldwork.sheet(id)) == untouched
    }

    expect record(site.crew, id, "502", :standing(2), corrected_to: 1, formerly: "19") fails e
      and e.message == "Tree 19 already had that volume in the previous survey."
  })
}

test "a retagged entry can be changed, and once it's cleared its tree can take another tag" {
  play(() => {
    (site, id) = three_trees()
    amend(site, id, "501", Reading { finding: :standing(5.5), former_tag: "17" })
    expect site.crew.send(Server.fieldwork.sheet(id)).bridge.changes == Changes { growth: 0.6 }
    expect amend(site, id, "501", Reading { finding: :dead, former_tag: "17" }) fails e
      and e.message == "Only a standing tree can be retagged."

    amend(site, id, "501", none)
    expect site.crew.send(Server.review.hand_in(forest.seen_now(site.crew, id))) fails e
      and e.message.ends_with("Still missing: 17, 19.")
    record(site.crew, id, "502", :standing(5.4), formerly: "17")
  })
}

test "a replaced tag is refused in the name of its tree's latest, published or not" {
  play(() => {
    (site, id) = three_trees()
    record(site.crew, id, "19", :dead)
    publish_survey(site.chief, id)
    next = start_survey(site.crew, site.ridge, "2020-06-01")
    expect record(site.crew, next, "501", :standing(6), formerly: "17") fails e
      and e.message == "Tree 17 has been retagged as 501."
    record(site.crew, next, "902", :standing(6), formerly: "501")
    expect record(site.crew, next, "17", :standing(6), corrected_to: 5) fails e
      and e.message == "Tree 17 has been retagged as 902."
    expect record(site.crew, next, "501", :standing(6), formerly: "17") fails e
      and e.message == "Tree 501 has been retagged as 902."
    expect record(site.crew, next, "19", :standing(6), formerly: "18") fails e
      and e.message == "Tag 19 has been used before."
  })
}

test "of three people who enter one tree at once, under three tags, one succeeds" {
  first = each(0..3)
  entries: List<(Text, Tag?)> = [("17", none), ("501", "17"), ("502", "17")]
  play(() => {
    (site, id) = two_trees()
    crew = [copy site.crew, copy site.chief, people.invited("di", :crew).0]
    simulate(only: [], () => {
      replies = tasks.map_index(3, i => {
        (tag, former_tag) = entries[(first + i) % 3]
        reading = Reading { finding: :standing(5.4), former_tag }
        crew[i].post_call(Server.fieldwork.record(id, tag, Edit.of(none, some(reading))))
      })

      expect replies.count(reply => reply.status() == 200) == 1
      expect site.crew.send(Server.fieldwork.sheet(id)).bridge
        == Bridge { old_total: 5, changes: Changes { growth: 0.4 }, new_total: 5.4 }
    })
  })
}

// ## Importing

test "an import retags a tree, and then only disagrees if it names another former tag" {
  rows = "Tag,Volume,Species,Notes,FORMER TAG\n501,5.4,,nail gone,17\n18,2.1,,,"
  play(() => {
    (site, id) = two_trees()
    site.crew.send(Server.fieldwork.record_many(id, rows))
    sheet = site.crew.send(Server.fieldwork.sheet(id))
    expect sheet.bridge == Bridge { old_total: 7, changes: Changes { growth: 0.5 }, new_total: 7.5 }
    expect sheet.lines.map(line => "{line.tag} {line.species}") == ["501 Oak", "18 Ash"]

    for again in [rows, "501,5.4"] { site.crew.send(Server.fieldwork.record_many(id, again)) }
    for (tag, row) in [("501", "501,5.4,,18"), ("18", "18,2.1,,17")] {
      expect site.crew.send(Server.fieldwork.record_many(id, "{headings}\n{row}")) fails e
        and e.message.starts_with("Tree {tag} already has a different entry.")
    }

    expect site.crew.send(Server.fieldwork.sheet(id)).lines == sheet.lines
  })
}

test "an import that has a tree twice records nothing, whatever the order of its rows" {
  refused: List<(Str, Str)> = [
    ("501,5.4,,17\n17,5.4,,", "Tree 17 has been retagged as 501."),
    ("17,5.4,,\n501,5.4,,17", "Tree 17 already has an entry."),
    ("501,5.4,,17\n502,5.4,,17", "Tree 17 has been retagged as 501."),
    ("502,5.4,,17\n501,5.4,,17", "Tree 17 has been retagged as 502."),
    ("501,5.4,,17\n502,5.4,,501", "No earlier survey has tree 501."),
    ("17,5.4,,18\n18,5.4,,17", "Tag 17 has been used before."),
  ]
  play(() => {
    (site, id) = two_trees()
    untouched = site.crew.send(Server.fieldwork.sheet(id))
    for (rows, why) in refused {
      expect site.crew.send(Server.fieldwork.record_many(id, "{headings}\n{rows}")) fails e
        and e.message == why
      expect site.crew.send(Server.fieldwork.sheet(id)) == untouched
    }

    site.crew.send(Server.fieldwork.record_many(id, "501,5.4,Oak,17"))
    sheet = site.crew.send(Server.fieldwork.sheet(id))
    expect sheet.bridge.changes == Changes { new_trees: 5.4 }
    expect sheet.lines.filter(line => line.is_missing()).map(line => copy line.tag) == ["17", "18"]
  })
}

test "every tree of a full plot can be retagged at once" {
  set_time_limit(2m)
  play(() => {
    site = new_forest()
    publish_rows(site, 2010, List.filled_by(2_000, i => "{i + 1},1").join("\n"))
    retagged = List.filled_by(2_000, i => "{i + 2_001},1.1,,{i + 1}")
    id = import_survey(site, 2015, "{headings}\n{retagged.join("\n")}")

    // Without its former tag, it would be one tree too many.
    expect amend(site, id, "2001", Reading { finding: :standing(1.1) }) fails e
      and e.message.contains("up to 2,000 trees")
    publish_survey(site.chief, id)
    expect site.ann.send(Server.reports.survey(site.ridge, 2)).bridge
      == Bridge { old_total: 2_000, changes: Changes { growth: 200 }, new_total: 2_200 }
  })
}

// ## A whole plot

test "200 trees that all live show no death and no new trees, though twenty tags are lost" {
  play(() => {
    site = new_forest()
    var tags = List.filled_by(200, tree => "{tree}")
    for number in 0..3 {
      var rows = Text(headings)
      for tree, edit tag in tags {
        // Trees 0 to 9 lose their tags before the second survey, and 5 to 14 before the third.
        is_lost = number > 0 and 0 <= tree - 5 * (number - 1) < 10
        former = if is_lost { replace(edit tag, "{1_000 * number + tree}") } else { "" }
        rows.add("\n{tag},{tree + 1}.{number},,{former}")
      }

      publish_rows(site, 2010 + 5 * number, rows)
    }

    expect site.ann.send(Server.statements.of(none, 2015)).bridge
      == Bridge { old_total: 20_100, changes: Changes { growth: 40 }, new_total: 20_140 }
    expect site.ann.send(Server.reports.surveys(site.ridge))[1..].map(it => it.bridge.changes)
      == [Changes { growth: 20 }, Changes { growth: 20 }]
  })
}

test "a published retagging of the wrong tree is put right by corrections, under unused tags" {
  play(() => {
    (site, second) = two_trees()
    record(site.crew, second, "18", :dead)
    record(site.crew, second, "501", :standing(9), formerly: "17")
    publish_survey(site.chief, second)
    id = start_survey(site.crew, site.ridge, "2020-06-01")
    record(site.crew, id, "501", :struck_off("It wasn't tree 17"))
    expect record(site.crew, id, "17", :standing(5.6), corrected_to: 5.3) fails e
      and e.message == "Tree 17 has been retagged as 501."
    record(site.crew, id, "601", :standing(5.6), corrected_to: 5.3)
    record(site.crew, id, "602", :standing(9.1), corrected_to: 9)
    publish_survey(site.chief, id)
    expect site.ann.send(Server.statements.of(none, 2015)).bridge.changes
      == Changes { corrections: 9.3, growth: 0.4, death: -2 }
  })
}
