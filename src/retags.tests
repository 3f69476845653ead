import calls { Edit }
import server/scenarios
import ../share/bridge { Bridge, Changes }
import ../share/lines { Tally }
import ../share/trees { Correction, Finding, Reading }
import ./fieldwork
import ./forest { Forest, publish_survey, record, start_survey, two_trees }
import ./main { play }
import ./plots
import ./reports

with scenarios

// Changes a saved entry, or with none, clears it.
fn amend(site: Forest, id: Str, tag: Str, reading: Reading?) {
  saved = site.crew.send(Server.fieldwork.sheet(id)).lines.first_where(it => it.tag == tag)?.reading
  _ = site.crew.send(Server.fieldwork.record(id, tag, Edit.of(saved, reading)))
}

test "a retagged tree is the same tree, and has its species" {
  play(() => {
    (site, id) = two_trees()
    record(site.crew, id, "18", :standing(2.1))
    record(site.crew, id, "501", :standing(5.4), species: each("", " "), formerly: " 017")
    sheet = site.crew.send(Server.fieldwork.sheet(id))
    expect sheet.lines.map(line => copy line.tag) == ["501", "18"]
    expect sheet.lines[0].reading
      == Reading { finding: :standing(5.4), species: "Oak", former_tag: "17" }
    expect site.crew.send(Server.plots.one(site.ridge)).under_way?.tally
      == Tally { recorded: 2, missing: 0, shrinking: 0 }

    publish_survey(site.chief, id)
    expect site.ann.send(Server.reports.survey(site.ridge, 2)).bridge
      == Bridge { old_total: 7, changes: Changes { growth: 0.5 }, new_total: 7.5 }
    expect site.ann.send(Server.reports.survey(site.ridge, 1)).lines.map(line => copy line.tag)
      == ["17", "18"]
  })
}

test "a former tag can be changed, and clearing its entry undoes the retagging" {
  play(() => {
    (site, id) = two_trees()
    record(site.crew, id, "501", :standing(5.4), formerly: "17")
    amend(site, id, "501", Reading { finding: :standing(5.4), former_tag: "18" })
    expect site.crew.send(Server.fieldwork.sheet(id)).lines
        .map(line => "{line.tag} {line.species} {line.reported else 0} {line.is_missing()}")
      == ["17 Oak 5.000 true", "501 Ash 2.000 false"]
    amend(site, id, "501", none)
    expect lines.tally(site.crew.send(Server.fieldwork.sheet(id)).lines).missing == 2
    expect record(site.crew, id, "501", :standing(5.4), formerly: "1 7") fails e
      and e.message.starts_with("Enter a tag")
  })
}

test "a blank species is the last that the tree had, under any of its tags" {
  play(() => {
    (site, id) = two_trees()
    record(site.crew, id, "17", :standing(5), species: "")
    record(site.crew, id, "502", :standing(2), species: "Elm", formerly: "18")
    publish_survey(site.chief, id)
    third = start_survey(site.crew, site.ridge, "2020-06-01")
    record(site.crew, third, "501", :standing(5), species: "", formerly: "17")
    record(site.crew, third, "502", :standing(2), species: "")
    publish_survey(site.chief, third)
    fourth = start_survey(site.crew, site.ridge, "2025-06-01")
    record(site.crew, fourth, "901", :standing(5), species: "", formerly: "501")
    record(site.crew, fourth, "902", :standing(2), species: "", formerly: "502")
    expect site.crew.send(Server.fieldwork.sheet(fourth)).lines.map(line => copy line.species)
      == ["Oak", "Elm"]
  })
}
