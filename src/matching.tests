import ../share/bridge { Changes }
import ../share/trees { Correction, Reading }

fn survey(readings: [(Int, Reading)]) -> Readings {
  Map.of(readings, ((number, reading)) => (Tag.of("{number}") else never, copy reading))
}

test "tags are matched whatever their order, and a tree that's gone isn't looked for" {
  previous = survey([
    (1, Reading { finding: :standing(1), species: "Oak" }),
    (2, Reading { finding: :dead }),
    (3, Reading { finding: :standing(3) }),
  ])
  current = survey([(4, Reading { finding: :standing(0.4) }), (3, Reading { finding: :harvested })])
  expect match_tags(previous, current) == [
    Line { tag: "1", species: "Oak", reported: 1, reading: none },
    Line { tag: "3", reported: 3, reading: Reading { finding: :harvested } },
    Line { tag: "4", reported: none, reading: Reading { finding: :standing(0.4) } },
  ]
  expect not accounts_for(previous, current)
}

test "a retagged tree is matched by its former tag, and has one line under its new one" {
  previous = survey([(1, Reading { finding: :standing(1) }), (2, Reading { finding: :dead })])
  retagged = Reading { finding: :standing(1.5), former_tag: "1" }
  current = survey([(9, retagged)])
  expect match_tags(previous, current) == [Line { tag: "9", reported: 1, reading: retagged }]
  expect accounts_for(previous, current)
  expect not accounts_for(previous, survey([(9, Reading { ..retagged, former_tag: "2" })]))
}

expect restate(survey([]), survey([])) == Bridge {}

// This is the forester's identity, which finds growth as whatever the other causes leave over.
test "growth is what's left once everything else is explained" (pairs: List<(Reading?, Reading)>) {
  var previous = survey([]), current = survey([])
  var start: CubicMeters = 0, lost: CubicMeters = 0, ingrowth: CubicMeters = 0
  for number, pair in pairs {
    (earlier, reading) = pair
    tag = Tag.of("{number}") else never
    if earlier is some(found) { previous[tag] = found }
    if reading.former_tag is none {
      current[tag] = reading
    } else {
      current[Tag.of("NEW-{number}") else never] = Reading { ..reading, former_tag: tag }
    }

    if reading.finding is :struck_off(_) { continue }
    really_was: CubicMeters = reading.correction?.volume else earlier?.volume() else 0
    start += really_was
    if not reading.is_standing() { lost += really_was }
    if really_was == 0 { ingrowth += reading.volume() }
  }

  changes = restate(previous, current).changes
  expect changes.corrections == start - total(previous)
  expect changes.new_trees == ingrowth and changes.death + changes.harvest == -lost
  expect changes.growth == total(current) - start + lost - ingrowth
}
