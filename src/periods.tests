// Compares any run of surveys with a slow model: a book in which the mistakes were never made.
import ../share/trees { Correction, Finding, Volume }

// Every way in which `count` published surveys can tell of tree 1. No two volumes are the same.
fn every_life(count: Int) -> List<List<Readings>> {
  if count == 0 { return [[]] }
  measured = Volume.of(CubicMeters.units(4.pow(count))) else never
  corrected = Volume.of(measured * 2) else never
  fixes: List<Correction?> = [none, Correction { volume: corrected, reason: "Misread" }]
  var lives = List<List<Readings>>()
  for past in every_life(count - 1) {
    if matching.accounts_for(past.last() else Map(), Map()) { lives.push(past + [Map()]) }
    for finding in [Finding.standing(measured), :dead, :harvested, :struck_off("Outside")] {
      for correction in fixes {
        reading = Reading { finding, correction }
        if objections.find(past, "1", reading) is none {
          lives.push(past + [Map.of_pairs([("1", reading)])])
        }
      }
    }
  }

  lives
}

// Takes out each repeat of an entry in the period, and gives that entry its corrected volume.
fn without_repeats(take life: List<Readings>, skipped: Size) -> List<Readings> {
  var latest: Size? = none
  for at in skipped..life.size {
    entry = copy life[at].get("1") else continue
    if latest is some(earlier)
        and (life[earlier]["1"].finding, entry.finding) is (:dead, :dead)
          | (:harvested, :harvested) {
      life[earlier]["1"].correction = entry.correction
      life[at].clear()
    } else {
      latest = at
    }
  }

  life
}

// Rewrites the period's surveys of tree 1 as they should have been published.
fn put_right(take life: List<Readings>, skipped: Size) -> List<Readings> {
  // Striking off takes the tree out of the old total, and it has no past until it's brought back.
  var from = skipped
  for at in skipped..life.size {
    entry = copy life[at].get("1") else continue
    if entry.finding is not :struck_off(_) { continue }
    for i in skipped..=at { life[i].clear() }
    life[skipped]["1"] = entry
    from = at + 1
  }

  for i in reverse from..life.size {
    fix = copy life[i].get("1")?.correction else continue
    if not life[from..i].any(survey => survey.has("1")) { continue }
    life[i]["1"].correction = none

    // If the survey before left the tree out, the correction is handed further back.
    finding = Finding.standing(fix.volume)
    life[i - 1].get_or_insert("1", Reading { finding, correction: fix }).finding = finding
  }

  life
}

fn sum_of_reports(history: [Readings], skipped: Size) -> Bridge {
  var before: Readings = history.get(skipped - 1) else Map(), changes = Changes {}
  old_total = matching.total(before)
  for survey in history[skipped..] {
    changes.add(matching.restate(before, survey).changes)
    before = survey
  }

  Bridge { old_total, changes, new_total: matching.total(before) }
}

test "whatever happened to a tree, a period reads as if its mistakes had never been made" {
  count = each(0..=5)
  for life in every_life(count) {
    for skipped in 0..=count {
      right = put_right(without_repeats(life, skipped), skipped)
      expect bridge_after(life, skipped) == sum_of_reports(right, skipped)
    }

    if count > 0 {
      expect bridge_after(life, count - 1) == sum_of_reports(life, count - 1)
    }
  }
}

test "whatever a tree had before it was struck off, the owner sees the same growth" (
  slips: (Volume, Volume),
) {
  for life in every_life(4) {
    struck =
      life.find_last_where(survey => survey.get("1")?.finding is some(:struck_off(_))) else continue
    var other = copy life
    for edit survey in other[..struck] {
      for _, edit reading in survey {
        if reading.is_standing() { reading.finding = :standing(slips.0) }
        if edit reading.correction is some(fix) { fix.volume = slips.1 }
      }
    }

    for skipped in 0..=struck {
      expect bridge_after(other, skipped).changes.growth
        == bridge_after(life, skipped).changes.growth
    }
  }
}

test "whatever a tree had before it was lost, a repeat keeps that out of the owner's growth" (
  slip: Volume,
) {
  (loss, gap) = (each(Finding.dead, :harvested), each(0..=2))
  lost: Readings = Map.of_pairs([("1", Reading { finding: loss })])
  correction = Correction { volume: 6, reason: "Misread" }
  repeat: Readings = Map.of_pairs([("1", Reading { finding: loss, correction })])
  for past in every_life(3) {
    if past[2].get("1")?.is_standing() != true { continue }
    var right = past + [lost], wrong = right + List.filled(gap, Readings()) + [repeat]
    right[2]["1"].finding = :standing(6)
    wrong[2]["1"].finding = :standing(slip)
    for skipped in 0..=3 {
      expect bridge_after(wrong, skipped).changes.growth
        == bridge_after(right, skipped).changes.growth
    }
  }
}

test "a plot's period is the sum of its trees'" {
  lives = every_life(4)
  var plot = List.filled(4, Readings())
  for number, life in lives {
    tag = Tag.of("{number}") else never
    for i, survey in life { plot[i][tag] = survey.get("1") else continue }
  }

  skipped = each(0..=4)
  expect bridge_after(plot, skipped)
    == bridge.combined(lives.map(life => bridge_after(life, skipped)))
}

// Every way of telling the same life with new tags, which a tree may get whenever it's standing.
fn every_tagging(life: [Readings]) -> List<(List<Readings>, Tag)> {
  last = life.last() else return [([], "1")]
  earlier = life[..life.size - 1]
  var tellings = List<(List<Readings>, Tag)>()
  for (past, tag) in every_tagging(earlier) {
    var same: Readings = Map()
    if last.get("1") is some(reading) { same[tag] = reading }
    tellings.push((past + [same], tag))
    if last.get("1") is some(reading)
        and reading.is_standing()
        and earlier.any(survey => survey.has("1")) {
      new_tag = Tag.of("NEW-{life.size}") else never
      renewed: Readings = Map.of_pairs([(new_tag, Reading { ..reading, former_tag: tag })])
      tellings.push((past + [renewed], new_tag))
    }
  }

  tellings
}

test "whatever happened to a tree, and whenever it was retagged, no figure moves" {
  count = each(1..=5)
  for life in every_life(count) {
    for (told, _) in every_tagging(life) {
      expect objections.refusal(told[..count - 1], Map(), told[count - 1]) is none
      expect sum_of_reports(told, count - 1) == sum_of_reports(life, count - 1)
      kept = retags.under_first_tags(told)
      for skipped in 0..=count {
        expect bridge_after(kept, skipped) == bridge_after(life, skipped)
      }
    }
  }
}
