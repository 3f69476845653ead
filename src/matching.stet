// Matches the tags in two surveys of a plot, and explains the difference between their totals.
import ../share/bridge { Bridge }
import ../share/lines { Line }
import ../share/trees { CubicMeters, Finding, Readings, Tag }
import ./retags

pub fn total(readings: Readings) -> CubicMeters {
  // The claims about totals all rest on this one.
  claim result == readings.values().sum(reading => standing_volume(reading.finding))

  readings.values().sum(reading => reading.volume())
}

spec fn standing_volume(finding: Finding) -> CubicMeters {
  if finding is :standing(volume) { volume } else { 0 }
}

// Every tree that stood in the previous survey has a reading in this one, under its tag or a new
// one.
pub fn accounts_for(previous: Readings, current: Readings) -> Bool {
  claim result == (every tag, reading in previous {
    if reading.finding is :standing(_) { current.has(tag) or retags.replaces(current, tag) }
  })

  new_tags = retags.new_tags(current)
  previous.all((tag, reading) => not reading.is_standing() or current.has(tag) or new_tags.has(tag))
}

// No two readings are of one tree, and no tree takes a tag that the previous survey had.
pub fn counts_once(previous: Readings, current: Readings) -> Bool {
  claim result == (every tag, reading in current {
    if reading.former_tag is some(former) {
      not previous.has(tag)
        and not current.has(former)
        and every other, theirs in current { other == tag or theirs.former_tag != former }
    }
  })

  new_tags = retags.new_tags(current)
  current.all((tag, reading) => {
    former = reading.former_tag else return true
    not previous.has(tag) and not current.has(former) and new_tags.get(former) == tag
  })
}

spec fn old_total(matched: [Line]) -> CubicMeters { matched.sum(line => line.explain().old_total) }
spec fn new_total(matched: [Line]) -> CubicMeters { matched.sum(line => line.explain().new_total) }

pub spec fn stood_in(survey: Readings, tag: Tag) -> Bool {
  survey.get(tag)?.finding is some(:standing(_))
}

// It has a line that earlier surveys know by this tag.
spec fn has_earlier(matched: [Line], tag: Tag) -> Bool {
  any line in matched { line.earlier_tag() == tag }
}

spec fn has_line(matched: [Line], tag: Tag) -> Bool {
  any line in matched { line.tag == tag }
}

// A line has what the two surveys say of its own tree, and not of another tree's.
pub spec fn is_paired(line: Line, previous: Readings, current: Readings) -> Bool {
  line.reading == current.get(line.tag) and match previous.get(line.earlier_tag())?.finding {
    some(:standing(volume)) => line.reported == volume
    else => line.reported is none
  }
}

// Its tree is in this survey, or else stood in the previous one and hasn't been retagged.
spec fn is_due(line: Line, previous: Readings, current: Readings) -> Bool {
  current.has(line.tag) or (stood_in(previous, line.tag) and not retags.replaces(current, line.tag))
}

// There's a line for each tree that stood in the previous survey, and each that's in this one.
pub fn match_tags(previous: Readings, current: Readings) -> List<Line> {
  spec is_clear = counts_once(previous, current)
  claim if is_clear {
    every line in result {
      is_paired(line, previous, current) and is_due(line, previous, current)
    }
  }

  claim if is_clear {
    result.all_distinct(line => line.tag) and result.all_distinct(line => line.earlier_tag())
  }

  claim if is_clear {
    every tag, _ in previous {
      if stood_in(previous, tag) { has_earlier(result, tag) }
    }
  }

  claim every tag, _ in current { has_line(result, tag) }
  claim new_total(result) == total(current)
  claim if is_clear and accounts_for(previous, current) { old_total(result) == total(previous) }

  var matched = List<Line>(), unmatched = copy current
  new_tags = retags.new_tags(current)
  for tag, earlier in previous {
    invariant new_total(matched) + total(unmatched) == total(current)
    invariant every other, left in unmatched { current.get(other) == left }
    invariant every other, _ in current { unmatched.has(other) or has_line(matched, other) }
    invariant if is_clear {
      every line in matched {
        is_paired(line, previous, current)
          and is_due(line, previous, current)
          and stood_in(previous, line.earlier_tag())
          and not _rest.has(line.earlier_tag())
      }
    }

    invariant if is_clear {
      every other, reading in current {
        unmatched.has(other)
          == (_rest.has(reading.earlier_tag(other))
            or not stood_in(previous, reading.earlier_tag(other)))
      }
    }

    invariant if is_clear { matched.all_distinct(line => line.earlier_tag()) }
    invariant if is_clear {
      every done, _ in previous {
        if stood_in(previous, done) and not _rest.has(done) { has_earlier(matched, done) }
      }
    }

    invariant if is_clear and accounts_for(previous, current) {
      old_total(matched) + _rest.entry_list().sum(left => left.value.volume()) == total(previous)
    }

    :standing(reported) = earlier.finding else continue
    tag_now: Tag = new_tags.get(tag) else tag
    reading = unmatched.swap_remove(tag_now)
    species = reading?.species else earlier.species
    matched.push(Line { tag: tag_now, species, reported, reading })
  }

  for tag, reading in unmatched {
    invariant if is_clear { matched.all_distinct(line => line.earlier_tag()) }
    invariant if is_clear {
      every line in matched {
        is_paired(line, previous, current)
          and is_due(line, previous, current)
          and not _rest.has(line.tag)
      }
    }

    invariant if is_clear {
      every done, _ in previous {
        if stood_in(previous, done) { has_earlier(matched, done) }
      }
    }

    invariant every done, _ in current { _rest.has(done) or has_line(matched, done) }
    invariant new_total(matched) + _rest.entry_list().sum(left => left.value.volume())
      == total(current)
    invariant if is_clear and accounts_for(previous, current) {
      old_total(matched) == total(previous)
    }

    matched.push(Line { tag, species: reading.species, reported: none, reading })
  }

  matched
}

pub fn restate(previous: Readings, current: Readings) -> Bridge {
  claim result.adds_up()
  claim result.is_sum_of(match_tags(previous, current).map(line => line.explain()))
  claim result.new_total == total(current)
  claim if counts_once(previous, current) and accounts_for(previous, current) {
    result.old_total == total(previous)
  }

  bridge.combined(match_tags(previous, current).map(line => line.explain()))
}

// The flags, and the counts of them, in terms of what the two surveys say.
pub proof fn flags_are_right(previous: Readings, current: Readings) {
  require counts_once(previous, current) and match_tags(previous, current) returns _

  spec matched = match_tags(previous, current)

  claim every line in matched {
    line.is_missing()
      == (stood_in(previous, line.tag)
        and not current.has(line.tag)
        and not retags.replaces(current, line.tag))
  }

  claim every line in matched {
    line.is_shrinking() == has_shrunk(previous, current, line.tag)
  }

  // The page counts no missing trees just when the server will take the survey as complete.
  claim (lines.tally(matched).missing == 0) == accounts_for(previous, current)
}

// It's standing, with less than it had before: as corrected, or else as published.
spec fn has_shrunk(previous: Readings, current: Readings, tag: Tag) -> Bool {
  known_as: Tag = current.get(tag)?.former_tag else tag
  match (previous.get(known_as)?.finding, current.get(tag)?.correction, current.get(tag)?.finding) {
    (_, some(fix), some(:standing(now))) => now < fix.volume
    (some(:standing(before)), none, some(:standing(now))) => now < before
    else => false
  }
}
