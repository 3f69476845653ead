// A tree that was dead, harvested or struck off can be brought back, however long afterwards.
// `past` has the plot's surveys before the one in question, oldest first.
import ../share/lines { Line, WriteOff }
import ../share/trees { Reading, Tag }
import ./state { Survey }

// Says of each line's tree whether it had been written off, and how.
pub fn mark(past: [Survey], take matched: List<Line>) -> List<Line> {
  claim result
    == (old matched).map(line => Line { ..line, written_off: latest(past, line.earlier_tag()) })

  for edit line in matched { line.written_off = latest(past, line.earlier_tag()) }
  matched
}

// How the tree was written off, if that's the last that was published of it.
pub fn latest(past: [Survey], tag: Tag) -> WriteOff? {
  claim if (every survey in past { not survey.readings.has(tag) }) { result is none }
  claim every i, survey in past {
    if survey.readings.get(tag)?.finding is some(finding)
        and (every later in past[i + 1..] { not later.readings.has(tag) }) {
      (result == :dead) == (finding is :dead)
        and (result == :harvested) == (finding is :harvested)
        and (result == :struck_off) == (finding is :struck_off(_))
    }
  }

  at = try past.find_last_where(survey => survey.readings.has(tag))
  match past[at].readings[tag].finding {
    :standing(_) => none
    :dead => :dead
    :harvested => :harvested
    :struck_off(_) => :struck_off
  }
}

// If a tree that's brought back or retagged is given no species, it has the last one that it had.
// So a new tag starts with a species if its tree ever had one, and older tags needn't be searched.
pub fn with_species(past: [Survey], tag: Tag, reading: Reading) -> Reading {
  claim is_as_entered(result, reading)
  claim if reading.former_tag is none and latest(past, tag) is none { result == reading }

  if not reading.species.is_blank() { return reading }
  if reading.former_tag is none and latest(past, tag) is none { return reading }
  known_as = reading.earlier_tag(tag)
  at = past.find_last_where(survey => survey.readings.get(known_as)?.species.is_blank() == false)
    else return reading
  Reading { ..reading, species: past[at].readings[known_as].species }
}

// Nothing differs, except that a blank species may have been filled in.
pub spec fn is_as_entered(saved: Reading?, entered: Reading?) -> Bool {
  saved == entered
    or (saved is some(filled)
      and entered is some(typed)
      and typed.species.is_blank()
      and filled == Reading { ..typed, species: filled.species })
}
