// A tree that was dead, harvested or struck off can be brought back, however long afterwards.
// `history` has the plot's surveys before the one in question, oldest first.
import ../share/lines { Line, WriteOff }
import ../share/trees { Reading, Readings, Tag }

// Says of each line's tree whether it had been written off, and how.
pub fn mark(history: [Readings], take matched: List<Line>) -> List<Line> {
  claim result
    == (old matched).map(line => Line { ..line, written_off: latest(history, line.earlier_tag()) })

  for edit line in matched { line.written_off = latest(history, line.earlier_tag()) }
  matched
}

// How the tree was written off, if that's the last that was published of it.
pub fn latest(history: [Readings], tag: Tag) -> WriteOff? {
  claim if (every survey in history { not survey.has(tag) }) { result is none }
  claim every i, survey in history {
    if survey.get(tag)?.finding is some(finding)
        and (every later in history[i + 1..] { not later.has(tag) }) {
      (result == :dead) == (finding is :dead)
        and (result == :harvested) == (finding is :harvested)
        and (result == :struck_off) == (finding is :struck_off(_))
    }
  }

  at = try history.find_last_where(survey => survey.has(tag))
  match history[at][tag].finding {
    :standing(_) => none
    :dead => :dead
    :harvested => :harvested
    :struck_off(_) => :struck_off
  }
}

// If a tree that's brought back or retagged is given no species, it has the last one that it had.
// So a new tag starts with a species if its tree ever had one, and older tags needn't be searched.
pub fn with_species(history: [Readings], tag: Tag, reading: Reading) -> Reading {
  claim is_as_entered(result, reading)
  claim if reading.former_tag is none and latest(history, tag) is none { result == reading }

  if not reading.species.is_blank() { return reading }
  if reading.former_tag is none and latest(history, tag) is none { return reading }
  known_as = reading.earlier_tag(tag)
  at = history.find_last_where(survey => survey.get(known_as)?.species.is_blank() == false)
    else return reading
  Reading { ..reading, species: history[at][known_as].species }
}

// Nothing differs, except that a blank species may have been filled in.
pub spec fn is_as_entered(saved: Reading?, entered: Reading?) -> Bool {
  saved == entered
    or (saved is some(filled)
      and entered is some(typed)
      and typed.species.is_blank()
      and filled == Reading { ..typed, species: filled.species })
}
