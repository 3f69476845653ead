// A tree that was dead, harvested or struck off can be brought back, however long afterwards.
// `history` has the plot's surveys before the one in question, oldest first.
import ../share/lines { Line, WriteOff }
import ../share/trees { Readings, Tag }

// Says of each line's tree whether it had been written off, and how.
pub fn mark(history: [Readings], take matched: List<Line>) -> List<Line> {
  claim result
    == (old matched).map(line => Line { ..line, written_off: latest(history, line.earlier_tag()) })

  for edit line in matched { line.written_off = latest(history, line.earlier_tag()) }
  matched
}

// How the tree was written off, if that's the last that was published of it.
pub fn latest(history: [Readings], tag: Tag) -> WriteOff? {
  claim if (every survey in history { not survey.has(tag) }) { result is none }
  claim every i, survey in history {
    if survey.get(tag)?.finding is some(finding)
        and (every later in history[i + 1..] { not later.has(tag) }) {
      (result == :dead) == (finding is :dead)
        and (result == :harvested) == (finding is :harvested)
        and (result == :struck_off) == (finding is :struck_off(_))
    }
  }

  at = try history.find_last_where(survey => survey.has(tag))
  match history[at][tag].finding {
    :standing(_) => none
    :dead => :dead
    :harvested => :harvested
    :struck_off(_) => :struck_off
  }
}
