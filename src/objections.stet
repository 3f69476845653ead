// A reading has to make sense beside what the plot's earlier surveys said about its tag.
import ../share/trees { Reading, Readings, Tag }
import ./matching

pub type Objection =
  | unknown_tree
  | retired_tag
  | nothing_to_correct
  | same_volume
  | corrected_and_struck

pub table Objection.message(self) -> Str {
  :unknown_tree         => "wasn't standing in the previous survey. Check the tag."
  :retired_tag          => "was written off in an earlier survey. If that was a mistake, correct it."
  :nothing_to_correct   => "is in the plot's first survey, so there's nothing to correct."
  :same_volume          => "already had that volume in the previous survey."
  :corrected_and_struck => "can't be both struck off and given a corrected volume."
}

// `history` has the readings of the plot's published surveys, oldest first.
pub fn find(history: [Readings], tag: Tag, reading: Reading) -> Objection? {
  spec was_standing = history.last()?.get(tag)?.finding is some(:standing(_))
  spec was_used = any earlier in history { earlier.has(tag) }

  // A tag that was written off, however long ago, only comes back as a correction.
  claim (result == :retired_tag) == (was_used and not was_standing and reading.correction is none)

  // Anything may have become of a standing tree, and an unused tag may be given to a new one.
  claim if reading.correction is none {
    (result is none) == (was_standing or (not was_used and reading.finding is :standing(_)))
  }

  // A correction has to change what the previous survey said, of a tree that still counts.
  claim if reading.correction is some(fix) {
    (result is none)
      == (history.last() is some(previous)
        and previous.get(tag)?.finding != :standing(fix.volume)
        and reading.finding is not :struck_off(_))
  }

  reported = history.last()?.get(tag)?.volume() else 0
  if reading.correction is some(correction) {
    if history.is_empty() { return :nothing_to_correct }
    if reading.finding is :struck_off(_) { return :corrected_and_struck }
    return if correction.volume == reported { :same_volume } else { none }
  }

  if reported > 0 { return none }
  if history.any(earlier => earlier.has(tag)) { return :retired_tag }
  if reading.is_standing() { none } else { :unknown_tree }
}

// No tag is counted among a survey's new trees if any earlier survey had it.
pub proof fn no_tag_is_new_twice(history: [Readings], current: Readings) {
  require history.size > 0 and matching.match_tags(history[history.size - 1], current) returns _
  require every tag, reading in current { find(history, tag, reading) is none }
  claim every line in matching.match_tags(history[history.size - 1], current) {
    line.explain().changes.new_trees == 0 or every earlier in history { not earlier.has(line.tag) }
  }
}
