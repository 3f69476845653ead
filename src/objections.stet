// A reading has to make sense beside what the plot's earlier surveys said about its tag.
import ../share/trees { Reading, Readings, Tag }

pub type Objection =
  | unknown_tree
  | retired_tag
  | nothing_to_correct
  | same_volume
  | corrected_and_struck

pub table Objection.message(self) -> Str {
  :unknown_tree         => "wasn't standing in the previous survey. Check the tag."
  :retired_tag          => "was written off in an earlier survey. If that was a mistake, correct it."
  :nothing_to_correct   => "is in the plot's first survey, so there's nothing to correct."
  :same_volume          => "already had that volume in the previous survey."
  :corrected_and_struck => "can't be both struck off and given a corrected volume."
}

// `history` has the readings of the plot's published surveys, oldest first.
pub fn find(history: [Readings], tag: Tag, reading: Reading) -> Objection? {
  reported = history.last()?.get(tag)?.volume() else 0
  if reading.correction is some(correction) {
    if history.is_empty() { return :nothing_to_correct }
    if reading.finding is :struck_off(_) { return :corrected_and_struck }
    return if correction.volume == reported { :same_volume } else { none }
  }

  if reported > 0 { return none }
  if history.any(earlier => earlier.has(tag)) { return :retired_tag }
  if reading.is_standing() { none } else { :unknown_tree }
}
