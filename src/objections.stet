// A reading has to make sense beside what the plot's earlier surveys said about its tree, and
// its tag can only ever mean that tree.
import ../share/trees { Reading, Readings, Tag }
import ./matching
import ./retags

pub type Objection =
  | unknown_tree
  | retired_tag
  | nothing_to_correct
  | same_volume
  | corrected_and_struck

pub table Objection.message(self) -> Str {
  :unknown_tree         => "wasn't standing in the previous survey. Check the tag."
  :retired_tag          => "was written off in an earlier survey. If that was a mistake, correct it."
  :nothing_to_correct   => "is in the plot's first survey, so there's nothing to correct."
  :same_volume          => "already had that volume in the previous survey."
  :corrected_and_struck => "can't be both struck off and given a corrected volume."
}

// Checks each of `found` in turn, as it joins a survey's `entries` or replaces one. Says why the
// first that doesn't fit is refused. `history` has the plot's published surveys, oldest first.
pub fn refusal(history: [Readings], entries: Readings, found: Readings) -> Text? {
  spec all_fit = fits(history, found) and every tag, reading in found {
    every other, theirs in entries { found.has(other) or are_apart(tag, reading, other, theirs) }
  }

  // So the order of `found` makes no difference to whether it's refused.
  claim (result is none) == all_fit

  var others = entries.filter((tag, _) => not found.has(tag))
  var replaced = retags.replaced_tags(history, others)
  for tag, reading in found {
    invariant every other: Tag {
      others.get(other)
        == if not found.has(other) {
          entries.get(other)
        } else if _rest.has(other) {
          none
        } else {
          found.get(other)
        }
    }

    invariant every other: Tag {
      replaced.has(other) == (retags.was_replaced(history, other) or retags.replaces(others, other))
    }

    invariant every done, checked in found {
      _rest.has(done)
        or (fits_history(history, done, checked) and every other, theirs in others {
          other == done or are_apart(done, checked, other, theirs)
        })
    }

    prove if all_fit {
      fits_history(history, tag, reading)
        and every other, theirs in others { are_apart(tag, reading, other, theirs) }
    }

    known_as = reading.earlier_tag(tag)
    if replaced.has(tag) { return retagged_as(history, others, tag) }
    if replaced.has(known_as) { return retagged_as(history, others, known_as) }
    if reading.former_tag is some(former) {
      if history.any(earlier => earlier.has(tag)) { return "Tag {tag} has been used before." }
      if not history.any(earlier => earlier.has(former)) {
        return "No earlier survey has tree {former}."
      }

      if others.has(former) { return "Tree {former} already has an entry." }
      if not reading.is_standing() { return "Only a standing tree can be retagged." }
      replaced.add(former)
    }

    if find(history, known_as, reading) is some(objection) {
      return "Tree {known_as} {objection.message()}"
    }

    others[tag] = reading
  }

  none
}

fn retagged_as(history: [Readings], entries: Readings, tag: Tag) -> Text {
  latest = retags.latest_tag([entries], retags.latest_tag(history, tag))
  "Tree {tag} has been retagged as {latest}."
}

// `tag` is the one that `history` knows the tree by.
pub fn find(history: [Readings], tag: Tag, reading: Reading) -> Objection? {
  spec was_standing = history.last()?.get(tag)?.finding is some(:standing(_))
  spec was_used = any earlier in history { earlier.has(tag) }

  // A tag that was written off, however long ago, only comes back as a correction.
  claim (result == :retired_tag) == (was_used and not was_standing and reading.correction is none)

  // Anything may have become of a standing tree, and an unused tag may be given to a new one.
  claim if reading.correction is none {
    (result is none) == (was_standing or (not was_used and reading.finding is :standing(_)))
  }

  // A correction has to change what the previous survey said, of a tree that still counts.
  claim if reading.correction is some(fix) {
    (result is none)
      == (history.last() is some(previous)
        and previous.get(tag)?.finding != :standing(fix.volume)
        and reading.finding is not :struck_off(_))
  }

  reported = history.last()?.get(tag)?.volume() else 0
  if reading.correction is some(correction) {
    if history.is_empty() { return :nothing_to_correct }
    if reading.finding is :struck_off(_) { return :corrected_and_struck }
    return if correction.volume == reported { :same_volume } else { none }
  }

  if reported > 0 { return none }
  if history.any(earlier => earlier.has(tag)) { return :retired_tag }
  if reading.is_standing() { none } else { :unknown_tree }
}

// ## For claims

// Each of a survey's entries fits the earlier surveys, and the other entries.
pub spec fn fits(history: [Readings], survey: Readings) -> Bool {
  every tag, reading in survey {
    fits_history(history, tag, reading)
      and every other, theirs in survey { other == tag or are_apart(tag, reading, other, theirs) }
  }
}

spec fn fits_history(history: [Readings], tag: Tag, reading: Reading) -> Bool {
  not retags.was_replaced(history, tag)
    and find(history, reading.earlier_tag(tag), reading) is none
    and if reading.former_tag is some(former) {
      not retags.was_replaced(history, former)
        and (every earlier in history { not earlier.has(tag) })
        and (any earlier in history { earlier.has(former) })
        and reading.finding is :standing(_)
    }
}

// Neither entry's former tag is a tag of the other's.
spec fn are_apart(tag: Tag, reading: Reading, other: Tag, theirs: Reading) -> Bool {
  theirs.former_tag != tag
    and if reading.former_tag is some(former) { former != other and theirs.former_tag != former }
}

// So `publish` never finds a tree twice in a survey whose entries all passed the check.
pub proof fn entries_count_once(history: [Readings], current: Readings) {
  require history.size > 0 and fits(history, current)
  claim matching.counts_once(history[history.size - 1], current)
}

// No tree is counted among a survey's new trees if it's retagged, or any earlier survey had its
// tag.
pub proof fn no_tag_is_new_twice(history: [Readings], current: Readings) {
  require history.size > 0 and matching.match_tags(history[history.size - 1], current) returns _
  require fits(history, current)
  claim every line in matching.match_tags(history[history.size - 1], current) {
    line.explain().changes.new_trees == 0
      or (line.reading?.former_tag is none
        and every earlier in history { not earlier.has(line.tag) })
  }
}
