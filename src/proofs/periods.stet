// What's proved about a period, beyond the claims on `bridge_after`.
part of periods

// ## One tree
// These follow the rules in NOTES.md, and call none of the code's helpers. The first two are for a
// tree with no repeat, since `repeat_corrects_its_entry` takes those out one by one.

// `first` and `last` are the first and last of the period's surveys that have this tag.
spec fn spans(history: [Readings], skipped: Size, tag: Tag, first: Size, last: Size) -> Bool {
  skipped <= first <= last < history.size
    and history[first].has(tag)
    and history[last].has(tag)
    and every i in skipped..history.size {
      if history[i].has(tag) { first <= i <= last }
    }
}

// What `history[i]` said that the tree had.
spec fn said_to_have(history: [Readings], i: Int, tag: Tag) -> CubicMeters {
  if 0 <= i < history.size and history[i].get(tag)?.finding is some(:standing(volume)) {
    return volume
  }

  0
}

spec fn really_had(history: [Readings], i: Int, tag: Tag) -> CubicMeters {
  if 0 <= i + 1 < history.size and history[i + 1].get(tag)?.correction is some(fix) {
    return fix.volume
  }

  said_to_have(history, i, tag)
}

spec fn is_struck_off(survey: Readings, tag: Tag) -> Bool {
  survey.get(tag)?.finding is some(:struck_off(_))
}

// Each of the five changes, for a tree that the period's surveys mention. The next proof has the
// one other case: a tree that's struck off in the period, but doesn't end that way.
pub proof fn tree_runs_from_start_to_end(
  history: [Readings],
  skipped: Size,
  tag: Tag,
  first: Size,
  last: Size,
) {
  require follows_each_tag(history) and spans(history, skipped, tag, first, last)
  require is_struck_off(history[last], tag)
    or (has_no_repeat(history, tag, first)
      and every i in first..last { not is_struck_off(history[i], tag) })

  spec changes = tree_after(history, skipped, tag).changes
  spec reported = said_to_have(history, skipped - 1, tag)
  spec is_new = reported == 0 and history[first][tag].correction is none
  spec start = really_had(history, if is_new { first } else { first - 1 }, tag)
  spec fate = history[last][tag].finding
  spec end = really_had(history, if fate is :standing(_) { last } else { last - 1 }, tag)

  claim changes.death == if fate is :dead { -end } else { 0 }
  claim changes.harvest == if fate is :harvested { -end } else { 0 }
  claim changes.growth == if fate is :struck_off(_) { 0 } else { end - start }
  claim changes.new_trees == if fate is :struck_off(_) or not is_new { 0 } else { start }
  claim changes.corrections
    == if fate is :struck_off(_) or is_new { -reported } else { start - reported }

  // Without these steps, the claims take a long search.
  if fate is :struck_off(_) { return }
  prove span_after(history, skipped, tag) == Span { first, last, was_struck_off: false }
  entries_speak_for_themselves(history, tag, first)
}

// The tree was last struck off in `history[struck]`, and brought back in `history[back]`.
pub proof fn struck_off_tree_starts_again(
  history: [Readings],
  skipped: Size,
  tag: Tag,
  struck: Size,
  back: Size,
  last: Size,
) {
  require skipped <= struck and spans(history, struck + 1, tag, back, last)
  require is_struck_off(history[struck], tag) and has_no_repeat(history, tag, back)
  require every i in back..=last { not is_struck_off(history[i], tag) }

  spec changes = tree_after(history, skipped, tag).changes
  spec fate = history[last][tag].finding
  spec end = really_had(history, if fate is :standing(_) { last } else { last - 1 }, tag)

  claim changes.death == if fate is :dead { -end } else { 0 }
  claim changes.harvest == if fate is :harvested { -end } else { 0 }
  claim changes.new_trees == 0

  // The check on entries only lets a tree come back with a correction.
  claim if history[back][tag].correction is some(start) {
    changes.growth == end - start.volume
      and changes.corrections == start.volume - said_to_have(history, skipped - 1, tag)
  }

  prove span_after(history, skipped, tag) == Span { first: back, last, was_struck_off: true }
  entries_speak_for_themselves(history, tag, back)
}

pub proof fn unmentioned_tree_changes_nothing(history: [Readings], skipped: Size, tag: Tag) {
  require skipped <= history.size and every survey in history[skipped..] { not survey.has(tag) }
  claim tree_after(history, skipped, tag).changes == Changes {}
}

// Whatever becomes of it later, a tree whose first entry in a period is a correction isn't new.
pub proof fn overlooked_tree_is_never_new(
  history: [Readings],
  skipped: Size,
  tag: Tag,
  first: Size,
) {
  require skipped <= first < history.size and history[first].get(tag)?.correction is not none
  require every i in skipped..first { not history[i].has(tag) }
  claim tree_after(history, skipped, tag).changes.new_trees == 0
}

// Nor is one whose tag was used before the period, if there was no objection to its readings in the
// period. `earlier_tree_is_never_new` follows retaggings too, but only covers a plot in which every
// entry of every survey passed the check. A start doesn't test that of an older release's data.
pub proof fn earlier_tag_is_never_new(history: [Readings], skipped: Size, tag: Tag, earlier: Size) {
  require earlier < skipped <= history.size and history[earlier].has(tag)
  require every i in skipped..history.size {
    if history[i].get(tag) is some(reading) { objections.find(history[..i], tag, reading) is none }
  }

  claim tree_after(history, skipped, tag).changes.new_trees == 0
}

// ## Repeats

// The tree's entry in `history[later]` says dead or harvested, and so did its latest earlier one,
// in `history[earlier]`.
spec fn repeats(history: [Readings], tag: Tag, earlier: Int, later: Int) -> Bool {
  0 <= earlier < later < history.size
    and history[earlier].get(tag)?.finding is some(:dead | :harvested)
    and history[later].get(tag)?.finding == history[earlier].get(tag)?.finding
    and every i in earlier + 1..later { not history[i].has(tag) }
}

spec fn has_no_repeat(history: [Readings], tag: Tag, from: Size) -> Bool {
  every earlier in from..history.size {
    every later in from..history.size { not repeats(history, tag, earlier, later) }
  }
}

// The volume that a period takes the tree to have had in `history[i]`, for proof steps.
spec fn as_counted(history: [Readings], i: Int, tag: Tag) -> CubicMeters {
  as_corrected(history, i, tag, by: last_repeat(history, i + 1, tag))
}

// With no repeat, each entry is read with its own correction.
proof fn entries_speak_for_themselves(history: [Readings], tag: Tag, from: Size) {
  require has_no_repeat(history, tag, from)
  claim every at in from..=history.size { last_repeat(history, at, tag) == at }
}

// Over a period that has both, a corrected volume gives the same figures whether it came in a
// repeat, as in `history`, or with the entry that was repeated, as in `merged`.
pub proof fn repeat_corrects_its_entry(
  history: [Readings],
  merged: [Readings],
  skipped: Size,
  tag: Tag,
  earlier: Size,
  later: Size,
) {
  require skipped <= earlier and repeats(history, tag, earlier, later)

  // The check on entries lets no repeat in without one.
  spec correction = history[later][tag].correction

  require correction is not none
  require merged.size == history.size and not merged[later].has(tag)
  require merged[earlier].get(tag) == Reading { ..history[earlier][tag], correction }
  require every i in 0..history.size {
    i == earlier or i == later or merged[i].get(tag) == history[i].get(tag)
  }

  claim tree_after(history, skipped, tag) == tree_after(merged, skipped, tag)

  prove every i in -1..history.size {
    as_published(history, i, tag) == as_published(merged, i, tag)
  }

  // Every entry but the repeat is read with the same correction in both books.
  prove every i in -1..history.size {
    i + 1 == later or as_counted(history, i, tag) == as_counted(merged, i, tag)
  } by {
    prove every to in 0..history.size {
      i + 1 == later or stays_lost(history, tag, i + 1, to) == stays_lost(merged, tag, i + 1, to)
    }
  }

  span = span_after(history, skipped, tag) else return
  merged_last = if span.last == later { earlier } else { span.last }
  prove span_after(merged, skipped, tag) == Span { ..span, last: merged_last }
  prove as_counted(history, span.last - 1, tag) == as_counted(merged, merged_last - 1, tag)
}

// ## A period of one survey

// The statement and the report are worked out separately, and agree on all seven figures.
pub proof fn one_survey_is_its_report(kept: [Readings], history: [Readings], previous: Readings) {
  require history.size > 0 and follows_each_tree(history) and retags.keeps_first_tags(kept, history)
  require if history.size == 1 {
    previous.size == 0 and matching.counts_once(previous, history[0])
  } else {
    identical(previous, history[history.size - 2])
  }

  require bridge_after(kept, history.size - 1) returns _
  require matching.restate(previous, history[history.size - 1]) returns _
  claim bridge_after(kept, history.size - 1)
    == matching.restate(previous, history[history.size - 1])

  last = history.size - 1
  (tags, matched) =
    (tags_in(kept[max(0, last - 1)..]), matching.match_tags(previous, history[last]))
  prove matching.accounts_for(previous, history[last])
    and matching.counts_once(previous, history[last])
  prove every line in matched {
    history[last].has(line.tag) and tags.has(retags.first_tag(history, line.tag))
  }

  prove every line in matched {
    tree_after(kept, last, retags.first_tag(history, line.tag)).changes == line.explain().changes
  } by {
    line_is_its_tree(kept, history, previous, line)
  }

  prove retags.is_refiled(kept[last], history[last], history)
  prove every first, _ in kept[last] {
    any line in matched { retags.first_tag(history, line.tag) == first }
  }

  tags_sum_to_lines(kept, history, last, tags, matched)
}

// Tags that have no line change nothing, and the order of the rest doesn't matter.
proof fn tags_sum_to_lines(
  kept: [Readings],
  history: [Readings],
  skipped: Size,
  tags: [Tag],
  matched: [Line],
) {
  require skipped <= kept.size and tags.all_distinct(tag => tag)
  require matched.all_distinct(line => retags.first_tag(history, line.tag))
  require every line in matched {
    tags.has(retags.first_tag(history, line.tag))
      and tree_after(kept, skipped, retags.first_tag(history, line.tag)).changes
        == line.explain().changes
  }

  require every tag in tags {
    tree_after(kept, skipped, tag).changes == Changes {}
      or any line in matched { retags.first_tag(history, line.tag) == tag }
  }

  claim have_same_changes(
    tags.map(tag => tree_after(kept, skipped, tag)),
    matched.map(line => line.explain()),
  )

  if tags.size == 0 { return }
  match matched.find_where(line => retags.first_tag(history, line.tag) == tags[0]) {
    some(at) => tags_sum_to_lines(kept, history, skipped, tags[1..], matched.without(at))
    none => tags_sum_to_lines(kept, history, skipped, tags[1..], matched)
  }
}

spec fn have_same_changes(one: [Bridge], other: [Bridge]) -> Bool {
  one.sum(part => part.changes.corrections) == other.sum(part => part.changes.corrections)
    and one.sum(part => part.changes.growth) == other.sum(part => part.changes.growth)
    and one.sum(part => part.changes.new_trees) == other.sum(part => part.changes.new_trees)
    and one.sum(part => part.changes.death) == other.sum(part => part.changes.death)
    and one.sum(part => part.changes.harvest) == other.sum(part => part.changes.harvest)
}

// ## Totals

// This spares the claims of `bridge_after` a long search.
proof fn sums_by_tag(history: [Readings], skipped: Size, tags: [Tag]) {
  require skipped <= history.size

  spec parts = tags.map(tag => tree_after(history, skipped, tag))
  claim parts.sum(part => part.old_total)
    == tags.sum(tag => as_published(history, skipped - 1, tag))
  claim parts.sum(part => part.new_total)
    == tags.sum(tag => as_published(history, history.size - 1, tag))
}

// Going tag by tag counts each of a survey's trees once.
proof fn shares_make_total(history: [Readings], i: Int, tags: [Tag]) {
  require i < history.size and tags.all_distinct(tag => tag)
  require if i >= 0 {
    every tag, _ in history[i] { tags.has(tag) }
  }

  claim tags.sum(tag => as_published(history, i, tag)) == total_after(history, i + 1)

  if i >= 0 { tags_make_total(history[i], tags) }
}

proof fn tags_make_total(survey: Readings, tags: [Tag]) {
  require tags.all_distinct(tag => tag) and every tag, _ in survey { tags.has(tag) }
  claim tags.sum(tag => survey.get(tag)?.volume() else 0) == matching.total(survey)

  if tags.size > 0 { tags_make_total(without(survey, tags[0]), tags[1..]) }
}

spec fn without(survey: Readings, tag: Tag) -> Readings {
  var rest = copy survey
  rest.swap_remove(tag)
  rest
}

// ## Corrected mistakes

// Two books tell the same story, except for what was corrected, or struck off in the period.
spec fn differ_only_in_mistakes(one: [Readings], other: [Readings], skipped: Size) -> Bool {
  one.size == other.size and every i in 0..one.size {
    one[i].keys() == other[i].keys() and every tag, _ in one[i] {
      agree_once_corrected(one, other, skipped, i, tag)
        or any later in max(skipped, i + 1)..one.size { is_struck_off(one[later], tag) }
    }
  }
}

// Their findings may differ if the next survey corrected them. But within the period, a tree that's
// wrongly struck off loses its earlier growth to corrections, so they have to agree on that. They
// also have to agree on what's repeated, since a wrong loss and then a real one looks like a
// repeat.
spec fn agree_once_corrected(
  one: [Readings],
  other: [Readings],
  skipped: Size,
  i: Int,
  tag: Tag,
) -> Bool {
  one.get(i)?.get(tag) is some(reading)
    and other.get(i)?.get(tag) is some(twin)
    and twin.correction == reading.correction
    and (twin.finding == reading.finding or one.get(i + 1)?.get(tag)?.correction is not none)
    and (i < skipped or (twin.finding is :struck_off(_)) == (reading.finding is :struck_off(_)))
    and (i < skipped or every later in 0..one.size {
      repeats(one, tag, i, later) == repeats(other, tag, i, later)
    })
}

// However wrong the corrected or struck-off figures were, the owner sees the same growth, over any
// period.
pub proof fn mistakes_never_move_growth(one: [Readings], other: [Readings], skipped: Size) {
  require skipped <= one.size and differ_only_in_mistakes(one, other, skipped)
  require bridge_after(one, skipped) returns _ and bridge_after(other, skipped) returns _
  claim bridge_after(one, skipped).changes.growth == bridge_after(other, skipped).changes.growth

  from = max(0, skipped - 1)
  flat_map_same(one[from..], survey => survey.keys(), other[from..], survey => survey.keys())
  tags = tags_in(one[from..])
  prove identical(tags, tags_in(other[from..]))
  prove every tag in tags {
    tree_after(one, skipped, tag).changes.growth == tree_after(other, skipped, tag).changes.growth
  } by {
    tree_grows_alike(one, other, skipped, tag)
  }
}

proof fn tree_grows_alike(one: [Readings], other: [Readings], skipped: Size, tag: Tag) {
  require skipped <= one.size and differ_only_in_mistakes(one, other, skipped)
  claim changes_after(one, skipped, tag).growth == changes_after(other, skipped, tag).growth

  prove every i in 0..one.size { one[i].has(tag) == other[i].has(tag) }

  Span { first, last, .. } = span_after(one, skipped, tag) else return
  prove span_after(other, skipped, tag)?.last == last
  prove is_struck_off(one[last], tag) == is_struck_off(other[last], tag)
  if is_struck_off(one[last], tag) { return }

  // The two books agree from where they last struck the tree off, and only that part counts.
  prove every i in first..one.size { not is_struck_off(one[i], tag) }
  prove every i in max(0, first - 1)..one.size {
    if one[i].has(tag) { agree_once_corrected(one, other, skipped, i, tag) }
  }

  prove span_after(one, skipped, tag) == span_after(other, skipped, tag)
  prove every at in first..one.size {
    last_repeat(one, at, tag) == last_repeat(other, at, tag)
  } by {
    losses_last_alike(one, other, tag, at, last_repeat(one, at, tag))
    losses_last_alike(other, one, tag, at, last_repeat(other, at, tag))
  }

  prove every i in first - 1..one.size { as_counted(one, i, tag) == as_counted(other, i, tag) }
  prove one[last][tag].finding == other[last][tag].finding
}

// Two books that agree on what's repeated agree on how long a tree stays lost.
proof fn losses_last_alike(one: [Readings], other: [Readings], tag: Tag, at: Size, to: Size) {
  decreases to
  require one.size == other.size and every i in at..one.size {
    every later in 0..one.size { repeats(one, tag, i, later) == repeats(other, tag, i, later) }
  }

  claim if at < to and stays_lost(one, tag, at, to) and one[to].has(tag) {
    stays_lost(other, tag, at, to)
  }

  if not (at < to and stays_lost(one, tag, at, to) and one[to].has(tag)) { return }
  found = one[at..to].find_last_where(survey => survey.has(tag)) else return
  earlier = at + found
  losses_last_alike(one, other, tag, at, earlier)
}
