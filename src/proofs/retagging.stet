// What's proved about retagging. `history` is a plot's published surveys, and `kept` is what they
// would be had each tree kept its first tag.
part of periods

// ## A tag means one tree

// Each survey passed the check that `State.rules` makes as it's published.
spec fn was_checked(history: [Readings]) -> Bool {
  every i in 0..history.size { objections.fits(history[..i], history[i]) }
}

// Wherever a tag appears, it leads back to the same first tag.
pub proof fn tag_means_one_tree(history: [Readings], i: Size, tag: Tag) {
  require was_checked(history) and i < history.size and history[i].has(tag)
  claim retags.first_tag(history[..i + 1], tag) == retags.first_tag(history, tag)

  last = history.size - 1
  if i == last { return }
  tag_means_one_tree(history[..last], i, tag)
}

// No two entries of a survey lead back to the same first tag, so `under_first_tags` finds none.
pub proof fn no_tree_is_counted_twice(history: [Readings]) {
  require was_checked(history) and history.size > 0
  claim retags.has_each_tree_once(history[history.size - 1], history)

  last = history.size - 1
  prove every tag, _ in history[last] {
    every other, _ in history[last] {
      other == tag or retags.first_tag(history, other) != retags.first_tag(history, tag)
    }
  } by {
    current_tags_differ(history, tag, other)
  }
}

// Two tags that haven't been replaced are on two trees.
proof fn current_tags_differ(history: [Readings], one: Tag, other: Tag) {
  require was_checked(history)
  require not retags.was_replaced(history, one) and not retags.was_replaced(history, other)
  claim one == other or retags.first_tag(history, one) != retags.first_tag(history, other)

  if history.size == 0 or one == other { return }
  last = history.size - 1

  // The last survey took neither tag from its tree, so they had two different tags before it too.
  prove not retags.replaces(history[last], one) and not retags.replaces(history[last], other)
  current_tags_differ(
    history[..last],
    history[last].get(one)?.former_tag else one,
    history[last].get(other)?.former_tag else other,
  )
}

// ## A retagged tree isn't new

// A tree that had any tag before a period isn't among its new trees, whatever its tags in the
// period.
pub proof fn earlier_tree_is_never_new(
  kept: [Readings],
  history: [Readings],
  skipped: Size,
  tag: Tag,
  earlier: Size,
) {
  require was_checked(history) and retags.keeps_first_tags(kept, history)
  require earlier < skipped <= history.size and history[earlier].has(tag)

  spec first = retags.first_tag(history[..earlier + 1], tag)
  claim tree_after(kept, skipped, first).changes.new_trees == 0

  first_tag_was_used(history[..earlier + 1], tag)
  prove every i in skipped..history.size {
    if kept[i].has(first) { as_counted(kept, i - 1, first) > 0 }
  } by {
    used_tree_had_a_volume(kept, history, i, first)
  }
}

spec fn was_used(history: [Readings], tag: Tag) -> Bool {
  any survey in history { survey.has(tag) }
}

proof fn used_tree_had_a_volume(kept: [Readings], history: [Readings], i: Size, first: Tag) {
  require was_checked(history) and retags.keeps_first_tags(kept, history)
  require 0 < i < history.size and was_used(history[..i], first)
  claim if kept[i].has(first) { as_counted(kept, i - 1, first) > 0 }

  prove objections.fits(history[..i], history[i])
  prove retags.is_refiled(kept[i], history[i], history[..i + 1])
  prove retags.is_refiled(kept[i - 1], history[i - 1], history[..i])
  prove every tag, reading in history[i] {
    retags.first_tag(history[..i + 1], tag) != first or as_counted(kept, i - 1, first) > 0
  } by {
    first_tag_was_used(history[..i], reading.earlier_tag(tag))
    prove retags.first_tag(history[..i + 1], tag)
      == retags.first_tag(history[..i], reading.earlier_tag(tag))
  }
}

proof fn first_tag_was_used(history: [Readings], tag: Tag) {
  require was_checked(history)
  claim if was_used(history, tag) {
    was_used(history, retags.first_tag(history, tag))
  } else {
    retags.first_tag(history, tag) == tag
  }

  if history.size == 0 { return }
  last = history.size - 1
  first_tag_was_used(history[..last], history[last].get(tag)?.former_tag else tag)
}

// ## Retagging moves no figure
// A period's figures are worked out from `kept`, as `statements.covers` says.

// A report's aren't, but all seven are the same as if they were.
pub proof fn retagging_moves_no_figure(kept: [Readings], history: [Readings]) {
  require history.size >= 2
    and follows_each_tree(history)
    and retags.keeps_first_tags(kept, history)

  spec last = history.size - 1

  require matching.restate(history[last - 1], history[last]) returns _
  require matching.restate(kept[last - 1], kept[last]) returns _
  require bridge_after(kept, last) returns _

  claim matching.restate(history[last - 1], history[last])
    == matching.restate(kept[last - 1], kept[last])

  refiled_history_follows_each_tag(kept, history)
  prove has_no_former_tags(kept)
  plain_history_is_kept(kept)
  one_survey_is_its_report(kept, history, history[last - 1])
  one_survey_is_its_report(kept, kept, kept[last - 1])
}

spec fn has_no_former_tags(history: [Readings]) -> Bool {
  every i in 0..history.size {
    every _, reading in history[i] { reading.former_tag is none }
  }
}

// Where nothing was retagged, there's nothing to change.
proof fn plain_history_is_kept(history: [Readings]) {
  require has_no_former_tags(history) and follows_each_tag(history)
  claim retags.keeps_first_tags(history, history) and follows_each_tree(history)

  prove every i in 0..history.size {
    retags.is_refiled(history[i], history[i], history[..i + 1])
  } by {
    plain_tags_are_first(history[..i + 1])
  }
}

proof fn plain_tags_are_first(history: [Readings]) {
  require has_no_former_tags(history)
  claim every tag: Tag { retags.first_tag(history, tag) == tag }

  if history.size > 0 { plain_tags_are_first(history[..history.size - 1]) }
}

pub proof fn refiled_history_follows_each_tag(kept: [Readings], history: [Readings]) {
  require retags.keeps_first_tags(kept, history)
  claim if follows_each_tree(history) { follows_each_tag(kept) }

  if not follows_each_tree(history) { return }
  prove every i in 1..history.size {
    every first, reading in kept[i - 1] {
      if reading.finding is :standing(_) { kept[i].has(first) }
    }
  } by {
    standing_trees_carry_on(kept[i - 1], kept[i], history[..i + 1])
  }
}

proof fn standing_trees_carry_on(before: Readings, after: Readings, history: [Readings]) {
  require history.size >= 2

  spec last = history.size - 1

  require retags.is_refiled(before, history[last - 1], history[..last])
  require retags.is_refiled(after, history[last], history)
  require matching.accounts_for(history[last - 1], history[last])
  require matching.counts_once(history[last - 1], history[last])

  claim every first, reading in before {
    if reading.finding is :standing(_) { after.has(first) }
  }

  prove every tag, reading in history[last] {
    after.has(retags.first_tag(history[..last], reading.former_tag else tag))
  }
}

// A line of the latest survey's report has the changes that its tree has under its first tag.
proof fn line_is_its_tree(kept: [Readings], history: [Readings], previous: Readings, line: Line) {
  require history.size > 0 and follows_each_tree(history) and retags.keeps_first_tags(kept, history)
  require if history.size == 1 {
    previous.size == 0
  } else {
    identical(previous, history[history.size - 2])
  }

  spec last = history.size - 1

  require history[last].has(line.tag) and matching.is_paired(line, previous, history[last])

  claim tree_after(kept, last, retags.first_tag(history, line.tag)).changes
    == line.explain().changes

  first = retags.first_tag(history, line.tag)
  prove retags.is_refiled(kept[last], history[last], history)
  prove first == retags.first_tag(history[..last], line.earlier_tag())
  prove kept[last].get(first)?.finding == line.reading?.finding
  if last > 0 {
    prove retags.is_refiled(kept[last - 1], previous, history[..last])
    prove every tag, reading in history[last] {
      retags.first_tag(history, tag)
        == retags.first_tag(history[..last], reading.former_tag else tag)
    }

    prove every tag, _ in previous {
      if matching.stood_in(previous, tag) and retags.first_tag(history[..last], tag) == first {
        tag == line.earlier_tag()
      }
    }
  }

  prove as_published(kept, last - 1, first) == (line.reported else 0)
}
