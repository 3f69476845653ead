// What's proved about a period, beyond the claims on `bridge_after`.
part of statements

// ## Totals

// Going tag by tag counts each of a survey's trees once.
proof fn shares_make_total(history: [Readings], i: Int, tags: [Tag]) {
  require i < history.size and tags.all_distinct(tag => tag)
  require if i >= 0 {
    every tag, _ in history[i] { tags.has(tag) }
  }

  claim tags.sum(tag => as_published(history, i, tag)) == total_after(history, i + 1)

  if i >= 0 { tags_make_total(history[i], tags) }
}

proof fn tags_make_total(survey: Readings, tags: [Tag]) {
  require tags.all_distinct(tag => tag) and every tag, _ in survey { tags.has(tag) }
  claim tags.sum(tag => survey.get(tag)?.volume() else 0) == matching.total(survey)

  if tags.size > 0 { tags_make_total(without(survey, tags[0]), tags[1..]) }
}

spec fn without(survey: Readings, tag: Tag) -> Readings {
  var rest = copy survey
  rest.swap_remove(tag)
  rest
}

// ## Corrected mistakes

// Two books tell the same story, except for findings that the next survey corrected.
spec fn differ_only_in_mistakes(one: [Readings], other: [Readings]) -> Bool {
  one.size == other.size and every i in 0..one.size {
    one[i].keys() == other[i].keys() and every tag, reading in one[i] {
      other[i].get(tag) is some(twin)
        and twin.correction == reading.correction
        and (twin.finding == reading.finding or one.get(i + 1)?.get(tag)?.correction is not none)
    }
  }
}

// However wrong the corrected figures were, the owner sees the same growth, over any period.
pub proof fn mistakes_never_move_growth(one: [Readings], other: [Readings], skipped: Size) {
  require skipped <= one.size and differ_only_in_mistakes(one, other)
  require bridge_after(one, skipped) returns _ and bridge_after(other, skipped) returns _
  claim bridge_after(one, skipped).changes.growth == bridge_after(other, skipped).changes.growth

  from = max(0, skipped - 1)
  flat_map_same(one[from..], survey => survey.keys(), other[from..], survey => survey.keys())
  tags = tags_in(one[from..])
  prove identical(tags, tags_in(other[from..]))
  prove every tag in tags {
    tree_after(one, skipped, tag).changes.growth == tree_after(other, skipped, tag).changes.growth
  } by {
    tree_grows_alike(one, other, skipped, tag)
  }

  prove tags.sum(tag => tree_after(one, skipped, tag).changes.growth)
    == tags.sum(tag => tree_after(other, skipped, tag).changes.growth)
}

proof fn tree_grows_alike(one: [Readings], other: [Readings], skipped: Size, tag: Tag) {
  require skipped <= one.size and differ_only_in_mistakes(one, other)
  claim changes_after(one, skipped, tag).growth == changes_after(other, skipped, tag).growth

  prove every i in 0..one.size { one[i].has(tag) == other[i].has(tag) }
  prove every i in -1..one.size { as_corrected(one, i, tag) == as_corrected(other, i, tag) }
  prove one[skipped..].find_where(survey => survey.has(tag))
    == other[skipped..].find_where(survey => survey.has(tag))
  prove one[skipped..].find_last_where(survey => survey.has(tag))
    == other[skipped..].find_last_where(survey => survey.has(tag))
}
