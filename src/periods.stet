// Explains the change in one plot over a period, which is all but the first `skipped` surveys of
// its `history`.
part proofs/periods
part proofs/retagging

import ../share/bridge { Bridge, Changes }
import ../share/lines { Line }
import ../share/trees { CubicMeters, Reading, Readings, Tag }
import ./matching
import ./objections
import ./retags

// Leads from the last of the surveys that are skipped to the plot's latest, tree by tree. Each tree
// has one tag throughout `history`.
pub fn bridge_after(history: [Readings], skipped: Size) -> Bridge {
  require skipped <= history.size
  claim if follows_each_tag(history) { result.adds_up() }
  claim result.old_total == total_after(history, skipped)
  claim result.new_total == total_after(history, history.size)
  claim result.is_sum_of(
    tags_in(history[max(0, skipped - 1)..]).map(tag => tree_after(history, skipped, tag))
  )

  tags = tags_in(history[max(0, skipped - 1)..])
  proof shares_make_total(history, skipped - 1, tags)
  proof shares_make_total(history, history.size - 1, tags)
  proof sums_by_tag(history, skipped, tags)
  whole = bridge.combined(tags.map(tag => tree_after(history, skipped, tag)))

  // Without this step, the claim about the new total takes a long search.
  prove whole.new_total == tags.sum(tag => as_published(history, history.size - 1, tag))
  whole
}

fn tags_in(surveys: [Readings]) -> List<Tag> {
  claim result.all_distinct(tag => tag)
  claim every survey in surveys {
    every tag, _ in survey { result.has(tag) }
  }

  Set.of(surveys.flat_map(survey => survey.keys())).into_list()
}

fn tree_after(history: [Readings], skipped: Size, tag: Tag) -> Bridge {
  Bridge {
    old_total: as_published(history, skipped - 1, tag),
    changes: changes_after(history, skipped, tag),
    new_total: as_published(history, history.size - 1, tag),
  }
}

// Only where a tree starts and ends matters, so a mistake that's both made and corrected on the way
// counts for nothing.
fn changes_after(history: [Readings], skipped: Size, tag: Tag) -> Changes {
  Span { first, last, was_struck_off } = span_after(history, skipped, tag) else return Changes {}
  reported = as_published(history, skipped - 1, tag)

  // A volume is corrected by the next survey's entry or, if that was repeated, by its last repeat.
  restated = as_corrected(history, first - 1, tag, by: last_repeat(history, first, tag))
  start = if restated > 0 {
    restated
  } else {
    as_corrected(history, first, tag, by: last_repeat(history, first + 1, tag))
  }

  // A tree that had no volume before its first entry, even as corrected, is a new one.
  new_trees = if restated == 0 and not was_struck_off { start } else { 0 }
  opening = Changes { corrections: start - new_trees - reported, new_trees }

  // If the last entry is a repeat, the tree is lost just once, at the volume that it gives.
  lost = as_corrected(history, last - 1, tag, by: last)
  match history[last][tag].finding {
    :standing(now) => Changes { ..opening, growth: now - start }
    :dead => Changes { ..opening, growth: lost - start, death: -lost }
    :harvested => Changes { ..opening, growth: lost - start, harvest: -lost }
    :struck_off(_) => Changes { corrections: -reported }
  }
}

// A tree's entries count from the one in `history[first]` to the one in `history[last]`.
// `was_struck_off` is set if the period struck it off before those.
data Span { first: Size, last: Size, was_struck_off: Bool }

// Returns none if the period has no entry for the tree.
fn span_after(history: [Readings], skipped: Size, tag: Tag) -> Span? {
  claim (result is none) == every i in skipped..history.size { not history[i].has(tag) }
  claim if result is some(span) { is_span(span, history, skipped, tag) }

  last = try history.find_last_where(survey => survey.has(tag))
  if last < skipped { return none }
  var first = last
  for at in reverse skipped..last {
    entry = history[at].get(tag) else continue

    // Striking a tree off voids its earlier figures, so it starts again when it's brought back.
    if entry.finding is :struck_off(_) { return Span { first, last, was_struck_off: true } }
    first = at
  }

  Span { first, last, was_struck_off: false }
}

// A tree's share of the total of `history[i]`. Before the first survey, that's nothing.
fn as_published(history: [Readings], i: Int, tag: Tag) -> CubicMeters {
  history.get(i)?.get(tag)?.volume() else 0
}

// What that share should have been, going by the tree's entry in `history[by]`.
fn as_corrected(history: [Readings], i: Int, tag: Tag, by: Int) -> CubicMeters {
  history.get(by)?.get(tag)?.correction?.volume else as_published(history, i, tag)
}

// A dead or harvested tree's volume is corrected by entering it the same way again. Returns the
// last survey that does so for the entry in `history[at]`, or else `at`.
fn last_repeat(history: [Readings], at: Int, tag: Tag) -> Int {
  claim result == at or corrects_loss(history, tag, at, result)
  claim every later in result + 1..history.size { not corrects_loss(history, tag, at, later) }

  loss = history.get(at)?.get(tag)?.finding
  if loss is not some(:dead | :harvested) { return at }
  var latest = at
  for later in at + 1..history.size {
    entry = history[later].get(tag) else continue
    if entry.finding != loss { break }
    if entry.correction is not none { latest = later }
  }

  latest
}

// ## For claims

// It has the tree's entries since the period last struck it off, or else all of the period's. Only
// its last entry may be a striking off.
spec fn is_span(span: Span, history: [Readings], skipped: Size, tag: Tag) -> Bool {
  Span { first, last, was_struck_off } = span
  skipped <= first <= last < history.size
    and (every i in first..last { not is_struck_off(history[i], tag) })
    and if was_struck_off {
      any struck in skipped..first {
        is_struck_off(history[struck], tag) and spans(history, struck + 1, tag, first, last)
      }
    } else {
      spans(history, skipped, tag, first, last)
    }
}

// The tree is dead or harvested in `history[at]`, and its entries up to `history[to]` all agree.
spec fn stays_lost(history: [Readings], tag: Tag, at: Int, to: Int) -> Bool {
  0 <= at <= to < history.size
    and history[at].get(tag)?.finding is some(:dead | :harvested)
    and every i in at..=to {
      if history[i].has(tag) {
        history[i].get(tag)?.finding == history[at].get(tag)?.finding
      }
    }
}

// Its entry in `history[later]` is that loss or a repeat of it, and gives a corrected volume.
spec fn corrects_loss(history: [Readings], tag: Tag, at: Int, later: Int) -> Bool {
  stays_lost(history, tag, at, later) and history[later].get(tag)?.correction is not none
}

pub spec fn total_after(history: [Readings], count: Int) -> CubicMeters {
  if history.get(count - 1) is some(readings) { matching.total(readings) } else { 0 }
}

// Every tree that stood in a survey is in the next one once, under its tag or a new one. This holds
// of what's published.
pub spec fn follows_each_tree(history: [Readings]) -> Bool {
  every i in 1..history.size {
    matching.accounts_for(history[i - 1], history[i])
      and matching.counts_once(history[i - 1], history[i])
  }
}

// Every tag that stood in a survey is in the next one. This holds of what's published only once
// each tree is put under its first tag.
pub spec fn follows_each_tag(history: [Readings]) -> Bool {
  every i in 1..history.size {
    every tag, reading in history[i - 1] {
      if reading.finding is :standing(_) { history[i].has(tag) }
    }
  }
}
