// Explains the change in one plot over a period, which is all but the first `skipped` surveys of
// its `history`.
part proofs/periods
part proofs/retagging

import ../share/bridge { Bridge, Changes }
import ../share/lines { Line }
import ../share/trees { CubicMeters, Reading, Readings, Tag }
import ./matching
import ./objections
import ./retags

// Leads from the last of the surveys that are skipped to the plot's latest, tree by tree. Each tree
// has one tag throughout `history`.
pub fn bridge_after(history: [Readings], skipped: Size) -> Bridge {
  require skipped <= history.size
  claim if is_unbroken(history) { result.adds_up() }
  claim result.old_total == total_after(history, skipped)
  claim result.new_total == total_after(history, history.size)
  claim result.changes.growth == tags_in(history[max(0, skipped - 1)..])
    .sum(tag => tree_after(history, skipped, tag).changes.growth)
  claim result.is_sum_of(
    tags_in(history[max(0, skipped - 1)..]).map(tag => tree_after(history, skipped, tag))
  )

  tags = tags_in(history[max(0, skipped - 1)..])
  proof shares_make_total(history, skipped - 1, tags)
  proof shares_make_total(history, history.size - 1, tags)
  proof sums_by_tag(history, skipped, tags)
  whole = bridge.combined(tags.map(tag => tree_after(history, skipped, tag)))

  // Without this step, the claim about the new total takes a long search.
  prove whole.new_total == tags.sum(tag => as_published(history, history.size - 1, tag))
  whole
}

fn tags_in(surveys: [Readings]) -> List<Tag> {
  claim result.all_distinct(tag => tag)
  claim every survey in surveys {
    every tag, _ in survey { result.has(tag) }
  }

  Set.of(surveys.flat_map(survey => survey.keys())).into_list()
}

fn tree_after(history: [Readings], skipped: Size, tag: Tag) -> Bridge {
  Bridge {
    old_total: as_published(history, skipped - 1, tag),
    changes: changes_after(history, skipped, tag),
    new_total: as_published(history, history.size - 1, tag),
  }
}

// Only where a tree starts and ends matters, so a mistake that's both made and corrected on the way
// counts for nothing.
fn changes_after(history: [Readings], skipped: Size, tag: Tag) -> Changes {
  period = history[skipped..]
  last = skipped + (period.find_last_where(survey => survey.has(tag)) else return Changes {})

  // Striking a tree off voids its earlier figures, so it starts again when it's brought back.
  struck = last_striking_off(history[skipped..last], tag)
  from = if struck is some(at) { skipped + at + 1 } else { skipped }
  first = from + (history[from..].find_where(survey => survey.has(tag)) else never)

  // A tree that had no volume before its first entry, even as corrected, is a new one.
  reported = as_published(history, skipped - 1, tag)
  restated = as_corrected(history, first - 1, tag)
  start = if restated > 0 { restated } else { as_corrected(history, first, tag) }
  new_trees = if struck is none { start - restated } else { 0 }
  opening = Changes { corrections: start - new_trees - reported, new_trees }

  lost = as_corrected(history, last - 1, tag)
  match history[last][tag].finding {
    :standing(now) => Changes { ..opening, growth: now - start }
    :dead => Changes { ..opening, growth: lost - start, death: -lost }
    :harvested => Changes { ..opening, growth: lost - start, harvest: -lost }
    :struck_off(_) => Changes { corrections: -reported }
  }
}

fn last_striking_off(surveys: [Readings], tag: Tag) -> Size? {
  surveys.find_last_where(survey => survey.get(tag)?.finding is some(:struck_off(_)))
}

// A tree's share of the total of `history[i]`. Before the first survey, that's nothing.
fn as_published(history: [Readings], i: Int, tag: Tag) -> CubicMeters {
  history.get(i)?.get(tag)?.volume() else 0
}

// What that share should have been, going by the next survey's entry or its last repeat.
fn as_corrected(history: [Readings], i: Int, tag: Tag) -> CubicMeters {
  history.get(last_repeat(history, i + 1, tag))?.get(tag)?.correction?.volume
    else as_published(history, i, tag)
}

// A dead or harvested tree's volume is corrected by entering it the same way again. Returns the
// last survey that does so for the entry in `history[at]`, or else `at`.
fn last_repeat(history: [Readings], at: Int, tag: Tag) -> Int {
  claim result == at or corrects_loss(history, tag, at, result)
  claim every later in result + 1..history.size { not corrects_loss(history, tag, at, later) }

  loss = history.get(at)?.get(tag)?.finding
  if loss is not some(:dead | :harvested) { return at }
  since = history[at..]
  end = since.find_where(survey => survey.has(tag) and survey.get(tag)?.finding != loss)
    else since.size
  at + (since[..end].find_last_where(survey => survey.get(tag)?.correction is not none) else 0)
}

// ## For claims

// The tree is dead or harvested in `history[at]`, and its entries up to `history[to]` all agree.
spec fn stays_lost(history: [Readings], tag: Tag, at: Int, to: Int) -> Bool {
  0 <= at <= to < history.size
    and history[at].get(tag)?.finding is some(:dead | :harvested)
    and every i in at..=to {
      if history[i].has(tag) {
        history[i].get(tag)?.finding == history[at].get(tag)?.finding
      }
    }
}

// Its entry in `history[later]` is that loss or a repeat of it, and gives a corrected volume.
spec fn corrects_loss(history: [Readings], tag: Tag, at: Int, later: Int) -> Bool {
  stays_lost(history, tag, at, later) and history[later].get(tag)?.correction is not none
}

pub spec fn total_after(history: [Readings], count: Int) -> CubicMeters {
  if history.get(count - 1) is some(readings) { matching.total(readings) } else { 0 }
}

// Each survey accounts for every tree that stood in the one before it.
pub spec fn is_linked(history: [Readings]) -> Bool {
  every i in 1..history.size {
    matching.accounts_for(history[i - 1], history[i])
      and matching.counts_once(history[i - 1], history[i])
  }
}

// The same, where each tree has one tag throughout.
pub spec fn is_unbroken(history: [Readings]) -> Bool {
  every i in 1..history.size {
    every tag, reading in history[i - 1] {
      if reading.finding is :standing(_) { history[i].has(tag) }
    }
  }
}
