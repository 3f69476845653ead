// An owner's statement explains the change in all of their plots together.
part proofs/periods
part proofs/retagging

import time
import server/backend { User }
import ../share/bridge { Bridge, Changes }
import ../share/lines { Line }
import ../share/trees { CubicMeters, Reading, Readings, Tag }
import ./access { Timeline }
import ./matching
import ./objections
import ./retags
import ./state { State }

// The old total is from the survey of `old_date`, and the new one from that of `new_date`.
pub data PlotChange {
  key id: Text,
  name: Text,
  old_date: time.Date?,
  new_date: time.Date?,
  bridge: Bridge,
}

// `years` are those that have a published survey, newest first.
pub data Statement { owner: Text, years: List<Int>, plots: List<PlotChange>, bridge: Bridge }

// This covers every survey from `from_year` on, or with no year, the latest survey of each plot.
// With no owner, it's the user's own.
export query of(user: User, db: State, owner_id: Text?, from_year: Int?) -> Statement {
  spec owner = owner_id else user.id
  claim succeeds == (db.names.row(owner) is not none and access.may_know_of(user, owner))

  // It has each of the owner's plots once, and nobody else's.
  claim if succeeds { result.plots.all_distinct(plot => plot.id) }
  claim if succeeds {
    every plot in result.plots { db.plots.row(plot.id)?.owner_id == owner }
  }

  claim if succeeds {
    every id: Text {
      if db.plots.row(id)?.owner_id == owner {
        any plot in result.plots { plot.id == id }
      }
    }
  }

  claim if succeeds and db.is_valid() {
    every plot in result.plots { is_from_book(plot, db, from_year) }
  }

  claim if succeeds {
    result.bridge.is_sum_of(result.plots.map(plot => plot.bridge))
  }

  claim if succeeds and db.is_valid() { result.bridge.adds_up() }

  estate = access.estate(db, user, owner_id else user.id)
  var plots = List<PlotChange>(), years = Set<Int>()
  for done, (id, plot) in estate.plots {
    invariant plots.size == done and every i in 0..done { plots[i].id == estate.plots[i].0 }

    // Each plot's change comes from its own surveys and adds up, so their sum does too.
    invariant if db.is_valid() {
      every change in plots {
        is_from_book(change, db, from_year) and change.bridge.adds_up()
      }
    }

    Timeline { history, dates } = access.timeline(db, user, id)
    for date in dates { years.add(date.year) }
    proof saved_history_follows_on(db, id, history, dates)
    plots.push(change_in(id, plot.name, history, dates, from_year))
  }

  whole = bridge.combined(plots.map(plot => plot.bridge))
  Statement { owner: estate.owner, years: years.keys().sorted().reversed(), plots, bridge: whole }
}

fn change_in(
  id: Str,
  name: Str,
  take history: List<Readings>,
  dates: [time.Date],
  from_year: Int?,
) -> PlotChange {
  require dates.size == history.size
  claim result.id == id
  claim if are_in_order(dates) and is_linked(old history) {
    covers(result, old history, dates, from_year) and result.bridge.adds_up()
  }

  skipped = match from_year {
    some(year) => dates.count(date => date.year < year)
    none => max(0, dates.size - 1)
  }

  proof if from_year is some(year) { earlier_years_come_first(dates, year) }

  // Surveys are in the order of their dates, so those that were counted are the first ones.
  prove if are_in_order(dates) { begins_after(dates, skipped, from_year) }
  kept = retags.under_first_tags(history)
  proof refiled_history_is_unbroken(kept, old history)
  PlotChange {
    id,
    name,
    old_date: dates.get(skipped - 1),
    new_date: dates.last(),
    bridge: bridge_after(kept, skipped),
  }
}

// Leads from the last of the surveys that are skipped to the plot's latest, tree by tree. Each tree
// has one tag throughout `history`.
pub fn bridge_after(history: [Readings], skipped: Size) -> Bridge {
  require skipped <= history.size
  claim if is_unbroken(history) { result.adds_up() }
  claim result.old_total == total_after(history, skipped)
  claim result.new_total == total_after(history, history.size)
  claim result.changes.growth == tags_in(history[max(0, skipped - 1)..])
    .sum(tag => tree_after(history, skipped, tag).changes.growth)
  claim result.is_sum_of(
    tags_in(history[max(0, skipped - 1)..]).map(tag => tree_after(history, skipped, tag))
  )

  tags = tags_in(history[max(0, skipped - 1)..])
  proof shares_make_total(history, skipped - 1, tags)
  proof shares_make_total(history, history.size - 1, tags)
  proof sums_by_tag(history, skipped, tags)
  whole = bridge.combined(tags.map(tag => tree_after(history, skipped, tag)))

  // Without this step, the claim about the new total takes a long search.
  prove whole.new_total == tags.sum(tag => as_published(history, history.size - 1, tag))
  whole
}

fn tags_in(surveys: [Readings]) -> List<Tag> {
  claim result.all_distinct(tag => tag)
  claim every survey in surveys {
    every tag, _ in survey { result.has(tag) }
  }

  Set.of(surveys.flat_map(survey => survey.keys())).into_list()
}

fn tree_after(history: [Readings], skipped: Size, tag: Tag) -> Bridge {
  Bridge {
    old_total: as_published(history, skipped - 1, tag),
    changes: changes_after(history, skipped, tag),
    new_total: as_published(history, history.size - 1, tag),
  }
}

// Only where a tree starts and ends matters, so a mistake that's both made and corrected on the way
// counts for nothing.
fn changes_after(history: [Readings], skipped: Size, tag: Tag) -> Changes {
  period = history[skipped..]
  last = skipped + (period.find_last_where(survey => survey.has(tag)) else return Changes {})

  // Striking a tree off voids its earlier figures, so it starts again when it's brought back.
  struck = last_striking_off(history[skipped..last], tag)
  from = if struck is some(at) { skipped + at + 1 } else { skipped }
  first = from + (history[from..].find_where(survey => survey.has(tag)) else never)

  // A tree that had no volume before its first entry, even as corrected, is a new one.
  reported = as_published(history, skipped - 1, tag)
  restated = as_corrected(history, first - 1, tag)
  start = if restated > 0 { restated } else { as_corrected(history, first, tag) }
  new_trees = if struck is none { start - restated } else { 0 }
  opening = Changes { corrections: start - new_trees - reported, new_trees }

  lost = as_corrected(history, last - 1, tag)
  match history[last][tag].finding {
    :standing(now) => Changes { ..opening, growth: now - start }
    :dead => Changes { ..opening, growth: lost - start, death: -lost }
    :harvested => Changes { ..opening, growth: lost - start, harvest: -lost }
    :struck_off(_) => Changes { corrections: -reported }
  }
}

fn last_striking_off(surveys: [Readings], tag: Tag) -> Size? {
  surveys.find_last_where(survey => survey.get(tag)?.finding is some(:struck_off(_)))
}

// A tree's share of the total of `history[i]`. Before the first survey, that's nothing.
fn as_published(history: [Readings], i: Int, tag: Tag) -> CubicMeters {
  history.get(i)?.get(tag)?.volume() else 0
}

// What that share should have been, going by the next survey's entry or its last repeat.
fn as_corrected(history: [Readings], i: Int, tag: Tag) -> CubicMeters {
  history.get(last_repeat(history, i + 1, tag))?.get(tag)?.correction?.volume
    else as_published(history, i, tag)
}

// A dead or harvested tree's volume is corrected by entering it the same way again. Returns the
// last survey that does so for the entry in `history[at]`, or else `at`.
fn last_repeat(history: [Readings], at: Int, tag: Tag) -> Int {
  claim result == at or corrects_loss(history, tag, at, result)
  claim every later in result + 1..history.size { not corrects_loss(history, tag, at, later) }

  loss = history.get(at)?.get(tag)?.finding
  if loss is not some(:dead | :harvested) { return at }
  since = history[at..]
  end = since.find_where(survey => survey.has(tag) and survey.get(tag)?.finding != loss)
    else since.size
  at + (since[..end].find_last_where(survey => survey.get(tag)?.correction is not none) else 0)
}

// ## For claims

// The tree is dead or harvested in `history[at]`, and its entries up to `history[to]` all agree.
spec fn stays_lost(history: [Readings], tag: Tag, at: Int, to: Int) -> Bool {
  0 <= at <= to < history.size
    and history[at].get(tag)?.finding is some(:dead | :harvested)
    and every i in at..=to {
      if history[i].has(tag) {
        history[i].get(tag)?.finding == history[at].get(tag)?.finding
      }
    }
}

// Its entry in `history[later]` is that loss or a repeat of it, and gives a corrected volume.
spec fn corrects_loss(history: [Readings], tag: Tag, at: Int, later: Int) -> Bool {
  stays_lost(history, tag, at, later) and history[later].get(tag)?.correction is not none
}

// It's worked out from all that has been published of its own plot.
spec fn is_from_book(change: PlotChange, db: State, from_year: Int?) -> Bool {
  any history: List<Readings> {
    any dates: List<time.Date> {
      db.has_history(change.id, history)
        and db.has_dates(change.id, dates)
        and covers(change, history, dates, from_year)
    }
  }
}

// It leads from the last survey before the period to the latest, at their published totals.
spec fn covers(
  change: PlotChange,
  history: [Readings],
  dates: [time.Date],
  from_year: Int?,
) -> Bool {
  any skipped in 0..=history.size {
    begins_after(dates, skipped, from_year)
      and change.old_date == dates.get(skipped - 1)
      and change.new_date == dates.last()
      and (any kept: List<Readings> {
        retags.keeps_first_tags(kept, history) and change.bridge == bridge_after(kept, skipped)
      })
      and change.bridge.old_total == total_after(history, skipped)
      and change.bridge.new_total == total_after(history, history.size)
      and change.bridge.adds_up()
  }
}

// The period has every survey from that year on and no other, or with no year, just the latest.
spec fn begins_after(dates: [time.Date], skipped: Int, from_year: Int?) -> Bool {
  every i, date in dates {
    (i >= skipped) == if from_year is some(year) { date.year >= year } else { i == dates.size - 1 }
  }
}

spec fn are_in_order(dates: [time.Date]) -> Bool {
  every i in 1..dates.size { dates[i - 1] <= dates[i] }
}

spec fn total_after(history: [Readings], count: Int) -> CubicMeters {
  if history.get(count - 1) is some(readings) { matching.total(readings) } else { 0 }
}

// Each survey accounts for every tree that stood in the one before it.
spec fn is_linked(history: [Readings]) -> Bool {
  every i in 1..history.size {
    matching.accounts_for(history[i - 1], history[i])
      and matching.counts_once(history[i - 1], history[i])
  }
}

// The same, where each tree has one tag throughout.
spec fn is_unbroken(history: [Readings]) -> Bool {
  every i in 1..history.size {
    every tag, reading in history[i - 1] {
      if reading.finding is :standing(_) { history[i].has(tag) }
    }
  }
}
