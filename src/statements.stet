// An owner's statement explains the change in all of their plots together.
import time
import server/backend { User }
import ../share/bridge { Bridge }
import ../share/trees { Readings }
import ./access { Timeline }
import ./periods { bridge_after, follows_each_tree, total_after }
import ./retags
import ./state { State }

// The old total is from the survey of `old_date`, and the new one from that of `new_date`.
pub data PlotChange {
  key id: Text,
  name: Text,
  old_date: time.Date?,
  new_date: time.Date?,
  bridge: Bridge,
}

// `years` are those that have a published survey, newest first.
pub data Statement { owner: Text, years: List<Int>, plots: List<PlotChange>, bridge: Bridge }

// This covers every survey from `from_year` on, or with no year, the latest survey of each plot.
// With no owner, it's the user's own.
export query of(user: User, db: State, owner_id: Text?, from_year: Int?) -> Statement {
  spec owner = owner_id else user.id
  claim succeeds == (db.names.row(owner) is not none and access.may_know_of(user, owner))

  // It has each of the owner's plots once, and nobody else's.
  claim if succeeds { result.plots.all_distinct(plot => plot.id) }
  claim if succeeds {
    every plot in result.plots { db.plots.row(plot.id)?.owner_id == owner }
  }

  claim if succeeds {
    every id: Text {
      if db.plots.row(id)?.owner_id == owner {
        any plot in result.plots { plot.id == id }
      }
    }
  }

  claim if succeeds and db.is_valid() {
    every plot in result.plots { is_from_book(plot, db, from_year) }
  }

  claim if succeeds {
    result.bridge.is_sum_of(result.plots.map(plot => plot.bridge))
  }

  claim if succeeds and db.is_valid() { result.bridge.adds_up() }

  estate = access.estate(db, user, owner_id else user.id)
  var plots = List<PlotChange>(), years = Set<Int>()
  for done, (id, plot) in estate.plots {
    invariant plots.size == done and every i in 0..done { plots[i].id == estate.plots[i].0 }

    // Each plot's change comes from its own surveys and adds up, so their sum does too.
    invariant if db.is_valid() {
      every change in plots {
        is_from_book(change, db, from_year) and change.bridge.adds_up()
      }
    }

    Timeline { history, dates } = access.timeline(db, user, id)
    for date in dates { years.add(date.year) }
    proof saved_history_follows_on(db, id, history, dates)
    plots.push(change_in(id, plot.name, history, dates, from_year))
  }

  whole = bridge.combined(plots.map(plot => plot.bridge))
  Statement { owner: estate.owner, years: years.keys().sorted().reversed(), plots, bridge: whole }
}

fn change_in(
  id: Str,
  name: Str,
  take history: List<Readings>,
  dates: [time.Date],
  from_year: Int?,
) -> PlotChange {
  require dates.size == history.size
  claim result.id == id
  claim if are_in_order(dates) and follows_each_tree(old history) {
    covers(result, old history, dates, from_year) and result.bridge.adds_up()
  }

  skipped = match from_year {
    some(year) => dates.count(date => date.year < year)
    none => max(0, dates.size - 1)
  }

  proof if from_year is some(year) { earlier_years_come_first(dates, year) }

  // Surveys are in the order of their dates, so those that were counted are the first ones.
  prove if are_in_order(dates) { begins_after(dates, skipped, from_year) }
  kept = retags.under_first_tags(history)
  proof periods.refiled_history_follows_each_tag(kept, old history)
  PlotChange {
    id,
    name,
    old_date: dates.get(skipped - 1),
    new_date: dates.last(),
    bridge: bridge_after(kept, skipped),
  }
}

// ## For claims

// It's worked out from all that has been published of its own plot.
spec fn is_from_book(change: PlotChange, db: State, from_year: Int?) -> Bool {
  any history: List<Readings> {
    any dates: List<time.Date> {
      db.has_history(change.id, history)
        and db.has_dates(change.id, dates)
        and covers(change, history, dates, from_year)
    }
  }
}

// It leads from the last survey before the period to the latest, at their published totals.
spec fn covers(
  change: PlotChange,
  history: [Readings],
  dates: [time.Date],
  from_year: Int?,
) -> Bool {
  any skipped in 0..=history.size {
    begins_after(dates, skipped, from_year)
      and change.old_date == dates.get(skipped - 1)
      and change.new_date == dates.last()
      and (any kept: List<Readings> {
        retags.keeps_first_tags(kept, history) and change.bridge == bridge_after(kept, skipped)
      })
      and change.bridge.old_total == total_after(history, skipped)
      and change.bridge.new_total == total_after(history, history.size)
      and change.bridge.adds_up()
  }
}

// The period has every survey from that year on and no other, or with no year, just the latest.
spec fn begins_after(dates: [time.Date], skipped: Int, from_year: Int?) -> Bool {
  every i, date in dates {
    (i >= skipped) == if from_year is some(year) { date.year >= year } else { i == dates.size - 1 }
  }
}

spec fn are_in_order(dates: [time.Date]) -> Bool {
  every i in 1..dates.size { dates[i - 1] <= dates[i] }
}

proof fn saved_history_follows_on(
  db: State,
  plot_id: Str,
  history: [Readings],
  dates: [time.Date],
) {
  claim if db.is_valid() and db.has_history(plot_id, history) { follows_each_tree(history) }
  claim if db.is_valid() and db.has_dates(plot_id, dates) { are_in_order(dates) }
}

proof fn earlier_years_come_first(dates: [time.Date], year: Int) {
  claim if are_in_order(dates) {
    begins_after(dates, dates.count(date => date.year < year), year)
  }

  if dates.size > 0 { earlier_years_come_first(dates[..dates.size - 1], year) }
}
