// An owner's statement explains the change in all of their plots together.
import time
import server/backend { User }
import ../share/bridge { Bridge }
import ../share/trees { CubicMeters, Readings }
import ./access
import ./matching
import ./state { State }

// The old total is from the survey of `old_date`, and the new one from that of `new_date`.
pub data PlotChange {
  key id: Text,
  name: Text,
  old_date: time.Date?,
  new_date: time.Date?,
  bridge: Bridge,
}

// `years` are those that have a published survey, newest first.
pub data Statement { owner: Text, years: List<Int>, plots: List<PlotChange>, bridge: Bridge }

// This covers every survey from `from_year` on, or with no year, the latest survey of each plot.
// With no owner, it's the user's own.
export query of(user: User, db: State, owner_id: Text?, from_year: Int?) -> Statement {
  estate = access.estate(db, user, owner_id else user.id)
  var plots = List<PlotChange>(), years = Set<Int>()
  for (id, plot) in estate.plots {
    history = access.history(db, user, id)
    for survey in history { years.add(survey.date.year) }
    skipped = match from_year {
      some(year) => history.count(survey => survey.date.year < year)
      none => max(0, history.size - 1)
    }

    plots.push(PlotChange {
      id,
      name: plot.name,
      old_date: history.get(skipped - 1)?.date,
      new_date: history.last()?.date,
      bridge: bridge_after(history.map(survey => copy survey.readings), skipped),
    })
  }

  whole = bridge.combined(plots.map(plot => plot.bridge))
  Statement { owner: estate.owner, years: years.keys().sorted().reversed(), plots, bridge: whole }
}

// Leads from the last of the surveys that are skipped to the plot's latest.
pub fn bridge_after(history: [Readings], skipped: Size) -> Bridge {
  require skipped <= history.size
  spec is_unbroken = every i in 1..history.size {
    matching.accounts_for(history[i - 1], history[i])
  }

  claim if is_unbroken { result.adds_up() }
  claim result.old_total == total_after(history, skipped)
  claim result.new_total == total_after(history, history.size)

  opening = if skipped == 0 { 0 } else { matching.total(history[skipped - 1]) }
  var whole = Bridge { old_total: opening, new_total: opening }
  for i in skipped..history.size {
    invariant whole.old_total == opening and whole.new_total == total_after(history, i)
    invariant if is_unbroken { whole.adds_up() }

    step = if i == 0 {
      matching.restate(Map(), history[0])
    } else {
      matching.restate(history[i - 1], history[i])
    }

    whole.changes.add(step.changes)
    whole.new_total = step.new_total
  }

  whole
}

spec fn total_after(history: [Readings], count: Int) -> CubicMeters {
  if history.get(count - 1) is some(readings) { matching.total(readings) } else { 0 }
}

// Two books tell the same story, except for findings that the next survey corrected.
spec fn differ_only_in_mistakes(one: [Readings], other: [Readings]) -> Bool {
  one.size == other.size and every i in 0..one.size {
    one[i].keys() == other[i].keys() and every tag, reading in one[i] {
      other[i].get(tag) is some(twin)
        and twin.correction == reading.correction
        and (twin.finding == reading.finding or one.get(i + 1)?.get(tag)?.correction is not none)
    }
  }
}

// However wrong the corrected figures were, the owner sees the same growth, over any period.
pub proof fn mistakes_never_move_growth(one: [Readings], other: [Readings], skipped: Size) {
  require skipped <= one.size and differ_only_in_mistakes(one, other)
  claim bridge_after(one, skipped).changes.growth == bridge_after(other, skipped).changes.growth
}
