// What's shown of a plot's published surveys, to its owner and to foresters.
import calls
import time
import server/backend { User }
import ../share/bridge { Bridge }
import ../share/lines { Line }
import ../share/trees { Readings, Tag }
import ./access { Timeline }
import ./account
import ./matching
import ./retags
import ./state { State }
import ./write_offs

pub data Report {
  plot: Text,
  date: time.Date,
  previous_date: time.Date?,
  crew: List<Text>,
  publisher: Text,
  published_at: Moment,
  remarks: Text,
  bridge: Bridge,
  lines: List<Line>,
  is_corrected_later: Bool,
}

export query survey(user: User, db: State, plot_id: Text, number: Int) -> Report {
  claim if db.is_valid() {
    succeeds == (access.is_visible(db, user, plot_id) and db.survey(plot_id, number) is not none)
  }

  claim if db.is_valid() and succeeds { explains(result.bridge, db, plot_id, number) }
  claim if db.is_valid() and succeeds {
    are_lines_of(result.lines, db, plot_id, number)
      and db.survey(plot_id, number)?.date == result.date
      and db.survey(plot_id, number - 1)?.date == result.previous_date
  }

  (plot, current) = (access.plot(db, user, plot_id), access.published(db, user, plot_id, number))
  Timeline { history, dates } = access.timeline(db, user, plot_id)
  before: Readings = history.get(number - 2) else Map()
  Report {
    plot: plot.name,
    date: current.date,
    previous_date: dates.get(number - 2),
    crew: current.crew_ids.map(id => account.name_of(db, id)),
    publisher: account.name_of(db, current.publisher_id),
    published_at: current.published_at,
    remarks: current.remarks,
    bridge: matching.restate(before, current.readings),
    lines: write_offs.mark(history[..number - 1], matching.match_tags(before, current.readings)),
    is_corrected_later: history.get(number) is some(later)
      and later.any((_, it) => it.mistake() is not none),
  }
}

pub data Summary { key number: Int, date: time.Date, tree_count: Int, bridge: Bridge }

// Oldest first.
export query surveys(user: User, db: State, plot_id: Text) -> List<Summary> {
  claim succeeds == access.is_visible(db, user, plot_id)
  claim if db.is_valid() and succeeds {
    result.size == db.published.count_in(:under(plot_id)) and summarize(result, db, plot_id)
  }

  Timeline { history, dates } = access.timeline(db, user, plot_id)
  var summaries = List<Summary>(), before: Readings = Map()
  for i, current in history {
    invariant summaries.size == i
    invariant if db.is_valid() {
      identical(before, db.readings(plot_id, i)) and summarize(summaries, db, plot_id)
    }

    summaries.push(Summary {
      number: i + 1,
      date: dates[i],
      tree_count: current.count((_, reading) => reading.is_standing()),
      bridge: matching.restate(before, current),
    })

    before = current
  }

  summaries
}

pub data Sighting { key number: Int, date: time.Date, line: Line }

// What each published survey said of one tree, under any of its tags, oldest first.
export query tree(user: User, db: State, plot_id: Text, tag: Text) -> List<Sighting> {
  claim if succeeds { access.is_visible(db, user, plot_id) }
  claim if db.is_valid() and succeeds {
    every seen in result { is_sighting(seen, db, plot_id, tag) }
  }

  Timeline { history, dates } = access.timeline(db, user, plot_id)
  firsts = retags.first_tags(history)
  wanted = trees.read_tag(tag).map(known => firsts.of(known))
  var sightings = List<Sighting>(), before: Readings = Map()
  for i, current in history {
    invariant if db.is_valid() {
      identical(before, db.readings(plot_id, i))
        and every seen in sightings { is_sighting(seen, db, plot_id, tag) }
    }

    if matching.match_tags(before, current).first_where(it => wanted == firsts.of(it.tag))
        is some(matched) {
      written_off = write_offs.latest(history[..i], matched.earlier_tag())
      line = Line { ..matched, written_off }
      sightings.push(Sighting { number: i + 1, date: dates[i], line })
    }

    before = current
  }

  if sightings.is_empty() {
    fail calls.not_found("No published survey of this plot has that tag.")
  }

  sightings
}

// ## For claims

// It leads from the total of the survey before this one to this one's, and adds up.
spec fn explains(whole: Bridge, db: State, plot_id: Str, number: Int) -> Bool {
  if number < 1 { return false }
  (previous, current) = (db.readings(plot_id, number - 1), db.readings(plot_id, number))
  whole == matching.restate(previous, current)
    and whole.old_total == matching.total(previous)
    and whole.new_total == matching.total(current)
    and whole.adds_up()
}

// Only the surveys before this one say which trees are brought back.
spec fn are_lines_of(shown: List<Line>, db: State, plot_id: Str, number: Int) -> Bool {
  if number < 1 { return false }
  matched = matching.match_tags(db.readings(plot_id, number - 1), db.readings(plot_id, number))
  any history: List<Readings> {
    db.has_history(plot_id, history)
      and number <= history.size
      and shown == write_offs.mark(history[..number - 1], matched)
  }
}

spec fn summarize(summaries: [Summary], db: State, plot_id: Str) -> Bool {
  every i, summary in summaries {
    summary.number == i + 1
      and db.survey(plot_id, summary.number)?.date == summary.date
      and explains(summary.bridge, db, plot_id, summary.number)
  }
}

spec fn is_sighting(seen: Sighting, db: State, plot_id: Str, tag: Str) -> Bool {
  trees.read_tag(tag) is some(wanted)
    and db.survey(plot_id, seen.number)?.date == seen.date
    and seen.number >= 1
    and matching.is_paired(
      seen.line,
      db.readings(plot_id, seen.number - 1),
      db.readings(plot_id, seen.number),
    )
    and any history: List<Readings> {
      db.has_history(plot_id, history)
        and seen.number <= history.size
        and retags.first_tag(history, seen.line.tag) == retags.first_tag(history, wanted)
        and seen.line.written_off
          == write_offs.latest(history[..seen.number - 1], seen.line.earlier_tag())
    }
}
