// What's shown of a plot's published surveys, to its owner and to foresters.
import calls
import time
import server/backend { User }
import ../share/bridge { Bridge }
import ../share/lines { Line }
import ../share/trees { Readings }
import ./access
import ./account
import ./matching
import ./state { State, Survey }

pub data Report {
  plot: Text,
  date: time.Date,
  previous_date: time.Date?,
  crew: List<Text>,
  publisher: Text,
  published_at: Moment,
  remarks: Text,
  bridge: Bridge,
  lines: List<Line>,
  is_corrected_later: Bool,
}

export query survey(user: User, db: State, plot_id: Text, number: Int) -> Report {
  (plot, current) = (access.plot(db, user, plot_id), access.published(db, user, plot_id, number))
  history = access.history(db, user, plot_id)
  previous: read Survey? = history.get(number - 2)
  before: Readings = previous?.readings else Map()
  Report {
    plot: plot.name,
    date: current.date,
    previous_date: previous?.date,
    crew: current.crew_ids.map(id => account.name_of(db, id)),
    publisher: account.name_of(db, current.publisher_id),
    published_at: current.published_at,
    remarks: current.remarks,
    bridge: matching.restate(before, current.readings),
    lines: matching.match_tags(before, current.readings),
    is_corrected_later: history.get(number) is some(later)
      and later.readings.any((_, it) => it.mistake() is not none),
  }
}

pub data Summary { key number: Int, date: time.Date, tree_count: Int, bridge: Bridge }

// Oldest first.
export query surveys(user: User, db: State, plot_id: Text) -> List<Summary> {
  var summaries = List<Summary>(), before: Readings = Map()
  for i, current in access.history(db, user, plot_id) {
    summaries.push(Summary {
      number: i + 1,
      date: current.date,
      tree_count: current.readings.count((_, reading) => reading.is_standing()),
      bridge: matching.restate(before, current.readings),
    })

    before = current.readings
  }

  summaries
}

pub data Sighting { key number: Int, date: time.Date, line: Line }

// What each published survey said of one tree, oldest first.
export query tree(user: User, db: State, plot_id: Text, tag: Text) -> List<Sighting> {
  var sightings = List<Sighting>(), before: Readings = Map()
  for i, current in access.history(db, user, plot_id) {
    if matching.match_tags(before, current.readings).first_where(it => it.tag == tag)
        is some(line) {
      sightings.push(Sighting { number: i + 1, date: current.date, line })
    }

    before = current.readings
  }

  if sightings.is_empty() {
    fail calls.not_found("No published survey of this plot has that tag.")
  }

  sightings
}
