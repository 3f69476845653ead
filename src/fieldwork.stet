// What the crew does: starting a survey, and recording its trees.
import calls { Edit }
import time
import server/backend { Tx, User }
import server/private_rows { Private }
import ../share/bridge { Bridge }
import ../share/field_file
import ../share/lines { Line }
import ../share/trees { Reading, Readings, Tag }
import ./access { Fieldwork }
import ./account
import ./blank_species
import ./matching
import ./objections
import ./roles { Role }
import ./state { OpenSurvey, State }
import ./write_offs

pub type Stage = state.Stage

// A survey is saved as one row, which this keeps quick to save. A sample plot has far fewer.
const max_trees = 2_000

pub data Sheet {
  id: Text,
  revision: Int,
  plot_id: Text,
  plot: Text,
  owner: Text,
  date: time.Date,
  previous_date: time.Date?,
  stage: Stage,
  lines: List<Line>,
  bridge: Bridge,
}

export query sheet(user: User, db: State, id: Text) -> Sheet {
  claim if succeeds { user.role > Role.owner.rank() }

  // The figures are of the revision that it names, against the plot's latest published survey.
  claim if succeeds and db.is_valid() {
    db.open_surveys.row(id)?.owner == result.plot_id
      and db.under_way(id) is some(saved)
      and result.revision == saved.revision
      and result.bridge == matching.restate(db.latest_readings(result.plot_id), saved.readings)
      and any history: List<Readings> {
        db.has_history(result.plot_id, history)
          and result.lines == write_offs.mark(
            history,
            matching.match_tags(db.latest_readings(result.plot_id), saved.readings),
          )
      }
  }

  Fieldwork { plot_id, survey, .. } = access.fieldwork(db, user, id)
  (plot, previous) = (access.plot(db, user, plot_id), access.latest(db, user, plot_id))
  before: Readings = previous?.readings else Map()
  history = access.timeline(db, user, plot_id).history
  Sheet {
    id,
    revision: survey.revision,
    plot_id,
    plot: plot.name,
    owner: account.name_of(db, plot.owner_id),
    date: survey.date,
    previous_date: previous?.date,
    stage: survey.stage,
    lines: write_offs.mark(history, matching.match_tags(before, survey.readings)),
    bridge: matching.restate(before, survey.readings),
  }
}

export mutation start(
  user: User,
  edit db: State,
  edit tx: Tx,
  plot_id: Text,
  date: time.Date,
) -> Text {
  access.check_forester(user)
  _ = access.plot(db, user, plot_id)
  if access.fieldwork_on(db, user, plot_id) is not none {
    fail calls.invalid("A survey of this plot is already under way.")
  }

  check_date(date, access.latest(db, user, plot_id)?.date, tx.now)
  id = tx.new_id()
  db.open_surveys.insert(id, Private(plot_id, OpenSurvey { date }))
  id
}

export mutation set_date(
  user: User,
  edit db: State,
  edit tx: Tx,
  id: Text,
  change: Edit<time.Date>,
) -> time.Date {
  var work = in_field(db, user, id)
  date = change.over(work.survey.date)
  check_date(date, access.latest(db, user, work.plot_id)?.date, tx.now)
  work.survey.date = date
  save(edit db, work)
  date
}

fn check_date(date: time.Date, previous: time.Date?, now: Moment) {
  // No place on earth is more than 14 hours ahead of UTC.
  if date > time.date(now + 14h) { fail calls.invalid("A survey can't be dated in the future.") }
  if date.year < 1900 { fail calls.invalid("A survey can't be dated before 1900.") }
  if previous is some(earliest) and date < earliest {
    fail calls.invalid("The previous survey was on {earliest}, so this one can't be earlier.")
  }
}

// Saves what was found of one tree. A reading of none takes back what was entered.
export mutation record(
  user: User,
  edit db: State,
  id: Text,
  tag: Text,
  change: Edit<Reading?>,
) -> Reading? {
  claim if succeeds {
    trees.read_tag(tag) is some(own) and entry(db, id, own) == result
  }

  // It only replaces the entry that its caller saw, and leaves every other tree's alone.
  claim if succeeds {
    trees.read_tag(tag) is some(own)
      and blank_species.is_as_entered(result, as_read(change.over(entry(old db, id, own))))
  }

  claim if succeeds {
    every other: Tag {
      trees.read_tag(tag) == other or entry(db, id, other) == entry(old db, id, other)
    }
  }

  // It's saved just as it was entered, unless its tree is brought back or retagged.
  claim if succeeds and (old db).is_valid() {
    trees.read_tag(tag) is some(own)
      and (old db).open_surveys.row(id) is some(row)
      and (result == change.over(entry(old db, id, own))
        or is_written_off(old db, row.owner, own)
        or change.over(entry(old db, id, own))?.former_tag is not none)
  }

  var work = in_field(db, user, id)
  key = read_tag(tag)
  clash = "Someone has just changed the entry for tree {key}. Look at theirs before you replace it."
  match change.over(copy work.survey.readings.get(key), message: clash) {
    some(typed) => {
      reading = Reading { ..typed, former_tag: typed.former_tag.map(former => read_tag(former)) }
      enter(db, user, edit work, Map.of_pairs([(key, reading)]))
    }
    none => _ = work.survey.readings.swap_remove(key)
  }

  saved = copy work.survey.readings.get(key)
  save(edit db, work)
  saved
}

fn read_tag(typed: Str) -> Tag { trees.read_tag(typed) else fail calls.invalid(trees.bad_tag) }

// Records every row of a file, or none of them. It never replaces an entry, so the same file can be
// imported again once it has more rows.
export mutation record_many(user: User, edit db: State, id: Text, rows: Text) {
  claim every tag: Tag {
    if entry(old db, id, tag) is some(saved) { entry(db, id, tag) == saved }
  }

  // Every tree that's read from the file has an entry afterwards, with the file's finding.
  claim if succeeds {
    field_file.read(rows) returns listed
      and every tag, reading in listed.readings { entry(db, id, tag)?.finding == reading.finding }
  }

  var work = in_field(db, user, id)
  in_file = field_file.read(rows).readings catch problem { fail calls.invalid(problem.message) }
  previous: Readings = access.latest(db, user, work.plot_id)?.readings else Map()
  found = blank_species.fill_from_previous(previous, not_yet_entered(work.survey.readings, in_file))
  enter(db, user, edit work, found)
  prove every tag, listed in in_file { work.survey.readings.get(tag)?.finding == listed.finding }
  save(edit db, work)
}

// The trees of a file that have no entry. It's refused if any of the others disagrees with theirs.
fn not_yet_entered(entries: Readings, in_file: Readings) -> Readings {
  claim if succeeds {
    every tag: Tag {
      result.get(tag) == if entries.has(tag) { none } else { in_file.get(tag) }
    }
  }

  claim if succeeds {
    every tag, listed in in_file {
      if entries.get(tag) is some(saved) { saved.finding == listed.finding }
    }
  }

  for tag, listed in in_file {
    saved = entries.get(tag) else continue
    is_same_tree = listed.former_tag is none or listed.former_tag == saved.former_tag
    if not (is_same_tree and saved.finding == listed.finding) {
      fail calls.invalid("Tree {tag} already has a different entry. Clear that, or remove its row.")
    }
  }

  in_file.filter((tag, _) => not entries.has(tag))
}

fn enter(db: State, user: User, edit work: Fieldwork, found: Readings) {
  // Nothing is entered if the plot's earlier surveys object to it, as they do to a retired tag.
  claim if succeeds and db.is_valid() {
    any history: List<Readings> {
      db.has_history(work.plot_id, history) and objections.fits(history, found)
    }
  }

  claim work.id == (old work).id
  claim every other: Tag {
    work.survey.readings.get(other) == (old work).survey.readings.get(other) or found.has(other)
  }

  claim if succeeds {
    every tag, reading in found {
      blank_species.is_as_entered(work.survey.readings.get(tag), reading)
        and if db.is_valid() and reading.former_tag is none {
          work.survey.readings.get(tag) == reading or is_written_off(db, work.plot_id, tag)
        }
    }
  }

  history = access.timeline(db, user, work.plot_id).history
  if objections.refusal(history, work.survey.readings, found) is some(why) {
    fail calls.invalid(why)
  }

  for tag, reading in found {
    work.survey.readings[tag] = blank_species.fill_from_history(history, tag, reading)
  }

  // Missing trees count too, so that new ones can't take up the room that those need.
  if matching.match_tags(history.last() else Map(), work.survey.readings).size > max_trees {
    fail calls.invalid("A plot can have up to 2,000 trees. Put the rest in another plot.")
  }

  if not work.survey.crew_ids.has(user.id) { work.survey.crew_ids.push(user.id) }
}

// The survey, as long as its entries may still be changed.
fn in_field(db: State, user: User, id: Str) -> Fieldwork {
  work = access.fieldwork(db, user, id)
  if work.survey.stage is :handed_in {
    fail calls.invalid("This survey has been handed in. A chief forester can send it back.")
  }

  work
}

pub fn save(edit db: State, take work: Fieldwork) {
  work.survey.revision += 1
  db.open_surveys.put(work.id, Private(work.plot_id, work.survey))
}

spec fn entry(db: State, id: Str, tag: Tag) -> Reading? { copy db.under_way(id)?.readings.get(tag) }

// Its former tag is read as any typed tag is.
spec fn as_read(entered: Reading?) -> Reading? {
  typed = try entered
  former = typed.former_tag else return typed
  Reading { ..typed, former_tag: trees.read_tag(former) }
}

spec fn is_written_off(db: State, plot_id: Str, tag: Tag) -> Bool {
  any history: List<Readings> {
    db.has_history(plot_id, history) and write_offs.latest(history, tag) is not none
  }
}
