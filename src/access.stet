// Who may see and do what. Queries and mutations get their rows from these functions, and don't
// test the user themselves.
import calls
import time
import server/backend { User }
import server/private_rows { Private }
import ../share/trees { Readings }
import ./roles { Role }
import ./state { OpenSurvey, Plot, State, Survey }

// The crew and the chief foresters are both foresters.
pub fn is_forester(user: User) -> Bool { user.role >= Role.crew.rank() }

fn may_see(user: User, saved: Plot) -> Bool { is_forester(user) or saved.owner_id == user.id }

// What the claims here mean by it. It's kept apart from `may_see`, so that a slip there is caught.
pub spec fn may_know_of(user: User, owner_id: Str) -> Bool {
  user.id == owner_id or user.role > Role.owner.rank()
}

pub spec fn is_visible(db: State, user: User, plot_id: Str) -> Bool {
  db.plots.row(plot_id) is some(land) and may_know_of(user, land.owner_id)
}

// An owner can't tell someone else's plot from one that doesn't exist.
pub fn plot(db: State, user: User, id: Str) -> Plot {
  claim succeeds == is_visible(db, user, id)
  claim if succeeds { db.plots.row(id) == result }

  if db.plots.get(id) is some(saved) and may_see(user, saved) { return saved }
  fail calls.not_found("That plot can't be found.")
}

// The plots that this user may see, with their ids.
pub fn plots(db: State, user: User) -> List<(Text, Plot)> {
  claim every (id, land) in result { db.plots.row(id) == land and is_visible(db, user, id) }
  claim every id: Text {
    if is_visible(db, user, id) {
      any row in result { row.0 == id }
    }
  }

  db.plots.all().to_list().filter(((_, saved)) => may_see(user, saved))
}

pub data Estate { owner: Text, plots: List<(Text, Plot)> }

// An owner's name and all of their plots.
pub fn estate(db: State, user: User, owner_id: Str) -> Estate {
  claim succeeds == (db.names.row(owner_id) is not none and may_know_of(user, owner_id))

  // It has each of that owner's plots once, and nobody else's.
  claim if succeeds { result.plots.all_distinct(row => row.0) }
  claim if succeeds {
    every (id, land) in result.plots { db.plots.row(id) == land and land.owner_id == owner_id }
  }

  claim if succeeds {
    every id: Text {
      if db.plots.row(id)?.owner_id == owner_id {
        any row in result.plots { row.0 == id }
      }
    }
  }

  if db.names.get(owner_id) is some(owner) and (is_forester(user) or owner_id == user.id) {
    return Estate { owner, plots: db.plots.all_with_key(it => it.owner, owner_id).to_list() }
  }

  fail calls.not_found("That owner can't be found.")
}

// ## Published surveys

// This is the only way for a query to look inside a published survey.
pub fn read_published(db: State, user: User, row: Private<Survey>) -> read Survey? {
  from row

  claim (result is not none)
    == (db.plots.row(row.owner) is some(land)
      and (land.owner_id == user.id or user.role > Role.owner.rank()))

  if not may_see(user, try db.plots.get(row.owner)) { return none }
  row.read(private_rows.read_as(row.owner))
}

pub fn published(db: State, user: User, plot_id: Str, number: Int) -> Survey {
  claim if succeeds { identical(db.survey(plot_id, number), some(result)) }
  claim if db.is_valid() {
    succeeds == (is_visible(db, user, plot_id) and db.survey(plot_id, number) is not none)
  }

  if db.published.get((plot_id, number)) is some(row)
      and read_published(db, user, row) is some(survey) {
    return survey
  }

  fail calls.not_found("That survey can't be found.")
}

// A plot's `history` is what each of its published surveys found, oldest first. `dates` has their
// dates, in the same order.
pub data Timeline { history: List<Readings>, dates: List<time.Date> }

pub fn timeline(db: State, user: User, plot_id: Str) -> Timeline {
  claim succeeds == is_visible(db, user, plot_id)
  claim if succeeds { result.dates.size == result.history.size }
  claim if succeeds and db.is_valid() {
    db.has_history(plot_id, result.history) and db.has_dates(plot_id, result.dates)
  }

  _ = plot(db, user, plot_id)
  rows = db.published_rows(plot_id)
  Timeline {
    history: rows.map(((_, row)) => copy read_published(db, user, row)?.readings else never),
    dates: rows.map(((_, row)) => read_published(db, user, row)?.date else never),
  }
}

pub fn latest(db: State, user: User, plot_id: Str) -> Survey? {
  claim if db.is_valid() and is_visible(db, user, plot_id) { identical(result, db.latest(plot_id)) }
  claim if db.is_valid() and not is_visible(db, user, plot_id) { result is none }

  row = try db.published.get((plot_id, db.published.count_under(plot_id)))
  copy read_published(db, user, row)
}

// ## Surveys that are under way

pub fn check_forester(user: User) {
  if not is_forester(user) { fail calls.forbidden("Only foresters can work on a survey.") }
}

// This is the only way for a query to look inside a survey that hasn't been published.
pub fn read_open(user: User, row: Private<OpenSurvey>) -> read OpenSurvey? {
  from row

  claim (result is not none) == (user.role > Role.owner.rank())

  if not is_forester(user) { return none }
  row.read(private_rows.read_as(row.owner))
}

pub data Fieldwork { id: Text, plot_id: Text, survey: OpenSurvey }

pub fn fieldwork(db: State, user: User, id: Str) -> Fieldwork {
  claim succeeds == (user.role > Role.owner.rank() and db.open_surveys.row(id) is not none)
  claim if succeeds {
    result.id == id
      and db.open_surveys.row(id)?.owner == result.plot_id
      and identical(db.under_way(id), some(result.survey))
  }

  check_forester(user)
  row = db.open_surveys.get(id)
    else fail calls.not_found("That survey is no longer under way. It was published or discarded.")
  Fieldwork { id, plot_id: row.owner, survey: read_open(user, row) else never }
}

pub fn fieldwork_on(db: State, user: User, plot_id: Str) -> Fieldwork? {
  claim if user.role <= Role.owner.rank() { result is none }

  (id, row) = try db.open_surveys.find(it => it.plot, plot_id)
  Fieldwork { id, plot_id, survey: try read_open(user, row) }
}
