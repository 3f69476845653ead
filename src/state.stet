// What the server saves, and the rules that it follows. Rows are held in memory, and each change is
// synced to a log on disk before the reply is sent.
import time
import server/members
import server/private_rows { Private }
import server/saved_state
import server/store
import ../share/trees { Readings, Reason }
import ./matching
import ./objections
import ./roles { Role }

// A form shows the message that follows each `where`.
pub type UserName = Text
  where not it.is_blank() and it.char_count() <= 100, "Enter a name of up to 100 characters."

pub type PlotName = Text
  where not it.is_blank() and it.char_count() <= 80, "Enter a name of up to 80 characters."

pub type Location = Text where it.char_count() <= 200, "Keep the location to 200 characters."

pub data Plot { name: PlotName, location: Location, owner_id: Text }
pub data PlotIndexes { owner: store.Index<Text> }

pub PlotIndexes is store.Indexes<Text, Plot> {
  fn add_keys(edit self, _id: Text, plot: Plot) { @owner.add(plot.owner_id) }
}

pub type Stage = in_field | handed_in | sent_back(Reason)

// A survey that's under way. `revision` goes up with each change to it.
pub data OpenSurvey {
  date: time.Date,
  readings: Readings = Map(),
  crew_ids: List<Text> = [],
  stage: Stage = :in_field,
  revision: Int = 0,
}

pub data OpenSurveyIndexes { plot: store.Index<Text> }

// A plot has one survey under way at a time.
pub OpenSurveyIndexes is store.Indexes<Text, Private<OpenSurvey>> {
  fn add_keys(edit self, _id: Text, row: Private<OpenSurvey>) { @plot.add_unique(row.owner) }
}

pub type Remarks = Text where it.char_count() <= 2_000, "Keep the remarks to 2,000 characters."

// No total is saved. Each is worked out from the readings, so the two can't disagree.
pub data Survey {
  date: time.Date,
  readings: Readings,
  crew_ids: List<Text>,
  publisher_id: Text,
  published_at: Moment,
  remarks: Remarks,
}

// A private row's owner is its plot's id, so that a plot's surveys go with it when it's sold.
pub type State {
  // By user id. Show these to others, and not email addresses.
  pub names: store.Table<Text, UserName> = store.Table(),
  pub plots: store.Table<Text, Plot, store.InMemory, PlotIndexes> = store.Table(),  // by id
  pub open_surveys: store.Table<Text, Private<OpenSurvey>, store.InMemory, OpenSurveyIndexes> =
    store.Table(),

  // By the plot's id and the survey's number, which counts from 1.
  pub published: store.Table<(Text, Int), Private<Survey>> = store.Table(),
}

pub State is store.Tables

pub const database = saved_state.Database<State>.new()

// Users sign in with an email address that they've shown is theirs. Their session is in a cookie.
pub const store_options: saved_state.Options = saved_state.Options {
  members: members.Options {
    token_transport: :cookie,
    names: :confirmed_emails,
    // So that a chief forester who leaves can be removed by another.
    top_role: Role.chief.rank(),
  },
}

pub State is saved_state.Stored {
  keeps_members = true
  keeps_jobs = true
  staff_role = Role.chief.rank()  // The lowest rank for an export that takes `Staff`.

  // This runs after every change, whichever mutation, job or sign-up made it. If a rule is broken,
  // nothing is saved.
  fn rules(before: State, after: State, edit tx: saved_state.Tx) {
    State { names, plots, open_surveys, published } = after
    is_chief = tx.role >= Role.chief.rank()

    only_own_name = names.all_changes(before.names, (member_id, _, _) => member_id == tx.user_id)
    tx.guard_rule("only a chief forester can set someone else's name", only_own_name or is_chief)

    plots_by_chief = plots.all_changes(before.plots, (_, _, _) => is_chief)
    kept_plots_by_chief = tx.keeps_rule("only a chief forester can change a plot", plots_by_chief)
    proved require kept_plots_by_chief

    is_forester = tx.role >= Role.crew.rank()
    by_foresters = open_surveys.all_changes(before.open_surveys, (_, _, _) => is_forester)
    kept_by_foresters = tx.keeps_rule("only foresters can work on a survey", by_foresters)
    proved require kept_by_foresters

    ended_by_chief = open_surveys.all_changes(before.open_surveys, (_, was, now) => {
      is_chief or was is none or (now is not none and (is_handed_in(now) or not is_handed_in(was)))
    })

    kept_ended =
      tx.keeps_rule("only a chief forester discards a survey or sends it back", ended_by_chief)
    proved require kept_ended

    is_locked = all_edits(before, after, (was, now) => {
      was.stage is not :handed_in or (now.readings == was.readings and now.date == was.date)
    })

    kept_locked = tx.keeps_rule("a survey that's handed in keeps its entries and date", is_locked)
    proved require kept_locked

    // A decision names the revision that its maker saw, so no two versions may share one.
    is_revised = all_edits(before, after, (was, now) => now.revision > was.revision)
    kept_revised = tx.keeps_rule("each change to a survey raises its revision", is_revised)
    proved require kept_revised

    by_chief = published.all_changes(before.published, (_, _, _) => is_chief)
    kept_by_chief = tx.keeps_rule("only a chief forester can publish", by_chief)
    proved require kept_by_chief

    is_final = published.all_old_rows(before.published, _ => false)
    kept_final = tx.keeps_rule("a published survey is never changed or removed", is_final)
    proved require kept_final

    is_complete = published.all_changes(before.published, (key, _, row) => {
      (plot_id, number) = key
      number == 1 or accounts_for_previous(before.published.get((plot_id, number - 1)), row)
    })

    kept_complete = tx.keeps_rule("no survey is published with a tree missing", is_complete)
    proved require kept_complete

    is_once = published.all_changes(before.published, (key, _, row) => {
      (plot_id, number) = key
      counts_once(if number > 1 { before.published.get((plot_id, number - 1)) } else { none }, row)
    })

    kept_once = tx.keeps_rule("no survey is published with a tree counted twice", is_once)
    proved require kept_once

    fits = published.all_changes(before.published, (key, _, row) => {
      row is some(added) and added.owner == key.0 and before.fits_history(added)
    })

    tx.guard_rule("a survey's date, tags and corrections fit the plot's earlier surveys", fits)

    keeps_plots =
      plots.all_changes(before.plots, (id, _, _) => { plots.has(id) or not after.has_surveys(id) })
    tx.guard_rule("a plot that has surveys isn't removed", keeps_plots)
  }

  // The proofs about reports and statements rest on `is_valid`. Every change is proved to keep it,
  // and rows that another release saved are tested at the start, when `before` is empty.
  fn invariants(before: State, after: State, edit checks: saved_state.Checks) {
    was_empty = before.published.size() == 0
    is_sound = not was_empty or after.all_follow_on()
    checks.guard_rule("each published survey follows on from its plot's previous one", is_sound)
    prove if checks.have_passed() and not was_empty { after.carries_on_from(before) }
    proof stays_valid(before, after)
    proved require if before.is_valid() and is_sound and checks.have_passed() { after.is_valid() }
  }
}

pub fn State.has_surveys(self, plot_id: Str) -> Bool {
  @published.count_under(plot_id) > 0 or @open_surveys.count_by(it => it.plot, plot_id) > 0
}

// A plot's published surveys, still sealed, with their keys.
pub fn State.published_rows(self, plot_id: Str) -> List<((Text, Int), Private<Survey>)> {
  claim result.size == @published.count_in(:under(plot_id))
  claim every (key, row) in result {
    key.0 == plot_id and identical(@published.row(key), some(row))
  }

  claim every number: Int {
    if @published.row((plot_id, number)) is not none {
      any row in result { row.0.1 == number }
    }
  }

  claim every i in 1..result.size { result[i - 1].0.1 < result[i].0.1 }
  claim if @is_valid() {
    every i in 0..result.size { result[i].0.1 == i + 1 }
  }

  @published.all().under(plot_id).to_list()
}

// Tests each survey that was under way before this change, still is, and was edited by it.
fn all_edits(before: State, after: State, rule: fn(OpenSurvey, OpenSurvey) -> Bool) -> Bool {
  after.open_surveys.all_changes(before.open_surveys, (_, old_row, new_row) => {
    was = old_row else return true
    now = new_row else return true
    rule(unsealed(was), unsealed(now))
  })
}

fn is_handed_in(row: Private<OpenSurvey>?) -> Bool {
  row is some(saved) and unsealed(saved).stage is :handed_in
}

fn accounts_for_previous(previous: Private<Survey>?, next: Private<Survey>?) -> Bool {
  previous is some(earlier)
    and next is some(later)
    and matching.accounts_for(unsealed(earlier).readings, unsealed(later).readings)
}

fn counts_once(previous: Private<Survey>?, next: Private<Survey>?) -> Bool {
  later = next else return false
  earlier = previous else return matching.counts_once(Map(), unsealed(later).readings)
  matching.counts_once(unsealed(earlier).readings, unsealed(later).readings)
}

fn State.fits_history(self, row: Private<Survey>) -> Bool {
  survey = unsealed(row)
  earlier = @published.all().under(row.owner).values()
  history = earlier.map(it => copy unsealed(it).readings)
  earlier.all(it => unsealed(it).date <= survey.date)
    and objections.refusal(history, Map(), survey.readings) is none
}

// The rules may look inside any survey, since they show it to nobody.
fn unsealed<T>(row: Private<T>) -> read T {
  from row

  row.read(private_rows.read_as(row.owner)) else never
}

// ## A valid book

// Each plot's published surveys are numbered from 1 with no gap, are in the order of their dates,
// and have no tree missing or counted twice.
pub spec fn State.is_valid(self) -> Bool {
  every key: (Text, Int) {
    if @published.row(key) is not none { follows_on(@published, key) }
  }
}

pub proof fn new_state_is_valid() { claim State {}.is_valid() }

// It has the surveys that `before` had, and any others follow on.
spec fn State.carries_on_from(self, before: State) -> Bool {
  every key: (Text, Int) {
    if before.published.row(key) is not none {
      identical(@published.row(key), before.published.row(key))
    } else if @published.row(key) is not none {
      follows_on(@published, key)
    }
  }
}

proof fn stays_valid(before: State, after: State) {
  claim if before.is_valid() and after.carries_on_from(before) { after.is_valid() }
}

fn State.all_follow_on(self) -> Bool {
  claim result == @is_valid()

  @published.all().keys().all(key => follows_on(@published, key))
}

fn follows_on(published: store.Table<(Text, Int), Private<Survey>>, key: (Text, Int)) -> Bool {
  (plot_id, number) = key
  row = published.get(key) else return false
  if row.owner != plot_id { return false }
  if number <= 1 { return number == 1 and counts_once(none, row) }
  previous = published.get((plot_id, number - 1)) else return false
  unsealed(previous).date <= unsealed(row).date
    and accounts_for_previous(previous, row)
    and counts_once(previous, row)
}

// ## For claims
// These look inside a row whoever is asking, which is safe since no code can call them.

pub spec fn State.survey(self, plot_id: Str, number: Int) -> Survey? {
  unsealed(try @published.row((plot_id, number)))
}

// `history` is what all of this plot's published surveys found, oldest first.
pub spec fn State.has_history(self, plot_id: Str, history: [Readings]) -> Bool {
  history.size == @published.count_in(:under(plot_id))
    and (every i in 0..history.size {
      identical(@survey(plot_id, i + 1)?.readings, some(history[i]))
    })
    and every number: Int {
      if @survey(plot_id, number) is not none { 1 <= number <= history.size }
    }
}

// `dates` are those surveys' dates.
pub spec fn State.has_dates(self, plot_id: Str, dates: [time.Date]) -> Bool {
  dates.size == @published.count_in(:under(plot_id))
    and every i in 0..dates.size { @survey(plot_id, i + 1)?.date == dates[i] }
}

pub spec fn State.latest(self, plot_id: Str) -> Survey? {
  @survey(plot_id, @published.count_under(plot_id))
}

// Before a plot's first survey there are none.
pub spec fn State.readings(self, plot_id: Str, number: Int) -> Readings {
  @survey(plot_id, number)?.readings else Map()
}

pub spec fn State.latest_readings(self, plot_id: Str) -> Readings {
  @latest(plot_id)?.readings else Map()
}

pub spec fn State.under_way(self, id: Str) -> OpenSurvey? { unsealed(try @open_surveys.row(id)) }
