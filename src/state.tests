// These tests break each rule in `State.rules` on purpose. The mutations never do, so nothing else
// would notice if a rule were weakened or removed.
import ../share/trees { Correction, Reading, Tag }

const day = time.Date.of(2025, 6, 1) else never

fn survey_of(tag: Tag, reading: Reading, date: time.Date = day) -> Private<Survey> {
  var readings: Readings = Map()
  readings[tag] = reading
  published_at = Moment.epoch()
  Private("ridge", Survey {
    date,
    readings,
    crew_ids: [],
    publisher_id: "",
    published_at,
    remarks: "",
  })
}

const dead = Reading { finding: :dead }
const alive = Reading { finding: :standing(1) }

// Ann's plot has one published survey, in which tree 1 is standing.
fn sample_state() -> State {
  var sample = State {}
  sample.plots.insert("ridge", Plot { name: "Ridge", location: "", owner_id: "ann" })
  sample.published.insert(("ridge", 1), survey_of("1", alive))
  sample
}

// Returns whether the rules let Ann make this edit while she has this role.
fn is_allowed(role: Role, before: State = sample_state(), make_edit: fn(edit State)) -> Bool {
  var after = copy before, tx = saved_state.fake_tx("ann", Moment.epoch(), role.rank())
  make_edit(edit after)
  saved_state.run_rules(before, after, edit tx)
  tx.broken_rule is none
}

test "only a chief forester can set someone else's name" {
  expect is_allowed(:owner, db => db.names.put("ann", "Ann"))
  expect not is_allowed(:crew, db => db.names.put("bo", "Bo"))
  expect is_allowed(:chief, db => db.names.put("bo", "Bo"))
}

test "only a chief forester can change a plot" {
  sold = Plot { name: "Ridge", location: "", owner_id: "bo" }
  expect is_allowed(:chief, db => db.plots.put("ridge", sold))
  expect not is_allowed(each(Role.owner, Role.crew), db => db.plots.put("ridge", sold))
  expect not is_allowed(:crew, db => db.plots.remove("ridge"))
}

test "only foresters can work on a survey" {
  started = Private("ridge", OpenSurvey { date: day })
  expect is_allowed(:crew, db => db.open_surveys.put("next", started))
  expect not is_allowed(:owner, db => db.open_surveys.put("next", started))
}

const in_field = OpenSurvey { date: day, revision: 3 }
const handed_in = OpenSurvey { ..in_field, stage: :handed_in }

fn may_change(role: Role, was: OpenSurvey, now: OpenSurvey?) -> Bool {
  var before = sample_state()
  before.open_surveys.insert("next", Private("ridge", was))
  is_allowed(role, before, db => match now {
    some(survey) => db.open_surveys.put("next", Private("ridge", survey))
    none => db.open_surveys.remove("next")
  })
}

test "only a chief forester discards a survey or sends it back" {
  role = each(Role.crew, Role.chief)
  expect may_change(role, in_field, OpenSurvey { ..handed_in, revision: 4 })
  expect may_change(role, in_field, none) == (role == :chief)
  unlocked = OpenSurvey { ..in_field, stage: each(Stage.in_field, :sent_back("Why?")), revision: 4 }
  expect may_change(role, handed_in, unlocked) == (role == :chief)
}

test "a survey that's handed in keeps its entries and date" {
  was = each(in_field, handed_in)
  readings: Readings = Map.of_pairs([("1", alive)])
  entered = OpenSurvey { ..was, readings, revision: 4 }
  redated = OpenSurvey { ..was, date: day.plus_days(1) else never, revision: 4 }
  expect may_change(:chief, was, each(entered, redated)) == (was == in_field)
}

test "each change to a survey raises its revision" {
  revision = each(2, 3, 4)
  expect may_change(:chief, in_field, OpenSurvey { ..handed_in, revision }) == (revision == 4)
}

test "only a chief forester can publish" {
  next = survey_of("1", dead)
  expect is_allowed(:chief, db => db.published.put(("ridge", 2), next))
  expect not is_allowed(each(Role.owner, Role.crew), db => db.published.put(("ridge", 2), next))
}

test "a published survey is never changed or removed, and nor is its plot removed" {
  expect not is_allowed(:chief, db => db.published.put(("ridge", 1), survey_of("2", alive)))
  expect not is_allowed(:chief, db => db.published.remove(("ridge", 1)))
  expect not is_allowed(:chief, db => db.plots.remove("ridge"))
}

test "no survey is published with a tree missing, even by skipping a number" {
  expect not is_allowed(
    :chief,
    db => db.published.put(("ridge", each(0, 2, 3)), survey_of("2", alive)),
  )
}

test "a survey isn't dated before the previous one" {
  earlier = survey_of("1", alive, day.plus_days(-1) else never)
  expect not is_allowed(:chief, db => db.published.put(("ridge", 2), earlier))
}

test "a tree that was written off only comes back as a correction" {
  var felled = sample_state()
  felled.published.insert(("ridge", 2), survey_of("1", dead))
  corrected = Reading { ..alive, correction: Correction { volume: 1, reason: "It was dormant" } }
  expect is_allowed(:chief, felled, db => db.published.put(("ridge", 3), survey_of("1", corrected)))
  expect not is_allowed(:chief, felled, db => db.published.put(("ridge", 3), survey_of("1", alive)))
}

const retagged = Reading { ..alive, former_tag: "1" }

fn with_entry(row: Private<Survey>, tag: Tag, reading: Reading) -> Private<Survey> {
  var survey = copy unsealed(row)
  survey.readings[tag] = reading
  Private("ridge", survey)
}

test "no survey is published with a tree counted twice" {
  once = survey_of("2", retagged)
  expect is_allowed(:chief, db => db.published.put(("ridge", 2), once))
  twice = each(with_entry(once, "1", alive), with_entry(once, "3", retagged))
  expect not is_allowed(:chief, db => db.published.put(("ridge", 2), twice))
}

test "a tag that was replaced is never published again, even with a correction" {
  var before = sample_state()
  before.published.insert(("ridge", 2), survey_of("2", retagged))
  before.published.insert(("ridge", 3), survey_of("2", alive))
  correction = Correction { volume: 2, reason: "Found" }
  misfit = each(
    with_entry(survey_of("2", alive), "1", Reading { ..alive, correction }),
    with_entry(survey_of("2", alive), "3", Reading { ..retagged, correction }),
    survey_of("1", Reading { ..alive, former_tag: "2" }),
  )
  expect is_allowed(:chief, before, db => db.published.put(("ridge", 4), survey_of("2", alive)))
  expect not is_allowed(:chief, before, db => db.published.put(("ridge", 4), misfit))
}

test "a start takes saved surveys only if each follows on from the one before" {
  var saved = sample_state()
  saved.published.insert(("ridge", 2), survey_of("1", alive))
  expect State {}.all_follow_on() and saved.all_follow_on()

  misfits: List<(Text, Int, Private<Survey>)> = [
    ("ridge", 3, survey_of("2", alive)),
    ("ridge", 3, survey_of("1", alive, day.plus_days(-1) else never)),
    ("ridge", 3, with_entry(survey_of("1", alive), "2", retagged)),
    ("ridge", 4, survey_of("1", alive)),
    ("ridge", 0, survey_of("1", alive)),
    ("hollow", 1, survey_of("1", alive)),
  ]
  for (plot_id, number, survey) in misfits {
    var damaged = copy saved
    damaged.published.insert((plot_id, number), survey)
    expect not damaged.all_follow_on()
  }
}
