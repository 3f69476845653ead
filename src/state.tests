// These tests break each rule in `State.rules` on purpose. The mutations never do, so nothing else
// would notice if a rule were weakened or removed.

fn sample_state() -> State {
  var sample = State {}
  sample.plots.insert("ridge", Plot { name: "Ridge", location: "", owner_id: "ann" })
  sample
}

// Returns whether the rules let Ann make this edit while she has this role.
fn is_allowed(role: Role, make_edit: fn(edit State)) -> Bool {
  before = sample_state()
  var after = copy before, tx = saved_state.fake_tx("ann", Moment.epoch(), role.rank())
  make_edit(edit after)
  saved_state.run_rules(before, after, edit tx)
  tx.broken_rule is none
}

test "only a chief forester can set someone else's name" {
  expect is_allowed(:owner, db => db.names.put("ann", "Ann"))
  expect not is_allowed(:crew, db => db.names.put("bo", "Bo"))
  expect is_allowed(:chief, db => db.names.put("bo", "Bo"))
}

test "only a chief forester can change a plot" {
  sold = Plot { name: "Ridge", location: "", owner_id: "bo" }
  expect is_allowed(:chief, db => db.plots.put("ridge", sold))
  expect not is_allowed(each(Role.owner, Role.crew), db => db.plots.put("ridge", sold))
  expect not is_allowed(:crew, db => db.plots.remove("ridge"))
}
