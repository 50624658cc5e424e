// These tests break each rule in `State.rules` on purpose. The mutations never do, so nothing else
// would notice if a rule were weakened or removed.

fn sample_state() -> State {
  var sample = State {}
  sample.newscasts.insert("noon", Newscast { name: "Noon", airs_at: 120 })
  sample
}

// Returns the name of the rule that stops Ann from making this edit, or none if she may.
fn broken_by(role: Role, make_edit: fn(edit State)) -> Text? {
  before = sample_state()
  var after = copy before, tx = saved_state.fake_tx("ann", Moment.epoch(), role.rank())
  make_edit(edit after)
  saved_state.run_rules(before, after, edit tx)
  tx.broken_rule.map(error => "{error.text()}")
}

test "only a producer can set someone else's name" {
  expect broken_by(:reporter, db => db.names.put("ann", "Ann")) is none
  expect broken_by(:producer, db => db.names.put("bo", "Bo")) is none
  expect broken_by(each(Role.reporter, Role.editor), db => db.names.put("bo", "Bo"))
    == "only a producer can set someone else's name"
}

test "only a producer lists newscasts and sets the hours" {
  late = Newscast { name: "Late", airs_at: 900 }
  expect broken_by(:producer, db => db.newscasts.put("late", late)) is none
  expect broken_by(each(Role.reporter, Role.editor), db => db.newscasts.put("late", late))
    == "only a producer plans the day"
  expect broken_by(each(Role.reporter, Role.editor), db => db.suite.hours.closes_at = 2_000)
    == "only a producer plans the day"
}
