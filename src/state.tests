// These tests break each rule in `State.rules` on purpose. The mutations never do, so nothing else
// would notice if a rule were weakened or removed.

import ./suite { story_for, suite_with }

// It's minute 0. Two stories wait for minute 120, and the second has 20 minutes to spare.
fn sample_state() -> State {
  var sample = State { suite: suite_with([(120, 40), (120, 60)]) }
  sample.newscasts.insert("noon", Newscast { name: "Noon", airs_at: 120 })
  sample
}

// Returns the name of the rule that stops Ann from making this edit, or none if she may.
fn broken_by(role: Role, make_edit: fn(edit State)) -> Text? {
  before = sample_state()
  var after = copy before, tx = saved_state.fake_tx("ann", Moment.epoch(), role.rank())
  make_edit(edit after)
  saved_state.run_rules(before, after, edit tx)
  tx.broken_rule.map(error => "{error.text()}")
}

test "only a producer can set someone else's name" {
  expect broken_by(:reporter, db => db.names.put("ann", "Ann")) is none
  expect broken_by(:producer, db => db.names.put("bo", "Bo")) is none
  expect broken_by(each(Role.reporter, Role.editor), db => db.names.put("bo", "Bo"))
    == "only a producer can set someone else's name"
}

test "only a producer lists newscasts and sets the hours" {
  late = Newscast { name: "Late", airs_at: 900 }
  expect broken_by(:producer, db => db.newscasts.put("late", late)) is none
  expect broken_by(each(Role.reporter, Role.editor), db => db.newscasts.put("late", late))
    == "only a producer plans the day"
  expect broken_by(each(Role.reporter, Role.editor), db => db.suite.hours.closes_at = 2_000)
    == "only a producer plans the day"
}

fn add_story(edit db: State, airs_at: Minute, minutes: Int) {
  db.suite.next_ticket += 1
  db.suite.waiting.push(story_for(db.suite.next_ticket - 1, airs_at, minutes))
}

test "no change makes a story late" {
  rule = "no change makes a story late"
  expect broken_by(:admin, db => add_story(edit db, 60, 20)) is none
  expect broken_by(:admin, db => add_story(edit db, each(60, 120), 21)) == rule
  expect broken_by(:admin, db => db.suite.waiting[0].minutes = 61) == rule
  expect broken_by(:admin, db => db.suite.hours.opens_at = 21) == rule
  expect broken_by(:admin, db => db.suite.hours.closes_at = 99) == rule
}
