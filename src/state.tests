// These tests break each rule in `State.rules` on purpose. The mutations never do, so nothing else
// would notice if a rule were weakened or removed.

import ./break_time { breaks_at }
import ./story { ExtraMinutes, Job, Minutes }
import ./suite { story_for, suite_with }
import ./replanning

// It's minute 0. Two stories wait for minute 120, and the second has 20 minutes to spare.
fn sample_state() -> State {
  var sample = State { suite: suite_with([(120, 40), (120, 60)]) }
  for airs_at in [60, 120] {
    sample.newscasts.insert("at {airs_at}", Newscast { name: "News", airs_at })
  }

  sample
}

// Returns the name of the rule that stops Ann from making this edit, or none if she may.
fn broken_by(role: Role, make_edit: fn(edit State)) -> Text? {
  broken_from(sample_state(), role, make_edit)
}

fn broken_from(before: State, role: Role, make_edit: fn(edit State)) -> Text? {
  var after = copy before, tx = saved_state.fake_tx("ann", Moment.epoch(), role.rank())
  make_edit(edit after)
  saved_state.run_rules(before, after, edit tx)
  tx.broken_rule.map(error => "{error.text()}")
}

test "only a producer can set someone else's name" {
  expect broken_by(:reporter, db => db.names.put("ann", "Ann")) is none
  expect broken_by(:producer, db => db.names.put("bo", "Bo")) is none
  expect broken_by(each(Role.reporter, Role.editor), db => db.names.put("bo", "Bo"))
    == "only a producer can set someone else's name"
}

test "only an admin sets someone's role" {
  (role, given) = (each(Role.all), each(Role.all))
  var tx = saved_state.fake_tx("ann", Moment.epoch(), role.rank())
  bo = members.add_account(edit tx, "bo@example.com", members.no_password(), database)
  members.set_role(edit tx, bo.id, given.rank(), members.allowed_by_app(), database)
  saved_state.run_rules(sample_state(), sample_state(), edit tx)
  expect tx.broken_rule.map(error => "{error.text()}")
    == if role is :admin { none } else { some(Text("only an admin sets someone's role")) }
}

test "only a producer lists newscasts and sets the hours" {
  late = Newscast { name: "Late", airs_at: 900 }
  expect broken_by(:producer, db => db.newscasts.put("late", late)) is none
  expect broken_by(each(Role.reporter, Role.editor), db => db.newscasts.put("late", late))
    == "only a producer plans the day"
  expect broken_by(each(Role.reporter, Role.editor), db => db.suite.hours.closes_at = 2_000)
    == "only a producer plans the day"
}

test "only the editor or a producer plans breaks" {
  role = each(Role.all)
  expect broken_by(role, db => db.suite.breaks = breaks_at([(500, 45)]))
    == if role is :reporter {
      some(Text("only the editor or a producer plans breaks"))
    } else {
      none
    }
}

fn add_story(edit db: State, airs_at: Minute, minutes: Int) {
  db.suite.next_ticket += 1
  db.suite.waiting.push(story_for(db.suite.next_ticket - 1, airs_at, minutes))
}

test "no change makes a story late" {
  rule = "no change makes a story late"
  expect broken_by(:admin, db => add_story(edit db, 60, 20)) is none
  expect broken_by(:admin, db => add_story(edit db, each(60, 120), 21)) == rule
  expect broken_by(:admin, db => db.suite.waiting[0].minutes = 61) == rule
  expect broken_by(:admin, db => db.suite.hours.opens_at = 21) == rule
  expect broken_by(:admin, db => db.suite.hours.closes_at = 99) == rule
  expect broken_by(:admin, db => db.suite.breaks = breaks_at([(50, 20)])) is none
  expect broken_by(:admin, db => db.suite.breaks = breaks_at([(50, 21)])) == rule
}

test "a story keeps its turn, and a new one goes last" {
  rule = "a story keeps its turn, and a new one goes last"
  var before = sample_state()
  before.suite.next_ticket = 9
  expect broken_from(before, :admin, db => db.suite.waiting[1].ticket = 3) == rule
  expect broken_from(before, :admin, db => db.suite.waiting.push(story_for(3, 120, 5))) == rule
  expect broken_by(:admin, db => db.suite.waiting[0] = story_for(1, 60, 40)) == rule
}

test "a story is planned by its newscast's airtime" {
  rule = "a story is planned by its newscast's airtime"
  expect broken_by(:admin, db => db.suite.waiting[1].airs_at = 500) == rule
  expect broken_by(:admin, db => db.newscasts.remove("at 120")) == rule
}

fn start_story(edit db: State, position: Int) {
  db.suite.job = Job { story: db.suite.waiting.remove(position), started_at: Moment.epoch() }
}

fn log_story(edit db: State, story: Story, outcome: Outcome) {
  entry = LogEntry { story, newscast: "News", outcome, at: Moment.epoch(), by_id: "ann" }
  db.log.put(story.ticket, entry)
}

// The first story is in the suite, and an earlier one is in the log.
fn busy_state() -> State {
  var busy = sample_state()
  start_story(edit busy, 0)
  log_story(edit busy, story_for(0, 60, 5), :dropped)
  busy
}

test "only the editor starts a story, and only the next one" {
  expect broken_by(:editor, db => start_story(edit db, 0)) is none
  expect broken_by(:editor, db => start_story(edit db, 1)) == "only the next story can start"
  expect broken_by(each(Role.reporter, Role.producer), db => start_story(edit db, 0))
    == "only the editor runs the suite"
}

// The first story's newscast aired a minute ago.
fn missed_state() -> State {
  var missed = sample_state()
  missed.newscasts.insert("at -1", Newscast { name: "News", airs_at: -1 })
  missed.suite.waiting[0] = story_for(1, -1, 40)
  missed
}

test "a missed story can't start, and doesn't hold up the next one" {
  expect broken_from(missed_state(), :editor, db => start_story(edit db, 1)) is none
  expect broken_from(missed_state(), :editor, db => start_story(edit db, 0))
    == "only the next story can start"
}

fn set_airtime(edit db: State, id: Text, airs_at: Minute) {
  db.newscasts.put(id, Newscast { name: "News", airs_at })
  db.suite = replanning.with_airtime(db.suite, id, airs_at)
}

test "a missed story may rejoin the line late, but can't grow or make another late" {
  rule = "no change makes a story late"
  var before = missed_state()
  expect broken_from(before, :producer, db => set_airtime(edit db, "at -1", 10)) is none
  expect broken_from(before, :producer, db => db.suite.waiting[0].minutes = 39) is none
  expect broken_from(before, :producer, db => db.suite.waiting[0].minutes = 41) == rule
  before.suite.waiting[1].minutes = 81
  expect broken_from(before, :producer, db => set_airtime(edit db, "at -1", 10)) == rule
}

test "no change makes a story missed, even one that's very late" {
  var before = sample_state()
  before.suite.waiting = [story_for(1, 60, 400), story_for(2, 120, 5)]
  expect broken_from(before, :producer, db => set_airtime(edit db, "at 120", -1))
    == "no change makes a story late"
}

test "a story starts now and as it was booked, and leaves the line" {
  rule = "only the next story can start"
  first = story_for(1, 120, 40)
  changed = each(
    Job { story: first, started_at: Moment.epoch() + 1s },
    Job { story: first, started_at: Moment.epoch(), extra_minutes: 1 },
    Job { story: story_for(1, 120, 39), started_at: Moment.epoch() },
  )
  expect broken_by(:editor, db => {
    start_story(edit db, 0)
    db.suite.job = changed
  }) == rule

  var short = sample_state()
  short.suite.waiting[0].minutes = 5
  expect broken_from(short, :editor, db => {
    db.suite.job = Job { story: db.suite.waiting[0], started_at: Moment.epoch() }
  }) == rule
}

test "no job starts before opening time" {
  rule = "no job starts before opening time"
  var before = sample_state()
  before.suite.hours.opens_at = 1
  expect broken_from(before, :editor, db => start_story(edit db, 0)) == rule
  expect broken_from(before, :admin, db => {
    db.suite.hours.opens_at = 0
    start_story(edit db, 0)
  }) == rule
}

test "no job starts during a break, even one that's removed as it does" {
  rule = "no job starts during a break"
  var before = sample_state()
  before.suite.breaks = breaks_at([(-10, 10), (1, 5)])
  expect broken_from(before, :editor, db => start_story(edit db, 0)) is none
  before.suite.breaks = breaks_at([(each(-9, 0), 10)])
  expect broken_from(before, :editor, db => start_story(edit db, 0)) == rule
  expect broken_from(before, :editor, db => {
    db.suite.breaks = []
    start_story(edit db, 0)
  }) == rule
}

test "a job that has started is never moved" {
  first = story_for(1, 120, 40)
  moved = each(
    Job { story: first, started_at: Moment.epoch() - 1m },
    Job { story: story_for(1, 120, 30), started_at: Moment.epoch() },
    Job { story: story_for(1, 60, 40), started_at: Moment.epoch() },
    Job { story: story_for(2, 120, 40), started_at: Moment.epoch() },
    Job { story: Story { ..first, slug: "Other" }, started_at: Moment.epoch() },
  )
  expect broken_from(busy_state(), :admin, db => db.suite.job = moved)
    == "a job that has started is never moved"
}

test "the editor's extra time may make a story late, but nothing else that comes with it" {
  longer = Job { story: story_for(1, 120, 40), started_at: Moment.epoch(), extra_minutes: 90 }
  expect broken_from(busy_state(), :editor, db => db.suite.job = longer) is none
  expect broken_from(busy_state(), :admin, db => {
    db.suite.job = longer
    add_story(edit db, 120, 1)
  }) == "no change makes a story late"

  expect broken_from(busy_state(), :admin, db => {
    db.suite.job = longer
    db.suite.breaks = breaks_at([(150, 1)])
  }) == "no change makes a story late"
}

fn set_extra_minutes(edit db: State, minutes: ExtraMinutes) {
  if edit db.suite.job is some(job) { job.extra_minutes = minutes }
}

test "only its reporter or the editor adds time to a job" {
  rule = "only its reporter or the editor adds time to a job"
  var before = busy_state()
  set_extra_minutes(edit before, 5)
  expect broken_from(before, each(Role.all), db => set_extra_minutes(edit db, 6)) is none
  expect broken_from(before, :reporter, db => set_extra_minutes(edit db, 4)) == rule

  if edit before.suite.job is some(job) { job.story.reporter_id = "bo" }
  role = each(Role.all)
  expect broken_from(before, role, db => set_extra_minutes(edit db, 6))
    == if role is :editor | :admin { none } else { some(Text(rule)) }
}

test "a reporter's extra time makes no story late, not even their own" {
  (role, rule) = (each(Role.reporter, Role.producer), "no change makes a story late")
  var before = busy_state()
  expect broken_from(before, role, db => set_extra_minutes(edit db, 20)) is none
  expect broken_from(before, role, db => set_extra_minutes(edit db, 21)) == rule
  before.suite.waiting.clear()
  expect broken_from(before, role, db => set_extra_minutes(edit db, 80)) is none
  expect broken_from(before, role, db => set_extra_minutes(edit db, 81)) == rule
}

test "a reporter can't finish their own job" {
  expect broken_from(busy_state(), :reporter, db => finish_job(edit db))
    == "only the editor runs the suite"
}

test "no break puts back a job that has started, even one with time to spare" {
  expect broken_from(busy_state(), :editor, db => db.suite.breaks = breaks_at([(40, 1)])) is none
  expect broken_from(busy_state(), :editor, db => db.suite.breaks = breaks_at([(39, 1)]))
    == "no break puts back a job that has started"
}

test "no story vanishes, and the log is never rewritten" {
  expect broken_from(busy_state(), :admin, db => db.suite.job = none)
    == "a job leaves the suite only by being finished"
  expect broken_from(busy_state(), :admin, db => db.suite.waiting.clear())
    == "a story that leaves the line goes in the log"
  expect broken_from(busy_state(), :admin, db => db.log.remove(0)) == "the log is never rewritten"
}

fn finish_job(edit db: State) {
  job = db.suite.job.take() else panic("the suite is idle")
  log_story(edit db, job.story, :finished(job.started_at))
}

test "a job can't go back in line, even if it's logged as finished" {
  rule = "a job leaves the suite only by being finished"
  expect broken_from(busy_state(), :editor, db => finish_job(edit db)) is none
  expect broken_from(busy_state(), :admin, db => {
    finish_job(edit db)
    add_story(edit db, 120, 40)
  }) == rule

  outcome = each(Outcome.dropped, :moved("News"), :finished(Moment.epoch() - 1m))
  expect broken_from(busy_state(), :admin, db => {
    db.suite.job = none
    log_story(edit db, story_for(1, 120, 40), outcome)
  }) == rule
}

const true_log = "the log says just what happened"

test "the log can't misreport a story that's taken out of line" {
  story = story_for(2, 120, 60)
  honest = LogEntry { story, newscast: "News", outcome: :dropped, at: Moment.epoch(), by_id: "ann" }
  entry = each(
    honest,
    LogEntry { ..honest, outcome: :finished(Moment.epoch()) },
    LogEntry { ..honest, outcome: :moved("News") },
    LogEntry { ..honest, story: story_for(2, 120, 5) },
    LogEntry { ..honest, story: story_for(2, 60, 60) },
    LogEntry { ..honest, story: story_for(7, 120, 60) },
    LogEntry { ..honest, newscast: "Sport" },
    LogEntry { ..honest, at: Moment.epoch() - 1m },
    LogEntry { ..honest, by_id: "bo" },
  )
  broken = broken_by(:reporter, db => {
    _ = db.suite.waiting.remove(1)
    db.log.put(2, entry)
  })

  expect broken == if entry == honest { none } else { some(Text(true_log)) }
}

test "the log can't misreport a job, or name a story that hasn't left" {
  expect broken_from(busy_state(), :editor, db => {
    db.suite.job = none
    log_story(edit db, story_for(1, 120, 5), :finished(Moment.epoch()))
  }) == true_log

  story = each(story_for(1, 120, 40), story_for(2, 120, 60), story_for(9, 120, 5))
  outcome = each(Outcome.dropped, :finished(Moment.epoch()))
  expect broken_from(busy_state(), :admin, db => log_story(edit db, story, outcome)) == true_log
}

test "the log can't misreport how long a job spent in breaks" {
  (story, started_at, paused) = (story_for(1, 120, 40), Moment.epoch() - 30m, each(0m, 10m, 11m))
  var before = busy_state()
  before.suite.job = Job { story, started_at }
  before.suite.breaks = breaks_at([(-40, 10), (-20, 7), (-3, 10)])
  broken = broken_from(before, :editor, db => {
    finish_job(edit db)
    _ = db.log.update(1, entry => { entry.paused = paused })
  })

  expect broken == if paused == 10m { none } else { some(Text(true_log)) }
}

test "a story that has just started isn't logged as dropped" {
  expect broken_by(:editor, db => {
    start_story(edit db, 0)
    log_story(edit db, story_for(1, 120, 40), :dropped)
  }) == true_log
}

// Logs the first story as moved to the newscast of this name, and books `successor` in its place.
fn move_first(edit db: State, to: NewscastName, successor: Story) {
  story = db.suite.waiting.remove(0)
  log_story(edit db, story, :moved(to))
  db.suite.next_ticket += 1
  db.suite.waiting.push(successor)
}

test "a story that's logged as moved is in line for that newscast, just as it was" {
  moved = story_for(3, 60, 40)
  expect broken_by(:producer, db => move_first(edit db, "News", moved)) is none
  expect broken_by(:producer, db => move_first(edit db, "Sport", moved)) == true_log
  other = each(story_for(3, 60, 39), story_for(3, 120, 40), Story { ..moved, slug: "Other" })
  expect broken_by(:admin, db => move_first(edit db, "News", other)) == true_log
}

test "a reporter can't touch another's story, and the editor can only drop it" {
  var before = sample_state()
  before.suite.waiting[1].reporter_id = "bo"
  expect broken_from(before, :reporter, db => db.suite.waiting[0].minutes = 5) is none
  expect broken_from(before, :producer, db => db.suite.waiting[1].minutes = 5) is none
  expect broken_from(
    before,
    each(Role.reporter, Role.editor),
    db => db.suite.waiting[1].minutes = 5,
  ) == "only its reporter or a producer books or changes a story"

  expect broken_from(before, :editor, db => drop_second(edit db)) is none
  expect broken_from(before, :reporter, db => drop_second(edit db))
    == "a reporter can't take another's story out of line"
}

test "only a reporter asks for time, and only in their own name" {
  rule = "only a reporter asks for time, in their own name"
  expect broken_by(:reporter, db => add_story(edit db, 120, 5)) is none
  expect broken_by(each(Role.editor, Role.producer), db => add_story(edit db, 120, 5)) == rule
  expect broken_by(:admin, db => {
    add_story(edit db, 120, 5)
    db.suite.waiting[2].reporter_id = "bo"
  }) == rule
}

fn drop_second(edit db: State) {
  story = db.suite.waiting.remove(1)
  log_story(edit db, story, :dropped)
}

test "a producer who moves a story can't book its reporter another" {
  moved = story_for(3, 60, 40)
  expect broken_by(:producer, db => move_first(edit db, "News", moved)) is none
  expect broken_by(:producer, db => {
    move_first(edit db, "News", moved)
    add_story(edit db, 120, 5)
  }) == "one story moved is one story booked"
}

// Ann's stories may be alike, so that one could pass for another. A producer has to book just
// those that were moved, and Ann may also ask for more.
test "whichever stories are moved, each is booked once" {
  role = each(Role.producer, Role.reporter)
  lengths: List<Minutes> = [5, each(5, 6)]
  moved = lengths[..each(0..=2)]
  booked = List.filled_by(each(0..=3), _ => Minutes(each(5, 6)))

  var before = sample_state()
  before.suite = suite_with([(120, lengths[0]), (120, lengths[1])])
  broken = broken_from(before, role, db => {
    for _ in moved {
      story = db.suite.waiting.remove(0)
      log_story(edit db, story, :moved("News"))
    }

    for minutes in booked { add_story(edit db, 60, minutes) }
  })

  books_each =
    moved.all(minutes => booked.count(it => it == minutes) >= moved.count(it => it == minutes))
  expect (broken is none) == (books_each and (role is :reporter or booked.size == moved.size))
}
