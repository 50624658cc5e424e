import ./break_time { breaks_at }
import ./suite { story_for, suite_with }

test "a story is next on the dot of its airtime, and missed a moment after" {
  var on_the_dot = suite_with([(100, 60), (160, 30)])
  var just_after = copy on_the_dot
  expect start(edit on_the_dot, 2, clock.moment(100)) fails Obstacle.out_of_turn(_)
  expect start(edit on_the_dot, 1, clock.moment(100)) succeeds
  expect start(edit just_after, 1, clock.moment(100) + 1ms) fails Obstacle.missed(_)
  expect start(edit just_after, 2, clock.moment(100) + 1ms) succeeds
}

test "extra minutes skip a break, whether or not the job has any left" {
  breaks = breaks_at([(30, 45)])
  job = Job { story: story_for(1, 900, 25), started_at: clock.moment(0) }
  ready = [20, 28, 50, 80].map(now => extended(job, 5, breaks, now)?.ready_at(breaks, now) else 0)
  expect ready == [30, 78, 80, 85]
}

test "no job starts from the dot of a break's start until the dot of its end" {
  var suite = suite_with([(900, 60)])
  suite.breaks = breaks_at([(30, 45)])
  (from, to) = (clock.moment(30), clock.moment(75))
  expect start(edit suite, 1, each(from, to - 1ms)) fails Obstacle.on_break(_)
  expect start(edit suite, 1, each(from - 1ms, to)) succeeds
  expect suite.job?.ready_at(suite.breaks, 75) == 135
}
