import ./break_time { breaks_at, time_spent }
import ./clock { Minute, moment }
import ./story { Job }
import ./suite { story_for, suite_with }

fn lunch(starts_at: Minute, minutes: BreakMinutes) -> Break {
  Break { id: "lunch", name: "Lunch", starts_at, minutes }
}

fn spans(suite: Suite) -> List<(Int, Int)> {
  suite.breaks.map(pause => (Int(pause.starts_at), pause.ends_at()))
}

test "breaks may touch but not overlap, and a changed one doesn't overlap itself" {
  var suite = Suite { breaks: breaks_at([(10, 10), (50, 10)]) }
  expect place(
    edit suite,
    each(lunch(19, 5), lunch(20, 31), lunch(52, 1), lunch(0, 99)),
    moment(0),
  ) fails Refusal.overlaps(_)
  place(edit suite, lunch(20, 30), moment(0))
  place(edit suite, lunch(25, 25), moment(0))
  expect spans(suite) == [(10, 20), (25, 50), (50, 60)]
}

test "a break starts in the minute that the clock shows or later, and ends within a week" {
  var suite = Suite {}
  expect place(edit suite, lunch(9, 5), moment(10)) fails Refusal.starts_in_past
  expect place(edit suite, lunch(clock.week, 11), moment(10)) fails Refusal.too_far_off
  expect place(edit suite, lunch(clock.week, 10), moment(10)) succeeds
  expect place(edit suite, lunch(10, 1), moment(10) + each(0s, 59s)) succeeds
}

test "twenty breaks can be under way or to come, and one that's over makes way for another" {
  var suite = Suite { breaks: breaks_at(List.filled_by(19, i => (Minute(i), BreakMinutes(1)))) }
  place(edit suite, lunch(100, 45), moment(0))
  place(edit suite, lunch(110, 45), moment(0))
  another = Break { ..lunch(200, 5), id: "another" }
  expect place(edit suite, another, moment(1) - 1ms) fails Refusal.too_many
  place(edit suite, another, moment(1))
  expect suite.breaks.size == 20
}

test "a break that's under way keeps its start, and one that's over stays as it is" {
  var suite = Suite { breaks: [lunch(10, 45)] }
  expect place(edit suite, lunch(11, 45), moment(10)) fails Refusal.keeps_start
  expect place(edit suite, lunch(10, 10), moment(20) + 1ms) fails Refusal.ends_in_past
  place(edit suite, lunch(10, 10), moment(20))
  expect place(edit suite, lunch(each(10, 30), 45), moment(20)) fails Refusal.is_over
}

test "a break that's ended frees the editor at once, though that minute is gone from the plan" {
  var suite = Suite { breaks: [lunch(10, 45)] }
  now = moment(20) + 20s
  end(edit suite, 0, now)
  expect spans(suite) == [(10, 21)] and suite.breaks[0].is_over(now)
  expect time_spent(suite.breaks, moment(0), moment(99)) == 10m + 20s
}

test "a break that has taken no time is removed" {
  var suite = Suite { breaks: [lunch(10, 45)] }
  end(edit suite, 0, each(moment(0), moment(10)))
  expect suite.breaks.is_empty()
}

test "a break that's over is kept for as long as the job that it paused" {
  var suite = Suite { breaks: breaks_at([(0, 10), (20, 10)]) }
  suite.job = Job { story: story_for(0, 900, 60), started_at: moment(10) }
  place(edit suite, lunch(80, 45), moment(40))
  expect spans(suite) == [(20, 30), (80, 125)]
}

test "a refusal names the first story in the order of work that would be harmed" {
  var suite = suite_with([(110, 30), (70, 30), (85, 30)])
  expect place(edit suite, lunch(5, 45), moment(0)) fails Refusal.harms(story) and story.ticket == 2
  expect place(edit suite, lunch(5, 30), moment(0)) fails Refusal.harms(story) and story.ticket == 3
  expect longest(suite, lunch(5, 45), moment(0)) == 20
}

test "a job with no minutes left doesn't stand in the way of a break" {
  var suite = Suite { job: Job { story: story_for(0, 20, 30), started_at: moment(0) } }
  expect place(edit suite, lunch(29, 5), moment(29)) fails Refusal.harms(_)
  expect place(edit suite, lunch(40, 5), moment(40) + each(0s, 20s)) succeeds
}

test "a break can start in the minute that another was ended in" {
  job = Job { story: story_for(0, 900, 5), started_at: moment(0) }
  var suite = Suite { job, breaks: breaks_at([(10, 45)]) }
  end(edit suite, 0, moment(20) + 10s)
  place(edit suite, lunch(20, 30), moment(20) + 30s)
  expect spans(suite) == [(10, 20), (20, 50)]
}
