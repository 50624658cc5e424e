import ./break_time { breaks_at }
import ./story { Minutes }

pub fn story_for(ticket: Ticket, airs_at: Minute, minutes: Minutes) -> Story {
  Story { ticket, slug: "Story", reporter_id: "ann", newscast_id: "at {airs_at}", airs_at, minutes }
}

// Takes each story's airtime and minutes, in the order requested. The suite closes at minute 1,000.
pub fn suite_with(requests: [(Minute, Minutes)]) -> Suite {
  Suite {
    hours: Hours { opens_at: 0, closes_at: 1_000 },
    waiting: List.filled_by(requests.size, i => story_for(i + 1, requests[i].0, requests[i].1)),
    next_ticket: requests.size + 1,
  }
}

pub fn start_times(suite: Suite, now: Minute) -> List<(Ticket, Int)> {
  suite.line(now).map(story => (story.ticket, suite.starts_at(story, now)))
}

test "work goes by airtime, and then by who asked first" {
  suite = suite_with([(300, 40), (100, 30), (300, 5), (100, 20)])
  expect start_times(suite, 10) == [(2, 10), (4, 40), (1, 60), (3, 100)]
  expect suite.line(10).map(story => suite.spare(story, 10)) == [60, 40, 200, 195]
}

test "the line waits for opening time, and for the job in the suite" {
  var suite = suite_with([(300, 40)])
  suite.hours.opens_at = 50
  expect start_times(suite, 10) == [(1, 50)]
  suite.job = Job { story: story_for(0, 900, 30), started_at: clock.moment(50) + 20s }
  expect start_times(suite, 60) == [(1, 81)]
  expect start_times(suite, 95) == [(1, 95)]
}

test "room is limited by a story's own deadline, and by those that it would push back" {
  suite = suite_with([(100, 30), (200, 150)])
  expect suite.room(100, 0) == 20  // It has 70 to itself, but the later story can spare only 20.
  expect suite.room(15, 0) == 15
  expect suite.room(500, 0) == 320
  expect suite_with([(700, 30), (800, 150)]).room(5_000, 600) == 220  // The suite closes first.
  expect suite.room(5_000, 600) == 400  // Both stories have missed their newscasts by then.
  expect suite_with([]).room(900, 0) == max_minutes
  expect Suite {}.room(900, 0) == 0
}

test "nothing fits ahead of a late story, but there's room behind it" {
  suite = suite_with([(100, 90)])
  expect suite.room(60, 20) == 0 and suite.room(100, 20) == 0 and suite.room(200, 20) == 90
}

test "a story pauses for a break, and none begins in one or on the dot of its start" {
  var suite = suite_with([(90, 30), (300, 20), (300, 40)])
  suite.breaks = breaks_at([(30, 45), (100, 5), (105, 10)])
  expect start_times(suite, 0) == [(1, 0), (2, 75), (3, 95)]
  expect suite.line(0).map(story => suite.ready_at(story, 0)) == [30, 95, 150]
  expect suite.line(0).map(story => suite.spare(story, 0)) == [15, 190, 150]
  expect start_times(suite, each(30, 50, 75))[0] == (1, 75)
}

test "no room is offered in a break" {
  var suite = suite_with([])
  suite.breaks = breaks_at([(30, 45)])
  expect [30, 60, 90, 330].map(airs_at => suite.room(airs_at, 0)) == [30, 30, 45, 285]
  expect suite.room(60, 40) == 0 and suite.next_start(90, 40) == 75
}

test "a break pauses the job in the suite, and isn't counted as running over" {
  breaks = breaks_at([(30, 45)])
  long = Job { story: story_for(1, 900, 60), started_at: clock.moment(0) }
  expect long.ready_at(breaks, each(0, 50, 105)) == 105 and long.minutes_over(breaks, 105) == 0

  short = Job { story: story_for(1, 900, 25), started_at: clock.moment(0) }
  expect [30, 50, 80].map(now => short.ready_at(breaks, now)) == [30, 50, 80]
  expect [30, 50, 80].map(now => short.minutes_over(breaks, now)) == [5, 5, 10]
}
