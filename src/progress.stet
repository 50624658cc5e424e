// How the suite changes as the editor works through the line.
import ./break_time { Break, Breaks, done_at, real_time, work_clock }
import ./clock
import ./clock { Minute }
import ./promises
import ./story { ExtraMinutes, Job, Minutes, Story, Ticket }
import ./suite { Suite }

pub type Obstacle =
  | busy(with: Story)
  | not_open
  | on_break(pause: Break)
  | not_waiting
  | missed(story: Story)
  | out_of_turn(next: Story)

pub fn start(edit suite: Suite, ticket: Ticket, now: Moment) {
  claim succeeds == may_start(old suite, ticket, now)
  claim if fails { identical(suite, old suite) }
  claim promises.makes_nothing_late(old suite, suite, clock.round_up(now))
  claim if succeeds {
    old suite.job is none
      and suite.job is some(job)
      and job.story.ticket == ticket
      and now <= clock.moment(job.story.airs_at)
      and every other in old suite.waiting {
        other.is_missed(clock.round_up(now)) or not other.is_ahead_of(job.story)
      }
  }

  if suite.job is some(job) { fail Obstacle.busy(job.story) }
  if clock.round_down(now) < suite.hours.opens_at { fail Obstacle.not_open }
  if suite.breaks.first_where(pause => pause.is_under_way(now)) is some(pause) {
    fail Obstacle.on_break(pause)
  }

  position = suite.position_of(ticket) else fail Obstacle.not_waiting
  story = copy suite.waiting[position]
  minute = clock.round_up(now)
  if story.is_missed(minute) { fail Obstacle.missed(story) }
  if suite.line(minute).first_where(other => other.is_ahead_of(story)) is some(next) {
    fail Obstacle.out_of_turn(next)
  }

  spec before = suite
  spec started = story
  _ = suite.waiting.remove(position)
  suite.job = Job { story, started_at: now }

  // The job takes the minutes that were planned for it, so no other story's time changes.
  prove suite.free_at(minute) == done_at(before.breaks, before.free_at(minute), started.minutes)
  prove every other in suite.waiting {
    before.waiting.has(other) and (other.is_missed(minute) or started.is_ahead_of(other))
  }

  prove every other in suite.waiting {
    other.is_missed(minute) or suite.starts_at(other, minute) == before.starts_at(other, minute)
  }
}

// The suite is free and open, the editor isn't on a break, and this story is next in line.
spec fn may_start(suite: Suite, ticket: Ticket, now: Moment) -> Bool {
  minute = clock.round_up(now)
  suite.job is none
    and clock.round_down(now) >= suite.hours.opens_at
    and not suite.breaks.any(pause => pause.is_under_way(now))
    and any story in suite.waiting {
      story.ticket == ticket
        and minute <= story.airs_at
        and every other in suite.waiting { other.airs_at < minute or not other.is_ahead_of(story) }
    }
}

// The job as it is once it needs `more` working minutes than the plan now gives it. This is none if
// that would take it over a day past its booking.
pub fn extended(job: Job, more: Minutes, breaks: Breaks, now: Minute) -> Job? {
  claim if result is some(longer) {
    longer.ready_at(breaks, now)
      == real_time(breaks, work_clock(breaks, job.ready_at(breaks, now)) + more)
  }

  claim never panics

  extra_minutes = try ExtraMinutes.of(job.extra_minutes + job.minutes_over(breaks, now) + more)
  Job { ..job, extra_minutes }
}
