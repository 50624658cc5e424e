// How the suite changes as the editor works through the line.
import ./break_time { Break, Breaks, done_at, real_time, work_clock }
import ./clock
import ./clock { Minute }
import ./promises
import ./setbacks
import ./story { ExtraMinutes, Job, Minutes, Story, Ticket }
import ./suite { Suite }

pub type Obstacle =
  | busy(with: Story)
  | not_open
  | on_break(pause: Break)
  | not_waiting
  | missed(story: Story)
  | out_of_turn(next: Story)

pub fn start(edit suite: Suite, ticket: Ticket, now: Moment) {
  claim succeeds == may_start(old suite, ticket, now)
  claim if fails { identical(suite, old suite) }
  claim promises.makes_nothing_late(old suite, suite, clock.round_up(now))
  claim if succeeds {
    old suite.job is none
      and suite.job is some(job)
      and job.story.ticket == ticket
      and now <= clock.moment(job.story.airs_at)
      and every other in old suite.waiting {
        other.is_missed(clock.round_up(now)) or not other.is_ahead_of(job.story)
      }
  }

  if suite.job is some(job) { fail Obstacle.busy(job.story) }
  if clock.round_down(now) < suite.hours.opens_at { fail Obstacle.not_open }
  if suite.breaks.first_where(pause => pause.is_under_way(now)) is some(pause) {
    fail Obstacle.on_break(pause)
  }

  position = suite.position_of(ticket) else fail Obstacle.not_waiting
  story = copy suite.waiting[position]
  minute = clock.round_up(now)
  if story.is_missed(minute) { fail Obstacle.missed(story) }
  if suite.line(minute).first_where(other => other.is_ahead_of(story)) is some(next) {
    fail Obstacle.out_of_turn(next)
  }

  spec before = suite
  spec started = story
  _ = suite.waiting.remove(position)
  suite.job = Job { story, started_at: now }

  // The job takes the minutes that were planned for it, so no other story's time changes.
  prove suite.free_at(minute) == done_at(before.breaks, before.free_at(minute), started.minutes)
  prove every other in suite.waiting {
    before.waiting.has(other) and (other.is_missed(minute) or started.is_ahead_of(other))
  }

  prove every other in suite.waiting {
    other.is_missed(minute) or suite.starts_at(other, minute) == before.starts_at(other, minute)
  }
}

// The suite is free and open, the editor isn't on a break, and this story is next in line.
spec fn may_start(suite: Suite, ticket: Ticket, now: Moment) -> Bool {
  minute = clock.round_up(now)
  suite.job is none
    and clock.round_down(now) >= suite.hours.opens_at
    and not suite.breaks.any(pause => pause.is_under_way(now))
    and any story in suite.waiting {
      story.ticket == ticket
        and minute <= story.airs_at
        and every other in suite.waiting { other.airs_at < minute or not other.is_ahead_of(story) }
    }
}

// The editor's word on how long a job needs is taken, and a reporter's has to fit.
pub type Asker = editor | reporter

pub type Refusal = a_day_over | harms(story: Story, minutes_that_fit: Int)

// Gives the job in the suite `more` working minutes.
pub fn add_time(edit suite: Suite, job: Job, more: Minutes, asker: Asker, now: Minute) {
  require suite.job == job
  claim if fails { identical(suite, old suite) }
  claim if succeeds { asker is :editor or fits_longer(old suite, job, more, now) }
  claim if fails Refusal.harms(_, most) {
    asker is :reporter and more > most and is_most_extra(most, old suite, job, now)
  }

  longer = extended(job, more, suite.breaks, now) else fail Refusal.a_day_over
  proposed = Suite { ..copy suite, job: longer }
  proof fits_if_nobody_is_harmed(suite, proposed, job, more, now)
  proof room_to_extend_is_exact(suite, job, now)
  if asker is :reporter and setbacks.first_harmed(suite, proposed, now) is some(story) {
    fail Refusal.harms(story, suite.room_to_extend(job, now))
  }

  suite = proposed
}

// The job as it is once it needs `more` working minutes than the plan now gives it. This is none if
// that would take it over a day past its booking.
fn extended(job: Job, more: Minutes, breaks: Breaks, now: Minute) -> Job? {
  claim if result is some(longer) {
    longer.ready_at(breaks, now)
      == real_time(breaks, work_clock(breaks, job.ready_at(breaks, now)) + more)
  }

  claim never panics

  extra_minutes = try ExtraMinutes.of(job.extra_minutes + job.minutes_over(breaks, now) + more)
  Job { ..job, extra_minutes }
}

// ## Only for claims and their proofs

// When the job would be ready, with this many more working minutes.
pub spec fn ready_with(suite: Suite, job: Job, more: Minutes, now: Minute) -> Int {
  real_time(suite.breaks, work_clock(suite.breaks, job.spec_ready_at(suite.breaks, now)) + more)
}

// With these extra minutes the job finishes in time, and every story in line either does too or
// finishes no later than it would have.
pub spec fn fits_longer(suite: Suite, job: Job, more: Minutes, now: Minute) -> Bool {
  job_ends = ready_with(suite, job, more, now)
  line_starts = work_clock(suite.breaks, max(suite.hours.opens_at, job_ends))
  job_ends <= min(job.story.airs_at, suite.hours.closes_at) and every story in suite.waiting {
    ends = real_time(suite.breaks, line_starts + suite.minutes_ahead(story, now) + story.minutes)
    story.airs_at < now
      or ends <= min(story.airs_at, suite.hours.closes_at)
      or ends <= suite.spec_ready_at(story, now)
  }
}

// Any extra minutes up to `most` would fit, and no more would. It's 0 if none would.
pub spec fn is_most_extra(most: Int, suite: Suite, job: Job, now: Minute) -> Bool {
  most >= 0 and every more: Minutes { fits_longer(suite, job, more, now) == (more <= most) }
}

pub proof fn room_to_extend_is_exact(suite: Suite, job: Job, now: Minute) {
  require suite.job == job
  claim is_most_extra(suite.room_to_extend(job, now), suite, job, now)
}

proof fn fits_if_nobody_is_harmed(
  suite: Suite,
  proposed: Suite,
  job: Job,
  more: Minutes,
  now: Minute,
) {
  require suite.job == job and identical(proposed, Suite { ..suite, job: proposed.job })
  require proposed.job is some(longer)
    and longer.story == job.story
    and longer.spec_ready_at(suite.breaks, now) == ready_with(suite, job, more, now)
  claim fits_longer(suite, job, more, now) == (setbacks.first_harmed(suite, proposed, now) is none)

  prove promises.job_is_no_worse_off(suite, proposed, now)
    == (ready_with(suite, job, more, now) <= suite.deadline(job.story.airs_at))
  prove every story in proposed.line(now) + proposed.missed(now) { suite.waiting.has(story) }
  prove every story in suite.waiting {
    promises.is_no_worse_off(story, suite, proposed, now)
      == (story.airs_at < now
        or proposed.spec_ready_at(story, now) <= suite.deadline(story.airs_at)
        or proposed.spec_ready_at(story, now) <= suite.spec_ready_at(story, now))
  }
}
