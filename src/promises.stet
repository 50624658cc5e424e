// What the suite has promised its reporters, as tests on a change from one Suite to the next.
import ./break_time { work_clock }
import ./clock
import ./clock { Minute }
import ./story { Story }
import ./suite { Suite }

// Whether this change leaves every story in time, apart from those that were at least as late
// before it, or had missed their newscast.
pub fn makes_nothing_late(before: Suite, after: Suite, now: Minute) -> Bool {
  claim never panics

  after.waiting.all(story => is_no_worse_off(story, before, after, now))
    and job_is_no_worse_off(before, after, now)
}

// How many minutes too late a story will be ready. Airtime is counted by itself as well, since the
// editor can work on after closing, and so a story that misses closing time may still make air.
data Lateness { past_deadline: Int, past_air: Int }

fn Lateness.is_within(self, limit: Lateness) -> Bool {
  @past_deadline <= limit.past_deadline and @past_air <= limit.past_air
}

fn lateness(suite: Suite, story: Story, ready_at: Int) -> Lateness {
  Lateness {
    past_deadline: max(0, ready_at - suite.deadline(story.airs_at)),
    past_air: max(0, ready_at - story.airs_at),
  }
}

pub fn is_no_worse_off(story: Story, before: Suite, after: Suite, now: Minute) -> Bool {
  late = lateness(after, story, after.ready_at(story, now))
  late.past_deadline == 0 or before.waiting.any(was => {
    was.ticket == story.ticket
      and if was.is_missed(now) {
        // It had no time to lose, and may rejoin the line late. It only mustn't grow.
        story.minutes <= was.minutes
      } else {
        not story.is_missed(now)
          and late.is_within(lateness(before, was, before.ready_at(was, now)))
      }
  })
}

// A job that has only just started is as it was promised, since it starts when the plan said.
pub fn job_is_no_worse_off(before: Suite, after: Suite, now: Minute) -> Bool {
  was = before.job else return true
  job = after.job else return true
  late = lateness(after, job.story, job.ready_at(after.breaks, now))
  late.is_within(lateness(before, was.story, was.ready_at(before.breaks, now)))
}

// A newscast's stories go by their tickets. So they stay in the order of the requests if no story
// changes its ticket or its newscast, and each new one gets a ticket that's later than all before.
pub fn keeps_request_order(before: Suite, after: Suite) -> Bool {
  after.next_ticket >= before.next_ticket and after.waiting.all(story => {
    story.ticket >= before.next_ticket or before.waiting.any(was => is_same_request(was, story))
  })
}

fn is_same_request(was: Story, story: Story) -> Bool {
  was.ticket == story.ticket
    and was.newscast_id == story.newscast_id
    and was.reporter_id == story.reporter_id
}

// Whether a job that had started is still in the suite as it was, or else has left it empty. Its
// airtime follows its newscast's, and time may be added to it.
pub fn leaves_job_in_place(before: Suite, after: Suite) -> Bool {
  was = before.job else return true
  job = after.job else return true
  job.story == Story { ..was.story, airs_at: job.story.airs_at }
    and job.started_at == was.started_at
}

// Whether a job that has just started was next in line and has left the line, and started now with
// just the minutes that were booked.
pub fn starts_in_turn(before: Suite, after: Suite, now: Moment) -> Bool {
  job = after.job else return true
  minute = clock.round_up(now)
  before.job is not none
    or (job.started_at == now
      and job.extra_minutes == 0
      and before.waiting.has(job.story)
      and not job.story.is_missed(minute)
      and before.waiting.all(other => other.is_missed(minute) or not other.is_ahead_of(job.story))
      and not after.waiting.any(other => other.ticket == job.story.ticket))
}

// Whether a job that has just started did so at opening time or later.
pub fn waits_for_opening(before: Suite, after: Suite) -> Bool {
  job = after.job else return true
  before.job is not none or clock.round_down(job.started_at) >= before.hours.opens_at
}

// Whether a job that has just started did so outside every break.
pub fn waits_for_breaks(before: Suite, after: Suite) -> Bool {
  job = after.job else return true
  before.job is not none or not before.breaks.any(pause => pause.is_under_way(job.started_at))
}

// Whether the new breaks leave a job that had started ready no later than the old ones did.
pub fn breaks_leave_job_on_time(before: Suite, after: Suite, now: Minute) -> Bool {
  claim never panics

  job = before.job else return true
  job.ready_at(after.breaks, now) <= job.ready_at(before.breaks, now)
}

// Whether all that has changed is how long the job is expected to take.
pub fn only_adds_time(before: Suite, after: Suite) -> Bool {
  was = before.job else return false
  job = after.job else return false
  job.story == was.story
    and after.waiting == before.waiting
    and after.hours == before.hours
    and after.breaks == before.breaks
}

// If all that has changed is that some minutes are no longer a break's, nothing is ready any later.
pub proof fn more_time_harms_nobody(before: Suite, after: Suite, now: Minute) {
  require identical(after, Suite { ..before, breaks: after.breaks })
  require every from: Int, to: Int {
    from > to
      or work_clock(after.breaks, to) - work_clock(after.breaks, from)
        >= work_clock(before.breaks, to) - work_clock(before.breaks, from)
  }

  claim breaks_leave_job_on_time(before, after, now)
  claim makes_nothing_late(before, after, now)

  prove if before.job is some(job) {
    work_clock(after.breaks, job.planned_end(before.breaks))
      >= work_clock(after.breaks, job.planned_end(after.breaks))
  }

  prove after.free_at(now) <= before.free_at(now)
  prove every story in after.waiting {
    after.ready_at(story, now) <= before.ready_at(story, now)
  } by {
    prove work_clock(after.breaks, before.ready_at(story, now))
        - work_clock(after.breaks, before.free_at(now))
      >= before.minutes_ahead(story, now) + story.minutes
  }
}

// This is for a change that keeps each story in its place, and changes nothing but stories.
pub proof fn none_later_makes_nothing_late(before: Suite, after: Suite, now: Minute) {
  require identical(after, Suite { ..before, waiting: after.waiting })
  require after.waiting.size == before.waiting.size and every i, story in after.waiting {
    was = before.waiting[i]
    (story.ticket, story.airs_at) == (was.ticket, was.airs_at)
      and (not was.is_missed(now) or story.minutes <= was.minutes)
      and after.spec_ready_at(story, now)
        <= max(after.deadline(story.airs_at), before.spec_ready_at(was, now))
  }

  claim makes_nothing_late(before, after, now)
}
