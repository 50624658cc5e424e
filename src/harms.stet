// What must never happen to a reporter, in the brief's own terms. These go by the airtime that's
// listed for a newscast, and not by a story's copy of it, and none is stated by way of
// promises.stet. `State.rules` proves each of them for every change, apart from the lemmas, which
// hold of any state.
import ./break_time { count_free, counts_free_minutes, is_free, ticks_when_free, work_clock }
import ./clock
import ./clock { Minute }
import ./promises
import ./state { State }
import ./story { Job, Story }
import ./suite { Suite }

// Every story will be ready for its newscast, unless it was going to miss it before this change.
pub spec fn costs_no_story_its_newscast(before: State, after: State, now: Minute) -> Bool {
  costs_no_waiting_story(before, after, now)
    and if after.suite.job is some(job) {
      job_makes_air(after, job, now) or was_missing_air(before, job.story, now)
    }
}

spec fn costs_no_waiting_story(before: State, after: State, now: Minute) -> Bool {
  opaque

  every story in after.suite.waiting {
    makes_air(after, story, now) or was_missing_air(before, story, now)
  }
}

// Proving this once is much steadier than proving it for each mutation.
pub proof fn nothing_late_costs_no_waiting_story(before: State, after: State, now: Minute) {
  about costs_no_waiting_story(before, after, now)
  claim if before.is_valid()
      and after.is_valid()
      and promises.makes_nothing_late(before.suite, after.suite, now) returns true {
    costs_no_waiting_story(before, after, now)
  }

  unfold costs_no_waiting_story(before, after, now)
}

spec fn was_missing_air(before: State, story: Story, now: Minute) -> Bool {
  any was in before.suite.waiting {
    was.ticket == story.ticket and not makes_air(before, was, now)
  }
    or (before.suite.job is some(job)
      and job.story.ticket == story.ticket
      and not job_makes_air(before, job, now))
}

spec fn makes_air(state: State, story: Story, now: Minute) -> Bool {
  state.newscasts.row(story.newscast_id) is some(newscast)
    and state.suite.spec_ready_at(story, now) <= newscast.airs_at
}

spec fn job_makes_air(state: State, job: Job, now: Minute) -> Bool {
  state.newscasts.row(job.story.newscast_id) is some(newscast)
    and job.spec_ready_at(state.suite.breaks, now) <= newscast.airs_at
}

// Of two stories for a newscast that's still to air, the first to be requested is planned to end
// before the other starts.
pub spec fn plans_in_request_order(state: State, now: Minute) -> Bool {
  opaque

  every first in state.suite.waiting {
    every second in state.suite.waiting {
      if first.newscast_id == second.newscast_id
          and first.ticket < second.ticket
          and now <= first.airs_at {
        state.suite.spec_ready_at(first, now) <= state.suite.spec_starts_at(second, now)
      }
    }
  }
}

pub proof fn right_airtimes_keep_request_order(state: State, now: Minute) {
  about plans_in_request_order(state, now)
  claim if state.is_valid() { plans_in_request_order(state, now) }

  unfold plans_in_request_order(state, now)
}

// No job starts while an earlier request for its newscast is waiting.
pub spec fn starts_in_request_order(before: State, after: State) -> Bool {
  if before.suite.job is none and after.suite.job is some(job) {
    every other in before.suite.waiting {
      other.newscast_id != job.story.newscast_id or job.story.ticket <= other.ticket
    }
  }
}

// This holds of any suite, since it takes only the clock to do this harm. With a story whose
// airtime has passed, every start time is as it would be without it, and so is a request's room.
pub proof fn missed_story_delays_nobody(suite: Suite, position: Size, now: Minute) {
  require position < suite.waiting.size and suite.waiting[position].airs_at < now

  spec rest = suite.without(position)
  claim every story: Story { suite.starts_at(story, now) == rest.starts_at(story, now) }
  claim every airs_at: Minute {
    suite.is_full() or suite.room(airs_at, now) == rest.room(airs_at, now)
  }

  prove rest.free_at(now) == suite.free_at(now)
  prove every story: Story {
    suite.minutes_ahead(story, now) == rest.minutes_ahead(story, now)
  }

  prove every story: Story { suite.spare(story, now) == rest.spare(story, now) }
  prove every airs_at: Minute {
    suite.minutes_booked(airs_at, now) == rest.minutes_booked(airs_at, now)
  }
}

// Between a story's start and its ready time, it has just its minutes outside every break. Its
// first and last are among them, so it neither starts in a break nor waits through one for nothing.
pub proof fn no_break_is_promised_to_a_story(suite: Suite, story: Story, now: Minute) {
  spec starts_at = suite.starts_at(story, now)
  spec ready_at = suite.ready_at(story, now)
  claim count_free(suite.breaks, starts_at, ready_at) == story.minutes
  claim is_free(suite.breaks, starts_at) and is_free(suite.breaks, ready_at - 1)

  prove work_clock(suite.breaks, starts_at) == work_clock(suite.breaks, starts_at + 1) - 1
  counts_free_minutes(suite.breaks, starts_at, ready_at)
  ticks_when_free(suite.breaks, starts_at)
  ticks_when_free(suite.breaks, ready_at - 1)
}

// The job in the suite has all of its minutes outside every break too, including the extra ones.
pub proof fn no_break_is_promised_to_a_job(suite: Suite, job: Job, now: Minute) {
  spec from = clock.round_up(job.started_at)
  claim count_free(suite.breaks, from, job.ready_at(suite.breaks, now))
    >= job.story.minutes + job.extra_minutes

  counts_free_minutes(suite.breaks, from, job.ready_at(suite.breaks, now))
}
