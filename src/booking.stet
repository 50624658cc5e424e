// Accepting a request for time in the suite, for more of it, or for another newscast.
import ./break_time { real_time, work_clock }
import ./clock { Minute }
import ./promises
import ./story { Minutes, Slug, Story, Ticket }
import ./suite { Suite }

pub data Request {
  slug: Slug,
  reporter_id: Text,
  newscast_id: Text,
  airs_at: Minute,
  minutes: Minutes,
}

pub type Refusal = line_is_full | no_room(minutes_that_fit: Int)

pub fn Request.with_ticket(self, ticket: Ticket) -> Story {
  // `book` and its claims both call this, so only these would notice a mistake in it.
  claim result.ticket == ticket and result.slug == @slug and result.reporter_id == @reporter_id
  claim (result.newscast_id, result.airs_at, result.minutes) == (@newscast_id, @airs_at, @minutes)

  Story {
    ticket,
    slug: @slug,
    reporter_id: @reporter_id,
    newscast_id: @newscast_id,
    airs_at: @airs_at,
    minutes: @minutes,
  }
}

pub fn book(edit suite: Suite, request: Request, now: Minute) -> Story {
  claim succeeds == is_accepted(old suite, request, now)
  claim (fails Refusal.line_is_full) == (old suite.waiting.size >= 100)
  claim if fails Refusal.no_room(most) { is_most_that_fits(most, old suite, request, now) }
  claim if fails { identical(suite, old suite) }
  claim if succeeds { result == request.with_ticket(old suite.next_ticket) }
  claim if succeeds {
    suite.waiting == old suite.waiting + [result] and suite.job == old suite.job
  }

  claim promises.makes_nothing_late(old suite, suite, now)

  // This is the harm to avoid. No story ends up past its airtime because of the new one.
  claim if succeeds {
    suite.ready_at(result, now) <= request.airs_at and every story in old suite.waiting {
      suite.ready_at(story, now) <= max(story.airs_at, (old suite).ready_at(story, now))
    }
  }

  if suite.is_full() { fail Refusal.line_is_full }
  room = suite.room(request.airs_at, now)
  proof room_is_exact(suite, request, now)
  prove every minutes: Minutes {
    fits(suite, Request { ..request, minutes }, now) == (minutes <= room)
  } by {
    room_is_exact(suite, Request { ..request, minutes }, now)
  }

  if request.minutes > room { fail Refusal.no_room(room) }

  story = request.with_ticket(suite.next_ticket)
  suite.next_ticket += 1
  suite.waiting.push(story)
  story
}

// Changes the minutes of the story at this position in `waiting`. It can always be made shorter.
pub fn resize(edit suite: Suite, position: Size, minutes: Minutes, now: Minute) {
  require position < suite.waiting.size
  spec story = old suite.waiting[position]
  claim succeeds == (minutes <= story.minutes or fits_in_place(old suite, story, minutes, now))
  claim promises.makes_nothing_late(old suite, suite, now)
  claim if fails {
    identical(suite, old suite)
      and fails Refusal.no_room(most)
      and most == (old suite).room_in_place(story, now)
      and is_most_in_place(most, old suite, story, now)
  }

  claim if succeeds {
    every i, other in suite.waiting {
      suite.spec_ready_at(other, now)
        <= max(suite.deadline(other.airs_at), (old suite).spec_ready_at(old suite.waiting[i], now))
    }
  }

  // This is the harm to avoid. A reporter who takes the minutes that they're offered makes air.
  claim if fails Refusal.no_room(most) and most > 0 {
    suite.ready_at(Story { ..story, minutes: most }, now) <= story.airs_at
  }

  claim if succeeds {
    identical(suite, Suite { ..old suite, waiting: suite.waiting })
      and suite.waiting == old suite.waiting.map(other => {
        if other.ticket == story.ticket { Story { ..story, minutes } } else { other }
      })
  }

  proof room_in_place_is_exact(suite, story, now)
  room = suite.room_in_place(suite.waiting[position], now)
  if minutes > max(room, suite.waiting[position].minutes) { fail Refusal.no_room(room) }
  suite.waiting[position].minutes = minutes
}

// Books `request` instead of the story at this position in `waiting`, and with a new ticket.
pub fn move(edit suite: Suite, position: Size, request: Request, now: Minute) {
  require position < suite.waiting.size
  spec rest = (old suite).without(position)
  claim succeeds == fits_instead(old suite, position, request, now)
  claim promises.makes_nothing_late(old suite, suite, now)
  claim if fails {
    identical(suite, old suite)
      and fails Refusal.no_room(most)
      and most == (old suite).room_to_move(position, request.airs_at, now)
      and is_most_instead(most, old suite, position, request, now)
  }

  claim if succeeds {
    suite.waiting == rest.waiting + [request.with_ticket(rest.next_ticket)]
      and identical(suite, Suite {
        ..rest,
        waiting: suite.waiting,
        next_ticket: rest.next_ticket + 1,
      })
  }

  room = suite.room_to_move(position, request.airs_at, now)
  prove every minutes: Minutes {
    fits_instead(suite, position, Request { ..request, minutes }, now) == (minutes <= room)
  } by {
    room_to_move_is_exact(suite, position, Request { ..request, minutes }, now)
  }

  if request.minutes > room { fail Refusal.no_room(room) }

  suite = suite.without(position)
  story = request.with_ticket(suite.next_ticket)
  suite.next_ticket += 1
  suite.waiting.push(story)

  // The moved story puts back just those that air later, and none of them by more than it may.
  prove suite.minutes_ahead(request.with_ticket(rest.next_ticket), now)
    == rest.minutes_booked(request.airs_at, now)
  prove every other in rest.waiting {
    delay = if other.airs_at > request.airs_at { request.minutes } else { 0 }
    suite.minutes_ahead(other, now) == rest.minutes_ahead(other, now) + delay
  }

  prove every other in rest.waiting {
    (old suite).waiting.has(other)
      and suite.ready_at(other, now)
        <= max(suite.deadline(other.airs_at), (old suite).ready_at(other, now))
  }
}

pub spec fn is_accepted(suite: Suite, request: Request, now: Minute) -> Bool {
  suite.waiting.size < 100 and fits(suite, request, now)
}

// What the brief asks for, with no thought of how `room` works it out. The new story finishes in
// time behind all those in line that air no later, and the rest still do when it pushes them back.
pub spec fn fits(suite: Suite, request: Request, now: Minute) -> Bool {
  is_in_time(suite, request.airs_at, finish_if_booked(suite, request, now))
    and every story in suite.waiting {
      story.airs_at <= request.airs_at
        or is_in_time(suite, story.airs_at, finish(suite, story, request.minutes, now))
    }
}

// At this length the story finishes in time, and so do all those that it pushes back.
pub spec fn fits_in_place(suite: Suite, story: Story, minutes: Minutes, now: Minute) -> Bool {
  more = minutes - story.minutes
  is_in_time(suite, story.airs_at, finish(suite, story, more, now))
    and (more <= 0 or every other in suite.waiting {
      other.is_ahead_of(story) or is_in_time(suite, other.airs_at, finish(suite, other, more, now))
    })
}

// With the story at this position gone, the request finishes in time, and every other story either
// does too or finishes no later than it would have.
pub spec fn fits_instead(suite: Suite, position: Size, request: Request, now: Minute) -> Bool {
  rest = suite.without(position)
  is_in_time(suite, request.airs_at, finish_if_booked(rest, request, now))
    and every story in rest.waiting {
      delay = if story.airs_at > request.airs_at { request.minutes } else { 0 }
      ready_at = finish(rest, story, delay, now)
      is_in_time(suite, story.airs_at, ready_at) or ready_at <= finish(suite, story, 0, now)
    }
}

// The request would fit with any minutes up to `most`, and with no more. It's 0 if none would.
pub spec fn is_most_that_fits(most: Int, suite: Suite, request: Request, now: Minute) -> Bool {
  0 <= most <= 480 and every minutes: Minutes {
    fits(suite, Request { ..request, minutes }, now) == (minutes <= most)
  }
}

pub spec fn is_most_in_place(most: Int, suite: Suite, story: Story, now: Minute) -> Bool {
  0 <= most <= 480 and every minutes: Minutes {
    fits_in_place(suite, story, minutes, now) == (minutes <= most)
  }
}

pub spec fn is_most_instead(
  most: Int,
  suite: Suite,
  position: Size,
  request: Request,
  now: Minute,
) -> Bool {
  0 <= most <= 480 and every minutes: Minutes {
    fits_instead(suite, position, Request { ..request, minutes }, now) == (minutes <= most)
  }
}

spec fn is_in_time(suite: Suite, airs_at: Minute, ready_at: Int) -> Bool {
  ready_at <= airs_at and ready_at <= suite.hours.closes_at
}

// When a story would be ready, if it had to wait for `delay` more minutes of work.
spec fn finish(suite: Suite, story: Story, delay: Int, now: Minute) -> Int {
  ahead = suite.waiting.sum(other => if now <= other.airs_at and other.is_ahead_of(story) {
    other.minutes
  } else {
    0
  })

  after_work(suite, ahead + story.minutes + delay, now)
}

spec fn finish_if_booked(suite: Suite, request: Request, now: Minute) -> Int {
  ahead = suite.waiting.sum(other => if now <= other.airs_at <= request.airs_at {
    other.minutes
  } else {
    0
  })

  after_work(suite, ahead + request.minutes, now)
}

// When the line will have had this many working minutes.
spec fn after_work(suite: Suite, minutes: Int, now: Minute) -> Int {
  real_time(suite.breaks, work_clock(suite.breaks, suite.spec_free_at(now)) + minutes)
}

// The number that a reporter is told is exact. Any request up to it is booked, and no longer one.
pub proof fn room_is_exact(suite: Suite, request: Request, now: Minute) {
  claim is_accepted(suite, request, now) == (request.minutes <= suite.room(request.airs_at, now))

  prove is_in_time(suite, request.airs_at, finish_if_booked(suite, request, now))
    == (request.minutes
      <= suite.minutes_until(request.airs_at, now) - suite.minutes_booked(request.airs_at, now))
  prove every story in suite.waiting {
    is_in_time(suite, story.airs_at, finish(suite, story, request.minutes, now))
      == (request.minutes <= suite.spare(story, now))
  } by {
    spare_is_exact(suite, story, request.minutes, now)
  }
}

proof fn room_in_place_is_exact(suite: Suite, story: Story, now: Minute) {
  require suite.waiting.has(story)
  claim every minutes: Minutes {
    fits_in_place(suite, story, minutes, now) == (minutes <= suite.room_in_place(story, now))
  }

  prove every other: Story, more: Int {
    is_in_time(suite, other.airs_at, finish(suite, other, more, now))
      == (more <= suite.spare(other, now))
  } by {
    spare_is_exact(suite, other, more, now)
  }
}

proof fn room_to_move_is_exact(suite: Suite, position: Size, request: Request, now: Minute) {
  require position < suite.waiting.size
  claim fits_instead(suite, position, request, now)
    == (request.minutes <= suite.room_to_move(position, request.airs_at, now))

  rest = suite.without(position)
  prove rest.free_at(now) == suite.free_at(now)
  prove is_in_time(suite, request.airs_at, finish_if_booked(rest, request, now))
    == (request.minutes
      <= suite.minutes_until(request.airs_at, now) - rest.minutes_booked(request.airs_at, now))
  prove every story: Story {
    rest.minutes_ahead(story, now) <= suite.minutes_ahead(story, now)
  }

  prove every story in rest.waiting {
    delay = if story.airs_at > request.airs_at { request.minutes } else { 0 }
    ready_at = finish(rest, story, delay, now)
    (is_in_time(suite, story.airs_at, ready_at) or ready_at <= finish(suite, story, 0, now))
      == (delay <= rest.spare(story, now) - min(0, suite.spare(story, now)))
  } by {
    spare_is_exact(
      rest,
      story,
      if story.airs_at > request.airs_at { request.minutes } else { 0 },
      now,
    )
    spare_is_exact(suite, story, 0, now)
  }
}

proof fn spare_is_exact(suite: Suite, story: Story, delay: Int, now: Minute) {
  claim is_in_time(suite, story.airs_at, finish(suite, story, delay, now))
    == (delay <= suite.spare(story, now))
  claim finish(suite, story, delay, now)
    == after_work(suite, suite.minutes_ahead(story, now) + story.minutes + delay, now)
}
