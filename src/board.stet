// The plan as everyone sees it. It depends on the time, so an open page gets a new one each minute.
import server/backend { Now, User }
import ../share/shown_break { Pause, Stage }
import ./access
import ./account
import ./booking { Request, is_accepted, room_is_exact }
import ./break_time { Break, working_minutes }
import ./breaks
import ./clock
import ./clock { Minute }
import ./hours
import ./hours { Hours }
import ./state { State }
import ./story { Minutes, Slug, Story }

// `spare` is the working minutes left before airtime or closing, whichever comes first.
pub type Outlook = spare(minutes: Int) | misses_air(minutes: Int) | past_closing

// A story as someone saw it when they decided what to do with it. Its times aren't here, since they
// change harmlessly all day.
pub data Booking { key ticket: Int, slug: Slug, minutes: Minutes }

// `may_change` and `may_drop` only apply while the story is waiting.
pub data Listing {
  booking: Booking,
  reporter: Text,
  is_mine: Bool,
  may_change: Bool,
  may_drop: Bool,
  newscast: Text,
  airs_at: Moment,
}

// A story with its times in the plan.
pub data Slot { story: Listing, starts_at: Moment, ready_at: Moment, outlook: Outlook }

// The story in the suite. `minutes_over` is how far it has run past its expected finish.
pub data Job { slot: Slot, minutes_over: Int, may_add_time: Bool }

// `room` is the most minutes that a new request could have, and `next_start` is when it would
// start.
pub data Newscast { key id: Text, name: Text, airs_at: Moment, room: Int, next_start: Moment }

// `now` is the minute that the clock shows. `line` is in the order of work, and `missed` has the
// other waiting stories, which have no times. `breaks` is in the order that they happen.
pub data Board {
  now: Moment,
  hours: Hours?,
  job: Job?,
  line: List<Slot>,
  missed: List<Listing>,
  newscasts: List<Newscast>,
  breaks: List<Pause>,
}

export query current(user: User, db: State, now: Now) -> Board {
  // A request would be booked exactly when it's for no more than the room that's shown.
  claim succeeds and every shown in result.newscasts { shows_room(shown, db, clock.round_up(now)) }

  // Every waiting story is sent, with its newscast. It's missed once its airtime has passed, and
  // has times until then.
  claim succeeds and every story in db.suite.waiting {
    any shown in result.newscasts { shown.id == story.newscast_id }
      and if clock.moment(story.airs_at) < now {
        any shown in result.missed { shown.booking.ticket == story.ticket }
      } else {
        any slot in result.line { slot.story.booking.ticket == story.ticket }
      }
  }

  claim succeeds and every slot in result.line { now <= slot.story.airs_at }

  minute = clock.round_up(now)
  Board {
    now: clock.moment(clock.round_down(now)),
    hours: hours.shown(db.suite, now),
    job: db.suite.job.map(saved => job(db, user, saved, minute)),
    line: db.suite.line(minute).map(story => waiting(db, user, story, minute)),
    missed: db.suite.missed(minute).map(story => listing(db, user, story)),
    newscasts: newscasts(db, minute),
    breaks: db.suite.current_breaks(now).map(saved => pause(saved, now)),
  }
}

pub fn booking(story: Story) -> Booking {
  Booking { ticket: story.ticket, slug: story.slug, minutes: story.minutes }
}

fn job(db: State, user: User, saved: story.Job, now: Minute) -> Job {
  Job {
    slot: slot(db, user, saved.story, saved.started_at, saved.ready_at(db.suite.breaks, now)),
    minutes_over: saved.minutes_over(db.suite.breaks, now),
    may_add_time: access.may_add_time(user, saved.story),
  }
}

fn waiting(db: State, user: User, story: Story, now: Minute) -> Slot {
  starts_at = clock.moment(db.suite.starts_at(story, now))
  slot(db, user, story, starts_at, db.suite.ready_at(story, now))
}

fn slot(db: State, user: User, story: Story, starts_at: Moment, ready_at: Int) -> Slot {
  Slot {
    story: listing(db, user, story),
    starts_at,
    ready_at: clock.moment(ready_at),
    outlook: outlook(db, story, ready_at),
  }
}

fn listing(db: State, user: User, story: Story) -> Listing {
  Listing {
    booking: booking(story),
    reporter: account.name_of(db, story.reporter_id),
    is_mine: access.is_own(user, story),
    may_change: access.story_refusal(user, story, :change) is none,
    may_drop: access.story_refusal(user, story, :drop) is none,
    newscast: db.newscast_of(story).name,
    airs_at: clock.moment(story.airs_at),
  }
}

fn outlook(db: State, story: Story, ready_at: Int) -> Outlook {
  if ready_at > story.airs_at { return :misses_air(ready_at - story.airs_at) }
  deadline = db.suite.deadline(story.airs_at)
  if ready_at > deadline { return :past_closing }
  :spare(working_minutes(db.suite.breaks, ready_at, deadline))
}

fn pause(saved: Break, now: Moment) -> Pause {
  stage: Stage = if saved.is_over(now) {
    :over
  } else if saved.is_under_way(now) {
    :under_way
  } else {
    :to_come
  }

  Pause { listed: breaks.shown(saved), ends_at: clock.moment(saved.ends_at()), stage }
}

// Those of the next 24 hours, and any other that a story is still for, in the order that they
// air.
fn newscasts(db: State, now: Minute) -> List<Newscast> {
  claim every shown in result { shows_room(shown, db, now) }
  claim every story in db.suite.waiting {
    any shown in result { shown.id == story.newscast_id }
  }

  coming = db.newscasts.all_by(it => it.airtime).from(now).before(now + clock.day).keys()
  ids = Set.of(coming + db.suite.stories().map(story => story.newscast_id))
  var listed = List<Newscast>()
  for id in ids {
    invariant every done in ids {
      _rest.has(done) or any shown in listed { shown.id == done }
    }

    saved = db.newscasts.get(id) else panic("a story's newscast is always listed")
    room = db.suite.room(saved.airs_at, now)
    prove every request: Request {
      if request.airs_at == saved.airs_at {
        is_accepted(db.suite, request, now) == (request.minutes <= room)
      }
    } by {
      room_is_exact(db.suite, request, now)
    }

    listed.push(Newscast {
      id,
      name: saved.name,
      airs_at: clock.moment(saved.airs_at),
      room,
      next_start: clock.moment(db.suite.next_start(saved.airs_at, now)),
    })
  }

  listed.sorted_by(newscast => newscast.airs_at)
}

spec fn shows_room(shown: Newscast, db: State, now: Minute) -> Bool {
  db.newscasts.row(shown.id) is some(saved) and 0 <= shown.room <= 480 and every request: Request {
    if request.airs_at == saved.airs_at {
      is_accepted(db.suite, request, now) == (request.minutes <= shown.room)
    }
  }
}
