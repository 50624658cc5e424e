// A reporter's requests for time in the suite, and later changes to them.
import calls { Edit, Seen }
import server/backend { Tx, User }
import ./access
import ./board
import ./board { Booking }
import ./booking
import ./booking { Request }
import ./clock
import ./clock { Minute }
import ./moves
import ./promises
import ./state { Newscast, State }
import ./story { Story }
import ./suite { Suite }

pub type Slug = story.Slug
pub type Minutes = story.Minutes

pub data Wanted { slug: Slug, newscast_id: Text, minutes: Minutes, has_footage: Bool }

// Returns when the story will start. Mutations run one at a time, so of two reporters who ask at
// once, the second is judged with the first one's story already in line.
export mutation ask(user: User, edit db: State, edit tx: Tx, wanted: Wanted) -> Moment {
  spec line = old db.suite
  spec minute = clock.round_up(old tx.now)
  spec listed = old db.newscasts.row(wanted.newscast_id)
  spec may_ask = access.has_duty(user, :request_time) and wanted.has_footage

  claim succeeds
    == (may_ask
      and listed is some(newscast)
      and booking.is_accepted(line, request_for(wanted, old tx.user_id, newscast), minute))
  claim if succeeds and listed is some(newscast) {
    story = request_for(wanted, old tx.user_id, newscast).with_ticket(line.next_ticket)
    db.suite.waiting == line.waiting + [story]
      and result == clock.moment(db.suite.spec_starts_at(story, minute))
  }

  claim if fails and may_ask and listed is some(newscast) and is_open_for(line, newscast, minute) {
    fails calls.CallError(refusal) and any most: Int {
      booking.is_most_that_fits(most, line, request_for(wanted, old tx.user_id, newscast), minute)
        and names_minutes(refusal.message, most)
    }
  }

  access.permit(user, :request_time)
  Wanted { slug, newscast_id, minutes, has_footage } = wanted
  if not has_footage {
    fail calls.invalid("Ask for time once your footage is in hand.")
  }

  now = clock.round_up(tx.now)
  newscast = open_newscast(db, newscast_id, now)
  request = Request {
    slug,
    reporter_id: tx.user_id,
    newscast_id,
    airs_at: newscast.airs_at,
    minutes,
  }

  booked = book(edit db, request, newscast, now)
  clock.moment(db.suite.starts_at(booked, now))
}

pub data Details { slug: Slug, minutes: Minutes }

export mutation change(
  user: User,
  edit db: State,
  edit tx: Tx,
  ticket: Int,
  change: Edit<Details>,
) -> Details {
  spec line = old db.suite
  spec minute = clock.round_up(old tx.now)

  claim if succeeds { promises.makes_nothing_late(line, db.suite, minute) }

  // Someone who may change a story, and has seen it as it is, gets what fits or is told the most.
  claim every story in line.waiting {
    if story.ticket == ticket
        and line.job?.story.ticket != ticket
        and access.story_refusal(user, story, :change) is none
        and change.over(Details { slug: story.slug, minutes: story.minutes }) returns asked {
      most = line.room_in_place(story, minute)
      is_no_longer = asked.minutes <= story.minutes
      succeeds == (is_no_longer or booking.fits_in_place(line, story, asked.minutes, minute))
        and if succeeds {
          db.suite.waiting.has(Story { ..story, slug: asked.slug, minutes: asked.minutes })
        } else {
          booking.is_most_in_place(most, line, story, minute)
            and fails calls.CallError(refusal)
            and names_minutes(refusal.message, most)
        }
    }
  }

  position = access.waiting_story(db, user, ticket, :change)
  saved = copy db.suite.waiting[position]
  wanted = change.over(Details { slug: saved.slug, minutes: saved.minutes })
  prove every story in line.waiting { story.ticket != ticket or identical(story, saved) }
  booking.resize(edit db.suite, position, wanted.minutes, clock.round_up(tx.now)) catch refusal {
    fail explain(refusal, db.newscast_of(saved))
  }

  spec resized = db.suite  // for the proof that a new name changes no times
  db.suite.waiting[position].slug = wanted.slug
  prove every story: Story {
    db.suite.minutes_ahead(story, minute) == resized.minutes_ahead(story, minute)
  }

  prove every i, story in db.suite.waiting {
    db.suite.spec_ready_at(story, minute) == resized.spec_ready_at(resized.waiting[i], minute)
  }

  prove not saved.is_missed(minute) or wanted.minutes <= saved.minutes
  proof promises.none_later_makes_nothing_late(line, db.suite, minute)
  wanted
}

// What someone was told of a story when they were asked whether to move or drop it.
pub type Standing = in_line | missed

// The story gets a new ticket, and so goes behind the others for its new newscast.
export mutation move(
  user: User,
  edit db: State,
  edit tx: Tx,
  seen: Seen<Booking>,
  newscast_id: Text,
  told: Standing,
) {
  spec line = old db.suite
  spec minute = clock.round_up(old tx.now)

  claim if told is :missed { keeps_line(line, db.suite, minute) }

  // Someone who may move a story, and has seen it as it is, gets the move if it fits, or is told
  // the most minutes that would.
  claim every position in 0..line.waiting.size {
    story = line.waiting[position]
    rest = line.without(position)
    if seen.value.ticket == story.ticket
        and seen.check_unchanged(board.booking(story)) returns _
        and (told is :in_line or story.airs_at < minute)
        and line.job?.story.ticket != story.ticket
        and access.story_refusal(user, story, :change) is none
        and story.newscast_id != newscast_id
        and old db.newscasts.row(newscast_id) is some(newscast)
        and is_open_for(rest, newscast, minute) {
      Story { slug, reporter_id, minutes, .. } = story
      request = Request { slug, reporter_id, newscast_id, airs_at: newscast.airs_at, minutes }
      succeeds == booking.fits_instead(line, position, request, minute)
        and if succeeds {
          db.suite.waiting == rest.waiting + [request.with_ticket(line.next_ticket)]
        } else {
          fails calls.CallError(refusal) and any most: Int {
            booking.is_most_instead(most, line, position, request, minute)
              and names_minutes(refusal.message, most)
          }
        }
    }
  }

  position = position_of_seen(db, user, seen, told, :change, tx.now)
  saved = copy db.suite.waiting[position]
  if saved.newscast_id == newscast_id { fail calls.invalid("It's already for that newscast.") }

  now = clock.round_up(tx.now)
  newscast = open_newscast(db, newscast_id, now)
  Story { slug, reporter_id, minutes, .. } = saved
  request = Request { slug, reporter_id, newscast_id, airs_at: newscast.airs_at, minutes }
  booking.move(edit db.suite, position, request, now) catch refusal {
    fail explain(refusal, newscast)
  }

  db.record(tx, saved, :moved(newscast.name))
  proof moves.one_move_is_booked_once(
    old db,
    db,
    tx,
    position,
    request.with_ticket(line.next_ticket),
  )
}

export mutation drop(user: User, edit db: State, edit tx: Tx, seen: Seen<Booking>, told: Standing) {
  claim every now: Minute { promises.makes_nothing_late(old db.suite, db.suite, now) }
  claim if told is :missed {
    keeps_line(old db.suite, db.suite, clock.round_up(old tx.now))
  }

  position = position_of_seen(db, user, seen, told, :drop, tx.now)
  saved = db.suite.waiting.remove(position)
  db.record(tx, saved, :dropped)
}

// A story that they were told was in line may have been missed since, and then has less to lose.
fn position_of_seen(
  db: State,
  user: User,
  seen: Seen<Booking>,
  told: Standing,
  action: access.StoryAction,
  now: Moment,
) -> Size {
  position = access.waiting_story(db, user, seen.value.ticket, action)
  story = db.suite.waiting[position]
  seen.check_unchanged(board.booking(story))
  if told is :missed and not story.is_missed(clock.round_up(now)) {
    fail calls.invalid("“{story.slug}” has changed: it's back in line, so it's been left there.")
  }

  position
}

// Returns the newscast, if requests are being taken for it.
fn open_newscast(db: State, id: Str, now: Minute) -> Newscast {
  newscast = db.newscasts.get(id) else fail calls.invalid("That newscast is no longer listed.")
  if newscast.airs_at < now {
    fail calls.invalid("{newscast.name} has already gone to air.")
  }

  if db.suite.is_closed(now) {
    fail calls.invalid("The suite is closed. Ask a producer to open it.")
  }

  newscast
}

fn book(edit db: State, request: Request, newscast: Newscast, now: Minute) -> Story {
  claim promises.makes_nothing_late(old db.suite, db.suite, now)
  claim if old db.suite.waiting.size < 100 and fails calls.CallError(refusal) {
    most = (old db.suite).room(request.airs_at, now)
    booking.is_most_that_fits(most, old db.suite, request, now)
      and names_minutes(refusal.message, most)
  }

  booking.book(edit db.suite, request, now) catch refusal { fail explain(refusal, newscast) }
}

fn explain(refusal: booking.Refusal, newscast: Newscast) -> calls.CallError {
  calls.invalid(match refusal {
    :line_is_full => "The line is full. Try again when a story has been edited."
    :no_room(0) => "No minutes would fit before {newscast.name}."
    :no_room(most) => "Only {most.with_noun("minute", "minutes")} would fit before {newscast.name}."
  })
}

// ## Only for the claims above

spec fn request_for(wanted: Wanted, reporter_id: Text, newscast: Newscast) -> Request {
  Wanted { slug, newscast_id, minutes, .. } = wanted
  Request { slug, reporter_id, newscast_id, airs_at: newscast.airs_at, minutes }
}

// The newscast is still to air, the suite hasn't closed, and the line isn't full.
spec fn is_open_for(suite: Suite, newscast: Newscast, now: Minute) -> Bool {
  now <= newscast.airs_at and now <= suite.hours.closes_at and suite.waiting.size < 100
}

// Every story that was in line is still there, just as it was.
spec fn keeps_line(before: Suite, after: Suite, now: Minute) -> Bool {
  every story in before.waiting { story.airs_at < now or after.waiting.has(story) }
}

spec fn names_minutes(message: Text, most: Int) -> Bool {
  message.starts_with(if most == 0 { "No minutes would fit" } else { "Only {most} minute" })
}
