// A reporter's requests for time in the suite, and later changes to them.
import calls { Edit, Seen }
import server/backend { Tx, User }
import ./access
import ./board
import ./board { Booking }
import ./booking
import ./booking { Request }
import ./clock
import ./clock { Minute }
import ./promises
import ./state { Newscast, State }
import ./story { Story }

pub type Slug = story.Slug
pub type Minutes = story.Minutes

pub data Wanted { slug: Slug, newscast_id: Text, minutes: Minutes, has_footage: Bool }

// Returns when the story will start. Mutations run one at a time, so of two reporters who ask at
// once, the second is judged with the first one's story already in line.
export mutation ask(user: User, edit db: State, edit tx: Tx, wanted: Wanted) -> Moment {
  access.permit(user, :request_time)
  Wanted { slug, newscast_id, minutes, has_footage } = wanted
  if not has_footage {
    fail calls.invalid("Ask for time once your footage is in hand.")
  }

  now = clock.round_up(tx.now)
  newscast = open_newscast(db, newscast_id, now)
  request = Request {
    slug,
    reporter_id: tx.user_id,
    newscast_id,
    airs_at: newscast.airs_at,
    minutes,
  }

  booked = book(edit db, request, newscast, now)
  clock.moment(db.suite.starts_at(booked, now))
}

pub data Details { slug: Slug, minutes: Minutes }

export mutation change(
  user: User,
  edit db: State,
  edit tx: Tx,
  ticket: Int,
  change: Edit<Details>,
) -> Details {
  position = access.waiting_story(db, user, ticket, :change)
  saved = copy db.suite.waiting[position]
  wanted = change.over(Details { slug: saved.slug, minutes: saved.minutes })
  booking.resize(edit db.suite, position, wanted.minutes, clock.round_up(tx.now)) catch refusal {
    fail explain(refusal, db.newscast_of(saved))
  }

  db.suite.waiting[position].slug = wanted.slug
  wanted
}

// The story joins its new newscast as a new request. If that's refused, nothing is saved, and so it
// keeps its old place.
export mutation move(
  user: User,
  edit db: State,
  edit tx: Tx,
  seen: Seen<Booking>,
  newscast_id: Text,
) {
  // The two `spec` values are only for the proof that a move makes nothing late.
  spec with_story = db.suite
  saved = take_from_line(edit db, user, seen, :change)
  spec without_story = db.suite
  if saved.newscast_id == newscast_id { fail calls.invalid("It's already for that newscast.") }

  now = clock.round_up(tx.now)
  newscast = open_newscast(db, newscast_id, now)
  Story { slug, reporter_id, minutes, .. } = saved
  request = Request { slug, reporter_id, newscast_id, airs_at: newscast.airs_at, minutes }
  _ = book(edit db, request, newscast, now)
  proof promises.lateness_chains(with_story, without_story, db.suite, now)
  db.record(tx, saved, :moved(newscast.name))
}

export mutation drop(user: User, edit db: State, edit tx: Tx, seen: Seen<Booking>) {
  saved = take_from_line(edit db, user, seen, :drop)
  db.record(tx, saved, :dropped)
}

fn take_from_line(
  edit db: State,
  user: User,
  seen: Seen<Booking>,
  action: access.StoryAction,
) -> Story {
  claim every now: Minute { promises.makes_nothing_late(old db.suite, db.suite, now) }

  position = access.waiting_story(db, user, seen.value.ticket, action)
  seen.check_unchanged(board.booking(db.suite.waiting[position]))
  db.suite.waiting.remove(position)
}

// Returns the newscast, if requests are being taken for it.
fn open_newscast(db: State, id: Str, now: Minute) -> Newscast {
  newscast = db.newscasts.get(id) else fail calls.invalid("That newscast is no longer listed.")
  if newscast.airs_at < now {
    fail calls.invalid("{newscast.name} has already gone to air.")
  }

  if db.suite.is_closed(now) {
    fail calls.invalid("The suite is closed. Ask a producer to open it.")
  }

  newscast
}

fn book(edit db: State, request: Request, newscast: Newscast, now: Minute) -> Story {
  claim promises.makes_nothing_late(old db.suite, db.suite, now)

  booking.book(edit db.suite, request, now) catch refusal { fail explain(refusal, newscast) }
}

fn explain(refusal: booking.Refusal, newscast: Newscast) -> calls.CallError {
  calls.invalid(match refusal {
    :line_is_full => "The line is full. Try again when a story has been edited."
    :no_room(0) => "No minutes would fit before {newscast.name}."
    :no_room(most) => "Only {most.with_noun("minute", "minutes")} would fit before {newscast.name}."
  })
}
