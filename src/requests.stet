// A reporter's requests for time in the suite.
import calls
import server/backend { Tx, User }
import ./access
import ./booking
import ./booking { Request }
import ./clock
import ./clock { Minute }
import ./state { Newscast, State }
import ./story { Story }

pub type Slug = story.Slug
pub type Minutes = story.Minutes

pub data Wanted { slug: Slug, newscast_id: Text, minutes: Minutes, has_footage: Bool }

// Returns when the story will start. Mutations run one at a time, so of two reporters who ask at
// once, the second is judged with the first one's story already in line.
export mutation ask(user: User, edit db: State, edit tx: Tx, wanted: Wanted) -> Moment {
  access.permit(user, :request_time)
  Wanted { slug, newscast_id, minutes, has_footage } = wanted
  if not has_footage {
    fail calls.invalid("Ask for time once your footage is in hand.")
  }

  now = clock.round_up(tx.now)
  newscast = open_newscast(db, newscast_id, now)
  request = Request {
    slug,
    reporter_id: tx.user_id,
    newscast_id,
    airs_at: newscast.airs_at,
    minutes,
  }

  booked = book(edit db, request, newscast, now)
  clock.moment(db.suite.starts_at(booked, now))
}

// Returns the newscast, if requests are being taken for it.
fn open_newscast(db: State, id: Str, now: Minute) -> Newscast {
  newscast = db.newscasts.get(id) else fail calls.invalid("That newscast is no longer listed.")
  if newscast.airs_at < now {
    fail calls.invalid("{newscast.name} has already gone to air.")
  }

  if db.suite.is_closed(now) {
    fail calls.invalid("The suite is closed. Ask a producer to open it.")
  }

  newscast
}

fn book(edit db: State, request: Request, newscast: Newscast, now: Minute) -> Story {
  booking.book(edit db.suite, request, now) catch refusal {
    fail match refusal {
      :line_is_full => calls.invalid("The line is full. Try again when a story has been edited.")
      :no_room(minutes) => no_room(minutes, newscast)
    }
  }
}

fn no_room(minutes_that_fit: Int, newscast: Newscast) -> calls.CallError {
  calls.invalid(
    if minutes_that_fit == 0 {
      "No minutes would fit before {newscast.name}."
    } else {
      "Only {minutes_that_fit.with_noun("minute", "minutes")} would fit before {newscast.name}."
    }
  )
}
