// The log of stories that have been finished, moved or dropped.
import calls
import server/backend { Now, User }
import ./access
import ./account
import ./clock
import ./state { LogEntry, State }

pub type Ending = made_air | missed_air(minutes: Int) | moved(to: Text) | dropped(by: Text)

// `minutes_taken` is none for a story that wasn't edited.
pub data Entry {
  ticket: Int,
  at: Moment,
  slug: Text,
  reporter: Text,
  newscast: Text,
  minutes_booked: Int,
  minutes_taken: Int?,
  ending: Ending,
}

// The page works out from this which day it is where its reader is.
export query this_minute(_user: User, now: Now) -> Moment { clock.moment(clock.round_down(now)) }

// One day's entries, oldest first. A day can be 25 hours long when the clocks change.
export query day(_user: User, db: State, from: Moment, until: Moment) -> List<Entry> {
  if until - from > 26h { fail calls.invalid("The log is read a day at a time.") }
  db.log.all_by(it => it.time).from(from).before(until).map(row => shown(db, row.value()))
}

// The user's stories that someone else has dropped in the last hour. They'd otherwise just vanish
// from the lineup.
export query dropped_by_others(user: User, db: State, now: Now) -> List<Entry> {
  recent = db.log.all_by(it => it.time).from(now - 1h).values()
  dropped =
    recent.filter(entry => entry.outcome is :dropped and entry.by_id != entry.story.reporter_id)
  dropped.filter(entry => access.is_own(user, entry.story)).map(entry => shown(db, entry))
}

fn shown(db: State, entry: LogEntry) -> Entry {
  Entry {
    ticket: entry.story.ticket,
    at: entry.at,
    slug: entry.story.slug,
    reporter: account.name_of(db, entry.story.reporter_id),
    newscast: entry.newscast,
    minutes_booked: entry.story.minutes,
    minutes_taken: minutes_taken(entry),
    ending: ending(db, entry),
  }
}

// This is to the nearest minute, and leaves out breaks.
fn minutes_taken(entry: LogEntry) -> Int? {
  :finished(started_at) = entry.outcome else return none
  (entry.at - started_at - entry.paused + 30s) / 1m
}

fn ending(db: State, entry: LogEntry) -> Ending {
  minutes_late = clock.round_up(entry.at) - entry.story.airs_at
  match entry.outcome {
    :finished(_) => if minutes_late > 0 { :missed_air(minutes_late) } else { :made_air }
    :moved(to) => :moved(to)
    :dropped => :dropped(account.name_of(db, entry.by_id))
  }
}
