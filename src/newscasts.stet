// The newscasts that a producer lists.
import calls { Edit, Seen }
import server/backend { Now, Tx, User }
import ./access
import ./clock
import ./clock { Minute }
import ./replanning
import ./state { State }

pub type NewscastName = state.NewscastName

pub data Details { name: NewscastName, airs_at: Moment }
pub data Newscast { key id: Text, details: Details }

// `newscasts` is in the order that they air.
pub data Schedule { now: Moment, newscasts: List<Newscast> }

// Those that have aired lately are here too, so that a producer can repeat a day.
export query schedule(user: User, db: State, now: Now) -> Schedule {
  access.permit(user, :plan_day)
  this_minute = clock.round_down(now)
  recent = db.newscasts.all_by(it => it.airtime).from(schedule_start(db, this_minute))
  Schedule {
    now: clock.moment(this_minute),
    newscasts: recent.map(row => shown(row.key(), row.value())),
  }
}

// "Repeat" copies the last day that it's sent, so it has to be sent all of that day or none of it.
// A day whose last newscast is over a week old isn't repeated, so then nothing is sent. Otherwise
// that day may have begun up to 25 hours before the week did, which two more days cover.
fn schedule_start(db: State, now: Minute) -> Int {
  week_ago = now - clock.week
  can_repeat = db.newscasts.all_by(it => it.airtime).from(week_ago).limit(1).count() > 0
  if can_repeat { week_ago - 2 * clock.day } else { week_ago }
}

export mutation add(user: User, edit db: State, edit tx: Tx, details: Details) {
  access.permit(user, :plan_day)
  insert(edit db, edit tx, details)
}

export mutation add_all(user: User, edit db: State, edit tx: Tx, newscasts: List<Details>) {
  access.permit(user, :plan_day)
  for details in newscasts { insert(edit db, edit tx, details) }
}

fn insert(edit db: State, edit tx: Tx, details: Details) {
  airs_at = clock.round_down(details.airs_at)
  check_airtime(db, airs_at, clock.round_up(tx.now))
  db.newscasts.insert(tx.new_id(), state.Newscast { name: details.name, airs_at })
}

export mutation update(
  user: User,
  edit db: State,
  edit tx: Tx,
  id: Text,
  change: Edit<Details>,
) -> Details {
  access.permit(user, :plan_day)
  saved = db.newscasts.get(id) else fail calls.invalid("That newscast is no longer listed.")
  wanted = change.over(shown(id, saved).details)
  updated = state.Newscast { name: wanted.name, airs_at: clock.round_down(wanted.airs_at) }
  if updated.airs_at != saved.airs_at {
    now = clock.round_up(tx.now)
    check_airtime(db, updated.airs_at, now)
    replanning.adopt(edit db.suite, replanning.with_airtime(db.suite, id, updated.airs_at), now)
  }

  db.newscasts.put(id, updated)
  shown(id, updated).details
}

export mutation remove(user: User, edit db: State, seen: Seen<Newscast>) {
  access.permit(user, :plan_day)
  id = seen.value.id
  saved = db.newscasts.get(id) else return
  seen.check_unchanged(shown(id, saved))
  if db.suite.stories().first_where(story => story.newscast_id == id) is some(story) {
    fail calls.invalid("{saved.name} can't be removed while “{story.slug}” is booked for it.")
  }

  db.newscasts.remove(id)
}

fn shown(id: Text, saved: state.Newscast) -> Newscast {
  Newscast { id, details: Details { name: saved.name, airs_at: clock.moment(saved.airs_at) } }
}

fn check_airtime(db: State, airs_at: Minute, now: Minute) {
  if airs_at < now {
    fail calls.invalid("That time has already passed.", field: "airs_at")
  }

  if airs_at > now + clock.week {
    fail calls.invalid("Choose a time in the next 7 days.", field: "airs_at")
  }

  if db.newscasts.find(it => it.airtime, airs_at) is some((_, other)) {
    fail calls.invalid("{other.name} already airs at that time.", field: "airs_at")
  }
}
