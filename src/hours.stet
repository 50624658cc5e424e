// Opening and closing the suite.
import calls { Edit, Seen }
import server/backend { Now, Tx, User }
import ./access
import ./clock
import ./replanning
import ./state { State }
import ./suite { Suite }

pub data Hours { opens_at: Moment, closes_at: Moment }

// This is none if the suite has closed, or has never been opened.
export query current(_user: User, db: State, now: Now) -> Hours? { shown(db.suite, now) }

export mutation set(user: User, edit db: State, edit tx: Tx, change: Edit<Hours?>) -> Hours? {
  access.permit(user, :plan_day)
  wanted = change.over(shown(db.suite, tx.now)) else fail calls.invalid("Enter the suite's hours.")
  (opens_at, closes_at) = (clock.round_up(wanted.opens_at), clock.round_down(wanted.closes_at))
  now = clock.round_up(tx.now)
  if closes_at <= opens_at { fail calls.invalid("The suite has to close after it opens.") }
  if closes_at < now { fail calls.invalid("That closing time has already passed.") }
  if closes_at > now + clock.week {
    fail calls.invalid("Choose a closing time in the next 7 days.")
  }

  hours = suite.Hours { opens_at, closes_at }
  replanning.adopt(edit db.suite, Suite { ..db.suite, hours }, now)
  shown(db.suite, tx.now)
}

export mutation close_now(user: User, edit db: State, edit tx: Tx, seen: Seen<Hours>) {
  access.permit(user, :plan_day)
  seen.check_unchanged(shown(db.suite, tx.now) else return)
  if db.suite.job is not none or not db.suite.line(clock.round_up(tx.now)).is_empty() {
    fail calls.invalid("The suite still has work to do. It can close once that's done or dropped.")
  }

  db.suite.hours = suite.Hours {}
}

pub fn shown(saved: Suite, now: Moment) -> Hours? {
  if saved.is_closed(clock.round_up(now)) { return none }
  Hours {
    opens_at: clock.moment(saved.hours.opens_at),
    closes_at: clock.moment(saved.hours.closes_at),
  }
}
