// Planning the editor's breaks, for meals, meetings or repairs.
import calls { Edit, Seen }
import server/backend { Tx, User }
import ../share/shown_break { Details, ListedBreak }
import ./access
import ./break_planning
import ./break_planning { Refusal }
import ./break_time { Break }
import ./clock
import ./setbacks
import ./state { State }
import ./suite { Suite }

export mutation add(user: User, edit db: State, edit tx: Tx, details: Details) {
  access.permit(user, :plan_breaks)
  place(edit db.suite, to_save(tx.new_id(), details), tx.now)
}

export mutation update(
  user: User,
  edit db: State,
  edit tx: Tx,
  id: Text,
  change: Edit<Details>,
) -> Details {
  access.permit(user, :plan_breaks)
  saved = db.suite.breaks[position_of(db.suite, id, tx.now)]
  wanted = to_save(id, change.over(shown(saved).details))
  place(edit db.suite, wanted, tx.now)
  shown(wanted).details
}

// One call ends a break or removes it, so that it's accepted even if the break has just begun.
export mutation end(user: User, edit db: State, edit tx: Tx, seen: Seen<ListedBreak>) {
  access.permit(user, :plan_breaks)
  position = position_of(db.suite, seen.value.id, tx.now)
  seen.check_unchanged(shown(db.suite.breaks[position]))
  break_planning.end(edit db.suite, position, tx.now)
}

pub fn shown(saved: Break) -> ListedBreak {
  Break { id, name, starts_at, minutes, .. } = saved
  ListedBreak { id, details: Details { name, starts_at: clock.moment(starts_at), minutes } }
}

fn to_save(id: Text, details: Details) -> Break {
  Details { name, starts_at, minutes } = details
  Break { id, name, starts_at: clock.round_down(starts_at), minutes }
}

// Where a break that can still be changed is in `suite.breaks`.
fn position_of(suite: Suite, id: Str, now: Moment) -> Size {
  suite.breaks.find_where(pause => pause.id == id and not pause.is_over(now))
    else fail calls.invalid(is_gone)
}

const is_gone = "That break is over, or has been removed."

fn place(edit suite: Suite, wanted: Break, now: Moment) {
  break_planning.place(edit suite, wanted, now) catch refusal {
    fail calls.invalid(explain(refusal, suite, wanted, now))
  }
}

fn explain(refusal: Refusal, suite: Suite, wanted: Break, now: Moment) -> Text {
  match refusal {
    :is_over => is_gone
    :keeps_start => "That break is under way, so it keeps its start."
    :starts_in_past => "That start time has already passed."
    :ends_in_past => "That would put the break's end in the past."
    :too_far_off => "A break has to end in the next 7 days."
    :too_many => "At most 20 breaks can be under way or to come."
    :overlaps(other) => "That would overlap {other.name}."
    :harms(story) => {
      harm = setbacks.explain(:new_break, suite, story, clock.round_up(now))
      "{harm} {offer(break_planning.longest(suite, wanted, now))}"
    }
  }
}

fn offer(longest: Int) -> Text {
  if longest == 0 { return "No break would fit from that start." }
  "The longest break from that start is {longest.with_noun("minute", "minutes")}."
}
