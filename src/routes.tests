// Generated days in the newsroom, judged only by what the lineup shows before and after each step.
import calls { Edit, Seen }
import server/scenarios { Reply, wait }
import ./board { Board, Slot }
import ./main { play }
import ./newsroom { Newsroom, ask_for, at, list_newscast, open_newsroom }
import ./story { Minutes }

type Pick = Int where 0 <= it <= 3
type Length = Int where 1 <= it <= 120
type Hour = Int where 9 <= it <= 15

type Step =
  | ask(newscast: Pick, minutes: Length)
  | resize(story: Pick, minutes: Length)
  | move(story: Pick, newscast: Pick)
  | drop(story: Pick)
  | start(story: Pick)
  | finish
  | add_time(minutes: Length)
  | retime(newscast: Pick, airs_at: Hour)
  | set_hours(opens_at: Hour, closes_at: Hour)
  | pass_time(minutes: Length)

test "whatever people do, the lineup keeps its promises" (steps: List<Step>) with scenarios {
  set_time_limit(5m)
  play(() => {
    room = busy_newsroom()
    for step in steps {
      before = room.pat.send(Server.board.current())
      reply = take_step(room, before, step)
      after = room.pat.send(Server.board.current())

      // A 500 would mean that only `State.rules` stood in the way, with no words for the person.
      expect reply?.status() is none | some(200 | 400)
      expect_orderly(after)
      if before.job is some(job) and step is not :finish {
        expect after.job?.slot.starts_at == job.slot.starts_at
      }

      if step is not :add_time(_) | :pass_time(_) { expect_nothing_made_late(before, after) }
    }
  })
}

fn busy_newsroom() -> Newsroom {
  room = open_newsroom()
  list_newscast(room.pat, "Eleven", at("11:00"))
  list_newscast(room.pat, "Two", at("14:00"))
  for minutes in [50, 70] { _ = room.bo.send(ask_for("Story", room.noon, minutes)) }
  room
}

// This returns none if there was no call to make, as when the step picks a story that isn't there.
fn take_step(room: Newsroom, board: Board, step: Step) -> Reply? {
  (line, newscasts) = (board.line, board.newscasts)
  match step {
    :ask(newscast, minutes) =>
      room.ann.post_call(ask_for("Story", (try newscasts.get(newscast)).id, minutes))
    :resize(story, minutes) => resize(room, try line.get(story), minutes)
    :move(story, newscast) => {
      seen = Seen.of((try line.get(story)).booking)
      room.pat.post_call(Server.requests.move(seen, (try newscasts.get(newscast)).id))
    }
    :drop(story) => room.ed.post_call(Server.requests.drop(Seen.of((try line.get(story)).booking)))
    :start(story) => room.ed.post_call(Server.work.start(Seen.of((try line.get(story)).booking)))
    :finish => room.ed.post_call(Server.work.finish(try board.job?.slot.booking.ticket))
    :add_time(minutes) =>
      room.ed.post_call(Server.work.add_time(try board.job?.slot.booking.ticket, minutes))
    :retime(newscast, hour) => retime(room, try newscasts.get(newscast), at_hour(hour))
    :set_hours(opens_at, closes_at) => {
      wanted = hours.Hours { opens_at: at_hour(opens_at), closes_at: at_hour(closes_at) }
      room.pat.post_call(Server.hours.set(Edit.of(board.hours, some(wanted))))
    }
    :pass_time(minutes) => {
      // This ends early in a minute, so that the clock doesn't tick during another step.
      wait(board.now + 1m * minutes + 1s - Clock.now(), jumps: 1)
      none
    }
  }
}

fn at_hour(hour: Hour) -> Moment { at("00:00") + 1h * hour }

fn resize(room: Newsroom, slot: Slot, minutes: Minutes) -> Reply {
  was = requests.Details { slug: slot.booking.slug, minutes: slot.booking.minutes }
  change = Edit.of(was, requests.Details { ..was, minutes })
  room.pat.post_call(Server.requests.change(slot.booking.ticket, change))
}

fn retime(room: Newsroom, newscast: board.Newscast, airs_at: Moment) -> Reply {
  was = newscasts.Details { name: newscast.name, airs_at: newscast.airs_at }
  room.pat.post_call(Server.newscasts.update(newscast.id, Edit.of(was, newscasts.Details {
    ..was,
    airs_at,
  })))
}

// Each story starts as the one before it ends, and they go by airtime and then by request.
fn expect_orderly(board: Board) {
  for i, slot in board.line {
    expect slot.ready_at == slot.starts_at + 1m * slot.booking.minutes
    expect slot.starts_at >= max(board.now, board.job?.slot.ready_at else board.now)
    previous = board.line.get(i - 1) else continue
    expect slot.starts_at == previous.ready_at
    expect (previous.airs_at, previous.booking.ticket) < (slot.airs_at, slot.booking.ticket)
  }
}

fn expect_nothing_made_late(before: Board, after: Board) {
  for slot in all_slots(after) {
    if slot.outlook is :spare(_) {
      expect slot.ready_at <= slot.airs_at
      continue
    }

    was = all_slots(before).first_where(it => it.booking.ticket == slot.booking.ticket)
    expect was is some(earlier) and earlier.outlook is not :spare(_)
  }
}

fn all_slots(board: Board) -> List<Slot> {
  if board.job is some(job) { [job.slot] + board.line } else { board.line }
}
