// Generated days in the newsroom. Each reply and each lineup is compared with model.tests, and is
// also judged with no model, by what the lineup showed before the step.
import calls { Edit, Seen }
import server/scenarios { Reply, wait }
import ../share/shown_break { BreakMinutes }
import ./board { Board, Booking, Listing, Outlook, Slot }
import ./breaks
import ./history { Ending }
import ./main { play }
import ./model { Day, Logged, Planned, Refused, Rest, newscast_names }
import ./newsroom { Newsroom, add_break, ask_for, at, list_newscast, open_newsroom, resize }
import ./story { Minutes }

with scenarios

type Pick = Int where 0 <= it <= 3
type Length = Int where 1 <= it <= 120
type Quarter = Int where 9 * 4 <= it <= 15 * 4  // of an hour, since midnight

// Lengths that are drawn blindly would seldom land on the limit.
type Amount = minutes(Length) | all_that_fit | one_too_many

// Nor would a break's start often land on the edge of a story or of another break.
type Start = minutes_away(Length) | this_minute | last_minute | when_ready(Pick) | after_break(Pick)

type Step =
  | ask(newscast: Pick, amount: Amount)
  | resize(story: Pick, amount: Amount)
  | move(story: Pick, newscast: Pick)
  | drop(story: Pick)
  | start(story: Pick)
  | start_next
  | finish
  | add_time(minutes: Length)
  | add_own_time(amount: Amount)
  | retime(newscast: Pick, airs_at: Quarter)
  | set_hours(opens_at: Quarter, closes_at: Quarter)
  | add_break(start: Start, amount: Amount)
  | change_break(pause: Pick, start: Start?, amount: Amount)
  | end_break(pause: Pick)
  | pass_time(minutes: Length)

test "whatever people do, the lineup keeps its promises" (steps: List<Step>) {
  set_time_limit(5m)
  play(() => play_day(steps))
}

// Each of these has two stories that are late, and then tries every way of delaying them.
test "a late story gets no later, whatever made it late" {
  set_time_limit(5m)
  made_late: List<Step> = each(
    [Step.pass_time(120)],
    [Step.start_next, :add_time(120), :add_time(20)],
    [Step.set_hours(9 * 4, 11 * 4 + 1), :pass_time(30)],
    [Step.set_hours(9 * 4, 11 * 4 + 1), :start_next, :add_time(100)],
  )

  delays: List<Step> = [
    :ask(0, :minutes(1)), :resize(0, :one_too_many), :retime(1, 11 * 4 + 2), :retime(1, 10 * 4),
    :ask(2, :all_that_fit), :move(2, 0), :retime(2, 11 * 4 + 3), :set_hours(11 * 4, 15 * 4),
    :set_hours(9 * 4, 10 * 4), :set_hours(9 * 4, 15 * 4), :move(0, 3), :finish, :start_next,
  ]

  play(() => play_day(made_late + delays))
}

// The suite stands idle until some stories are late, and then until two have missed Noon.
test "every move is answered as in the model, however late the line is" {
  set_time_limit(5m)
  booked: List<Step> = [:ask(2, :minutes(30)), :ask(3, :all_that_fit)]
  idle: List<Step> =
    each([Step.pass_time(20)], [Step.pass_time(100)], [Step.pass_time(100), :pass_time(100)])
  move = Step.move(each(0..=3), each(0..=3))
  play(() => play_day(booked + idle + [move]))
}

test "missed stories stay out of the way, whatever is done about them" {
  set_time_limit(5m)
  missing: List<Step> = [:ask(2, :minutes(90)), :pass_time(120), :pass_time(65)]
  dealt_with: List<Step> = each(
    [Step.start(0), :resize(0, :one_too_many), :resize(1, :minutes(5)), :move(1, 2), :move(0, 2)],
    [Step.retime(1, 12 * 4 + 2), :resize(0, :minutes(5)), :drop(1), :retime(1, 12 * 4 + 1)],
    [Step.set_hours(12 * 4 + 2, 14 * 4), :retime(2, 15 * 4), :retime(1, 14 * 4)],
    [Step.start_next, :retime(1, 13 * 4), :pass_time(120), :add_time(5), :finish],
  )

  play(() => play_day(missing + dealt_with + [Step.ask(3, :all_that_fit), :start_next]))
}

// The breaks are to come, and then under way with a job paused or with none, and then over.
test "every answer allows for breaks, whatever has become of them" {
  set_time_limit(5m)
  planned: List<Step> = [
    :ask(2, :minutes(30)),
    :add_break(:minutes_away(30), :minutes(20)),
    :add_break(:after_break(0), :minutes(10)),
    :add_break(:when_ready(1), :one_too_many),
    :add_break(:when_ready(1), :minutes(45)),
  ]

  started: List<Step> = each([Step.pass_time(1)], [Step.start_next])
  asked: List<Step> = each(
    [Step.ask(each(0, 1, 2), :one_too_many), :ask(1, :all_that_fit), :move(1, 2), :move(0, 3)],
    [Step.resize(0, :one_too_many), :resize(1, :all_that_fit), :retime(2, 13 * 4), :add_time(5)],
    [Step.change_break(0, none, :one_too_many), :change_break(1, none, :all_that_fit)],
    [Step.end_break(0), :add_break(:this_minute, :minutes(5)), :end_break(0), :start_next],
  )

  waited = Step.pass_time(each(10, 35, 90))
  play(() => play_day(planned + started + [waited] + asked + [Step.pass_time(40), :finish]))
}

// The job has time left, is paused or is running over, and then it's late or has missed stories.
test "a reporter's extra time is answered as in the model, whatever the line is like" {
  set_time_limit(5m)
  line: List<Step> = each(
    [Step.ask(2, :all_that_fit), :start_next],
    [Step.ask(0, :minutes(20)), :add_break(:minutes_away(10), :minutes(25)), :start_next],
    [Step.move(1, 2), :start_next, :set_hours(12 * 4, 15 * 4)],
    [Step.move(1, 2), :start_next, :set_hours(12 * 4 + 3, 15 * 4), :retime(1, 15 * 4)],
    [Step.start_next, :retime(1, 15 * 4), :ask(0, :minutes(5))],
  )

  waited: List<Step> =
    each([], [Step.pass_time(each(20, 55, 115))], [:pass_time(5), :pass_time(120)])
  asked =
    [Amount.one_too_many, :minutes(5), :all_that_fit, :minutes(1)].map(it => Step.add_own_time(it))
  play(() => play_day(line + waited + asked))
}

test "a break's refusal names a story that has been moved" {
  play(() => play_day([:start_next, :move(0, 2), :add_break(:minutes_away(51), :one_too_many)]))
}

// `ids` are in the order of `newscast_names`.
data Station { room: Newsroom, ids: List<Text> }

fn play_day(steps: [Step]) {
  station = open_station()
  opening: List<Step> = [:ask(1, :minutes(50)), :ask(1, :minutes(70))]
  var day = Day {}, before = station.room.pat.send(Server.board.current())
  for step in opening + steps {
    take_step(station, edit day, before, step)
    after = station.room.pat.send(Server.board.current())
    expect_as_modeled(after, day)
    expect_orderly(after)
    if before.job is some(job) and step is not :finish {
      expect after.job?.slot.starts_at == job.slot.starts_at
      if step is not :add_time(_) | :add_own_time(_) | :pass_time(_) {
        expect after.job is some(still) and still.slot.ready_at <= job.slot.ready_at
      }
    }

    if step is not :add_time(_) | :pass_time(_) { expect_nothing_made_late(before, after, step) }
    before = after
  }

  expect_log_as_modeled(station.room, day)
}

fn open_station() -> Station {
  room = open_newsroom()
  list_newscast(room.pat, "Eleven", at("11:00"))
  list_newscast(room.pat, "Two", at("14:00"))
  ids = room.pat.send(Server.newscasts.schedule()).newscasts.map(newscast => newscast.id)
  Station { room, ids }
}

// Takes the step on the server and in the model. It's skipped if it picks what isn't there.
fn take_step(station: Station, edit day: Day, board: Board, step: Step) {
  Station { room, ids } = station
  items = day.missed() + day.line().map(planned => planned.item)
  bookings = (board.missed + board.line.map(slot => slot.story)).map(story => story.booking)
  match step {
    :ask(newscast, amount) => {
      minutes = minutes_for(amount, day.room(newscast))
      reply = room.ann.post_call(ask_for("Story {day.last_ticket + 1}", ids[newscast], minutes))
      expect_same_answer(reply, () => day.ask(newscast, minutes))
    }
    :resize(story, amount) => {
      item = items.get(story) else return
      minutes = minutes_for(amount, max(item.minutes, day.room_for(item)))
      reply = room.pat.post_call(resize(bookings[story], minutes))
      expect_same_answer(reply, () => day.resize(item, minutes))
    }
    :move(story, newscast) => {
      item = items.get(story) else return
      moving = Server.requests.move(Seen.of(bookings[story]), ids[newscast], told(board, story))
      expect_same_answer(room.pat.post_call(moving), () => day.move(item, newscast))
    }
    :drop(story) => {
      item = items.get(story) else return
      reply = room.ed.post_call(Server.requests.drop(Seen.of(bookings[story]), told(board, story)))
      expect_same_answer(reply, () => day.drop(item))
    }
    :start(story) => start(room, edit day, items.get(story) else return, bookings[story])
    :start_next =>
      start(room, edit day, day.line().first()?.item else return, board.line[0].story.booking)
    :finish => {
      job = day.current_job() else return
      reply = room.ed.post_call(Server.work.finish(job.item.ticket))
      expect_same_answer(reply, () => day.finish(job))
    }
    :add_time(minutes) => {
      job = day.current_job() else return
      reply = room.ed.post_call(Server.work.add_time(job.item.ticket, minutes))
      expect_same_answer(reply, () => day.add_time(job, minutes))
    }
    :add_own_time(amount) => {
      job = day.current_job() else return
      minutes = minutes_for(amount, day.room_for_more(job))
      reply = room.ann.post_call(Server.work.add_time(job.item.ticket, minutes))
      expect_same_answer(reply, () => day.add_own_time(job, minutes))
    }
    :retime(newscast, quarter) => {
      name = newscast_names[newscast]
      was = newscasts.Details { name, airs_at: moment(day.airtimes[newscast]) }
      change = Edit.of(was, newscasts.Details { name, airs_at: moment(quarter * 15) })
      reply = room.pat.post_call(Server.newscasts.update(ids[newscast], change))
      expect_same_answer(reply, () => day.retime(newscast, quarter * 15))
    }
    :set_hours(opens, closes) => {
      wanted = hours.Hours { opens_at: moment(opens * 15), closes_at: moment(closes * 15) }
      reply = room.pat.post_call(Server.hours.set(Edit.of(board.hours, some(wanted))))
      expect_same_answer(reply, () => day.set_hours(opens * 15, closes * 15))
    }
    :add_break(start, amount) => {
      from = minute_for(start, day)
      minutes = break_minutes_for(amount, day.longest_rest(none, from))
      reply = room.ed.post_call(add_break("Break", moment(from), minutes))
      expect_same_answer(reply, () => day.plan_rest(none, from, minutes))
    }
    :change_break(pause, start, amount) => {
      rest = day.open_rests().get(pause) else return
      from = if start is some(given) { minute_for(given, day) } else { rest.from }
      minutes = break_minutes_for(amount, day.longest_rest(rest, from))
      seen = open_breaks(board)[pause]
      wanted = shown_break.Details { name: "Break", starts_at: moment(from), minutes }
      reply = room.pat.post_call(Server.breaks.update(seen.id, Edit.of(seen.details, wanted)))
      expect_same_answer(reply, () => day.plan_rest(rest, from, minutes))
    }
    :end_break(pause) => {
      rest = day.open_rests().get(pause) else return
      reply = room.ed.post_call(Server.breaks.end(Seen.of(open_breaks(board)[pause])))
      expect_same_answer(reply, () => day.end_rest(rest))
    }
    :pass_time(minutes) => {
      // This ends early in a minute, so that the clock doesn't tick during another step.
      day.clock += minutes
      wait(moment(day.clock) + 1s - Clock.now(), jumps: 1)
    }
  }
}

// The stories are picked from the missed ones and then the line.
fn told(board: Board, story: Pick) -> requests.Standing {
  if story < board.missed.size { :missed } else { :in_line }
}

fn moment(minute: Int) -> Moment { at("00:00") + 1m * minute }

fn minutes_for(amount: Amount, room: Int) -> Minutes {
  match amount {
    :minutes(minutes) => minutes
    :all_that_fit => max(room, 1)
    :one_too_many => min(room + 1, 480)
  }
}

fn break_minutes_for(amount: Amount, longest: Int) -> BreakMinutes {
  min(minutes_for(amount, longest), 240)
}

fn minute_for(start: Start, day: Day) -> Int {
  match start {
    :minutes_away(minutes) => day.clock + minutes
    :this_minute => day.clock
    :last_minute => day.clock - 1
    :when_ready(story) => day.plan().get(story)?.ready_at else day.now()
    :after_break(pause) => day.open_rests().get(pause)?.until else day.now()
  }
}

fn open_breaks(board: Board) -> List<shown_break.ListedBreak> {
  board.breaks.filter(pause => pause.stage is not :over).map(pause => pause.listed)
}

fn start(room: Newsroom, edit day: Day, item: model.Item, booking: Booking) {
  reply = room.ed.post_call(Server.work.start(Seen.of(booking)))
  expect_same_answer(reply, () => day.start(item))
}

// ## Against the model

// A 500 would mean that only `State.rules` stood in the way, with no words for the person.
fn expect_same_answer(reply: Reply, in_model: fn() fails Refused) {
  in_model() catch Refused { words } {
    expect reply.status() == 400 and reply.contains(words)
    return
  }

  expect reply.status() == 200
}

fn expect_as_modeled(board: Board, day: Day) {
  expect (board.job is none) == (day.job is none)
  expect all_slots(board).map(shown_slot) == day.plan().map(planned => modeled_slot(day, planned))
  expect board.missed.map(
    story => (story.booking.ticket, story.newscast, Int(story.booking.minutes))
  ) == day.missed().map(item => (item.ticket, newscast_names[item.newscast], item.minutes))

  expect open_breaks(board).map(it => (it.details.starts_at, Int(it.details.minutes)))
    == day.open_rests().map(rest => (moment(rest.from), rest.until - rest.from))

  hours = hours.Hours { opens_at: moment(day.opens_at), closes_at: moment(day.closes_at) }
  expect board.hours == if day.closes_at < day.now() { none } else { some(hours) }

  offered = [0, 1, 2, 3].sorted_by(newscast => day.airtimes[newscast]).filter(newscast => {
    not day.has_aired(newscast)
      or day.job?.item.newscast == newscast
      or day.requests.any(item => item.newscast == newscast)
  })

  expect board.newscasts.map(it => (it.name, it.airs_at, it.room, it.next_start))
    == offered.map(newscast => modeled_newscast(day, newscast))
}

data Row { ticket: Int, newscast: Text, starts_at: Moment, ready_at: Moment, outlook: Outlook }

fn shown_slot(slot: Slot) -> Row {
  Slot { story, starts_at, ready_at, outlook } = slot
  Listing { booking, newscast, .. } = story
  minute_started = moment((starts_at - moment(0)) / 1m)
  Row { ticket: booking.ticket, newscast, starts_at: minute_started, ready_at, outlook }
}

fn modeled_slot(day: Day, planned: Planned) -> Row {
  (past_air, past_either) = (day.past_air(planned), day.past_either(planned))
  Row {
    ticket: planned.item.ticket,
    newscast: newscast_names[planned.item.newscast],
    starts_at: moment(planned.starts_at),
    ready_at: moment(planned.ready_at),
    outlook: if past_air > 0 {
      :misses_air(past_air)
    } else if past_either > 0 {
      :past_closing
    } else {
      :spare(day.working_minutes(planned.ready_at, planned.ready_at - past_either))
    },
  }
}

fn modeled_newscast(day: Day, newscast: Int) -> (Text, Moment, Int, Moment) {
  line = day.with_request(newscast, 1).line()
  next_start = if day.has_aired(newscast) {
    day.free_at()
  } else {
    line.first_where(it => it.item.ticket > day.last_ticket)?.starts_at
      else panic("it was just added")
  }

  (newscast_names[newscast], moment(day.airtimes[newscast]), day.room(newscast), moment(next_start))
}

fn expect_log_as_modeled(room: Newsroom, day: Day) {
  var entries = List<history.Entry>()
  for from in 0..=day.clock by 24 * 60 {
    entries += room.bo.send(Server.history.day(moment(from), moment(from) + 24h))
  }

  shown = entries.map(entry => Logged {
    item: model.Item {
      ticket: entry.ticket,
      slug: entry.slug,
      newscast: newscast_names.find(entry.newscast) else panic("no such newscast"),
      minutes: entry.minutes_booked,
    },
    minutes_taken: entry.minutes_taken,
    ending: in_words(entry.ending),
  })

  expect shown.sorted_by(it => it.item.ticket) == day.log.sorted_by(it => it.item.ticket)
}

fn in_words(ending: Ending) -> Text {
  match ending {
    :made_air => "made air"
    :missed_air(minutes) => "{minutes} late"
    :moved(to) => "moved to {to}"
    :dropped(name) => "dropped by {name}"
  }
}

// ## With no model

// Each story starts as the one before it ends, and they go by airtime and then by request. Each has
// just its minutes, and none of them is a break's.
fn expect_orderly(board: Board) {
  expect board.missed.all(story => story.airs_at <= board.now)
  for i, slot in board.line {
    expect slot.story.airs_at > board.now
    expect time_between(board, slot.starts_at, slot.ready_at) == 1m * slot.story.booking.minutes
    for from in [slot.starts_at, slot.ready_at - 1m] {
      expect time_between(board, from, from + 1m) == 1m
    }

    expect slot.starts_at >= max(board.now, board.job?.slot.ready_at else board.now)
    previous = board.line.get(i - 1) else continue
    expect slot.starts_at >= previous.ready_at
    expect time_between(board, previous.ready_at, slot.starts_at) == 0s
    expect (previous.story.airs_at, previous.story.booking.ticket)
      < (slot.story.airs_at, slot.story.booking.ticket)
  }
}

// This leaves out breaks.
fn time_between(board: Board, from: Moment, to: Moment) -> Duration {
  to - from - board.breaks.sum(pause => {
    max(0s, min(to, pause.ends_at) - max(from, pause.starts_at()))
  })
}

fn expect_nothing_made_late(before: Board, after: Board, step: Step) {
  for slot in all_slots(after) {
    if slot.outlook is :spare(_) {
      expect slot.ready_at <= slot.story.airs_at
      continue
    }

    was_missed = before.missed.any(story => story.booking == slot.story.booking)
    if was_missed and step is :retime(_, _) { continue }

    earlier = all_slots(before)
        .first_where(it => it.story.booking.ticket == slot.story.booking.ticket)
      else panic("a story was booked to be late")
    expect earlier.outlook is not :spare(_)
    expect slot.ready_at - slot.story.airs_at <= max(0s, earlier.ready_at - earlier.story.airs_at)

    // Only a producer's change, which can move its deadline too, may put a late story back.
    if step is not :retime(_, _) | :set_hours(_, _) { expect slot.ready_at <= earlier.ready_at }
  }
}

fn all_slots(board: Board) -> List<Slot> {
  if board.job is some(job) { [job.slot] + board.line } else { board.line }
}
