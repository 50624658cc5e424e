// What the server answers about breaks. A step that's just before a dot is planned from that dot.
import tasks
import server/scenarios { TestClient, wait }
import ../share/shown_break { BreakMinutes }
import ./account { signed_in }
import ./board { Board, Outlook }
import ./main { play }
import ./newsroom {
  Newsroom, add_break, ask_for, at, change_break, end_break, finish_job, job, list_newscast, logged,
  new_newscast, open_newsroom, set_hours, start_next, wait_for_dot, wait_until,
}
import ./hours
import ./newscasts
import ./work

with scenarios

fn lineup(person: TestClient) -> Board { person.send(Server.board.current()) }

// Each story's start, ready time and outlook, in the order of work.
fn plan(room: Newsroom) -> List<(Moment, Moment, Outlook)> {
  lineup(room.bo).line.map(slot => (slot.starts_at, slot.ready_at, slot.outlook))
}

fn add_lunch(room: Newsroom) { room.ed.send(add_break("Lunch", at("13:00"), 45)) }

const longest_is_30 =
  "That would make “Fire” late. The longest break from that start is 30 minutes."

const puts_back_fire = "That would put back “Fire”, which is being edited now."

test "room, refusals and bookings allow for a break" {
  play(() => {
    room = open_newsroom()
    two = new_newscast(room, "Two", at("14:00"))
    list_newscast(room.pat, "Half past one", at("13:30"))
    add_lunch(room)
    wait_for_dot("12:30")
    expect lineup(room.ann).newscasts.map(newscast => newscast.room) == [30, 45, 285]
    expect room.ann.send(ask_for("Fire", two, 60)) fails e
      and e.message == "Only 45 minutes would fit before Two."
    expect room.ann.send(ask_for("Fire", two, 40)) == at("12:30")
    expect plan(room) == [(at("12:30"), at("13:55"), Outlook.spare(5))]
  })
}

test "no job starts during a break, and one can as soon as it's ended" {
  play(() => {
    room = open_newsroom()
    two = new_newscast(room, "Two", at("14:00"))
    add_lunch(room)
    wait_for_dot("12:30")
    _ = room.ann.send(ask_for("Fire", two, 30))
    _ = room.bo.send(ask_for("Vote", room.six, 20))
    expect plan(room) == [
      (at("12:30"), at("13:00"), Outlook.spare(15)),
      (at("13:45"), at("14:05"), Outlook.spare(235)),
    ]

    start_next(room.ed)
    wait_for_dot("13:00")
    finish_job(room.ed)
    wait_until("13:10")
    expect start_next(room.ed) fails e and e.message == "No job can start during Lunch."
    wait_for_dot("13:20")
    end_break(room.ed, "Lunch")
    start_next(room.ed)
    expect job(room.bo)?.ready_at == at("13:40")
  })
}

test "a break that would make a story late is refused, with the longest that wouldn't" {
  play(() => {
    room = open_newsroom()
    two = new_newscast(room, "Two", at("14:00"))
    wait_for_dot("12:30")
    _ = room.ann.send(ask_for("Fire", two, 60))
    expect add_lunch(room) fails e and e.message == longest_is_30
    room.ed.send(add_break("Lunch", at("13:00"), 30))
    expect plan(room)[0].1 == at("14:00")
    change_break(room.pat, "Lunch", at("13:30"), 45)
    expect plan(room)[0].1 == at("13:30")

    whose = "Only the video editor or a producer can plan breaks."
    expect room.ann.send(add_break("Tea", at("16:00"), 5)) fails e and e.message == whose
    expect change_break(room.ann, "Lunch", at("16:00"), 5) fails e and e.message == whose
    expect end_break(room.ann, "Lunch") fails e and e.message == whose
  })
}

test "a break can't put back the job in the suite, but extra time skips one" {
  play(() => {
    room = open_newsroom()
    _ = room.ann.send(ask_for("Fire", room.six, 60))
    wait_for_dot("12:30")
    start_next(room.ed)
    expect add_lunch(room) fails e
      and e.message == "{puts_back_fire} No break would fit from that start."
    room.ed.send(add_break("Lunch", at("13:30"), 45))
    wait_for_dot("13:25")
    room.ed.send(Server.work.add_time(1, 5))
    expect job(room.bo)?.ready_at == at("14:20")
  })
}

// Fire has had half of its hour, and is paused for Lunch.
fn pause_fire() -> Newsroom {
  room = open_newsroom()
  add_lunch(room)
  _ = room.ann.send(ask_for("Fire", room.six, 60))
  wait_for_dot("12:30")
  start_next(room.ed)
  expect job(room.bo)?.ready_at == at("14:15")
  wait_for_dot("13:30")
  room
}

test "a break that has paused a job can't grow, and isn't logged as its time" {
  play(() => {
    room = pause_fire()
    expect change_break(room.ed, "Lunch", at("13:00"), 50) fails e
      and e.message == "{puts_back_fire} The longest break from that start is 45 minutes."
    wait_for_dot("14:00")
    room.ed.send(add_break("Tea", at("16:00"), 5))
    expect job(room.bo)?.ready_at == at("14:15")
    wait_for_dot("14:15")
    finish_job(room.ed)
    room.ed.send(add_break("Supper", at("19:00"), 5))  // This forgets Lunch.
    expect logged(room.bo).map(entry => entry.minutes_taken) == [some(60)]
  })
}

test "a paused job resumes when its break is ended, also after a restart" {
  play(() => {
    room = pause_fire()
    end_break(room.ed, "Lunch")
    expect job(room.bo)?.ready_at == at("14:00")
    scenarios.kill()
    scenarios.start([])
    expect job(room.bo)?.ready_at == at("14:00")
    wait_for_dot("14:00")
    finish_job(room.ed)

    // It really had 30:40 before Lunch, and 30:00 after.
    expect logged(room.bo).map(entry => entry.minutes_taken) == [some(61)]
  })
}

test "during a break, the editor can add time to a job or finish it" {
  play(() => {
    room = pause_fire()
    room.ed.send(Server.work.add_time(1, 5))
    expect job(room.bo)?.ready_at == at("14:20")
    finish_job(room.ed)

    // It really started at 12:29:20.
    expect logged(room.bo).map(entry => entry.minutes_taken) == [some(31)]
  })
}

// One admin does everything here, which keeps each run short enough to try many orders.
test "of a request and a break that arrive at once and can't both fit, just one is accepted" {
  play(() => {
    admin = signed_in("admin")
    list_newscast(admin, "Two", at("14:00"))
    set_hours(admin, at("09:00"), at("23:00"))
    two = copy admin.send(Server.newscasts.schedule()).newscasts[0].id
    wait_for_dot("12:30")
    simulate(only: [], () => {
      [request, lunch] = tasks.map_index(2, i => {
        if i == 0 { return admin.post_call(ask_for("Fire", two, 60)) }
        admin.post_call(add_break("Lunch", at("13:00"), 45))
      }) else never

      shown = lineup(admin)
      if request.status() == 200 {
        expect lunch.contains(longest_is_30) and (shown.line.size, shown.breaks.size) == (1, 0)
      } else {
        expect request.contains("Only 45 minutes would fit before Two.") and lunch.status() == 200
        expect (shown.line.size, shown.breaks.size) == (0, 1)
      }
    })
  })
}

test "a late story stands in the way of a break, and a missed one doesn't" {
  play(() => {
    room = open_newsroom()
    add_lunch(room)
    _ = room.ann.send(ask_for("Fire", room.noon, 60))
    wait_for_dot("11:20")
    expect room.ed.send(add_break("Tea", at("11:50"), 10)) fails e
      and e.message == "That would make “Fire” even later. No break would fit from that start."

    wait_for_dot("12:05")
    room.ed.send(add_break("Tea", at("12:10"), 20))
    room.ed.send(add_break("Meeting", at("13:45"), 15))
    expect room.ed.send(add_break("Repair", at("12:00"), 8)) fails e
      and e.message == "That start time has already passed."
    expect room.ed.send(add_break("Repair", at("12:50"), 11)) fails e
      and e.message == "That would overlap Lunch."
    expect BreakMinutes.of((at("19:01") - at("15:00")) / 1m) is none
  })
}

test "new hours and Close now leave breaks alone" {
  play(() => {
    room = open_newsroom()
    add_lunch(room)
    before = lineup(room.ann).breaks
    set_hours(room.pat, at("09:00"), at("12:30"))
    room.pat.send(Server.hours.close_now(Seen.of(lineup(room.pat).hours else never)))
    expect before.size == 1 and lineup(room.ann).breaks == before
  })
}

test "a stale screen can't undo a change to a break, or reach one that's over" {
  play(() => {
    room = open_newsroom()
    add_lunch(room)
    seen = copy lineup(room.ed).breaks[0].listed
    update =
      Server.breaks.update(seen.id, Edit.of(seen.details, Details { ..seen.details, minutes: 99 }))
    change_break(room.pat, "Lunch", at("12:00"), 30)
    expect room.ed.send(update) fails e and e.code == "changed_elsewhere"
    expect room.ed.send(Server.breaks.end(Seen.of(seen))) fails e and e.code == "changed_elsewhere"

    wait(4h)
    expect room.ed.send(update) fails e and e.message == is_gone
    expect room.ed.send(Server.breaks.end(Seen.of(seen))) fails e and e.message == is_gone
  })
}
