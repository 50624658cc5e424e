import tasks
import server/scenarios { kill, start, wait }
import ./account { signed_in }
import ./main { play }
import ./newsroom {
  ask_for, at, line, list_newscast, new_newscast, next_booking, open_newsroom, resize, set_hours,
  start_next, wait_for_dot, wait_until,
}
import ./people { invited }
import ./hours
import ./board
import ./work
import ./newscasts

with scenarios

test "stories line up by airtime, and then by who asked first" {
  play(() => {
    room = open_newsroom()
    expect room.ann.send(ask_for("Budget", room.six, 45)) == at("09:01")
    expect room.bo.send(ask_for("Fire", room.noon, 30)) == at("09:01")
    expect room.bo.send(ask_for("Otters", room.six, 10)) == at("10:16")
    expect room.ann.send(ask_for("Storm", room.noon, 20)) == at("09:31")
    expect line(room.pat) == ["09:01 Fire", "09:31 Storm", "09:51 Budget", "10:36 Otters"]
  })
}

test "a request that doesn't fit is told how many minutes would" {
  play(() => {
    room = open_newsroom()
    _ = room.ann.send(ask_for("Fire", room.noon, 100))
    expect room.bo.send(ask_for("Storm", room.noon, 80)) fails e
      and e.message == "Only 79 minutes would fit before Noon."

    // The evening story leaves 29 minutes, so that's now all that can go ahead of it.
    _ = room.ann.send(ask_for("Budget", room.six, 410))
    expect room.bo.send(ask_for("Storm", room.noon, 79)) fails e
      and e.message == "Only 29 minutes would fit before Noon."
    _ = room.bo.send(ask_for("Storm", room.noon, 29))
    expect room.bo.send(ask_for("Otters", room.six, 1)) fails e
      and e.message == "No minutes would fit before Six."
  })
}

test "of five reporters who ask at once for an hour before noon, just two get it" {
  play(() => {
    simulate(only: [], () => {
      room = open_newsroom()
      reporters = ["cy", "di", "eve", "flo", "gus"].map(name => invited(name).0)
      replies = tasks.map_index(5, i => reporters[i].post_call(ask_for("Fire", room.noon, 60)))
      expect replies.count(reply => reply.status() == 200) == 2
      expect replies.count(reply => reply.contains("Only 59 minutes would fit")) == 3
      expect line(room.pat) == ["09:01 Fire", "10:01 Fire"]
    })
  })
}

type Rival = request | longer_booking | earlier_airtime | earlier_closing

// One admin does everything here, which keeps each run short enough to try many orders.
test "of a request and a rival change that can't both fit, just one is made" {
  rival = each(Rival.request, :longer_booking, :earlier_airtime, :earlier_closing)
  play(() => {
    admin = signed_in("admin")
    list_newscast(admin, "Noon", at("12:00"))
    set_hours(admin, at("09:00"), at("23:00"))
    noon = copy admin.send(Server.newscasts.schedule()).newscasts[0]
    _ = admin.send(ask_for("Fire", noon.id, 30))
    (fire, open) = (next_booking(admin), admin.send(Server.hours.current()))

    simulate(only: [], () => {
      replies = tasks.map_index(2, i => {
        if i == 0 { return admin.post_call(ask_for("Storm", noon.id, 100)) }
        match rival {
          :request => admin.post_call(ask_for("Otters", noon.id, 50))
          :longer_booking => admin.post_call(resize(fire, 80))
          :earlier_airtime => {
            earlier = newscasts.Details { ..noon.details, airs_at: at("11:10") }
            admin.post_call(Server.newscasts.update(noon.id, Edit.of(noon.details, earlier)))
          }
          :earlier_closing => {
            shorter = hours.Hours { opens_at: at("09:00"), closes_at: at("11:10") }
            admin.post_call(Server.hours.set(Edit.of(open, some(shorter))))
          }
        }
      })

      expect replies.map(reply => reply.status()).sorted() == [200, 400]
      slots = admin.send(Server.board.current()).line
      expect slots.all(slot => slot.outlook is :spare(_))
      expect slots.any(slot => slot.story.booking.slug == "Storm") == (replies[0].status() == 200)
    })
  })
}

test "a request needs footage, a newscast that's still to air and an open suite" {
  play(() => {
    room = open_newsroom()
    too_soon = Wanted { slug: "Fire", newscast_id: room.noon, minutes: 10, has_footage: false }
    expect room.ann.send(Server.requests.ask(too_soon)) fails e
      and e.message == "Ask for time once your footage is in hand."
    expect room.ann.send(ask_for("Fire", "no-such-id", 10)) fails e
      and e.message == "That newscast is no longer listed."

    set_hours(room.pat, at("09:00"), at("13:00"))
    wait_until("12:00")
    expect room.ann.send(ask_for("Fire", room.noon, 10)) fails e
      and e.message == "Noon has already gone to air."
    expect room.ann.send(ask_for("Fire", room.six, 60)) fails e
      and e.message == "Only 59 minutes would fit before Six."
    wait_until("13:00")
    expect room.ann.send(ask_for("Fire", room.six, 10)) fails e
      and e.message == "The suite is closed. Ask a producer to open it."
  })
}

test "the hours can't be cut from under a story" {
  play(() => {
    room = open_newsroom()
    _ = room.ann.send(ask_for("Fire", room.noon, 60))
    refusal = "That would make “Fire” late. Shorten, move or drop it first."
    expect set_hours(room.pat, at("11:01"), at("23:00")) fails e and e.message == refusal
    expect set_hours(room.pat, at("09:00"), at("10:00")) fails e and e.message == refusal
    set_hours(room.pat, at("11:00"), at("12:00"))
    expect line(room.ann) == ["11:00 Fire"]

    hours = room.pat.send(Server.hours.current()) else panic("it's open")
    expect room.pat.send(Server.hours.close_now(Seen.of(hours))) fails e
      and e.message.starts_with("The suite still has work to do.")
  })
}

test "a request is booked once, even if the server crashes or its disk fails" {
  play(() => {
    room = open_newsroom()
    same_call = room.ann.with_header("idempotency-key", "first-request")
    _ = simulate(() => same_call.post_call(ask_for("Fire", room.noon, 60)))
    _ = same_call.send(ask_for("Fire", room.noon, 60))
    kill()
    start([])
    expect room.bo.send(Server.board.current()).line.map(slot => slot.story.booking.slug)
      == ["Fire"]
  })
}

test "new hours have to respect a story that's left overnight, if its newscast is yet to air" {
  play(() => {
    room = open_newsroom()
    _ = room.ann.send(ask_for("Fire", new_newscast(room, "Sunrise", at("06:00") + 24h), 60))
    wait_until("23:30")
    expect set_hours(room.pat, at("05:01") + 24h, at("23:00") + 24h) fails e
      and e.message == "That would make “Fire” even later. Shorten, move or drop it first."
    set_hours(room.pat, at("05:00") + 24h, at("23:00") + 24h)
    expect room.ann.send(Server.board.current()).line[0].outlook == :spare(0)
  })
}

test "a story that's missed and left overnight can be moved once the suite opens" {
  play(() => {
    room = open_newsroom()
    _ = room.ann.send(ask_for("Fire", room.noon, 60))
    fire = next_booking(room.ann)
    wait(24h)
    set_hours(room.pat, at("10:00") + 24h, at("23:00") + 24h)
    list_newscast(room.pat, "Tuesday noon", at("12:00") + 24h)

    listed = room.bo.send(Server.board.current()).newscasts
    expect listed.map(newscast => (newscast.name, newscast.room))
      == [("Noon", 0), ("Tuesday noon", 120)]
    room.ann.send(Server.requests.move(Seen.of(fire), listed[1].id, :missed))
    expect room.ann.send(Server.board.current()).line[0].outlook == :spare(60)
  })
}

test "new hours can't cost a story its newscast, even once it has missed closing time" {
  play(() => {
    room = open_newsroom()
    set_hours(room.pat, at("09:00"), at("10:00"))
    _ = room.ann.send(ask_for("Fire", room.noon, 50))
    wait_until("10:30")
    expect room.ann.send(Server.board.current()).line[0].outlook is :past_closing
    expect set_hours(room.pat, at("11:11"), at("23:00")) fails e
      and e.message == "That would make “Fire” even later. Shorten, move or drop it first."
    set_hours(room.pat, at("11:10"), at("23:00"))
    expect room.ann.send(Server.board.current()).line[0].outlook == :spare(0)
  })
}

// ## Changing a request

test "a longer booking keeps its place, if those behind it can spare the time" {
  play(() => {
    room = open_newsroom()
    _ = room.ann.send(ask_for("Fire", room.noon, 60))
    _ = room.bo.send(ask_for("Storm", room.noon, 100))
    fire = next_booking(room.ann)
    expect room.ann.send(resize(fire, 80)) fails e
      and e.message == "Only 79 minutes would fit before Noon."
    _ = room.ann.send(resize(fire, 79))
    expect line(room.bo) == ["09:01 Fire", "10:20 Storm"]

    // The others still see it as an hour.
    expect room.pat.send(resize(fire, 30)) fails e and e.code == "changed_elsewhere"
    expect room.pat.send(Server.requests.drop(Seen.of(fire), :in_line)) fails e
      and e.code == "changed_elsewhere"
    expect room.ed.send(Server.work.start(Seen.of(fire))) fails e and e.code == "changed_elsewhere"
    expect line(room.bo) == ["09:01 Fire", "10:20 Storm"]
  })
}

test "a late story that asks for more is told how many minutes would really fit" {
  play(() => {
    room = open_newsroom()
    _ = room.ann.send(ask_for("Fire", room.noon, 30))
    fire = next_booking(room.ann)
    wait_until("11:49")
    expect room.ann.send(resize(fire, 35)) fails e
      and e.message == "Only 10 minutes would fit before Noon."
    wait_until("13:00")
    expect room.ann.send(resize(fire, 35)) fails e
      and e.message == "No minutes would fit before Noon."

    // It can still be kept as it is, or cut.
    for minutes in [30, 29] { _ = room.ann.send(resize(fire, minutes)) }
  })
}

test "a story that's moved goes behind the others, and one that won't fit stays put" {
  play(() => {
    room = open_newsroom()
    _ = room.ann.send(ask_for("Fire", room.noon, 60))
    _ = room.bo.send(ask_for("Budget", room.six, 200))
    budget = copy room.bo.send(Server.board.current()).line[1].story.booking
    expect room.bo.send(Server.requests.move(Seen.of(budget), room.noon, :in_line)) fails e
      and e.message == "Only 119 minutes would fit before Noon."
    expect line(room.bo) == ["09:01 Fire", "10:01 Budget"]

    room.pat.send(Server.requests.move(Seen.of(next_booking(room.pat)), room.six, :in_line))
    expect line(room.bo) == ["09:01 Budget", "12:21 Fire"]
    expect room.ann.send(Server.board.current()).line.map(slot => slot.story.is_mine)
      == [false, true]
  })
}

test "a late story can be moved to where it makes air, if that delays nobody" {
  play(() => {
    room = open_newsroom()
    quarter_past = new_newscast(room, "Quarter past", at("12:15"))
    half_past = new_newscast(room, "Half past", at("12:30"))
    _ = room.ann.send(ask_for("Fire", room.noon, 60))
    _ = room.bo.send(ask_for("Vote", new_newscast(room, "One", at("13:00")), 60))
    wait_for_dot("11:20")
    fire = Seen.of(next_booking(room.ann))
    expect room.ann.send(Server.requests.move(fire, quarter_past, :in_line)) fails e
      and e.message == "Only 55 minutes would fit before Quarter past."

    room.ann.send(Server.requests.move(fire, half_past, :in_line))
    expect line(room.bo) == ["11:20 Fire", "12:20 Vote"]
    expect room.bo.send(Server.board.current()).line.map(slot => slot.outlook)
      == [board.Outlook.spare(10), :misses_air(20)]
  })
}

test "a story that has started can't be changed, moved or dropped" {
  play(() => {
    room = open_newsroom()
    _ = room.ann.send(ask_for("Fire", room.noon, 60))
    fire = next_booking(room.ann)
    start_next(room.ed)
    refusal = "“Fire” is already being edited, so it stays as it is."
    expect room.ann.send(resize(fire, 30)) fails e and e.message == refusal
    expect room.pat.send(Server.requests.move(Seen.of(fire), room.six, :in_line)) fails e
      and e.message == refusal
    expect room.pat.send(Server.requests.drop(Seen.of(fire), :in_line)) fails e
      and e.message == refusal
  })
}

test "each person is offered just what the server lets them do to Ann's story" {
  play(() => {
    room = open_newsroom()
    for (person, may_change, may_drop) in [
      (copy room.ann, true, true),
      (copy room.pat, true, true),
      (copy room.ed, false, true),
      (copy room.bo, false, false),
    ] {
      _ = room.ann.send(ask_for("Fire", room.noon, 10))
      slot = copy person.send(Server.board.current()).line[0]
      expect slot.story.may_change == may_change and slot.story.may_drop == may_drop
      status = if may_change { 200 } else { 403 }
      expect person.post_call(resize(slot.story.booking, 20)).status() == status
      moving = Server.requests.move(Seen.of(next_booking(person)), room.six, :in_line)
      expect person.post_call(moving).status() == status
      dropping = Server.requests.drop(Seen.of(next_booking(person)), :in_line)
      expect person.post_call(dropping).status() == if may_drop { 200 } else { 403 }
    }
  })
}
