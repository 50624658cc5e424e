import tasks
import server/scenarios { kill, start }
import ./main { play }
import ./newsroom { ask_for, at, line, open_newsroom, set_hours, wait_until }
import ./people { invited }
import ./hours
import ./board

with scenarios

test "stories line up by airtime, and then by who asked first" {
  play(() => {
    room = open_newsroom()
    expect room.ann.send(ask_for("Budget", room.six, 45)) == at("09:01")
    expect room.bo.send(ask_for("Fire", room.noon, 30)) == at("09:01")
    expect room.bo.send(ask_for("Otters", room.six, 10)) == at("10:16")
    expect room.ann.send(ask_for("Storm", room.noon, 20)) == at("09:31")
    expect line(room.pat) == ["09:01 Fire", "09:31 Storm", "09:51 Budget", "10:36 Otters"]
  })
}

test "a request that doesn't fit is told how many minutes would" {
  play(() => {
    room = open_newsroom()
    _ = room.ann.send(ask_for("Fire", room.noon, 100))
    expect room.bo.send(ask_for("Storm", room.noon, 80)) fails e
      and e.message == "Only 79 minutes would fit before Noon."

    // The evening story leaves 29 minutes, so that's now all that can go ahead of it.
    _ = room.ann.send(ask_for("Budget", room.six, 410))
    expect room.bo.send(ask_for("Storm", room.noon, 79)) fails e
      and e.message == "Only 29 minutes would fit before Noon."
    _ = room.bo.send(ask_for("Storm", room.noon, 29))
    expect room.bo.send(ask_for("Otters", room.six, 1)) fails e
      and e.message == "No minutes would fit before Six."
  })
}

test "of five reporters who ask at once for an hour before noon, just two get it" {
  play(() => {
    simulate(only: [], () => {
      room = open_newsroom()
      reporters = ["cy", "di", "eve", "flo", "gus"].map(name => invited(name).0)
      replies = tasks.map_index(5, i => reporters[i].post_call(ask_for("Fire", room.noon, 60)))
      expect replies.count(reply => reply.status() == 200) == 2
      expect replies.count(reply => reply.contains("Only 59 minutes would fit")) == 3
      expect line(room.pat) == ["09:01 Fire", "10:01 Fire"]
    })
  })
}

test "a request needs footage, a newscast that's still to air and an open suite" {
  play(() => {
    room = open_newsroom()
    too_soon = Wanted { slug: "Fire", newscast_id: room.noon, minutes: 10, has_footage: false }
    expect room.ann.send(Server.requests.ask(too_soon)) fails e
      and e.message == "Ask for time once your footage is in hand."
    expect room.ann.send(ask_for("Fire", "no-such-id", 10)) fails e
      and e.message == "That newscast is no longer listed."

    set_hours(room.pat, at("09:00"), at("13:00"))
    wait_until("12:00")
    expect room.ann.send(ask_for("Fire", room.noon, 10)) fails e
      and e.message == "Noon has already gone to air."
    expect room.ann.send(ask_for("Fire", room.six, 60)) fails e
      and e.message == "Only 59 minutes would fit before Six."
    wait_until("13:00")
    expect room.ann.send(ask_for("Fire", room.six, 10)) fails e
      and e.message == "The suite is closed. Ask a producer to open it."
  })
}

test "the hours can't be cut from under a story" {
  play(() => {
    room = open_newsroom()
    _ = room.ann.send(ask_for("Fire", room.noon, 60))
    refusal = "That would make “Fire” late. Shorten, move or drop it first."
    expect set_hours(room.pat, at("11:01"), at("23:00")) fails e and e.message == refusal
    expect set_hours(room.pat, at("09:00"), at("10:00")) fails e and e.message == refusal
    set_hours(room.pat, at("11:00"), at("12:00"))
    expect line(room.ann) == ["11:00 Fire"]

    hours = room.pat.send(Server.hours.current()) else panic("it's open")
    expect room.pat.send(Server.hours.close_now(calls.Seen.of(hours))) fails e
      and e.message.starts_with("The suite still has work to do.")
  })
}

test "a request is booked once, even if the server crashes or its disk fails" {
  play(() => {
    room = open_newsroom()
    same_call = room.ann.with_header("idempotency-key", "first-request")
    _ = simulate(() => same_call.post_call(ask_for("Fire", room.noon, 60)))
    _ = same_call.send(ask_for("Fire", room.noon, 60))
    kill()
    start([])
    expect room.bo.send(Server.board.current()).line.map(slot => slot.booking.slug) == ["Fire"]
  })
}
