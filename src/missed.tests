// Stories that are still waiting once their newscast has aired.
import calls { Seen }
import server/scenarios { TestClient, kill, start }
import ./main { play }
import ./newsroom {
  Newsroom, ask_for, at, line, new_newscast, open_newsroom, set_hours, wait_for_dot,
}
import ./board
import ./hours
import ./newscasts

with scenarios

// Ann has an hour for Noon, and Bo has half an hour for One, whose id is returned too.
fn with_fire_and_vote() -> (Newsroom, Text) {
  room = open_newsroom()
  one = new_newscast(room, "One", at("13:00"))
  _ = room.ann.send(ask_for("Fire", room.noon, 60))
  _ = room.bo.send(ask_for("Vote", one, 30))
  (room, one)
}

fn missed(person: TestClient) -> List<Text> {
  person.send(Server.board.current()).missed.map(story => story.booking.slug)
}

test "a late story keeps its place up to its airtime, and then gives way" {
  play(() => {
    (room, _) = with_fire_and_vote()
    wait_for_dot("12:00")
    expect line(room.bo) == ["12:00 Fire", "13:00 Vote"]
    expect room.bo.send(Server.board.current()).line[0].outlook == :misses_air(60)
    wait_for_dot("12:05")
    expect line(room.bo) == ["12:05 Vote"]
  })
}

test "a story that has missed its newscast doesn't stop tomorrow's hours" {
  play(() => {
    room = open_newsroom()
    _ = room.ann.send(ask_for("Fire", room.six, 30))
    wait_for_dot("23:30")
    set_hours(room.pat, at("09:00") + 24h, at("23:00") + 24h)
    expect room.pat.send(Server.hours.current())?.opens_at == at("09:00") + 24h
  })
}

test "a missed story is kept through a restart, and holds on to its newscast but not the suite" {
  closes_early = each(false, true)
  play(() => {
    room = open_newsroom()
    _ = room.ann.send(ask_for("Fire", room.six, 30))
    wait_for_dot("18:00")
    close = Server.hours.close_now(Seen.of(room.pat.send(Server.hours.current()) else never))
    expect room.pat.send(close) fails e and e.message.starts_with("The suite still has work to do.")
    wait_for_dot("19:00")
    if closes_early { room.pat.send(close) }
    expect (room.pat.send(Server.hours.current()) is none) == closes_early

    wait_for_dot("23:30")
    set_hours(room.pat, at("09:00") + 24h, at("23:00") + 24h)
    kill()
    start([])
    expect missed(room.bo) == ["Fire"] and line(room.bo).is_empty()
    six = copy room.pat.send(Server.newscasts.schedule()).newscasts[1]
    expect room.pat.send(Server.newscasts.remove(Seen.of(six))) fails e
      and e.message == "Six can't be removed while “Fire” is booked for it."
  })
}
