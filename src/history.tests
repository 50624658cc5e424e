import calls { Seen }
import test_tabs
import server/scenarios { wait }
import ./main { play }
import ./newsroom {
  ask_for, at, finish_job, logged, next_booking, open_newsroom, start_next, texts, wait_until,
}
import ./requests

with scenarios

test "the log says what became of each story, and adds up those that were edited" with test_tabs {
  play(() => {
    room = open_newsroom()
    _ = room.ann.send(ask_for("Fire", room.noon, 60))
    for slug in ["Storm", "Otters", "Budget"] { _ = room.bo.send(ask_for(slug, room.noon, 30)) }
    start_next(room.ed)
    wait_until("11:20")
    finish_job(room.ed)
    start_next(room.ed)
    room.pat.send(Server.requests.drop(Seen.of(next_booking(room.pat)), :in_line))
    room.bo.send(Server.requests.move(Seen.of(next_booking(room.bo)), room.six, :in_line))
    wait_until("12:04")
    finish_job(room.ed)

    tab = room.ann.open_tab("/log")
    expect texts(tab, ".stats dd") == ["2", "1 of 2", "1 h 30 min", "3 h 4 min"]
    expect texts(tab, "tbody td").chunks(7).map(cells => cells.join("|")) == [
      "Fire|ann|Noon|60|140|Made air|11:20 AM",
      "Otters|bo|Noon|30||Dropped by pat|11:20 AM",
      "Budget|bo|Noon|30||Moved to Six|11:20 AM",
      "Storm|bo|Noon|30|44|5 min late|12:04 PM",
    ]
  })
}

test "each day has its own log" with test_tabs {
  play(() => {
    room = open_newsroom()
    _ = room.ann.send(ask_for("Fire", room.noon, 60))
    start_next(room.ed)
    finish_job(room.ed)
    wait(24h)
    tab = room.ann.open_tab("/log")
    expect tab.is_visible("No story was finished, moved or dropped on this day.")
    tab.click("Day before")
    expect texts(tab, ".shown-day") == ["Yesterday"] and tab.is_visible("Fire")
    expect room.ann.send(Server.history.day(at("00:00"), at("00:00") + 48h)) fails e
      and e.message == "The log is read a day at a time."
    expect room.ann.send(Server.history.day(at("23:00"), at("00:00"))).is_empty()
  })
}

test "for an hour, a reporter is told that someone else has dropped their story" with test_tabs {
  play(() => {
    room = open_newsroom()
    for slug in ["Fire", "Storm"] { _ = room.ann.send(ask_for(slug, room.noon, 30)) }
    for person in [copy room.ed, copy room.ann] {
      person.send(Server.requests.drop(Seen.of(next_booking(person)), :in_line))
    }

    tab = room.ann.open_tab("/")
    expect texts(tab, ".dropped") == ["ed dropped your story “Fire” at 9:00 AM."]
    expect room.bo.send(Server.history.dropped_by_others()).is_empty()
    wait_until("10:01")
    expect texts(tab, ".dropped").is_empty()
  })
}

test "a story made air with seconds to spare, and didn't if it was seconds over" {
  play(() => {
    room = open_newsroom()
    for slug in ["Fire", "Storm"] { _ = room.ann.send(ask_for(slug, room.noon, 30)) }
    for minute in ["11:59", "12:00"] {
      start_next(room.ed)
      wait_until(minute)
      finish_job(room.ed)
    }

    expect logged(room.ann).map(entry => entry.ending) == [Ending.made_air, Ending.missed_air(1)]
  })
}
