import test_tabs
import server/scenarios
import ./main { play }
import ./newsroom {
  ask_for, at, job, line, list_newscast, open_newsroom, retime, set_hours, start_next, texts,
  wait_until,
}
import ./people { invited }

with scenarios

test "a producer lists newscasts, and sees them by day in the order they air" with test_tabs {
  play(() => {
    tab = invited("pat", :producer).0.open_tab("/plan")
    expect tab.is_visible("No newscasts are listed yet.")
    for (name, airs_at) in [
      ("Six", "2027-03-01T18:00"), ("Sunrise", "2027-03-02T06:00"), ("Noon", "2027-03-01T12:00"),
    ] {
      tab.type("Name", name)
      tab.type("Airs at", airs_at)
      tab.click("Add newscast")
    }

    expect texts(tab, ".day h3") == ["Today", "Tomorrow"]
    expect texts(tab, ".day time") == ["12:00 PM", "6:00 PM", "6:00 AM"]
    expect texts(tab, ".day strong") == ["Noon", "Six", "Sunrise"]
  })
}

test "an airtime can't be past, far off or taken" {
  play(() => {
    (pat, _) = invited("pat", :producer)
    list_newscast(pat, "Noon", at("12:00"))
    expect list_newscast(pat, "Dawn", at("06:00")) fails e
      and e.message == "That time has already passed."
    expect list_newscast(pat, "Someday", at("12:00") + 24h * 365) fails e
      and e.message == "Choose a time in the next 7 days."
    expect list_newscast(pat, "Midday", at("12:00") + 30s) fails e
      and e.message == "Noon already airs at that time."
  })
}

test "stories follow their newscast to a new airtime, unless one would be late" {
  play(() => {
    room = open_newsroom()
    _ = room.ann.send(ask_for("Fire", room.noon, 100))
    for slug in ["Budget", "Otters"] { _ = room.bo.send(ask_for(slug, room.six, 40)) }
    expect retime(room, room.noon, at("10:40")) fails e and e.message.contains("“Fire” late")

    // Six's own stories would make 11:00, but going first they'd push Fire past noon.
    expect retime(room, room.six, at("11:00")) fails e and e.message.contains("“Fire” late")
    retime(room, room.noon, at("19:00"))
    expect line(room.ann) == ["09:01 Budget", "09:41 Otters", "10:21 Fire"]
  })
}

test "a new airtime can't make the job in the suite late" {
  play(() => {
    room = open_newsroom()
    _ = room.ann.send(ask_for("Fire", room.noon, 100))
    start_next(room.ed)
    expect retime(room, room.noon, at("10:40")) fails e
      and e.message == "That would make “Fire” late, and it's being edited now."
    retime(room, room.noon, at("10:41"))
    expect job(room.ann)?.outlook == :spare(0)
  })
}

test "a new airtime can't come before a story that's running past closing time is ready" {
  is_started = each(false, true)
  play(() => {
    room = open_newsroom()
    set_hours(room.pat, at("09:00"), at("10:00"))
    _ = room.ann.send(ask_for("Fire", room.noon, 50))
    wait_until("09:39")
    if is_started { start_next(room.ed) }
    expect retime(room, room.noon, at("10:29")) fails e
      and e.message.starts_with("That would make “Fire”")
    retime(room, room.noon, at("10:30"))
  })
}

test "a producer edits a newscast, and can remove one that has no stories" with test_tabs {
  play(() => {
    room = open_newsroom()
    _ = room.ann.send(ask_for("Fire", room.noon, 30))
    tab = room.pat.open_tab("/plan")
    tab.click("Edit Noon")
    tab.type("Newscast name", "Midday")
    tab.type("Airtime", "2027-03-01T12:30")
    tab.click("Save")
    for name in ["Midday", "Six"] {
      tab.click("Remove {name}")
      tab.click("Remove it")
      if name == "Midday" {
        expect tab.screen().contains("Midday can't be removed while “Fire” is booked for it.")
      }
    }

    expect texts(tab, ".day time, .day strong") == ["12:30 PM", "Midday"]
  })
}

test "a newscast isn't removed while its story is being edited, or from a stale screen" {
  play(() => {
    room = open_newsroom()
    _ = room.ann.send(ask_for("Fire", room.noon, 30))
    start_next(room.ed)
    [noon, six] = room.pat.send(Server.newscasts.schedule()).newscasts else never
    expect room.pat.send(Server.newscasts.remove(Seen.of(noon))) fails e
      and e.message == "Noon can't be removed while “Fire” is booked for it."
    retime(room, room.six, at("18:30"))
    expect room.pat.send(Server.newscasts.remove(Seen.of(six))) fails e
      and e.code == "changed_elsewhere"
  })
}
