import test_tabs
import server/scenarios { wait }
import ./account { sign_in_by_form }
import ./main { play }
import ./newsroom {
  Newsroom, ask_for, at, job, line, list_newscast, open_newsroom, set_hours, start_next, texts,
  wait_until,
}
import ./people { invited }

with scenarios

test "a producer lists newscasts, and sees them by day in the order they air" with test_tabs {
  play(() => {
    tab = invited("pat", :producer).0.open_tab("/plan")
    expect tab.is_visible("No newscasts are listed yet.")
    for (name, airs_at) in [
      ("Six", "2027-03-01T18:00"), ("Sunrise", "2027-03-02T06:00"), ("Noon", "2027-03-01T12:00"),
    ] {
      tab.type("Name", name)
      tab.type("Airs at", airs_at)
      tab.click("Add newscast")
    }

    expect texts(tab, ".day h3") == ["Today", "Tomorrow"]
    expect texts(tab, ".day time") == ["12:00 PM", "6:00 PM", "6:00 AM"]
    expect texts(tab, ".day strong") == ["Noon", "Six", "Sunrise"]
  })
}

test "an airtime can't be past, far off or taken" {
  play(() => {
    (pat, _) = invited("pat", :producer)
    list_newscast(pat, "Noon", at("12:00"))
    expect list_newscast(pat, "Dawn", at("06:00")) fails e
      and e.message == "That time has already passed."
    expect list_newscast(pat, "Someday", at("12:00") + 24h * 365) fails e
      and e.message == "Choose a time in the next 7 days."
    expect list_newscast(pat, "Midday", at("12:00") + 30s) fails e
      and e.message == "Noon already airs at that time."
  })
}

pub fn retime(room: Newsroom, id: Str, airs_at: Moment) {
  listed = room.pat.send(Server.newscasts.schedule()).newscasts
  was = listed.first_where(newscast => newscast.id == id)?.details else panic("not listed")
  _ = room.pat.send(Server.newscasts.update(id, Edit.of(was, Details { ..was, airs_at })))
}

test "stories follow their newscast to a new airtime, unless one would be late" {
  play(() => {
    room = open_newsroom()
    _ = room.ann.send(ask_for("Fire", room.noon, 100))
    for slug in ["Budget", "Otters"] { _ = room.bo.send(ask_for(slug, room.six, 40)) }
    expect retime(room, room.noon, at("10:40")) fails e and e.message.contains("“Fire” late")

    // Six's own stories would make 11:00, but going first they'd push Fire past noon.
    expect retime(room, room.six, at("11:00")) fails e and e.message.contains("“Fire” late")
    retime(room, room.noon, at("19:00"))
    expect line(room.ann) == ["09:01 Budget", "09:41 Otters", "10:21 Fire"]
  })
}

test "a new airtime can't make the job in the suite late" {
  play(() => {
    room = open_newsroom()
    _ = room.ann.send(ask_for("Fire", room.noon, 100))
    start_next(room.ed)
    expect retime(room, room.noon, at("10:40")) fails e
      and e.message == "That would make “Fire” late, and it's being edited now."
    retime(room, room.noon, at("10:41"))
    expect job(room.ann)?.outlook == :spare(0)
  })
}

test "a new airtime can't come before a story that's running past closing time is ready" {
  is_started = each(false, true)
  play(() => {
    room = open_newsroom()
    set_hours(room.pat, at("09:00"), at("10:00"))
    _ = room.ann.send(ask_for("Fire", room.noon, 50))
    wait_until("09:39")
    if is_started { start_next(room.ed) }
    expect retime(room, room.noon, at("10:29")) fails e
      and e.message.starts_with("That would make “Fire”")
    retime(room, room.noon, at("10:30"))
  })
}

test "a producer edits a newscast, and can remove one that has no stories" with test_tabs {
  play(() => {
    room = open_newsroom()
    _ = room.ann.send(ask_for("Fire", room.noon, 30))
    tab = room.pat.open_tab("/plan")
    tab.click("Edit Noon")
    tab.type("Newscast name", "Midday")
    tab.type("Airtime", "2027-03-01T12:30")
    tab.click("Save")
    for name in ["Midday", "Six"] {
      tab.click("Remove {name}")
      tab.click("Remove it")
      if name == "Midday" {
        expect tab.screen().contains("Midday can't be removed while “Fire” is booked for it.")
      }
    }

    expect texts(tab, ".day time, .day strong") == ["12:30 PM", "Midday"]
  })
}

test "a producer copies a day's newscasts to the next" with test_tabs {
  play(() => {
    tab = open_newsroom().pat.open_tab("/plan")
    tab.click("Repeat 2 newscasts tomorrow")
    expect texts(tab, ".day time") == ["12:00 PM", "6:00 PM", "12:00 PM", "6:00 PM"]
    expect tab.is_visible("Repeat 2 newscasts on Wednesday, Mar 3")
  })
}

test "a copy keeps the clock's time when the clocks change, and skips what's past" with test_tabs {
  play(() => {
    (pat, _) = invited("pat", :producer)

    // New York's clocks go forward on Sunday, March 14. These are Saturday's 6 AM and 6 PM there.
    saturday = 24h * 12
    wait(saturday)
    list_newscast(pat, "Sunrise", at("11:00") + saturday)
    list_newscast(pat, "Six", at("23:00") + saturday)
    wait(30h)

    tab = test_tabs.open_blank_tab()
    tab.set_time_zone("America/New_York")
    tab.visit("/plan")
    sign_in_by_form(tab, "pat", "a-password")
    tab.click("Repeat 3 newscasts today and tomorrow")
    expect texts(tab, ".day time, .day strong")
      == ["6:00 PM", "Six", "6:00 AM", "Sunrise", "6:00 PM", "Six"]
  })
}

test "a newscast isn't removed while its story is being edited, or from a stale screen" {
  play(() => {
    room = open_newsroom()
    _ = room.ann.send(ask_for("Fire", room.noon, 30))
    start_next(room.ed)
    [noon, six] = room.pat.send(Server.newscasts.schedule()).newscasts else never
    expect room.pat.send(Server.newscasts.remove(Seen.of(noon))) fails e
      and e.message == "Noon can't be removed while “Fire” is booked for it."
    retime(room, room.six, at("18:30"))
    expect room.pat.send(Server.newscasts.remove(Seen.of(six))) fails e
      and e.code == "changed_elsewhere"
  })
}
