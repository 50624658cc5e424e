import test_tabs { BrowserTab }
import server/scenarios { TestClient, wait }
import ./board
import ./main { play }
import ./newsroom {
  ask_for, at, list_newscast, open_newsroom, open_plan_in, set_hours, texts, wait_until,
}
import ./people { invited }

with scenarios

test "a producer opens the suite, changes its hours and closes it" with test_tabs {
  play(() => {
    tab = invited("pat", :producer).0.open_tab("/plan")
    expect texts(tab, ".suite-status") == ["The suite is closed"]
    tab.click("Open the suite")
    expect texts(tab, ".suite-status") == ["Open until 11:30 PM"]

    tab.type("Opens", "2027-03-01T10:00")
    tab.type("Closes", "2027-03-02T01:00")
    tab.click("Save hours")
    expect texts(tab, ".suite-status") == ["The suite opens at 10:00 AM"]
    wait_until("10:00")
    expect texts(tab, ".suite-status") == ["Open until 1:00 AM tomorrow"]

    tab.click("Close now")
    expect texts(tab, ".suite-status") == ["The suite is closed"]
  })
}

test "the usual closing time is 11:30 at night, even when the clocks change first" with test_tabs {
  play(() => {
    _ = invited("pat", :producer)

    // This is 11:45 PM in New York on Saturday, March 13, and its clocks go forward that night.
    wait(at("04:45") + 24h * 13 - Clock.now())
    tab = open_plan_in("America/New_York")
    tab.click("Open the suite")
    expect texts(tab, ".suite-status") == ["Open until 11:30 PM tomorrow"]
  })
}

test "hours have to make sense, and they run out by themselves" {
  play(() => {
    (pat, _) = invited("pat", :producer)
    expect set_hours(pat, at("12:00"), at("11:00")) fails e
      and e.message == "The suite has to close after it opens."
    expect set_hours(pat, at("06:00"), at("08:00")) fails e
      and e.message == "That closing time has already passed."
    expect set_hours(pat, at("06:00"), at("08:00") + 24h * 365) fails e
      and e.message == "Choose a closing time in the next 7 days."
    set_hours(pat, at("09:00"), at("10:00"))
    wait(1h)
    expect pat.send(Server.hours.current()) is none
  })
}

test "a producer whose screen is out of date can't undo another's hours" {
  play(() => {
    ((pat, _), (sam, _)) = (invited("pat", :producer), invited("sam", :producer))
    set_hours(pat, at("09:00"), at("17:00"))
    seen = Hours { opens_at: at("09:00"), closes_at: at("17:00") }
    set_hours(sam, at("09:00"), at("23:00"))
    shorter = Edit.of(some(seen), some(Hours { ..seen, closes_at: at("16:00") }))
    expect pat.send(Server.hours.set(shorter)) fails e and e.code == "changed_elsewhere"
    expect pat.send(Server.hours.close_now(Seen.of(seen))) fails e and e.code == "changed_elsewhere"
  })
}

// ## Hours that leave a newscast with no time

fn save_hours(tab: BrowserTab, opens_at: Moment, closes_at: Moment) {
  tab.type("Opens", "{opens_at}".first_bytes(16))
  tab.type("Closes", "{closes_at}".first_bytes(16))
  tab.click("Save hours")
}

// This is empty if nothing is being asked.
fn question(tab: BrowserTab) -> Text { texts(tab, "dialog[open] :is(h2, p)").join(" ") }

test "a producer is asked before tomorrow's hours shut the suite today" with test_tabs {
  goes_ahead = each(false, true)
  play(() => {
    room = open_newsroom()
    wait_until("14:00")
    tab = room.pat.open_tab("/plan")
    save_hours(tab, at("09:00") + 24h, at("23:00") + 24h)
    expect question(tab)
      == "Keep the suite shut until 9:00 AM tomorrow? Nothing could be edited for Six (6:00 PM)."
    tab.click(if goes_ahead { "Save them anyway" } else { "Cancel" })

    later = if goes_ahead { 24h } else { 0s }
    expect room.pat.send(Server.hours.current())
      == Hours { opens_at: at("09:00") + later, closes_at: at("23:00") + later }
    if goes_ahead {
      expect texts(room.ann.open_tab("/"), ".newscast :is(h2, .room)") == ["Six", "Full"]
    } else {
      expect room.ann.send(ask_for("Fire", room.six, 5)) == at("14:01")
    }
  })
}

test "the question names each newscast that would be shut out, with its day" with test_tabs {
  play(() => {
    room = open_newsroom()
    list_newscast(room.pat, "Sunrise", at("06:00") + 24h)
    tab = room.pat.open_tab("/plan")
    save_hours(tab, at("09:00") + 24h, at("23:00") + 24h)
    names = "Noon (12:00 PM), Six (6:00 PM), or Sunrise (6:00 AM tomorrow)"
    expect question(tab)
      == "Keep the suite shut until 9:00 AM tomorrow? Nothing could be edited for {names}."
  })
}

test "nothing is asked about hours that leave every newscast some time" with test_tabs {
  (now, opens_at, closes_at) = each(
    ("14:00", at("09:00"), at("23:00") + 24h),
    ("14:00", at("15:00"), at("23:00")),
    ("19:00", at("09:00") + 24h, at("23:00") + 24h),
  )

  play(() => {
    room = open_newsroom()
    wait_until(now)
    save_hours(room.pat.open_tab("/plan"), opens_at, closes_at)
    expect room.pat.send(Server.hours.current()) == Hours { opens_at, closes_at }
  })
}

test "nothing is asked when a suite that's closed is opened" with test_tabs {
  play(() => {
    room = open_newsroom()
    tab = room.pat.open_tab("/plan")
    tab.click("Close now")
    tab.type("Opens", "2027-03-02T09:00")
    tab.type("Closes", "2027-03-02T23:00")
    tab.click("Open the suite")
    expect texts(tab, ".suite-status") == ["The suite opens at 9:00 AM tomorrow"]
  })
}

fn with_room(person: TestClient) -> List<Text> {
  person.send(Server.board.current()).newscasts.filter(it => it.room > 0).map(it => it.name)
}

// This goes by the room that reporters are offered, before and after.
test "a producer is told of just the newscasts that a new opening time makes full" with test_tabs {
  set_time_limit(5m)
  now = each("09:30", "12:00", "19:00")
  was = each(at("09:00"), at("18:00"), at("08:00") + 24h)
  opens_at = each(at("09:00"), at("17:59"), at("18:00"), at("06:00") + 24h, at("09:00") + 24h)
  names: List<Text> = ["Noon", "Six", "Sunrise"]
  play(() => {
    room = open_newsroom()
    list_newscast(room.pat, "Sunrise", at("06:00") + 24h)
    set_hours(room.pat, was, at("22:00") + 24h)
    wait_until(now)
    before = with_room(room.ann)
    tab = room.pat.open_tab("/plan")
    save_hours(tab, opens_at, at("23:00") + 24h)
    asked = question(tab)
    if not asked.is_empty() { tab.click("Save them anyway") }
    expect room.pat.send(Server.hours.current()) == Hours { opens_at, closes_at: at("23:00") + 24h }

    after = with_room(room.ann)
    made_full = before.filter(name => not after.has(name))
    expect names.filter(name => asked.contains(name)) == made_full
    expect asked.is_empty() == made_full.is_empty()
  })
}

test "a newscast that's listed while the question is open is asked about too" with test_tabs {
  play(() => {
    room = open_newsroom()
    tab = room.pat.open_tab("/plan")
    save_hours(tab, at("13:00"), at("23:00"))
    list_newscast(room.pat, "Eleven", at("11:00"))
    wait(10s)
    tab.click("Save them anyway")
    expect question(tab).ends_with("for Eleven (11:00 AM) or Noon (12:00 PM).")
    expect room.pat.send(Server.hours.current())?.opens_at == at("09:00")
    wait(1s)
    tab.click("Save them anyway")
    expect room.pat.send(Server.hours.current())?.opens_at == at("13:00")
  })
}

test "going ahead is still refused if it would make a story late" with test_tabs {
  play(() => {
    room = open_newsroom()
    _ = room.ann.send(ask_for("Fire", room.six, 20))
    tab = room.pat.open_tab("/plan")
    save_hours(tab, at("09:00") + 24h, at("23:00") + 24h)
    tab.click("Save them anyway")
    expect tab.is_visible("That would make “Fire” late. Shorten, move or drop it first.")
    expect room.pat.send(Server.hours.current())?.opens_at == at("09:00")
  })
}

test "going ahead doesn't undo the hours that another producer has just saved" with test_tabs {
  play(() => {
    room = open_newsroom()
    tab = room.pat.open_tab("/plan")
    save_hours(tab, at("09:00") + 24h, at("23:00") + 24h)
    set_hours(invited("sam", :producer).0, at("10:00"), at("22:00"))
    wait(10s)
    tab.click("Save them anyway")
    expect room.pat.send(Server.hours.current())
      == Hours { opens_at: at("10:00"), closes_at: at("22:00") }
  })
}
