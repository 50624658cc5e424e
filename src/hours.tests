import test_tabs
import server/scenarios { wait }
import ./account { sign_in_by_form }
import ./main { play }
import ./newsroom { at, set_hours, texts, wait_until }
import ./people { invited }

with scenarios

test "a producer opens the suite, changes its hours and closes it" with test_tabs {
  play(() => {
    tab = invited("pat", :producer).0.open_tab("/plan")
    expect texts(tab, ".suite-status") == ["The suite is closed"]
    tab.click("Open the suite")
    expect texts(tab, ".suite-status") == ["Open until 11:30 PM"]

    tab.type("Opens", "2027-03-01T10:00")
    tab.type("Closes", "2027-03-02T01:00")
    tab.click("Save hours")
    expect texts(tab, ".suite-status") == ["The suite opens at 10:00 AM"]
    wait_until("10:00")
    expect texts(tab, ".suite-status") == ["Open until 1:00 AM tomorrow"]

    tab.click("Close now")
    expect texts(tab, ".suite-status") == ["The suite is closed"]
  })
}

test "the usual closing time is 11:30 at night, even when the clocks change first" with test_tabs {
  play(() => {
    _ = invited("pat", :producer)

    // This is 11:45 PM in New York on Saturday, March 13, and its clocks go forward that night.
    wait(at("04:45") + 24h * 13 - Clock.now())
    tab = test_tabs.open_blank_tab()
    tab.set_time_zone("America/New_York")
    tab.visit("/plan")
    sign_in_by_form(tab, "pat", "a-password")
    tab.click("Open the suite")
    expect texts(tab, ".suite-status") == ["Open until 11:30 PM tomorrow"]
  })
}

test "hours have to make sense, and they run out by themselves" {
  play(() => {
    (pat, _) = invited("pat", :producer)
    expect set_hours(pat, at("12:00"), at("11:00")) fails e
      and e.message == "The suite has to close after it opens."
    expect set_hours(pat, at("06:00"), at("08:00")) fails e
      and e.message == "That closing time has already passed."
    expect set_hours(pat, at("06:00"), at("08:00") + 24h * 365) fails e
      and e.message == "Choose a closing time in the next 7 days."
    set_hours(pat, at("09:00"), at("10:00"))
    wait(1h)
    expect pat.send(Server.hours.current()) is none
  })
}

test "a producer whose screen is out of date can't undo another's hours" {
  play(() => {
    ((pat, _), (sam, _)) = (invited("pat", :producer), invited("sam", :producer))
    set_hours(pat, at("09:00"), at("17:00"))
    seen = Hours { opens_at: at("09:00"), closes_at: at("17:00") }
    set_hours(sam, at("09:00"), at("23:00"))
    shorter = Edit.of(some(seen), some(Hours { ..seen, closes_at: at("16:00") }))
    expect pat.send(Server.hours.set(shorter)) fails e and e.code == "changed_elsewhere"
    expect pat.send(Server.hours.close_now(Seen.of(seen))) fails e and e.code == "changed_elsewhere"
  })
}
