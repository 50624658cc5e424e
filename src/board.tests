// These read the lineup back from the page.
import test_tabs { BrowserTab, css }
import server/scenarios { becomes_true, wait }
import ./account { signed_in }
import ./main { play }
import ./newsroom {
  ask_for, at, finish_job, line, list_newscast, open_newsroom, set_hours, start_next, texts,
  wait_until,
}
import ./people { invited }
import ./newscasts
import ./work

with scenarios, test_tabs

fn fill_in_request(tab: BrowserTab, slug: Str, newscast: Str, minutes: Str) {
  tab.type("Story", slug)
  tab.click(newscast)
  tab.type("Minutes", minutes)
  tab.click("My footage is in hand")
}

test "README.md's example books one story, refuses one and finishes one" {
  play(() => {
    tab = signed_in("admin").open_tab("/")
    tab.click("Day plan")
    tab.type("Name", "News")
    tab.type("Airs at", "2027-03-01T10:00")
    tab.click("Add newscast")
    tab.type("Closes", "2027-03-01T11:00")
    tab.click("Open the suite")

    tab.click("Lineup")
    fill_in_request(tab, "Fire", "News", "20")
    tab.click("Book the suite")
    expect texts(tab, ".toast").any(it => it.starts_with("Booked. Your edit starts at 9:01 AM."))
    fill_in_request(tab, "Storm", "News", "45")
    tab.click("Book the suite")
    expect tab.is_visible("Only 39 minutes would fit before News.")

    tab.click("Start Fire")
    wait(3s)
    tab.click("Finish Fire")
    tab.click("Log")
    expect texts(tab, "tbody td").join("|") == "Fire|Admin|News|20|0|Made air|9:00 AM"
  })
}

test "the lineup shows each story's times, and each newscast's room" {
  play(() => {
    room = open_newsroom()
    list_newscast(room.pat, "Sunrise", at("06:00") + 24h)
    list_newscast(room.pat, "Too far off", at("10:00") + 24h)
    _ = room.ann.send(ask_for("Budget", room.six, 400))
    _ = room.bo.send(ask_for("Fire", room.noon, 30))
    _ = room.ann.send(ask_for("Storm", room.noon, 20))

    tab = room.ann.open_tab("/")
    expect texts(tab, ".newscast h2") == ["Noon", "Six", "Sunrise"]
    expect texts(tab, ".airtime")
      == ["12:00 PM, in 3 h", "6:00 PM, in 9 h", "6:00 AM tomorrow, in 21 h"]
    expect texts(tab, ".room") == ["Room for 89 min", "Room for 89 min", "Room for 389 min"]
    expect texts(tab, ".story strong") == ["Fire", "Storm", "Budget"]
    expect texts(tab, ".starts") == ["9:01 AM", "9:31 AM", "9:51 AM"]
    expect texts(tab, ".story small") == [
      "bo · 30 min · ready 9:31 AM",
      "You · 20 min · ready 9:51 AM",
      "You · 400 min · ready 4:31 PM",
    ]
    expect texts(tab, ".story .badge")
      == ["2 h 29 min to spare", "2 h 9 min to spare", "1 h 29 min to spare"]
  })
}

test "while the suite stands idle, the times slip and a story is shown to be late" {
  play(() => {
    room = open_newsroom()
    set_hours(room.pat, at("09:00"), at("13:00"))
    _ = room.ann.send(ask_for("Fire", room.noon, 170))
    _ = room.ann.send(ask_for("Budget", room.six, 60))
    tab = room.bo.open_tab("/")
    wait_until("09:09")
    expect texts(tab, ".story .badge") == ["No time to spare", "No time to spare"]
    wait_until("09:14")
    expect texts(tab, ".clock") == ["9:14 AM"]
    expect texts(tab, ".starts") == ["9:15 AM", "12:05 PM"]
    expect texts(tab, ".story .badge") == ["5 min late", "Runs past closing"]
    expect texts(tab, ".room") == ["Full", "Full"]
  })
}

test "a reporter is shown what fits, books it, and the others see it" {
  play(() => {
    room = open_newsroom()
    _ = room.bo.send(ask_for("Fire", room.noon, 150))
    (tab, watching) = (room.ann.open_tab("/"), room.pat.open_tab("/"))
    fill_in_request(tab, "Storm", "Noon", "45")
    tab.click("Make it 29 min")
    expect texts(tab, ".forecast") == ["That fits, from 11:31 AM to 12:00 PM."]
    tab.click("Book the suite")
    expect texts(tab, ".toast")[0].starts_with("Booked. Your edit starts at 11:31 AM.")
    expect tab.value("Story") == "" and not tab.is_checked("My footage is in hand")
    expect becomes_true(3s, () => texts(watching, ".story strong") == ["Fire", "Storm"])
    expect not watching.is_visible("Book the suite")
  })
}

test "of two reporters who both see room, the second is told what's left" {
  play(() => {
    room = open_newsroom()
    (ann, bo) = (room.ann.open_tab("/"), room.bo.open_tab("/"))
    fill_in_request(ann, "Fire", "Noon", "120")
    fill_in_request(bo, "Storm", "Noon", "90")
    bo.set_network(:late_request(2s))
    bo.click("Book the suite")
    ann.click("Book the suite")
    expect becomes_true(9s, () => bo.is_visible("Only 59 minutes would fit before Noon."))
    expect bo.value("Story") == "Storm" and line(room.pat) == ["09:01 Fire"]
  })
}

test "while the line is full, no newscast is said to have room" {
  play(() => {
    room = open_newsroom()
    for _ in 0..100 { _ = room.ann.send(ask_for("Brief", room.six, 1)) }
    tab = room.bo.open_tab("/")
    fill_in_request(tab, "Fire", "Noon", "10")
    expect texts(tab, ".forecast") == ["Noon is full."] and texts(tab, ".room") == ["Full", "Full"]

    start_next(room.ed)
    expect becomes_true(3s, () => texts(tab, ".room") == ["Room for 178 min", "Room for 439 min"])
  })
}

test "while a job is running over, requests are booked as usual, with a warning" {
  warning = "The job in the suite is running over, so these times may slip."
  ends_by_finishing = each(false, true)
  play(() => {
    room = open_newsroom()
    list_newscast(room.pat, "One", at("13:00"))
    _ = room.ann.send(ask_for("Fire", room.noon, 30))
    start_next(room.ed)
    tab = room.bo.open_tab("/")
    for (time, is_over) in [("09:20", false), ("09:30", false), ("09:31", true), ("12:04", true)] {
      wait_until(time)
      expect tab.is_visible(warning) == is_over
    }

    expect texts(tab, ".current h2") == ["Fire"] and not tab.is_visible("Missed its newscast")
    fill_in_request(tab, "Vote", "One", "55")
    tab.click("Book the suite")
    expect line(room.pat) == ["12:05 Vote"]

    if ends_by_finishing { finish_job(room.ed) } else { room.ed.send(Server.work.add_time(1, 5)) }
    expect becomes_true(3s, () => not tab.is_visible(warning))
  })
}

test "a request is booked once, whatever the network does" {
  play(() => {
    room = open_newsroom()
    tab = room.ann.open_tab("/")
    fill_in_request(tab, "Fire", "Noon", "30")
    tab.set_network(each(:lost_request(1), :lost_reply(1), :repeat(5s)))
    tab.click("Book the suite")
    wait(45s)
    expect line(room.pat) == ["09:01 Fire"] and tab.value("Story") == ""
  })
}

test "a mistake in a request is explained" {
  play(() => {
    room = open_newsroom()
    tab = room.ann.open_tab("/")
    fill_in_request(tab, " ", "Noon", "0")
    tab.click("Book the suite")
    expect tab.is_visible("Ask for 1 to 480 minutes.") and line(room.pat).is_empty()
    expect tab.is_visible("Name the story, in up to 60 characters.")
  })
}

test "before the day is planned, the lineup says what's missing" {
  play(() => {
    tab = invited("ann").0.open_tab("/")
    expect tab.is_visible("No newscasts are listed for the next 24 hours.")
    expect tab.is_visible("You can ask once a producer has opened the suite.")
    expect not tab.is_visible("Plan the day")
  })
}

test "a producer is prompted to open the suite, and to plan again after the last newscast" {
  prompt = "Reporters can't ask for time until you open the suite."
  play(() => {
    ((pat, _), (ann, _)) = (invited("pat", :producer), invited("ann"))
    list_newscast(pat, "Noon", at("12:00"))
    (producer, reporter) = (pat.open_tab("/"), ann.open_tab("/"))
    expect texts(producer, ".alert") == [prompt] and texts(reporter, ".alert").is_empty()

    set_hours(pat, at("09:00"), at("23:00"))
    expect becomes_true(3s, () => texts(producer, ".alert").is_empty())
    expect not producer.is_visible("Plan the day")
    wait_until("12:01")
    expect producer.is_visible("Plan the day")
    expect reporter.is_visible("You can ask once a producer has listed a newscast.")
  })
}

test "a reporter changes, moves and drops their own story, and has no menu on another's" {
  play(() => {
    room = open_newsroom()
    _ = room.ann.send(ask_for("Fire", room.noon, 30))
    _ = room.bo.send(ask_for("Storm", room.noon, 100))
    tab = room.ann.open_tab("/")
    expect not tab.is_visible("Options for Storm")

    tab.click("Options for Fire")
    tab.click("Change name or minutes")
    tab.type("Story name", "Blaze")
    tab.type("Editing minutes", "90")
    tab.click("Save")
    expect tab.is_visible("Only 79 minutes would fit before Noon.")
    tab.type("Editing minutes", "45")
    tab.click("Save")
    expect line(room.bo) == ["09:01 Blaze", "09:46 Storm"]

    tab.click("Options for Blaze")
    tab.click("Move to")
    tab.click("Six, 6:00 PM")
    tab.click("Move it")
    expect texts(tab, ".story strong") == ["Storm", "Blaze"] and tab.is_visible("Moved to Six.")

    tab.click("Options for Blaze")
    tab.click("Drop from the lineup")
    tab.click("Drop it")
    expect texts(tab, ".story strong") == ["Storm"]
  })
}

test "a move that won't fit is explained" {
  play(() => {
    room = open_newsroom()
    _ = room.ann.send(ask_for("Budget", room.six, 200))
    tab = room.pat.open_tab("/")
    tab.click("Options for Budget")
    tab.click("Move to")
    tab.click("Noon, 12:00 PM")
    tab.click("Move it")
    expect tab.screen().contains("Only 179 minutes would fit before Noon.")
  })
}

test "the timeline draws each story to scale, in its newscast's lane" {
  play(() => {
    room = open_newsroom()
    list_newscast(room.pat, "One", at("13:00"))
    set_hours(room.pat, at("09:30"), at("23:00"))
    one = copy room.pat.send(Server.newscasts.schedule()).newscasts[1].id
    _ = room.ann.send(ask_for("Budget", one, 30))
    _ = room.bo.send(ask_for("Fire", room.noon, 60))

    // The scale runs from 9 to 1, so an hour is a quarter of it.
    tab = room.ann.open_tab("/")
    expect texts(tab, ".hours span") == ["9:00 AM", "10:00 AM", "11:00 AM", "12:00 PM"]
    expect texts(tab, ".lane .name, .bar") == ["Noon", "Fire", "One", "Budget"]
    expect style_of(tab, ".bar:not(.mine)") == "left: 12.5%; width: 25%;"
    expect style_of(tab, ".bar.mine") == "left: 37.5%; width: 12.5%;"
    expect style_of(tab, ".lane:nth-child(2) .flag") == "left: 75%;"

    wait_until("10:00")
    start_next(room.ed)
    room.ed.send(Server.work.add_time(2, 60))
    expect becomes_true(3s, () => texts(tab, ".bar.started.late") == ["Fire"])
    expect texts(tab, ".bar:not(.late)") == ["Budget"]
  })
}

fn style_of(tab: BrowserTab, selector: Literal) -> Text? { tab.attribute(css(selector), "style") }

test "the wall display follows the suite, and has no buttons even for the editor" {
  play(() => {
    room = open_newsroom()
    tab = room.ed.open_tab("/wall")
    _ = room.bo.send(ask_for("Fire", room.noon, 30))
    for number in 1..=8 { _ = room.ann.send(ask_for("Part {number}", room.six, 10)) }
    start_next(room.ed)
    expect becomes_true(3s, () => texts(tab, ".current h2") == ["Fire"])
    expect texts(tab, "li:last-child > *")
      == ["10:21 AM", "Part 6", "ann", "Six", "7 h 29 min to spare"]
    expect tab.is_visible("And 2 more") and tab.count(css("main button")) == 0
  })
}

test "only a story with under ten minutes to spare is marked as tight" {
  play(() => {
    room = open_newsroom()
    _ = room.ann.send(ask_for("Fire", room.noon, 169))
    _ = room.ann.send(ask_for("Storm", room.noon, 1))
    expect texts(room.bo.open_tab("/"), ".story .badge.warning") == ["9 min to spare"]
  })
}

test "a newscast that has aired keeps its missed story, but can't be chosen" {
  play(() => {
    room = open_newsroom()
    _ = room.ann.send(ask_for("Fire", room.noon, 30))
    wait_until("12:00")
    tab = room.bo.open_tab("/")
    expect texts(tab, ".airtime") == ["Aired at 12:00 PM", "6:00 PM, in 6 h"]
    expect texts(tab, ".story .badge") == ["Missed its newscast"]
    expect texts(tab, ".story time, .story small") == ["ann · 30 min"]
    expect texts(tab, ".choices label > small") == ["Room for 359 min"]
  })
}
