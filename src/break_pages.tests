// These plan breaks on the page, and read back what it shows of them.
import test_tabs { BrowserTab, css }
import server/scenarios { becomes_true }
import ./main { play }
import ./newsroom {
  add_break, ask_for, at, finish_job, new_newscast, open_newsroom, set_hours, start_next, texts,
  wait_for_dot, wait_until,
}

with scenarios, test_tabs

fn listed_breaks(tab: BrowserTab) -> List<Text> {
  texts(tab, ".pause > time, .pause .about > *").chunks(3).map(parts => parts.join("|"))
}

test "the editor adds a break, a producer changes and removes it, and a reporter only sees it" {
  play(() => {
    room = open_newsroom()
    two = new_newscast(room, "Two", at("14:00"))
    wait_for_dot("12:30")
    _ = room.ann.send(ask_for("Fire", two, 60))
    (ed, pat, ann) = (room.ed.open_tab("/"), room.pat.open_tab("/"), room.ann.open_tab("/"))
    expect ed.is_visible("None in the next 24 hours") and not ann.is_visible("Breaks")

    ed.click("Add a break")
    ed.type("Break name", "Lunch")
    ed.type("Starts", "2027-03-01T13:00")
    ed.type("Break minutes", "45")
    ed.click("Add break")
    expect ed.is_visible(
      "That would make “Fire” late. The longest break from that start is 30 minutes."
    )
    ed.type("Break minutes", "30")
    ed.click("Add break")
    expect becomes_true(3s, () => listed_breaks(ann) == ["1:00 PM|Lunch|30 min · until 1:30 PM"])
    expect ann.count(css(".breaks button")) == 0

    pat.click("Change Lunch")
    pat.type("Starts", "2027-03-01T13:30")
    pat.type("Break minutes", "45")
    pat.click("Save")
    expect listed_breaks(pat) == ["1:30 PM|Lunch|45 min · until 2:15 PM"]
    pat.click("Remove Lunch")
    pat.click("Remove it")
    expect becomes_true(3s, () => not ann.is_visible("Breaks"))
  })
}

test "a break starts at once unless it's given a time, and can then be lengthened or ended" {
  play(() => {
    tab = open_newsroom().ed.open_tab("/")
    tab.click("Add a break")
    tab.type("Break name", "Repair")
    tab.type("Break minutes", "10")
    wait_until("09:02")
    tab.click("Add break")
    expect listed_breaks(tab) == ["9:02 AM|Repair|10 min · until 9:12 AM"]

    wait_until("09:10")
    tab.click("Change Repair")
    expect tab.is_disabled("Starts") and not tab.is_visible("Remove Repair")
    tab.type("Break minutes", "8")
    tab.click("Save")
    expect tab.is_visible("That would put the break's end in the past.")
    tab.type("Break minutes", "20")
    tab.click("Save")
    expect listed_breaks(tab) == ["9:02 AM|Repair|20 min · until 9:22 AM"]
    tab.click("End Repair now")
    expect listed_breaks(tab).is_empty()
  })
}

test "a mistake in a break is explained" {
  play(() => {
    tab = open_newsroom().ed.open_tab("/")
    tab.click("Add a break")
    tab.type("Break name", "x".repeat(41))
    tab.type("Starts", "2027-03-01T15:00")
    tab.type("Break minutes", each("0", "241"))
    tab.click("Add break")
    expect tab.is_visible("A break lasts 1 to 240 minutes.") and listed_breaks(tab).is_empty()
    expect tab.is_visible("Name the break, in up to 40 characters.")
  })
}

test "only those who may change breaks can reach the ones after the next 24 hours" {
  play(() => {
    room = open_newsroom()
    room.ed.send(add_break("Repair", at("09:01") + 24h, 60))
    room.ed.send(add_break("Meeting", at("09:00") + 24h, 1))
    (ed, ann) = (room.ed.open_tab("/"), room.ann.open_tab("/"))
    expect texts(each(copy ed, copy ann), ".pause strong") == ["Meeting"]
    expect not ann.is_visible("Show 1 later")
    ed.click("Show 1 later")
    expect listed_breaks(ed)[1] == "9:01 AM tomorrow|Repair|60 min · until 10:01 AM tomorrow"
    expect ed.is_visible("Change Repair") and ed.is_visible("Remove Repair")
  })
}

test "the forecast and the lineup say which breaks a story pauses for" {
  play(() => {
    room = open_newsroom()
    _ = new_newscast(room, "Two", at("14:00"))
    room.ed.send(add_break("Lunch", at("13:00"), 45))
    room.ed.send(add_break("Tea", at("14:30"), 10))
    wait_for_dot("12:30")
    tab = room.ann.open_tab("/")
    expect texts(tab, ".room") == ["Room for 45 min", "Room for 275 min"]
    expect forecast(tab, "Six", "76") == "from 12:30 PM to 2:41 PM, pausing for Lunch and Tea."
    expect forecast(tab, "Two", "30") == "from 12:30 PM to 1:00 PM."
    expect forecast(tab, "Two", "40") == "from 12:30 PM to 1:55 PM, pausing for Lunch."

    tab.type("Story", "Fire")
    tab.click("My footage is in hand")
    tab.click("Book the suite")
    expect texts(tab, ".story small") == ["You · 40 min · ready 1:55 PM · pauses for Lunch"]
    expect texts(tab, ".story .badge") == ["5 min to spare"]
    expect texts(tab, ".next .timing") == ["12:30 PM, for 40 min · pauses for Lunch"]
    expect forecast(tab, "Six", "35") == "from 1:55 PM to 2:30 PM."
  })
}

fn forecast(tab: BrowserTab, newscast: Str, minutes: Str) -> Text {
  tab.click(newscast)
  tab.type("Minutes", minutes)
  texts(tab, ".forecast")[0].replace("That fits, ", "")
}

test "a story with a minute to spare can pause for a break of one minute" {
  play(() => {
    room = open_newsroom()
    set_hours(room.pat, at("10:00"), at("23:00"))
    _ = room.ann.send(ask_for("Fire", room.noon, 119))
    expect room.ed.send(add_break("Tea", at("10:30"), 10)) fails e
      and e.message == "That would make “Fire” late. The longest break from that start is 1 minute."
    room.ed.send(add_break("Tea", at("10:30"), 1))
    expect texts(room.ed.open_tab("/"), ".story :is(small, .badge)")
      == ["ann · 119 min · ready 12:00 PM · pauses for Tea", "No time to spare"]
  })
}

test "a story that pauses for three breaks names them all" {
  play(() => {
    room = open_newsroom()
    set_hours(room.pat, at("10:00"), at("23:00"))
    for (name, starts_at) in [("Tea", "10:10"), ("Repair", "10:30"), ("Meeting", "10:50")] {
      room.ed.send(add_break(name, at(starts_at), 10))
    }

    _ = room.ann.send(ask_for("Fire", room.noon, 60))
    expect texts(room.bo.open_tab("/"), ".story :is(small, .badge)")
      == ["ann · 60 min · ready 11:30 AM · pauses for Tea, Repair and Meeting", "30 min to spare"]
  })
}

test "during a break, the lineup and the wall say when the editor is back, and nothing can start" {
  play(() => {
    room = open_newsroom()
    two = new_newscast(room, "Two", at("14:00"))
    room.ed.send(add_break("Lunch", at("13:00"), 45))
    wait_for_dot("12:30")
    _ = room.ann.send(ask_for("Fire", two, 30))
    _ = room.bo.send(ask_for("Vote", room.six, 20))
    (tab, wall) = (room.ed.open_tab("/"), room.ann.open_tab("/wall"))
    expect texts(tab, ".story small")
      == ["ann · 30 min · ready 1:00 PM", "bo · 20 min · ready 2:05 PM"]
    tab.click("Start Fire")
    wait_for_dot("13:00")
    tab.click("Finish Fire")
    expect texts(wall, ".on-break").is_empty()

    wait_until("13:10")
    expect texts(wall, ".on-break") + texts(tab, ".on-break")
      == List.filled(2, Text("Lunch, back at 1:45 PM"))
    expect not tab.is_visible("Start Vote")
    wait_for_dot("13:20")
    tab.click("End Lunch now")
    tab.click("Start Vote")
    expect texts(tab, ".current .timing") == ["Started 1:19 PM · ready 1:40 PM · 20 min left"]
    expect becomes_true(3s, () => texts(wall, ".on-break").is_empty())
  })
}

test "the editor isn't said to be back until the last of the breaks that touch has ended" {
  play(() => {
    room = open_newsroom()
    room.ed.send(add_break("Lunch", at("09:00"), 45))
    room.ed.send(add_break("Meeting", at("09:45"), 15))
    room.ed.send(add_break("Repair", at("10:01"), 15))
    wall = room.ann.open_tab("/wall")
    expect texts(wall, ".on-break") == ["Lunch, back at 10:00 AM"]
    wait_until("09:45")
    expect texts(wall, ".on-break") == ["Meeting, back at 10:00 AM"]
  })
}

test "the wall gives up a row to a break's banner, and counts the story that it leaves out" {
  play(() => {
    room = open_newsroom()
    room.ed.send(add_break("Repair", at("09:00"), 45))
    for number in 1..=6 { _ = room.ann.send(ask_for("Part {number}", room.six, 10)) }
    wall = room.ann.open_tab("/wall")
    expect wall.count(css("li")) == 5 and wall.is_visible("And 1 more")
  })
}

// The job's times, and then its minutes used out of all that it has.
fn job_shown(tab: BrowserTab) -> Text {
  [used, total] =
    ["value", "max"].map(name => tab.attribute(css("progress"), name) else "") else never
  "{texts(tab, ".current .timing")[0].replace("Started 12:29 PM · ", "")} ({used} of {total})"
}

test "a job uses none of its time during a break" {
  play(() => {
    room = open_newsroom()
    room.ed.send(add_break("Lunch", at("13:00"), 45))
    _ = room.ann.send(ask_for("Fire", room.six, 60))
    wait_for_dot("12:30")
    start_next(room.ed)
    tab = room.ann.open_tab("/")
    for time in ["13:00", "13:30"] {
      wait_until(time)
      expect job_shown(tab) == "ready 2:15 PM · 30 min left · pauses for Lunch (30 of 60)"
    }

    wait_until("13:55")
    expect job_shown(tab) == "ready 2:15 PM · 20 min left (40 of 60)"
    wait_for_dot("14:15")
    finish_job(room.ed)
    expect texts(room.ann.open_tab("/log"), "tbody td").join("|")
      == "Fire|ann|Six|60|60|Made air|2:14 PM"
  })
}

test "a job with no minutes left doesn't run over during a break" {
  play(() => {
    room = open_newsroom()
    room.ed.send(add_break("Lunch", at("13:00"), 45))
    _ = room.ann.send(ask_for("Fire", room.six, 30))
    wait_for_dot("12:30")
    start_next(room.ed)
    tab = room.ann.open_tab("/")
    wait_until("13:30")
    expect job_shown(tab) == "ready 1:31 PM · 0 min left (30 of 30)"
    wait_until("13:49")
    expect job_shown(tab) == "5 min over (35 of 35)"
  })
}

test "the question before extra time allows for a break" {
  play(() => {
    room = open_newsroom()
    two = new_newscast(room, "Two", at("14:00"))
    room.ed.send(add_break("Lunch", at("13:00"), 45))
    wait_for_dot("12:00")
    _ = room.ann.send(ask_for("Fire", two, 55))
    start_next(room.ed)
    expect room.bo.send(ask_for("Vote", two, 15)) == at("12:55")
    tab = room.ed.open_tab("/")
    expect texts(tab, ".story small") == ["bo · 15 min · ready 1:55 PM · pauses for Lunch"]

    tab.click("Add 5 min")
    expect texts(tab, ".starts, .story small") == ["1:45 PM", "bo · 15 min · ready 2:00 PM"]
    tab.click("Add 5 min")
    expect tab.is_visible("“Vote” would no longer be ready in time.")
    expect not texts(tab, "dialog[open]")[0].contains("Fire")
    tab.click("Add them anyway")
    expect texts(tab, ".current .timing")[0].contains("ready 1:50 PM")
    expect texts(tab, ".story .badge") == ["5 min late"]
  })
}

test "the timeline shades the breaks that are on its scale, under its line for now" {
  play(() => {
    room = open_newsroom()
    room.ed.send(add_break("Meeting", at("09:45"), 45))
    room.ed.send(add_break("Lunch", at("13:00"), 45))
    _ = room.ann.send(ask_for("Fire", room.noon, 60))

    // The scale runs from 9 to noon, so 45 minutes are a quarter of it.
    tab = room.ann.open_tab("/")
    expect tab.attribute(css(".shade"), "style") == "left: 25%; width: 25%;"
    expect tab.count(css(".bar ~ .shade ~ .now:last-child")) == 1
  })
}

test "on the timeline, a story's name is in front of a break that it pauses for" {
  set_time_limit(2m)
  play(() => {
    room = open_newsroom()
    room.ed.send(add_break("Meeting", at("09:02"), 90))
    _ = room.ann.send(ask_for("Warehouse fire", room.noon, 30))
    tab = room.ann.open_tab("/")
    tab.resize(1280, 800)
    expect tab.bounding_box(css(".slug")).overlaps(tab.bounding_box(css(".shade")))

    // The pointer reaches whatever is in front.
    tab.hover(css(".slug"))
    expect becomes_true(
      3s,
      () => texts(tab, "[role=tooltip]") == ["Warehouse fire (ann), 9:01 AM to 11:01 AM"],
    )
  })
}

test "a break takes one line where there's room, and wraps on a phone" {
  set_time_limit(2m)
  play(() => {
    room = open_newsroom()
    room.ed.send(add_break("Meeting about the new graphics package", at("09:00"), 45))
    room.ed.send(add_break("Repair", at("08:00") + 24h, 60))
    tab = room.ed.open_tab("/")
    tab.resize(1000, 800)
    line_height = tab.bounding_box(css(".pause strong", text: "Repair")).height
    expect tab.bounding_boxes(css(".pause > time, .pause .about"))
      .all(box => box.height < 1.5 * line_height)
    expect tab.bounding_boxes(css(".pause")).all(box => box.height < 2.0 * line_height)

    tab.resize(360, 800)
    expect not tab.overflows_horizontally(css(".breaks"))
  })
}
