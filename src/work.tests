import test_tabs { css }
import server/scenarios { TestClient, becomes_true, wait }
import ./main { play }
import ./newsroom {
  add_break, ask_for, at, finish_job, job, line, next_booking, open_newsroom, set_hours, start_next,
  texts, wait_for_dot, wait_until,
}

with scenarios

test "a job that has started isn't moved by a more urgent story, or by a restart" {
  play(() => {
    room = open_newsroom()
    _ = room.ann.send(ask_for("Budget", room.six, 120))
    start_next(room.ed)
    expect room.bo.send(ask_for("Fire", room.noon, 60)) fails e
      and e.message == "Only 59 minutes would fit before Noon."
    expect room.bo.send(ask_for("Fire", room.noon, 59)) == at("11:01")
    scenarios.kill()
    scenarios.start([])
    expect job(room.bo)?.story.booking.slug == "Budget"
    expect line(room.bo) == ["11:01 Fire"]
  })
}

test "start times follow a job that finishes early, runs over or is given more time" {
  play(() => {
    room = open_newsroom()
    for slug in ["Fire", "Storm", "Otters"] { _ = room.ann.send(ask_for(slug, room.noon, 30)) }
    start_next(room.ed)
    wait_until("09:19")
    expect line(room.ann) == ["09:31 Storm", "10:01 Otters"]
    finish_job(room.ed)
    expect line(room.ann) == ["09:20 Storm", "09:50 Otters"]

    start_next(room.ed)
    wait_until("09:57")
    expect line(room.ann) == ["09:58 Otters"]
    room.ed.send(Server.work.add_time(2, 10))
    expect line(room.ann) == ["10:08 Otters"]
  })
}

test "only the next story can start, once the suite is open and free" {
  play(() => {
    room = open_newsroom()
    _ = room.ann.send(ask_for("Budget", room.six, 30))
    start_budget = Server.work.start(Seen.of(next_booking(room.ed)))
    _ = room.bo.send(ask_for("Fire", room.noon, 30))
    expect room.ed.send(start_budget) fails e and e.message == "“Fire” is next in line now."

    set_hours(room.pat, at("09:05"), at("23:00"))
    expect start_next(room.ed) fails e and e.message == "The suite hasn't opened yet."
    wait_until("09:05")
    start_next(room.ed)
    expect room.ed.send(start_budget) fails e
      and e.message == "“Fire” is in the suite. Finish it first."

    finish_job(room.ed)
    room.ed.send(start_budget)
    finish_job(room.ed)
    expect room.ed.send(start_budget) fails e and e.message == "That story is no longer in line."
  })
}

test "a second press of Finish doesn't finish the next job" {
  play(() => {
    room = open_newsroom()
    for slug in ["Fire", "Storm"] { _ = room.ann.send(ask_for(slug, room.noon, 30)) }
    start_next(room.ed)
    room.ed.send(Server.work.finish(1))
    start_next(room.ed)
    for call in [Server.work.finish(1), Server.work.add_time(1, 5)] {
      expect room.ed.send(call) fails e and e.message == "That story isn't being edited now."
    }
  })
}

test "an overrun can make a story late, and then requests may only go behind it" {
  play(() => {
    room = open_newsroom()
    _ = room.ann.send(ask_for("Fire", room.noon, 100))
    _ = room.bo.send(ask_for("Storm", room.noon, 75))
    start_next(room.ed)
    room.ed.send(Server.work.add_time(1, 10))
    expect room.bo.send(Server.board.current()).line[0].outlook == :misses_air(6)
    expect room.ann.send(ask_for("Otters", room.noon, 1)) fails _
    expect room.ann.send(ask_for("Otters", room.six, 20)) == at("12:06")
  })
}

// ## Through the page

test "the editor works through the line, and a reporter sees their time move" with test_tabs {
  play(() => {
    room = open_newsroom()
    _ = room.bo.send(ask_for("Fire", room.noon, 30))
    _ = room.ann.send(ask_for("Storm", room.noon, 20))
    (editor, ann) = (room.ed.open_tab("/"), room.ann.open_tab("/"))
    expect texts(ann, ".next .timing") == ["9:01 AM, for 30 min"]
      and not ann.is_visible("Start Fire")

    editor.click("Start Fire")
    wait_until("09:12")
    expect texts(ann, ".current h2, .current .byline") == ["Fire", "bo, for Noon"]
    expect texts(ann, ".current .timing") == ["Started 9:00 AM · ready 9:31 AM · 19 min left"]
    expect ann.attribute(css("progress"), "max") == "30"
      and ann.attribute(css("progress"), "value") == "11"
    expect ann.title() == "9:31 AM: Storm" and not ann.is_visible("Finish Fire")

    wait_until("09:34")
    expect texts(ann, ".current .timing") == ["Started 9:00 AM · 4 min over"]
    editor.click("Add 5 min")
    expect becomes_true(3s, () => texts(ann, ".starts") == ["9:40 AM"])
    editor.click("Finish Fire")
    expect becomes_true(3s, () => texts(ann, ".starts") == ["9:35 AM"])
    expect editor.is_visible("Nothing is being edited") and editor.is_visible("Start Storm")
  })
}

test "the editor is warned before extra time makes a story late" with test_tabs {
  play(() => {
    room = open_newsroom()
    _ = room.bo.send(ask_for("Fire", room.noon, 100))
    _ = room.ann.send(ask_for("Storm", room.noon, 74))
    start_next(room.ed)
    tab = room.ed.open_tab("/")
    tab.click("Add 5 min")
    expect texts(tab, ".story .badge") == ["No time to spare"]
    tab.click("Add 15 min")
    expect tab.is_visible("“Storm” would no longer be ready in time.")
    tab.click("Add them anyway")
    expect texts(tab, ".story .badge") == ["15 min late"]
  })
}

test "the editor is warned before extra time makes the job itself late" with test_tabs {
  play(() => {
    room = open_newsroom()
    _ = room.ann.send(ask_for("Fire", room.noon, 60))
    wait_for_dot("10:50")
    start_next(room.ed)
    tab = room.ed.open_tab("/")
    tab.click("Add 5 min")
    expect texts(tab, ".current .badge") == ["5 min to spare"]
    tab.click("Add 15 min")
    expect tab.is_visible("“Fire” would no longer be ready in time.")
    tab.click("Add them anyway")
    expect texts(tab, ".current .badge") == ["10 min late"]
  })
}

test "the editor is warned before a story that runs past closing is made to miss air"
    with test_tabs {
  play(() => {
    room = open_newsroom()
    set_hours(room.pat, at("09:00"), at("17:50"))
    _ = room.ann.send(ask_for("Fire", room.six, 60))
    _ = room.bo.send(ask_for("Vote", room.six, 30))
    wait_for_dot("16:25")
    start_next(room.ed)
    tab = room.ed.open_tab("/")
    before = room.ed.send(Server.board.current())
    expect texts(tab, ".story .badge") == ["Runs past closing"]
    tab.click("Add 15 min")
    expect tab.is_visible("“Vote” would miss its newscast.")
    tab.click("Cancel")
    expect room.ed.send(Server.board.current()) == before
  })
}

// This adds time until every story misses air, and compares each question with what then happens.
test "before extra time, the editor is told of just the stories that it harms" with test_tabs {
  set_time_limit(5m)
  (more, started_at) = (each(5, 15), each("16:00", "16:01"))
  (opens_at, closes_at) = (each("09:00", "17:07"), each("17:30", "17:55", "23:00"))
  breaks: List<Text> = each([], ["17:02", "17:27", "17:58"])
  slugs: List<Text> = ["Fire", "Vote", "Otters"]
  play(() => {
    room = open_newsroom()
    for starts_at in breaks { room.ed.send(add_break("Tea", at(starts_at), 3)) }
    _ = room.ann.send(ask_for("Fire", room.six, 60))
    for slug in ["Vote", "Otters"] { _ = room.bo.send(ask_for(slug, room.six, 10)) }
    wait_for_dot(started_at)
    start_next(room.ed)
    set_hours(room.pat, at(opens_at), at(closes_at))
    tab = room.ed.open_tab("/")
    for _ in 0..=60 / more {
      before = troubles(room.ed)
      tab.click("Add {more} min")
      question = texts(tab, "dialog[open]").join("")
      if not question.is_empty() { tab.click("Add them anyway") }
      harmed = troubles(room.ed).filter(it => not before.has(it)).map(it => it.0)
      expect slugs.filter(slug => question.contains(slug)) == harmed
      expect question.is_empty() == harmed.is_empty()
    }

    expect troubles(room.ed).count(it => it.1 is :misses_air) == 3
  })
}

type Trouble = past_closing | misses_air

// The stories that aren't in time, in the order of work.
fn troubles(person: TestClient) -> List<(Text, Trouble)> {
  shown = person.send(Server.board.current())
  started = shown.job else panic("the suite is idle")
  late = ([started.slot] + shown.line).filter(slot => slot.outlook is not :spare(_))
  late.map(slot => {
    trouble: Trouble = if slot.outlook is :past_closing { :past_closing } else { :misses_air }
    (Text(slot.story.booking.slug), trouble)
  })
}

test "a hidden tab's title keeps up with the line" with test_tabs {
  play(() => {
    room = open_newsroom()
    _ = room.ann.send(ask_for("Budget", room.six, 20))
    tab = room.ann.open_tab("/")
    tab.hide()
    _ = room.bo.send(ask_for("Fire", room.noon, 30))
    wait(35s)
    expect tab.title() == "9:31 AM: Budget"
  })
}

test "Start isn't offered until the suite opens" with test_tabs {
  play(() => {
    room = open_newsroom()
    set_hours(room.pat, at("09:05"), at("23:00"))
    _ = room.ann.send(ask_for("Fire", room.noon, 30))
    tab = room.ed.open_tab("/")
    expect not tab.is_visible("Start Fire")
    wait_until("09:05")
    expect tab.is_visible("Start Fire")
  })
}
