// A reporter adds time on the page. A scene can't act on the dot of a time, so each step here comes
// just before one, and is planned from that dot.
import test_tabs { BrowserTab, css }
import server/scenarios { becomes_true, wait }
import ./main { play }
import ./newsroom {
  Newsroom, add_break, ask_for, at, book_fire_and_vote, finish_job, new_newscast, open_newsroom,
  set_hours, start_next, texts, wait_for_dot,
}
import ./people { invited }

with scenarios, test_tabs

// A scene starts after 9:00 on Monday, so a job that's planned from that dot has to be Tuesday's.
fn wait_for_tuesday(of_day: Str) { wait(at(of_day) + 24h - 40s - Clock.now()) }

// Ann's Fire is in the suite from 9:00 to 9:30, and Bo's Vote is next.
fn start_fire_on_tuesday() -> Newsroom {
  var room = open_newsroom()
  room.noon = new_newscast(room, "Noon", at("12:00") + 24h)
  set_hours(room.pat, at("08:59") + 24h, at("23:00") + 24h)
  wait_for_tuesday("09:00")
  book_fire_and_vote(room, fire: 30, vote: 20)
  start_next(room.ed)
  room
}

fn timing(tab: BrowserTab) -> Text { texts(tab, ".current .timing").join("") }

fn buttons(tab: BrowserTab) -> List<Text> { texts(tab, ".current button") }

const add_buttons: List<Text> = ["Add 5 min", "Add 15 min"]

test "everyone's times follow a reporter's extra time, and the log gives what was booked" {
  play(() => {
    room = start_fire_on_tuesday()
    wait_for_tuesday("09:20")
    (bo, ed, wall) = (room.bo.open_tab("/"), room.ed.open_tab("/"), room.pat.open_tab("/wall"))
    room.ann.open_tab("/").click("Add 15 min")
    wait(3s)
    for is_restarted in [false, true] {
      if is_restarted {
        scenarios.kill()
        scenarios.start([])
      }

      for tab in [copy bo, copy ed, copy wall] {
        if is_restarted { tab.reload() }
        expect timing(tab).starts_with("Started 8:59 AM · ready 9:45 AM")
        expect texts(tab, "ol time, ol .badge") == ["9:45 AM", "1 h 55 min to spare"]
      }

      expect texts(ed, ".story small") == ["bo · 20 min · ready 10:05 AM"]
    }

    wait_for_tuesday("09:45")
    finish_job(room.ed)
    expect texts(room.ann.open_tab("/log"), "tbody td").join("|")
      == "Fire|ann|Noon|30|45|Made air|9:44 AM"
  })
}

test "only its reporter, the editor and an admin have a job's buttons, and never on the wall" {
  play(() => {
    room = start_fire_on_tuesday()
    wait_for_tuesday("09:20")
    admin = invited("al", :admin).0
    expect buttons(room.ann.open_tab("/")) == add_buttons
    for person in [copy room.bo, copy room.pat] { expect buttons(person.open_tab("/")).is_empty() }
    for person in [copy room.ed, copy admin] {
      expect buttons(person.open_tab("/")) == [Text("Finish")] + add_buttons
    }

    for person in [copy room.ann, copy room.ed, admin] {
      expect person.open_tab("/wall").count(css("button")) == 0
    }
  })
}

test "a reporter's extra time goes on from now, if their job is running over" {
  play(() => {
    room = start_fire_on_tuesday()
    wait_for_tuesday("09:40")
    tab = room.ann.open_tab("/")
    expect timing(tab) == "Started 8:59 AM · 10 min over"
    tab.click("Add 5 min")
    expect timing(tab) == "Started 8:59 AM · ready 9:45 AM · 6 min left"
  })
}

test "a press that arrives after the job has finished doesn't reach the next one" {
  play(() => {
    room = start_fire_on_tuesday()
    wait_for_tuesday("09:25")
    (ann, bo) = (room.ann.open_tab("/"), room.bo.open_tab("/"))
    ann.set_network(:late_request(5s))
    ann.click("Add 5 min")
    finish_job(room.ed)
    start_next(room.ed)
    expect becomes_true(10s, () => ann.is_visible("That story isn't being edited now."))
    wait(20s)
    expect buttons(ann).is_empty() and buttons(bo) == add_buttons
    expect timing(bo).starts_with("Started 9:24 AM · ready 9:45 AM")
  })
}

test "a reporter's extra time skips a break, and can be added during it" {
  play(() => {
    room = open_newsroom()
    room.ed.send(add_break("Lunch", at("13:00"), 45))
    wait_for_dot("12:00")
    _ = room.ann.send(ask_for("Budget", room.six, 50))
    start_next(room.ed)
    tab = room.ann.open_tab("/")
    wait_for_dot("12:45")
    tab.click("Add 15 min")
    expect timing(tab) == "Started 11:59 AM · ready 1:50 PM · 21 min left · pauses for Lunch"
    wait_for_dot("13:10")
    tab.click("Add 5 min")
    expect timing(tab) == "Started 11:59 AM · ready 1:55 PM · 10 min left · pauses for Lunch"
  })
}

test "a reporter is told what would fit, and isn't offered to make a story late anyway" {
  play(() => {
    room = start_fire_on_tuesday()
    _ = room.bo.send(ask_for("Storm", room.noon, 123))
    tab = room.ann.open_tab("/")
    tab.click("Add 15 min")
    expect tab.is_visible(
      "That would make “Storm” late, so ask the editor. Only 7 more minutes would fit."
    )
    expect not tab.is_visible("Add them anyway") and timing(tab).contains("ready 9:30 AM")
    tab.click("Add 5 min")
    expect texts(tab, ".story .badge") == ["2 h 5 min to spare", "2 min to spare"]
  })
}

test "a press whose reply is lost counts once" {
  play(() => {
    room = start_fire_on_tuesday()
    tab = room.ann.open_tab("/")
    tab.set_network(:lost_reply(1))
    tab.click("Add 5 min")
    wait(20s)
    expect timing(tab).contains("ready 9:35 AM")
  })
}
