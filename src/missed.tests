// Stories that are still waiting once their newscast has aired.
import calls { Edit, Seen }
import tasks
import test_tabs { BrowserTab }
import server/scenarios { TestClient, kill, start, wait }
import ./main { play }
import ./newsroom {
  Newsroom, ask_for, at, book_fire_and_vote, job, line, logged, new_newscast, next_booking,
  open_newsroom, resize, retime, set_hours, start_next, texts, wait_for_dot, wait_until,
}
import ./board
import ./hours
import ./newscasts
import ./requests
import ./work

with scenarios

fn missed(person: TestClient) -> List<Text> {
  person.send(Server.board.current()).missed.map(story => story.booking.slug)
}

test "a late story keeps its place up to its airtime, and then gives way" {
  play(() => {
    room = open_newsroom()
    book_fire_and_vote(room, fire: 60, vote: 30, vote_for: new_newscast(room, "One", at("13:00")))
    wait_for_dot("12:00")
    expect line(room.bo) == ["12:00 Fire", "13:00 Vote"]
    expect room.bo.send(Server.board.current()).line[0].outlook == :misses_air(60)
    wait_for_dot("12:05")
    expect line(room.bo) == ["12:05 Vote"] and missed(room.bo) == ["Fire"]

    shown = room.bo.send(Server.board.current())
    expect shown.line[0].ready_at == at("12:35")
    expect shown.newscasts.map(it => (it.name, it.room)) == [("Noon", 0), ("One", 25), ("Six", 325)]
    expect room.ed.send(Server.work.start(Seen.of(shown.missed[0].booking))) fails e
      and e.message == "“Fire” has missed its newscast. It has to be moved or dropped."
    start_next(room.ed)
    expect job(room.bo)?.story.booking.slug == "Vote"
  })
}

test "a missed story can't grow, but can be cut to fit another newscast" {
  play(() => {
    room = open_newsroom()
    one = new_newscast(room, "One", at("13:00"))
    book_fire_and_vote(room, fire: 60, vote: 30, vote_for: one)
    fire = next_booking(room.ann)
    wait_for_dot("12:05")
    expect room.ann.send(resize(fire, 61)) fails e
      and e.message == "No minutes would fit before Noon."
    expect room.ann.send(Server.requests.move(Seen.of(fire), one, :missed)) fails e
      and e.message == "Only 25 minutes would fit before One."

    _ = room.ann.send(resize(fire, 25))
    expect missed(room.ann) == ["Fire"]
    room.ann.send(
      Server.requests.move(Seen.of(board.Booking { ..fire, minutes: 25 }), one, :missed)
    )
    expect line(room.ann) == ["12:05 Vote", "12:35 Fire"] and missed(room.ann).is_empty()
    expect room.ann.send(Server.board.current()).line[1].ready_at == at("13:00")
  })
}

test "a missed story rejoins the line at a new airtime, unless another would be late" {
  play(() => {
    room = open_newsroom()
    book_fire_and_vote(room, fire: 60, vote: 30, vote_for: new_newscast(room, "One", at("13:00")))
    wait_for_dot("12:05")
    expect retime(room, room.noon, at("12:30")) fails e
      and e.message == "That would make “Vote” late. Shorten, move or drop it first."
    retime(room, room.noon, at("14:00"))
    expect line(room.ann) == ["12:05 Vote", "12:35 Fire"] and missed(room.ann).is_empty()
    expect room.ann.send(Server.board.current()).line[1].ready_at == at("13:35")
  })
}

test "missed stories rejoin the line in their old order, even if they're late there" {
  play(() => {
    room = open_newsroom()
    _ = room.ann.send(ask_for("Fire", room.noon, 60))
    _ = room.bo.send(ask_for("Storm", room.noon, 10))
    wait_for_dot("12:05")
    retime(room, room.noon, at("12:30"))
    expect line(room.ann) == ["12:05 Fire", "13:05 Storm"]
    expect room.ann.send(Server.board.current()).line.map(slot => slot.outlook)
      == [board.Outlook.misses_air(35), :misses_air(45)]
  })
}

test "of a request and a rejoining story that can't both fit, just one gets the time" {
  play(() => {
    room = open_newsroom()
    one = new_newscast(room, "One", at("13:00"))
    book_fire_and_vote(room, fire: 60, vote: 30, vote_for: one)
    _ = room.ann.send(resize(next_booking(room.ann), 20))
    wait_for_dot("12:05")
    noon = newscasts.Details { name: "Noon", airs_at: at("12:00") }
    later = Edit.of(noon, newscasts.Details { ..noon, airs_at: at("12:30") })
    simulate(only: [], () => {
      replies = tasks.map_index(2, i => {
        if i == 0 { return room.bo.post_call(ask_for("Storm", one, 20)) }
        room.pat.post_call(Server.newscasts.update(room.noon, later))
      })

      expect replies.map(reply => reply.status()).sorted() == [200, 400]
      expect line(room.bo)
        == if replies[0].status() == 200 {
          ["12:05 Vote", "12:35 Storm"]
        } else {
          ["12:05 Fire", "12:25 Vote"]
        }
    })
  })
}

test "a story that has missed its newscast doesn't stop tomorrow's hours" {
  play(() => {
    room = open_newsroom()
    _ = room.ann.send(ask_for("Fire", room.six, 30))
    wait_for_dot("23:30")
    set_hours(room.pat, at("09:00") + 24h, at("23:00") + 24h)
    expect room.pat.send(Server.hours.current())?.opens_at == at("09:00") + 24h
  })
}

test "a missed story is kept through a restart, and holds on to its newscast but not the suite" {
  closes_early = each(false, true)
  play(() => {
    room = open_newsroom()
    _ = room.ann.send(ask_for("Fire", room.six, 30))
    wait_for_dot("18:00")
    close = Server.hours.close_now(Seen.of(room.pat.send(Server.hours.current()) else never))
    expect room.pat.send(close) fails e and e.message.starts_with("The suite still has work to do.")
    wait_for_dot("19:00")
    if closes_early { room.pat.send(close) }
    expect (room.pat.send(Server.hours.current()) is none) == closes_early

    wait_for_dot("23:30")
    set_hours(room.pat, at("09:00") + 24h, at("23:00") + 24h)
    kill()
    start([])
    expect missed(room.bo) == ["Fire"] and line(room.bo).is_empty()
    six = copy room.pat.send(Server.newscasts.schedule()).newscasts[1]
    expect room.pat.send(Server.newscasts.remove(Seen.of(six))) fails e
      and e.message == "Six can't be removed while “Fire” is booked for it."
  })
}

test "when a drop as missed races a new airtime, the editor is told truly what became of it" {
  play(() => {
    room = open_newsroom()
    _ = room.ann.send(ask_for("Fire", room.noon, 20))
    dropping = Server.requests.drop(Seen.of(next_booking(room.ed)), :missed)
    wait_for_dot("12:05")
    noon = newscasts.Details { name: "Noon", airs_at: at("12:00") }
    later = Edit.of(noon, newscasts.Details { ..noon, airs_at: at("12:45") })
    simulate(only: [], () => {
      replies = tasks.map_index(2, i => {
        if i == 0 { return room.ed.post_call(dropping) }
        room.pat.post_call(Server.newscasts.update(room.noon, later))
      })

      expect replies[1].status() == 200
      if replies[0].status() == 200 {
        expect line(room.ed).is_empty() and logged(room.ed).size == 1
      } else {
        expect replies[0].contains("back in line") and line(room.ed) == ["12:05 Fire"]
      }
    })
  })
}

// ## Through the page

test "a missed story is shown with no times, and is never up next" with test_tabs {
  play(() => {
    room = open_newsroom()
    book_fire_and_vote(room, fire: 60, vote: 30, vote_for: new_newscast(room, "One", at("13:00")))
    (ann, editor, wall) = (room.ann.open_tab("/"), room.ed.open_tab("/"), room.bo.open_tab("/wall"))
    wait_until("11:59")
    for tab in [ann, editor, wall] { expect texts(tab, ".next h2") == ["Fire"] }
    expect ann.title() == "12:00 PM: Fire"

    wait_until("12:04")
    for tab in [ann, editor, wall] { expect texts(tab, ".next h2") == ["Vote"] }
    expect ann.title() == "Lineup"
    expect editor.is_visible("Start Vote") and not editor.is_visible("Start Fire")
    expect texts(ann, ".newscast h2, .story :is(time, strong, small, .badge)") == [
      "Noon", "Fire", "You · 60 min", "Missed its newscast",
      "One", "12:05 PM", "Vote", "bo · 30 min · ready 12:35 PM", "25 min to spare",
      "Six",
    ]
    expect texts(ann, ".lane .name, .bar") == ["One", "Vote"]
    expect texts(wall, "li > *") == [
      "12:05 PM", "Vote", "bo", "One", "25 min to spare",
      "", "Fire", "ann", "Noon", "Missed its newscast",
    ]
  })
}

test "the wall counts the missed stories that it has no room for" with test_tabs {
  (in_line, footer) = each((5, "And 1 missed"), (7, "And 1 more, and 2 missed"))
  play(() => {
    room = open_newsroom()
    for _ in 0..2 { _ = room.ann.send(ask_for("Fire", room.noon, 10)) }
    for _ in 0..in_line { _ = room.bo.send(ask_for("Budget", room.six, 10)) }
    wait_until("12:00")
    wall = room.bo.open_tab("/wall")
    expect texts(wall, "li").size == 6 and texts(wall, "footer p") == [footer]
  })
}

test "a reporter who's changing a story as it's missed can carry on, and then drop it"
    with test_tabs {
  play(() => {
    room = open_newsroom()
    book_fire_and_vote(room, fire: 60, vote: 30, vote_for: new_newscast(room, "One", at("13:00")))
    wait_until("11:59")
    tab = room.ann.open_tab("/")
    tab.click("Options for Fire")
    tab.click("Change name or minutes")
    tab.type("Story name", "Blaze")
    wait_until("12:00")
    expect tab.is_visible("It has missed its newscast, so it can't get longer.")
    tab.click("Save")
    expect missed(room.bo) == ["Blaze"]

    tab.click("Options for Blaze")
    tab.click("Drop from the lineup")
    expect tab.is_visible("It has missed its newscast.")
    tab.click("Drop it")
    expect texts(tab, ".newscast h2") == ["One", "Six"]
  })
}

// ## A story that's missed, or rejoins the line, while someone is deciding about it

type Decision = drop | move

// The editor drops Fire, and Ann moves it. This gets as far as the question.
fn begin(tab: BrowserTab, decision: Decision) {
  tab.click("Options for Fire")
  if decision is :drop { return tab.click("Drop from the lineup") }
  tab.click("Move to")
  tab.click("Six, 6:00 PM")
}

// What the question says of a story that's in line.
table in_line_warning(decision: Decision) -> Str {
  :drop => "Its 20 min will be free for others."
  :move => "It gives up its place, and goes behind the stories already booked for that newscast."
}

fn go_ahead(tab: BrowserTab, decision: Decision) {
  tab.click(if decision is :drop { "Drop it" } else { "Move it" })
}

fn open_for(room: Newsroom, decision: Decision) -> BrowserTab {
  if decision is :drop { room.ed.open_tab("/") } else { room.ann.open_tab("/") }
}

test "a story that's back in line isn't dropped or moved as missed" with test_tabs {
  (decision, is_press_first) = (each(Decision.all), each(false, true))
  play(() => {
    room = open_newsroom()
    _ = room.ann.send(ask_for("Fire", room.noon, 20))
    wait_until("12:01")
    tab = open_for(room, decision)
    begin(tab, decision)
    if is_press_first {
      tab.set_network(:late_request(5s))
      go_ahead(tab, decision)
    }

    retime(room, room.noon, at("12:45"))
    wait(10s)
    if not is_press_first { go_ahead(tab, decision) }
    expect logged(room.ed).is_empty()
      and texts(tab, ".next :is(h2, .byline)") == ["Fire", "ann, for Noon"]
    expect tab.is_visible("“Fire” has changed: it's back in line, so it's been left there.")

    wait(1s)
    begin(tab, decision)
    expect tab.is_visible(in_line_warning(decision))
    go_ahead(tab, decision)
    expect logged(room.ed).size == 1
  })
}

test "a story that's missed, or rejoins, on an open screen takes one press to deal with"
    with test_tabs {
  (decision, rejoins) = (each(Decision.all), each(false, true))
  play(() => {
    room = open_newsroom()
    _ = room.ann.send(ask_for("Fire", room.noon, 20))
    wait_until("11:59")
    tab = open_for(room, decision)
    wait_until("12:01")
    if rejoins { retime(room, room.noon, at("12:45")) }
    wait(10s)
    begin(tab, decision)
    go_ahead(tab, decision)
    expect logged(room.ed).size == 1
  })
}

test "an answer about a story that was in line stands, if it's missed in the meantime"
    with test_tabs {
  (decision, ending) = each((Decision.drop, "Dropped by ed"), (Decision.move, "Moved to Six"))
  play(() => {
    room = open_newsroom()
    _ = room.ann.send(ask_for("Fire", room.noon, 20))
    wait_until("11:59")
    tab = open_for(room, decision)
    begin(tab, decision)
    expect tab.is_visible(in_line_warning(decision))
    wait_until("12:01")
    expect missed(room.ed) == ["Fire"]
    go_ahead(tab, decision)
    expect missed(room.ed).is_empty() and texts(tab, "dialog[open], [role=alert]").join("") == ""
    expect texts(tab, ".toast").size == if decision is :drop { 0 } else { 1 }
    expect texts(room.ed.open_tab("/log"), "tbody td").join("|")
      == "Fire|ann|Noon|20||{ending}|12:01 PM"
  })
}
