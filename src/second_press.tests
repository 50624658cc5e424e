// Start and Finish change the screen, so a second press lands on whatever has taken their place.
import test_server { NetworkMode }
import test_tabs { BrowserTab, css }
import server/scenarios { becomes_true, wait }
import ./account { sign_in_by_form, signed_in }
import ./board { Board }
import ./history
import ./main { play }
import ./newsroom {
  Newsroom, add_break, ask_for, at, book_fire_and_vote, job, line, logged, new_newscast,
  next_booking, open_newsroom, resize, start_next, texts,
}

with scenarios, test_tabs

fn touch_screen(width: Int) -> BrowserTab {
  tab = test_tabs.open_blank_tab()
  tab.add_touch_screen()
  tab.resize(width, 844)
  tab.visit("/")
  sign_in_by_form(tab, "ed", "a-password")
  wait(1s)
  tab
}

// A place in the window, in pixels.
data Spot { x: F64, y: F64 }

// `part` is how far it is across the button and down it, from 0 to 1.
fn spot_on(tab: BrowserTab, button: Str, part: F64) -> Spot {
  box = tab.bounding_box(button)
  Spot { x: box.x + part * box.width, y: box.y + part * box.height }
}

fn tap(tab: BrowserTab, spot: Spot) {
  page = tab.bounding_box(css("body"))
  tab.finger_down(css("body"), spot.x - page.x, spot.y - page.y)
  tab.finger_up()
}

// Whether this story is in the suite, and no press has added to its 20 minutes.
fn is_editing(room: Newsroom, slug: Str) -> Bool {
  slot = job(room.ed) else return false
  slot.story.booking.slug == slug and (slot.ready_at - slot.starts_at) / 1m == 20
}

test "tapping Start twice leaves the story in the suite" {
  set_time_limit(5m)
  (width, part) = each((390, 0.15), (390, 0.5), (390, 0.85), (600, 0.5), (1280, 0.5))
  (is_slow, gap) = each((false, 500ms), (false, 1s), (false, 1.5s), (true, 50ms))
  play(() => {
    room = open_newsroom()
    book_fire_and_vote(room, fire: 20, vote: 20)
    tab = touch_screen(width)
    spot = spot_on(tab, "Start Fire", part)
    if is_slow { tab.set_network(:late_reply(1s)) }
    tap(tab, spot)
    expect becomes_true(2s, () => texts(tab, ".current h2") == ["Fire"])
    wait(gap)
    tap(tab, spot)
    wait(3s)
    expect is_editing(room, "Fire") and logged(room.ed).is_empty()
    expect line(room.ed) == ["09:21 Vote"]
  })
}

test "tapping Finish twice doesn't start the next story, but Start soon does" {
  set_time_limit(2m)
  part = each(0.15, 0.5, 0.85)
  play(() => {
    room = open_newsroom()
    book_fire_and_vote(room, fire: 20, vote: 20)
    start_next(room.ed)
    tab = touch_screen(390)
    spot = spot_on(tab, "Finish Fire", part)
    tap(tab, spot)
    wait(600ms)
    tap(tab, spot)
    expect job(room.ed) is none and logged(room.ed).map(entry => entry.slug) == ["Fire"]
    expect line(room.ed) == ["09:01 Vote"]

    wait(2400ms)
    tap(tab, spot_on(tab, "Start Vote", 0.5))
    expect is_editing(room, "Vote")
  })
}

// What the first press meets. The last three happen while it's on its way, so it's refused.
type Situation = idle | job | job_in_break | urgent_story | new_minutes | new_break

// Returns the button to press.
fn set_up(room: Newsroom, situation: Situation) -> Text {
  if situation is not :job | :job_in_break { return "Start Fire" }
  start_next(room.ed)
  if situation is :job_in_break {
    wait(25m)
    room.ed.send(add_break("Tea", Clock.now(), 10))
  }

  "Finish Fire"
}

fn overtake(room: Newsroom, situation: Situation) {
  match situation {
    :idle | :job | :job_in_break => {}
    :urgent_story => _ = room.bo.send(ask_for("Storm", new_newscast(room, "Ten", at("10:00")), 5))
    :new_minutes => _ = room.ann.send(resize(next_booking(room.ann), 25))
    :new_break => room.pat.send(add_break("Tea", Clock.now(), 10))
  }
}

// All that a press on the lineup could change or open.
fn outcome(room: Newsroom, tab: BrowserTab) -> (Board, List<history.Entry>, Int) {
  opened = tab.count(css("dialog[open], [role=menu]"))
  (room.ed.send(Server.board.current()), logged(room.ed), opened)
}

// This waits for the first press to be answered, and taps again for two seconds. The taps are too
// far apart for the page to take them for one double tap.
fn expect_taps_change_nothing(room: Newsroom, tab: BrowserTab, spot: Spot) {
  waiting = css("[aria-busy=true]")
  expect tab.count(waiting) == 1
  while tab.count(waiting) > 0 { wait(50ms) }
  after_one = outcome(room, tab)
  for gap in [600ms, 700ms, 700ms] {
    wait(gap)
    tap(tab, spot)
    expect outcome(room, tab) == after_one
  }
}

test "whatever a press brings under the finger, pressing again does no more than once did" {
  set_time_limit(10m)
  (situation, width) = (each(Situation.all), each(320, 390, 600, 1280))
  part = each(0.1, 0.9)
  play(() => {
    room = open_newsroom()
    book_fire_and_vote(room, fire: 20, vote: 20)
    button = set_up(room, situation)
    tab = touch_screen(width)
    spot = spot_on(tab, button, part)
    tab.set_network(:late_request(1s))
    tap(tab, spot)
    overtake(room, situation)
    expect_taps_change_nothing(room, tab, spot)
  })
}

test "however slow the reply, a second press does no more than one did" {
  set_time_limit(5m)
  situation = each(Situation.idle, :job)
  network = each(NetworkMode.late_request(5s), :late_reply(5s), :lost_reply(3))
  play(() => {
    room = open_newsroom()
    book_fire_and_vote(room, fire: 20, vote: 20)
    button = set_up(room, situation)
    tab = touch_screen(390)
    spot = spot_on(tab, button, 0.3)
    tab.set_network(network)
    tap(tab, spot)
    expect_taps_change_nothing(room, tab, spot)

    // By then the try that was held up has arrived too.
    wait(5s)
    if situation is :idle {
      expect is_editing(room, "Fire") and logged(room.ed).is_empty()
    } else {
      expect job(room.ed) is none and logged(room.ed).size == 1
    }
  })
}

test "only the lineup that was pressed is held, and it keeps what was typed" {
  play(() => {
    room = open_newsroom()
    _ = room.ann.send(ask_for("Fire", room.noon, 20))
    (admin, ann) = (signed_in("admin").open_tab("/"), room.ann.open_tab("/"))
    admin.type("Story", "Storm")
    admin.click("Start Fire")
    wait(1s)
    expect admin.is_disabled("Story") and admin.is_disabled("Add 5 min")
    expect not ann.is_disabled("Add 5 min")
    ann.click("Add 5 min")
    wait(3s)
    expect texts(admin, ".current .timing")[0].contains("ready 9:26 AM")
    expect not admin.is_disabled("Story") and admin.value("Story") == "Storm"
  })
}
