// Start and Finish change the screen, so a second press lands on whatever has taken their place.
import test_tabs { BrowserTab, css }
import server/scenarios { TestClient, becomes_true, wait }
import ./account { sign_in_by_form }
import ./board
import ./history
import ./main { play }
import ./newsroom { Newsroom, ask_for, at, line, open_newsroom, start_next, texts }

with scenarios, test_tabs

fn fire_and_vote() -> Newsroom {
  room = open_newsroom()
  _ = room.ann.send(ask_for("Fire", room.noon, 20))
  _ = room.bo.send(ask_for("Vote", room.noon, 20))
  room
}

fn touch_screen(width: Int) -> BrowserTab {
  tab = test_tabs.open_blank_tab()
  tab.add_touch_screen()
  tab.resize(width, 844)
  tab.visit("/")
  sign_in_by_form(tab, "ed", "a-password")
  wait(1s)
  tab
}

// A place in the window, in pixels.
data Spot { x: F64, y: F64 }

// `part` is how far it is across the button and down it, from 0 to 1.
fn spot_on(tab: BrowserTab, button: Str, part: F64) -> Spot {
  box = tab.bounding_box(button)
  Spot { x: box.x + part * box.width, y: box.y + part * box.height }
}

fn tap(tab: BrowserTab, spot: Spot) {
  page = tab.bounding_box(css("body"))
  tab.finger_down(css("body"), spot.x - page.x, spot.y - page.y)
  tab.finger_up()
}

// The job with the minutes that it has in all, as in "Fire 20".
fn job(person: TestClient) -> Text? {
  slot = try person.send(Server.board.current()).job?.slot
  "{slot.story.booking.slug} {(slot.ready_at - slot.starts_at) / 1m}"
}

fn logged(person: TestClient) -> List<Text> {
  person.send(Server.history.day(at("00:00"), at("00:00") + 24h)).map(entry => entry.slug)
}

test "tapping Start twice leaves the story in the suite" {
  set_time_limit(5m)
  (width, part) = each((390, 0.15), (390, 0.5), (390, 0.85), (600, 0.5), (1280, 0.5))
  (is_slow, gap) = each((false, 500ms), (false, 1s), (false, 1.5s), (true, 50ms))
  play(() => {
    room = fire_and_vote()
    tab = touch_screen(width)
    spot = spot_on(tab, "Start Fire", part)
    if is_slow { tab.set_network(:late_reply(1s)) }
    tap(tab, spot)
    expect becomes_true(2s, () => texts(tab, ".current h2") == ["Fire"])
    wait(gap)
    tap(tab, spot)
    wait(3s)
    expect job(room.ed) == "Fire 20" and logged(room.ed).is_empty()
    expect line(room.ed) == ["09:21 Vote"]
  })
}

test "tapping Finish twice doesn't start the next story, but Start soon does" {
  set_time_limit(2m)
  part = each(0.15, 0.5, 0.85)
  play(() => {
    room = fire_and_vote()
    start_next(room.ed)
    tab = touch_screen(390)
    spot = spot_on(tab, "Finish Fire", part)
    tap(tab, spot)
    wait(600ms)
    tap(tab, spot)
    expect job(room.ed) is none and logged(room.ed) == ["Fire"]
    expect line(room.ed) == ["09:01 Vote"]

    wait(2400ms)
    tap(tab, spot_on(tab, "Start Vote", 0.5))
    expect job(room.ed) == "Vote 20"
  })
}
