// "Repeat", which copies the last day's newscasts.
import test_tabs { BrowserTab, css }
import time
import server/scenarios { TestClient, wait }
import ./main { play }
import ./newscasts { Details }
import ./newsroom { at, list_newscast, open_newsroom, texts }
import ./people { invited }

with scenarios, test_tabs

const repeat_button = css(".stack > div > button")

// What the button says, or "" if it isn't offered.
fn offer(tab: BrowserTab) -> Text { tab.texts(repeat_button).join("") }

fn repeat(tab: BrowserTab) {
  wait(1s)
  tab.click(repeat_button)
}

// Each day of the plan, as in "Today: 12:00 PM Noon, 6:00 PM Six".
fn days(tab: BrowserTab) -> List<Text> {
  var shown = List<Text>()
  names = texts(tab, ".day h3")
  for text in texts(tab, ".day :is(h3, li)") {
    if names.has(text) {
      shown.push("{text}:")
    } else {
      edit day = shown[shown.size - 1]
      day.add("{if day.ends_with(":") { "" } else { "," }} {text.replace(" Aired", "")}")
    }
  }

  shown
}

const noon_and_six = "12:00 PM Noon, 6:00 PM Six"

test "a day that's repeated after its first newscast brings the next day with it" {
  play(() => {
    room = open_newsroom()
    wait(at("14:00") + 24h - Clock.now())
    tab = room.pat.open_tab("/plan")
    offered = offer(tab)
    repeat(tab)
    expect days(tab) == ["Today: 6:00 PM Six", "Tomorrow: {noon_and_six}"]
    expect offered == "Repeat 3 newscasts today and tomorrow"
    expect offer(tab) == "Repeat 2 newscasts on Thursday, Mar 4"
    repeat(tab)
    expect days(tab)[2..] == ["Thursday, Mar 4: {noon_and_six}"]
  })
}

test "a day that can have all of its newscasts, or none, brings no other" {
  (now, day) = each(("08:00", "Today"), ("19:00", "Tomorrow"))
  play(() => {
    room = open_newsroom()
    wait(at(now) + 24h - Clock.now())
    tab = room.pat.open_tab("/plan")
    expect offer(tab) == "Repeat 2 newscasts {day.lower_ascii()}"
    repeat(tab)
    expect days(tab) == ["{day}: {noon_and_six}"]
  })
}

// The producer comes back before, between and after the newscasts, and up to a week after them.
test "whenever it's pressed, the days that follow keep every newscast" {
  set_time_limit(5m)
  airtimes: List<Text> = each(["12:00", "18:00"], ["00:00", "06:00", "23:59"], ["00:30"])
  days_later = each(1, 2, 3, 8)
  of_day = each("00:00", "05:59", "14:00", "23:58")
  play(() => {
    first = at(of_day) + 24h * days_later + 10s
    repeat_at([first, first + 24h * 7 + 3h], airtimes)
  })
}

// Lists the usual airtimes on Tuesday, and at each visit presses for as long as that's offered.
fn repeat_at(visits: [Moment], usual: [Text]) {
  (pat, _) = invited("pat", :producer)
  var last_day = time.date(at("00:00") + 24h)
  for it in on_days(usual, [last_day]) { list_newscast(pat, it.name, it.airs_at) }
  for visit in visits {
    wait(visit - Clock.now(), jumps: 1)
    tab = pat.open_tab("/plan")
    while offer(tab) != "" {
      before = to_air(pat)
      repeat(tab)
      after = to_air(pat)
      new_days = last_day.through(time.date(after[after.size - 1].airs_at))[1..]
      expect after == before + on_days(usual, new_days).filter(it => it.airs_at > Clock.now())

      // The next press copies this day, so it has to be whole.
      last_day = new_days[new_days.size - 1]
      expect on_days(usual, [last_day]).all(it => after.has(it))
    }

    // It goes on for six days, unless nothing has been listed for a week.
    is_old = on_days(usual, [last_day]).all(it => it.airs_at + 24h * 7 < Clock.now() - 1m)
    expect is_old or time.days_between(time.date(Clock.now()), last_day) == 6
    tab.close()
  }
}

fn on_days(airtimes: [Text], dates: [time.Date]) -> List<Details> {
  dates.flat_map(day => {
    airtimes.map(it => Details {
      name: "News {it}",
      airs_at: day.start_of_day() + (at(it) - at("00:00")),
    })
  })
}

fn to_air(producer: TestClient) -> List<Details> {
  listed = producer.send(Server.newscasts.schedule()).newscasts.map(it => it.details)
  listed.filter(it => it.airs_at > Clock.now())
}
