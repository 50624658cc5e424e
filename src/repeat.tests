// "Repeat", which copies the last day's newscasts.
import test_tabs { BrowserTab, css }
import time
import server/scenarios { TestClient, wait }
import ./main { play }
import ./newscasts { Details }
import ./newsroom { at, list_newscast, open_newsroom, open_plan_in, texts }
import ./people { invited }

with scenarios, test_tabs

const repeat_button = css(".stack > div > button")

// What the button says, or "" if it isn't offered.
fn offer(tab: BrowserTab) -> Text { tab.texts(repeat_button).join("") }

fn repeat(tab: BrowserTab) {
  wait(1s)
  tab.click(repeat_button)
}

// Each day of the plan, as in "Today: 12:00 PM Noon, 6:00 PM Six".
fn days(tab: BrowserTab) -> List<Text> {
  var shown = List<Text>()
  names = texts(tab, ".day h3")
  for text in texts(tab, ".day :is(h3, li)") {
    if names.has(text) {
      shown.push("{text}:")
    } else {
      edit day = shown[shown.size - 1]
      day.add("{if day.ends_with(":") { "" } else { "," }} {text.replace(" Aired", "")}")
    }
  }

  shown
}

const noon_and_six = "12:00 PM Noon, 6:00 PM Six"

test "a producer copies a day's newscasts to the next" {
  play(() => {
    tab = open_newsroom().pat.open_tab("/plan")
    tab.click("Repeat 2 newscasts tomorrow")
    expect texts(tab, ".day time") == ["12:00 PM", "6:00 PM", "12:00 PM", "6:00 PM"]
    expect tab.is_visible("Repeat 2 newscasts on Wednesday, Mar 3")
  })
}

test "a day that's repeated after its first newscast brings the next day with it" {
  play(() => {
    room = open_newsroom()
    wait(at("14:00") + 24h - Clock.now())
    tab = room.pat.open_tab("/plan")
    offered = offer(tab)
    repeat(tab)
    expect days(tab) == ["Today: 6:00 PM Six", "Tomorrow: {noon_and_six}"]
    expect offered == "Repeat 3 newscasts today and tomorrow"
    expect offer(tab) == "Repeat 2 newscasts on Thursday, Mar 4"
    repeat(tab)
    expect days(tab)[2..] == ["Thursday, Mar 4: {noon_and_six}"]
  })
}

test "a day that can have all of its newscasts, or none, brings no other" {
  (now, day) = each(("08:00", "Today"), ("19:00", "Tomorrow"))
  play(() => {
    room = open_newsroom()
    wait(at(now) + 24h - Clock.now())
    tab = room.pat.open_tab("/plan")
    expect offer(tab) == "Repeat 2 newscasts {day.lower_ascii()}"
    repeat(tab)
    expect days(tab) == ["{day}: {noon_and_six}"]
  })
}

test "only the last calendar day is copied, even if it has just a newscast after midnight" {
  play(() => {
    room = open_newsroom()
    list_newscast(room.pat, "Late", at("00:30") + 24h)
    tab = room.pat.open_tab("/plan")
    expect offer(tab) == "Repeat 1 newscast on Wednesday, Mar 3"
    repeat(tab)
    expect days(tab)
      == ["Today: {noon_and_six}", "Tomorrow: 12:30 AM Late", "Wednesday, Mar 3: 12:30 AM Late"]
  })
}

test "a day is offered whole until its last newscast is a week old, and then not at all" {
  play(() => {
    room = open_newsroom()
    wait(at("17:59") + 24h * 7 - Clock.now(), jumps: 1)
    tab = room.pat.open_tab("/plan")
    expect offer(tab) == "Repeat 3 newscasts today and tomorrow"
    wait(130s)
    expect offer(tab) == ""
  })
}

// The producer comes back before, between and after the newscasts, and up to a week after them.
test "whenever it's pressed, the days that follow keep every newscast" {
  set_time_limit(5m)
  airtimes: List<Text> = each(["12:00", "18:00"], ["00:00", "06:00", "23:59"], ["00:30"])
  days_later = each(1, 2, 3, 8)
  of_day = each("00:00", "05:59", "14:00", "23:58")
  play(() => {
    first = at(of_day) + 24h * days_later + 10s
    repeat_at([first, first + 24h * 7 + 3h], airtimes)
  })
}

// Lists the usual airtimes on Tuesday, and at each visit presses for as long as that's offered.
fn repeat_at(visits: [Moment], usual: [Text]) {
  (pat, _) = invited("pat", :producer)
  var last_day = time.date(at("00:00") + 24h)
  for it in on_days(usual, [last_day]) { list_newscast(pat, it.name, it.airs_at) }
  for visit in visits {
    wait(visit - Clock.now(), jumps: 1)
    tab = pat.open_tab("/plan")
    while offer(tab) != "" {
      before = to_air(pat)
      repeat(tab)
      after = to_air(pat)
      new_days = last_day.through(time.date(after[after.size - 1].airs_at))[1..]
      expect after == before + on_days(usual, new_days).filter(it => it.airs_at > Clock.now())

      // The next press copies this day, so it has to be whole.
      last_day = new_days[new_days.size - 1]
      expect on_days(usual, [last_day]).all(it => after.has(it))
    }

    // It goes on for six days, unless nothing has been listed for a week.
    is_old = on_days(usual, [last_day]).all(it => it.airs_at + 24h * 7 < Clock.now() - 1m)
    expect is_old or time.days_between(time.date(Clock.now()), last_day) == 6
    tab.close()
  }
}

fn on_days(airtimes: [Text], dates: [time.Date]) -> List<Details> {
  dates.flat_map(day => {
    airtimes.map(it => Details {
      name: "News {it}",
      airs_at: day.start_of_day() + (at(it) - at("00:00")),
    })
  })
}

fn to_air(producer: TestClient) -> List<Details> {
  listed = producer.send(Server.newscasts.schedule()).newscasts.map(it => it.details)
  listed.filter(it => it.airs_at > Clock.now())
}

// ## When the clocks change

// `eve` is when the day before the change begins there.
data Place { zone: Text, eve: Moment }

// On Sunday, March 14, the clocks skip from 2:00 to 3:00.
fn new_york() -> Place {
  Place { zone: "America/New_York", eve: at("05:00") + 24h * 12 }
}

fn since_midnight(of_day: Str) -> Duration { at(of_day) - at("00:00") }

// Lists these newscasts on the day that begins at `midnight`, and opens Day plan at `now`.
fn list_and_open_plan(
  zone: Str,
  listed: [(Text, Text)],
  midnight: Moment,
  now: Moment,
) -> BrowserTab {
  wait(midnight - 24h * 6 - Clock.now(), jumps: 1)
  (pat, _) = invited("pat", :producer)
  for (name, of_day) in listed { list_newscast(pat, name, midnight + since_midnight(of_day)) }
  wait(now - Clock.now(), jumps: 1)
  open_plan_in(zone)
}

fn on_saturday_in_new_york(listed: [(Text, Text)]) -> BrowserTab {
  Place { zone, eve } = new_york()
  list_and_open_plan(zone, listed, eve, eve + 13h)
}

test "a copy keeps the clock's time when the clocks change, and skips what's past" {
  play(() => {
    (pat, _) = invited("pat", :producer)

    // New York's clocks go forward on Sunday, March 14. These are Saturday's 6 AM and 6 PM there.
    saturday = 24h * 12
    wait(saturday)
    list_newscast(pat, "Sunrise", at("11:00") + saturday)
    list_newscast(pat, "Six", at("23:00") + saturday)
    wait(30h)

    tab = open_plan_in("America/New_York")
    tab.click("Repeat 3 newscasts today and tomorrow")
    expect texts(tab, ".day time, .day strong")
      == ["6:00 PM", "Six", "6:00 AM", "Sunrise", "6:00 PM", "Six"]
  })
}

test "a newscast in the skipped hour is left out that day, if another has its later minute" {
  play(() => {
    tab = on_saturday_in_new_york([("Two", "02:00"), ("Three", "03:00"), ("Noon", "12:00")])
    offered = offer(tab)
    repeat(tab)
    expect days(tab)[1..] == [
      "Tomorrow: 3:00 AM Three, 12:00 PM Noon",
      "Monday, Mar 15: 2:00 AM Two, 3:00 AM Three, 12:00 PM Noon",
    ]
    expect offered == "Repeat 5 newscasts tomorrow and on Monday, Mar 15"

    wait(1m)
    expect tab.is_visible(
      "Two was left out on Sunday, Mar 14, since the clocks skip its time and Three airs at 3:00 AM."
    )
  })
}

test "a newscast in the skipped hour airs an hour later on that day alone" {
  play(() => {
    tab = on_saturday_in_new_york([("Overnight", "02:30"), ("Noon", "12:00")])
    repeat(tab)
    expect days(tab)[1..] == [
      "Tomorrow: 3:30 AM Overnight, 12:00 PM Noon",
      "Monday, Mar 15: 2:30 AM Overnight, 12:00 PM Noon",
    ]
    repeat(tab)
    expect days(tab)[3..] == ["Tuesday, Mar 16: 2:30 AM Overnight, 12:00 PM Noon"]
    expect not tab.screen().contains("left out")
  })
}

test "a day that's short and then a skipped hour make three days, whose names fit a phone" {
  set_time_limit(2m)
  play(() => {
    Place { zone, eve } = new_york()
    tab = list_and_open_plan(
      zone,
      [("Overnight", "02:30"), ("Noon", "12:00")],
      eve - 24h,
      eve + 11h,
    )
    tab.resize(360, 800)
    expect offer(tab) == "Repeat 5 newscasts today, tomorrow, and on Monday, Mar 15"
    expect not tab.overflows_horizontally(css("html"))
  })
}

// Havana skips its first hour, and Nuuk its last, so a newscast there slips into the next day.
// Sydney's clocks go back.
test "wherever the clocks change, the days that follow have their usual times" {
  set_time_limit(5m)
  Place { zone, eve } = each(
    new_york(),
    Place { zone: "America/Havana", eve: at("05:00") + 24h * 12 },
    Place { zone: "America/Nuuk", eve: at("02:00") + 24h * 25 },
    Place { zone: "Australia/Sydney", eve: at("13:00") + 24h * 32 },
  )

  airtimes: List<Text> = each(
    ["00:00", "02:30", "23:00"],
    ["00:30", "01:30", "02:00", "03:00", "23:30"],
    ["02:59", "23:59"],
  )

  // The day before the eve is repeated early, or halfway through the eve or the change's day.
  now = eve + each(-12h, 12h, 36h)
  play(() => {
    tab = list_and_open_plan(zone, airtimes.map(it => (Text("News {it}"), copy it)), eve - 24h, now)
    usual = airtimes.map(it => "{on_the_clock(it)} News {it}").join(", ")
    while offer(tab) != "" {
      repeat(tab)
      expect days(tab).last() is some(day) and day.ends_with(": {usual}")
    }

    // The last three of these begin a day or more after the change.
    shown = days(tab).filter(day => not day.starts_with("Today"))
    expect shown.size == 6 and shown[3..].all(day => day.ends_with(": {usual}"))
  })
}

// "23:30" is "11:30 PM".
fn on_the_clock(of_day: Str) -> Text {
  time.TimeOfDay { hour, minute, .. } = time.time_of_day(at(of_day))
  "{(hour + 11) % 12 + 1}:{minute.zero_pad(2)} {if hour < 12 { "AM" } else { "PM" }}"
}

test "a day that needs the next one isn't offered until that's within a week" {
  play(() => {
    Place { zone, eve } = new_york()

    // The second Monday's noon comes a week after the first one's 11:00, since an hour is skipped.
    monday = eve - 24h * 5
    tab = list_and_open_plan(
      zone,
      [("Overnight", "02:30"), ("Noon", "12:00")],
      eve,
      monday + 10h + 59m,
    )
    expect offer(tab) == ""
    wait(70s)
    expect offer(tab) == "Repeat 4 newscasts on Sunday, Mar 14 and on Monday, Mar 15"
    repeat(tab)
    expect days(tab).last() == "Monday, Mar 15: 2:30 AM Overnight, 12:00 PM Noon"
  })
}
