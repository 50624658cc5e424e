// "Repeat", which copies the last day's newscasts.
import test_tabs { BrowserTab, css }
import server/scenarios { wait }
import ./main { play }
import ./newsroom { at, open_newsroom, texts }

with scenarios, test_tabs

const repeat_button = css(".stack > div > button")

// What the button says, or "" if it isn't offered.
fn offer(tab: BrowserTab) -> Text { tab.texts(repeat_button).join("") }

fn repeat(tab: BrowserTab) {
  wait(1s)
  tab.click(repeat_button)
}

// Each day of the plan, as in "Today: 12:00 PM Noon, 6:00 PM Six".
fn days(tab: BrowserTab) -> List<Text> {
  var shown = List<Text>()
  names = texts(tab, ".day h3")
  for text in texts(tab, ".day :is(h3, li)") {
    if names.has(text) {
      shown.push("{text}:")
    } else {
      edit day = shown[shown.size - 1]
      day.add("{if day.ends_with(":") { "" } else { "," }} {text.replace(" Aired", "")}")
    }
  }

  shown
}

const noon_and_six = "12:00 PM Noon, 6:00 PM Six"

test "a day that's repeated after its first newscast brings the next day with it" {
  play(() => {
    room = open_newsroom()
    wait(at("14:00") + 24h - Clock.now())
    tab = room.pat.open_tab("/plan")
    offered = offer(tab)
    repeat(tab)
    expect days(tab) == ["Today: 6:00 PM Six", "Tomorrow: {noon_and_six}"]
    expect offered == "Repeat 3 newscasts today and tomorrow"
    expect offer(tab) == "Repeat 2 newscasts on Thursday, Mar 4"
    repeat(tab)
    expect days(tab)[2..] == ["Thursday, Mar 4: {noon_and_six}"]
  })
}

test "a day that can have all of its newscasts, or none, brings no other" {
  (now, day) = each(("08:00", "Today"), ("19:00", "Tomorrow"))
  play(() => {
    room = open_newsroom()
    wait(at(now) + 24h - Clock.now())
    tab = room.pat.open_tab("/plan")
    expect offer(tab) == "Repeat 2 newscasts {day.lower_ascii()}"
    repeat(tab)
    expect days(tab) == ["{day}: {noon_and_six}"]
  })
}
