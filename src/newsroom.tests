// What the scenes share. A scene starts on Monday 2027-03-01, just after 09:00 UTC.
import calls { Edit }
import test_tabs { BrowserTab, css }
import time
import server/scenarios { TestClient, wait }
import ./hours
import ./newscasts

// A time on the scene's first day, such as "17:30".
pub fn at(of_day: Str) -> Moment {
  time.parse("2027-03-01T{of_day}:00Z") else panic("not a time")
}

// Waits until a clock has shown this time for ten seconds, by when every page has caught up.
pub fn wait_until(of_day: Str) {
  wait(at(of_day) - Clock.now())
  wait(10s)
}

pub fn list_newscast(producer: TestClient, name: Str, airs_at: Moment) {
  producer.send(Server.newscasts.add(newscasts.Details { name, airs_at }))
}

pub fn set_hours(producer: TestClient, opens_at: Moment, closes_at: Moment) {
  change = Edit.of(producer.send(Server.hours.current()), some(hours.Hours { opens_at, closes_at }))
  _ = producer.send(Server.hours.set(change))
}

// The text of each element that matches. A time has a narrow space in it, which is made plain.
pub fn texts(tab: BrowserTab, selector: Literal) -> List<Text> {
  tab.texts(css(selector)).map(text => text.replace("\u{202f}", " "))
}
