// What the scenes share. A scene starts on Monday 2027-03-01, just after 09:00 UTC.
import calls { Edit, ExportCall, Seen }
import test_tabs { BrowserTab, css }
import time
import zone
import server/scenarios { TestClient, wait }
import ../share/shown_break { BreakMinutes }
import ./account { sign_in_by_form }
import ./breaks
import ./history
import ./hours
import ./newscasts
import ./people { invited }
import ./story { Minutes, Slug }
import ./requests
import ./board
import ./work

// Pat is the producer, Ed is the editor, and Ann and Bo are reporters. `noon` and `six` are ids.
pub data Newsroom {
  pat: TestClient,
  ed: TestClient,
  ann: TestClient,
  bo: TestClient,
  noon: Text,
  six: Text,
}

// The suite is open from 09:00 to 23:00, for newscasts at noon and at six.
pub fn open_newsroom() -> Newsroom {
  (pat, _) = invited("pat", :producer)
  list_newscast(pat, "Noon", at("12:00"))
  list_newscast(pat, "Six", at("18:00"))
  set_hours(pat, at("09:00"), at("23:00"))
  listed = pat.send(Server.newscasts.schedule()).newscasts
  Newsroom {
    pat,
    ed: invited("ed", :editor).0,
    ann: invited("ann").0,
    bo: invited("bo").0,
    noon: listed[0].id,
    six: listed[1].id,
  }
}

pub fn ask_for(slug: Slug, newscast_id: Str, minutes: Minutes) -> ExportCall<Moment> {
  Server.requests.ask(requests.Wanted { slug, newscast_id, minutes, has_footage: true })
}

// Ann books Fire for Noon, and Bo then books Vote, for Noon too unless `vote_for` is another
// newscast's id. The numbers are their minutes.
pub fn book_fire_and_vote(room: Newsroom, fire: Minutes, vote: Minutes, vote_for: Str? = none) {
  _ = room.ann.send(ask_for("Fire", room.noon, fire))
  _ = room.bo.send(ask_for("Vote", vote_for else room.noon, vote))
}

pub fn resize(seen: board.Booking, minutes: Minutes) -> ExportCall<requests.Details> {
  was = requests.Details { slug: seen.slug, minutes: seen.minutes }
  Server.requests.change(seen.ticket, Edit.of(was, requests.Details { ..was, minutes }))
}

pub fn next_booking(person: TestClient) -> board.Booking {
  copy person.send(Server.board.current()).line[0].story.booking
}

pub fn start_next(editor: TestClient) {
  editor.send(Server.work.start(Seen.of(next_booking(editor))))
}

pub fn finish_job(editor: TestClient) {
  ticket = job(editor)?.story.booking.ticket else panic("the suite is idle")
  editor.send(Server.work.finish(ticket))
}

// The story in the suite as this person is sent it, or none if the suite is idle.
pub fn job(person: TestClient) -> board.Slot? { person.send(Server.board.current()).job?.slot }

// The log of the scene's first day, oldest first.
pub fn logged(person: TestClient) -> List<history.Entry> {
  person.send(Server.history.day(at("00:00"), at("00:00") + 24h))
}

// The waiting stories as this person is sent them, each as in "09:31 Storm".
pub fn line(person: TestClient) -> List<Text> {
  slots = person.send(Server.board.current()).line
  slots.map(slot => "{zone.format("%H:%M", slot.starts_at)} {slot.story.booking.slug}")
}

// A time on the scene's first day, such as "17:30".
pub fn at(of_day: Str) -> Moment {
  time.parse("2027-03-01T{of_day}:00Z") else panic("not a time")
}

// Waits until a clock has shown this time for ten seconds, by when every page has caught up.
pub fn wait_until(of_day: Str) {
  wait(at(of_day) - Clock.now())
  wait(10s)
}

// A scene can't act on the dot of a time, but what it does just before is planned from that dot.
pub fn wait_for_dot(of_day: Str) { wait(at(of_day) - 40s - Clock.now()) }

pub fn list_newscast(producer: TestClient, name: Str, airs_at: Moment) {
  producer.send(Server.newscasts.add(newscasts.Details { name, airs_at }))
}

// Lists a newscast, and returns its id.
pub fn new_newscast(room: Newsroom, name: Str, airs_at: Moment) -> Text {
  list_newscast(room.pat, name, airs_at)
  listed = room.pat.send(Server.newscasts.schedule()).newscasts
  listed.first_where(it => it.details.airs_at == airs_at)?.id else panic("not listed")
}

pub fn retime(room: Newsroom, id: Str, airs_at: Moment) {
  listed = room.pat.send(Server.newscasts.schedule()).newscasts
  was = listed.first_where(newscast => newscast.id == id)?.details else panic("not listed")
  change = Edit.of(was, newscasts.Details { ..was, airs_at })
  _ = room.pat.send(Server.newscasts.update(id, change))
}

pub fn set_hours(producer: TestClient, opens_at: Moment, closes_at: Moment) {
  change = Edit.of(producer.send(Server.hours.current()), some(hours.Hours { opens_at, closes_at }))
  _ = producer.send(Server.hours.set(change))
}

pub fn add_break(name: Str, starts_at: Moment, minutes: BreakMinutes) -> ExportCall<()> {
  Server.breaks.add(shown_break.Details { name, starts_at, minutes })
}

pub fn change_break(person: TestClient, name: Str, starts_at: Moment, minutes: BreakMinutes) {
  seen = break_named(person, name)
  change = Edit.of(seen.details, shown_break.Details { name, starts_at, minutes })
  _ = person.send(Server.breaks.update(seen.id, change))
}

pub fn end_break(person: TestClient, name: Str) {
  person.send(Server.breaks.end(Seen.of(break_named(person, name))))
}

fn break_named(person: TestClient, name: Str) -> shown_break.ListedBreak {
  shown = person.send(Server.board.current()).breaks
  shown.first_where(it => it.name() == name)?.listed else panic("no such break")
}

// Signs Pat in at Day plan, on a device in this time zone. Pat has to have been invited.
pub fn open_plan_in(time_zone: Str) -> BrowserTab {
  tab = test_tabs.open_blank_tab()
  tab.set_time_zone(time_zone)
  tab.visit("/plan")
  sign_in_by_form(tab, "pat", "a-password")
  tab
}

// The text of each element that matches. A time has a narrow space in it, which is made plain.
pub fn texts(tab: BrowserTab, selector: Literal) -> List<Text> {
  tab.texts(css(selector)).map(text => text.replace("\u{202f}", " "))
}
