// Most days have the same newscasts as the day before, so a producer can list them in one press.
import icons { Icon }
import locale
import time
import ../../src/newscasts { Details, Schedule }
import ./times

data Repeat { days: List<time.Date> = [], newscasts: List<Details> = [] }

pub view RepeatDayButton(schedule: Schedule) {
  live today = times.day_of(schedule.now)
  live repeat = next_repeat(schedule)

  if @repeat is some(Repeat { days, newscasts }) {
    which_days = locale.list(days.map(day => when(day, @today)))
    <button on.click={await Server.newscasts.add_all(newscasts)}>
      <Icon name={icons.copy_plus}/>
      "Repeat {newscasts.size.with_noun("newscast", "newscasts")} {which_days}"
    </button>
  }
}

fn when(day: time.Date, today: time.Date) -> Text {
  name = times.day_name(day, today)
  if time.days_between(today, day) <= 1 { name.lower_ascii() } else { "on {name}" }
}

// The last day that's listed, copied to the first day after it that has any of them still to air.
// The next press will copy the last day of this one, so it carries on until a day is whole.
fn next_repeat(schedule: Schedule) -> Repeat? {
  last_day = times.day_of((try schedule.newscasts.last()).details.airs_at)
  originals =
    schedule.newscasts.map(it => it.details).filter(it => times.day_of(it.airs_at) == last_day)
  today = times.day_of(schedule.now)

  // The server takes newscasts up to a week ahead, which leaves six whole days to start on.
  var day = try today.through(try today.plus_days(6)).first_where(
    it => it > last_day and not copies(originals, it, schedule.now).is_empty()
  )

  var repeat = Repeat {}
  loop {
    added = copies(originals, day, schedule.now)
    if added.any(it => it.airs_at > schedule.now + 24h * 7) { return none }
    repeat.days.push(day)
    repeat.newscasts += added
    if added.size == originals.size { return repeat }
    day = try day.plus_days(1)
  }
}

fn copies(originals: [Details], day: time.Date, now: Moment) -> List<Details> {
  originals.filter_map(it => on_day(it, day)).filter(it => it.airs_at > now)
}

// This keeps the time that a clock shows, even when the clocks have changed in between.
fn on_day(newscast: Details, day: time.Date) -> Details? {
  of_day = time.time_of_day(newscast.airs_at + try locale.utc_offset(newscast.airs_at))
  Details { ..newscast, airs_at: try locale.moment_at(day, of_day) }
}
