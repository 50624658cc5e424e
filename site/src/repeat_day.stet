// Most days have the same newscasts as the day before, so a producer can list them in one press.
import icons { Icon }
import locale
import time
import widgets/toasts
import ../../src/newscasts { Details, Schedule }
import ./times

// The server takes a newscast up to this many days ahead, counting each as 24 hours.
const days_ahead = 7

// A copy of a newscast. It's shifted if the clocks skip its usual time, and so it airs that much
// later.
data Airing { details: Details, copied_to: time.Date, is_shifted: Bool }

// Where the clocks skip a day's last hour, this may be the day after the one that it's copied to.
fn Airing.falls_on(self, day: time.Date) -> Bool { times.day_of(@details.airs_at) == day }

// `notices` say which newscasts are left out.
data Repeat { days: List<time.Date>, newscasts: List<Details>, notices: List<Text> }

pub view RepeatDayButton(schedule: Schedule) {
  live today = times.day_of(schedule.now)
  live repeat = next_repeat(schedule)

  if @repeat is some(Repeat { days, newscasts, notices }) {
    which_days = locale.list(days.map(day => when(day, @today)))
    <button
      on.click={
        await Server.newscasts.add_all(newscasts)
        for notice in notices { toasts.show(notice, kind: :warning, duration: 0s) }
      }
    >
      <Icon name={icons.copy_plus}/>
      "Repeat {newscasts.size.with_noun("newscast", "newscasts")} {which_days}"
    </button>
  }
}

fn when(day: time.Date, today: time.Date) -> Text {
  name = times.day_name(day, today)
  if time.days_between(today, day) <= 1 { name.lower_ascii() } else { "on {name}" }
}

// What a press would list, or none if it isn't offered.
fn next_repeat(schedule: Schedule) -> Repeat? {
  last_day = times.day_of((try schedule.newscasts.last()).details.airs_at)
  originals =
    schedule.newscasts.map(it => it.details).filter(it => times.day_of(it.airs_at) == last_day)
  first_day = try first_day_after(last_day, originals, schedule.now)
  repeat = try repeat_from(first_day, originals, schedule.now)
  if repeat.newscasts.any(it => it.airs_at > schedule.now + 24h * days_ahead) { return none }
  repeat
}

// The first on which any of the originals is still to air. The server's limit falls partway through
// a day, so a press starts no later than the day before that.
fn first_day_after(last_day: time.Date, originals: [Details], now: Moment) -> time.Date? {
  today = times.day_of(now)
  days = today.through(try today.plus_days(days_ahead - 1))
  days.first_where(day => day > last_day and not copies_to_air(originals, day, now).is_empty())
}

// The next press will copy the last day of this one, so it carries on until a day is just as usual.
fn repeat_from(first_day: time.Date, originals: [Details], now: Moment) -> Repeat? {
  var airings = List<Airing>()
  for day in first_day.through(try times.day_of(now).plus_days(days_ahead)) {
    airings += copies_to_air(originals, day, now)
    kept = airings.filter(it => rival(it, airings) is none)
    if is_as_usual(day, kept, originals) {
      return Repeat {
        days: first_day.through(day).filter(listed => kept.any(it => it.falls_on(listed))),
        newscasts: kept.map(it => it.details),
        notices: notices_for(airings),
      }
    }
  }

  none
}

// Whether this day has every one of the originals at its usual time, and nothing else.
fn is_as_usual(day: time.Date, airings: [Airing], originals: [Details]) -> Bool {
  that_day = airings.filter(it => it.falls_on(day))
  that_day.size == originals.size and not that_day.any(it => it.is_shifted)
}

fn copies_to_air(originals: [Details], day: time.Date, now: Moment) -> List<Airing> {
  originals.filter_map(it => copy_to(it, day)).filter(it => it.details.airs_at > now)
}

// This keeps the time that a clock shows, even when the clocks have changed in between.
fn copy_to(newscast: Details, day: time.Date) -> Airing? {
  usual = try on_the_clock(newscast.airs_at)
  airs_at = try locale.moment_at(day, usual)
  Airing {
    details: Details { ..newscast, airs_at },
    copied_to: day,
    is_shifted: on_the_clock(airs_at) != usual,
  }
}

fn on_the_clock(moment: Moment) -> time.TimeOfDay? {
  time.time_of_day(moment + try locale.utc_offset(moment))
}

// The newscast whose usual minute a shifted one has landed on. The shifted one is then left out.
fn rival(airing: Airing, airings: [Airing]) -> Details? {
  if not airing.is_shifted { return none }
  airings.first_where(
    it => not it.is_shifted and it.details.airs_at == airing.details.airs_at
  )?.details
}

fn notices_for(airings: [Airing]) -> List<Text> {
  airings.filter_map(it => rival(it, airings).map(kept => notice(it, kept)))
}

fn notice(left_out: Airing, kept: Details) -> Text {
  reason = "the clocks skip its time and {kept.name} airs at {locale.moment_time(kept.airs_at)}"
  day = times.full_day_name(left_out.copied_to)
  "{left_out.details.name} was left out on {day}, since {reason}."
}
