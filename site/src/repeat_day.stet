// Most days have the same newscasts as the day before, so a producer can list them in one press.
import icons { Icon }
import locale
import time
import widgets/toasts
import ../../src/newscasts { Details, Schedule }
import ./times

// A newscast as it's copied to `day`. If the clocks skip its time that day, it airs that much
// later.
data Airing { details: Details, day: time.Date, is_skipped: Bool }

// `notices` say which newscasts are left out.
data Repeat { days: List<time.Date>, newscasts: List<Details>, notices: List<Text> }

pub view RepeatDayButton(schedule: Schedule) {
  live today = times.day_of(schedule.now)
  live repeat = next_repeat(schedule)

  if @repeat is some(Repeat { days, newscasts, notices }) {
    which_days = locale.list(days.map(day => when(day, @today)))
    <button
      on.click={
        await Server.newscasts.add_all(newscasts)
        for notice in notices { toasts.show(notice, kind: :warning, duration: 0s) }
      }
    >
      <Icon name={icons.copy_plus}/>
      "Repeat {newscasts.size.with_noun("newscast", "newscasts")} {which_days}"
    </button>
  }
}

fn when(day: time.Date, today: time.Date) -> Text {
  name = times.day_name(day, today)
  if time.days_between(today, day) <= 1 { name.lower_ascii() } else { "on {name}" }
}

// The last day that's listed, copied to the first day after it that has any of them still to air.
// The next press will copy the last day of this one, so it carries on until a day is just the same.
fn next_repeat(schedule: Schedule) -> Repeat? {
  last_day = times.day_of((try schedule.newscasts.last()).details.airs_at)
  originals =
    schedule.newscasts.map(it => it.details).filter(it => times.day_of(it.airs_at) == last_day)
  today = times.day_of(schedule.now)

  // The server takes newscasts up to a week ahead, which leaves six whole days to start on.
  first_day = try today.through(try today.plus_days(6))
    .first_where(it => it > last_day and not copies(originals, it, schedule.now).is_empty())

  var airings = List<Airing>()
  for day in first_day.through(try today.plus_days(7)) {
    airings += copies(originals, day, schedule.now)
    kept = airings.filter(it => rival(it, airings) is none)
    if kept.any(it => it.details.airs_at > schedule.now + 24h * 7) { return none }

    // Where the clocks skip a day's last hour, one of its newscasts may land on the next day.
    that_day = airing_on(day, kept)
    if that_day.size == originals.size and not that_day.any(it => it.is_skipped) {
      return Repeat {
        days: first_day.through(day).filter(it => not airing_on(it, kept).is_empty()),
        newscasts: kept.map(it => it.details),
        notices: airings.filter_map(it => rival(it, airings).map(other => notice(it, other))),
      }
    }
  }

  none
}

fn airing_on(day: time.Date, airings: [Airing]) -> List<Airing> {
  airings.filter(it => times.day_of(it.details.airs_at) == day)
}

fn copies(originals: [Details], day: time.Date, now: Moment) -> List<Airing> {
  originals.filter_map(it => on_day(it, day)).filter(it => it.details.airs_at > now)
}

// This keeps the time that a clock shows, even when the clocks have changed in between.
fn on_day(newscast: Details, day: time.Date) -> Airing? {
  usual = try on_the_clock(newscast.airs_at)
  airs_at = try locale.moment_at(day, usual)
  Airing {
    details: Details { ..newscast, airs_at },
    day,
    is_skipped: on_the_clock(airs_at) != usual,
  }
}

fn on_the_clock(moment: Moment) -> time.TimeOfDay? {
  time.time_of_day(moment + try locale.utc_offset(moment))
}

// The newscast whose usual minute a skipped one has landed on, and which keeps it.
fn rival(airing: Airing, airings: [Airing]) -> Details? {
  if not airing.is_skipped { return none }
  airings.first_where(
    it => not it.is_skipped and it.details.airs_at == airing.details.airs_at
  )?.details
}

fn notice(left_out: Airing, kept: Details) -> Text {
  reason = "the clocks skip its time and {kept.name} airs at {locale.moment_time(kept.airs_at)}"
  "{left_out.details.name} was left out on {times.full_day_name(left_out.day)}, since {reason}."
}
