// Times and lengths of time as the screens write them, in the device's time zone.
import locale
import time

pub fn day_of(moment: Moment) -> time.Date { locale.local_date(moment) else time.date(moment) }

pub fn day_name(day: time.Date, today: time.Date) -> Text {
  match time.days_between(today, day) {
    -1 => "Yesterday"
    0 => "Today"
    1 => "Tomorrow"
    else => full_day_name(day)
  }
}

pub fn full_day_name(day: time.Date) -> Text {
  "{locale.date(day, :weekday)}, {locale.date(day, :month_and_day)}"
}

// A time of day, as in "6:00 PM". If that isn't today, it's followed by the day.
pub fn on_day(moment: Moment, now: Moment) -> Text {
  of_day = locale.moment_time(moment)
  match time.days_between(day_of(now), day_of(moment)) {
    -1 => "{of_day} yesterday"
    0 => of_day
    1 => "{of_day} tomorrow"
    else => "{of_day} on {locale.date(day_of(moment), :month_and_day)}"
  }
}

pub fn length(minutes: Int) -> Text {
  match (minutes / 60, minutes % 60) {
    (0, _) => "{minutes} min"
    (hours, 0) => "{hours} h"
    (hours, rest) => "{hours} h {rest} min"
  }
}

expect [0, 59, 60, 135].map(length) == ["0 min", "59 min", "1 h", "2 h 15 min"]
