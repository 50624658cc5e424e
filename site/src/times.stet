// Times and lengths of time as the screens write them, in the device's time zone.
import locale
import time

pub fn day_of(moment: Moment) -> time.Date { locale.local_date(moment) else time.date(moment) }

pub fn day_name(day: time.Date, today: time.Date) -> Text {
  match time.days_between(today, day) {
    -1 => "Yesterday"
    0 => "Today"
    1 => "Tomorrow"
    else => "{locale.date(day, :weekday)}, {locale.date(day, :month_and_day)}"
  }
}
