// What became of each story, a day at a time.
import icons { Icon }
import locale
import time
import ../../src/history { Entry }
import ./layout { Shell }
import ./log_table { LogTable }
import ./times

view LogScreen(day: time.Date? = none) at "/log" in Shell {
  live now = await Server.history.this_minute()
  live today = times.day_of(@now)
  live shown = day else @today
  live entries = Server.history.day(start_of(@shown), start_of(@shown.plus_days(1) else @shown))

  <title>"Log"</title>
  <header>
    <hgroup><h1>"Log"</h1><p class="shown-day">{times.day_name(@shown, @today)}</p></hgroup>
    <nav class="row" aria-label="Days">
      if @shown.plus_days(-1) is some(earlier) {
        <a class="button" href="/log?day={earlier}">
          <Icon name={icons.chevron_left}/>"Day before"
        </a>
      }
      if @shown < @today and @shown.plus_days(1) is some(later) {
        <a class="button" href="/log?day={later}">"Day after"<Icon name={icons.chevron_right}/></a>
      }
    </nav>
  </header>
  if @entries is some(entries) {
    if entries.is_empty() {
      <p class="empty">"No story was finished, moved or dropped on this day."</p>
    } else {
      <Totals entries={entries}/>
      <LogTable entries={entries}/>
    }
  }
}

fn start_of(day: time.Date) -> Moment {
  locale.moment_at(day, time.TimeOfDay.from_ms_since_midnight(0)) else day.start_of_day()
}

view Totals(entries: List<Entry>) {
  live edited = entries.filter(entry => entry.minutes_taken is not none)
  live made_air = @edited.count(entry => entry.ending is :made_air)
  live booked = @edited.sum(entry => entry.minutes_booked)
  live taken = @edited.sum(entry => entry.minutes_taken else 0)

  <dl class="stats">
    <div><dt>"Stories edited"</dt><dd>"{@edited.size}"</dd></div>
    <div><dt>"Made air"</dt><dd>"{@made_air} of {@edited.size}"</dd></div>
    <div><dt>"Time booked for them"</dt><dd>{times.length(@booked)}</dd></div>
    <div><dt>"Time they took"</dt><dd>{times.length(@taken)}</dd></div>
  </dl>
}
