// Where a producer lists the day's newscasts.
import time
import ../../src/newscasts { Newscast, Schedule }
import ./hours_form { HoursForm }
import ./layout { Field, Shell }
import ./newscast_row { NewscastRow }
import ./repeat_day { RepeatDayButton }
import ./times
import ../../src/hours

view PlanScreen() at "/plan" in Shell {
  live schedule = await Server.newscasts.schedule()
  live hours = await Server.hours.current()

  <title>"Day plan"</title>
  <header>
    <hgroup>
      <h1>"Day plan"</h1>
      <p>"List the newscasts and open the suite. Reporters can then ask for time."</p>
    </hgroup>
  </header>
  <div class="with-aside">
    <div class="stack">
      <h2>"Newscasts"</h2>
      <NewNewscastForm now={@schedule.now}/>
      <Days schedule={@schedule}/>
      <div><RepeatDayButton schedule={@schedule}/></div>
    </div>
    <aside class="stack">
      <h2>"Suite hours"</h2>
      <HoursForm saved={@hours} schedule={@schedule}/>
    </aside>
  </div>
}

view Days(schedule: Schedule) {
  live today = times.day_of(schedule.now)
  live days = days_from(@today, schedule.newscasts)

  if @days.is_empty() { <p class="empty">"No newscasts are listed yet."</p> }
  for day in @days key day.day_number() {
    <div class="day">
      <h3>{times.day_name(day, @today)}</h3>
      <ul class="list">
        for newscast in schedule.newscasts if day_of(newscast) == day {
          <NewscastRow newscast={newscast} now={schedule.now}/>
        }
      </ul>
    </div>
  }
}

fn day_of(newscast: Newscast) -> time.Date { times.day_of(newscast.details.airs_at) }

fn days_from(today: time.Date, listed: [Newscast]) -> List<time.Date> {
  var days = List<time.Date>()
  for day in listed.map(day_of) {
    if day >= today and not days.has(day) { days.push(day) }
  }

  days
}

view NewNewscastForm(now: Moment) {
  // allow(unchecked-edit): the form only adds, and only suggests a time today.
  <form
    class="card inline-form"
    on.submit={
      await Server.newscasts.add(form)
      form.reset()
    }
  >
    <Field label="Name" name="name" placeholder="News at Six" required autocomplete="off"/>
    <Field
      label="Airs at"
      name="airs_at"
      type="datetime-local"
      value="{times.day_of(now)}T18:00"
      required
    />
    <button>"Add newscast"</button>
  </form>
}
