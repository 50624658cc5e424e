// Where a producer lists the day's newscasts.
import locale
import time
import ../../src/newscasts { Newscast, Schedule }
import ./layout { Field, Shell }
import ./times

view PlanScreen() at "/plan" in Shell {
  live schedule = await Server.newscasts.schedule()

  <title>"Day plan"</title>
  <h1>"Day plan"</h1>
  <section>
    <h2>"Newscasts"</h2>
    <Days schedule={@schedule}/>
    <NewNewscastForm/>
  </section>
}

view Days(schedule: Schedule) {
  live today = times.day_of(schedule.now)
  live days = days_from(@today, schedule.newscasts)

  if @days.is_empty() { <p class="empty">"No newscasts are listed yet."</p> }
  for day in @days key day.day_number() {
    <div class="day">
      <h3>{times.day_name(day, @today)}</h3>
      <ul class="list">
        for newscast in schedule.newscasts if day_of(newscast) == day {
          <NewscastRow newscast={newscast}/>
        }
      </ul>
    </div>
  }
}

fn day_of(newscast: Newscast) -> time.Date { times.day_of(newscast.details.airs_at) }

fn days_from(today: time.Date, listed: [Newscast]) -> List<time.Date> {
  var days = List<time.Date>()
  for day in listed.map(day_of) {
    if day >= today and not days.has(day) { days.push(day) }
  }

  days
}

view NewscastRow(newscast: Newscast) {
  <li>
    <time>{locale.moment_time(newscast.details.airs_at)}</time>
    <div><strong>{newscast.details.name}</strong></div>
  </li>
}

view NewNewscastForm() {
  <form
    class="card inline-form"
    on.submit={
      await Server.newscasts.add(form)
      form.reset()
    }
  >
    <Field label="Name" name="name" placeholder="News at Six" required autocomplete="off"/>
    <Field label="Airs at" name="airs_at" type="datetime-local" required/>
    <button>"Add newscast"</button>
  </form>
}
