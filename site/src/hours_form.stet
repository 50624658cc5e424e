// Where a producer opens and closes the suite.
import calls
import editing { Draft }
import locale
import time
import widgets/toasts
import ../../src/hours { Hours }
import ./layout { Field }
import ./masthead { SuiteStatus }
import ./times

pub view HoursForm(saved: Hours?, now: Moment) {
  var draft = Draft.of(saved).preset((edit new) => if saved is none { new.set(usual_hours(now)) })

  <form
    class="card"
    edits={edit @draft}
    key={saved is none}
    on.submit={
      await Server.hours.set(form)
      toasts.show("The suite's hours are saved.", kind: :success)
    }
  >
    <SuiteStatus hours={saved} now={now}/>
    <Field label="Opens" type="datetime-local" value={edit @draft.opens_at} required/>
    <Field label="Closes" type="datetime-local" value={edit @draft.closes_at} required/>
    <footer>
      if saved is some(hours) { <CloseButton hours={hours}/> }
      <button class="primary">
        if saved is none { "Open the suite" } else { "Save hours" }
      </button>
    </footer>
  </form>
}

view CloseButton(hours: Hours) {
  live decision = calls.deciding_on(hours)

  <button type="button" on.click={await Server.hours.close_now(@decision.seen)}>"Close now"</button>
}

// From now until the next 11:30 at night, which is after most stations' late news.
fn usual_hours(now: Moment) -> Hours {
  night = time.TimeOfDay { hour: 23, minute: 30, second: 0, ms: 0 }
  today = times.day_of(now)
  tonight = locale.moment_at(today, night) else now
  next_night = locale.moment_at(today.plus_days(1) else today, night) else now + 24h
  Hours { opens_at: now, closes_at: if tonight > now { tonight } else { next_night } }
}
