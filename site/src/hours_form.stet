// Where a producer opens and closes the suite.
import calls { Edit }
import editing { Draft }
import form_state
import locale
import time
import widgets/dialog
import widgets/toasts
import ../../src/hours { Hours }
import ../../src/newscasts { Schedule }
import ./layout { Field }
import ./masthead { SuiteStatus }
import ./times

pub view HoursForm(saved: Hours?, schedule: Schedule) {
  var draft =
    Draft.of(saved).preset((edit new) => if saved is none { new.set(usual_hours(schedule.now)) })

  fn save(change: Edit<Hours?>) {
    if saved is some(present) and form_state.typed(change) is some(wanted) {
      if not await may_replace(present, wanted, schedule) { return }
    }

    await Server.hours.set(change)
    toasts.show("The suite's hours are saved.", kind: :success)
  }

  <form class="card" edits={edit @draft} key={saved is none} on.submit={await save(form)}>
    <SuiteStatus hours={saved} now={schedule.now}/>
    <Field label="Opens" type="datetime-local" value={edit @draft.opens_at} required/>
    <Field label="Closes" type="datetime-local" value={edit @draft.closes_at} required/>
    <footer>
      if saved is some(hours) { <CloseButton hours={hours}/> }
      <button class="primary">
        if saved is none { "Open the suite" } else { "Save hours" }
      </button>
    </footer>
  </form>
}

view CloseButton(hours: Hours) {
  live decision = calls.deciding_on(hours)

  <button type="button" on.click={await Server.hours.close_now(@decision.seen)}>"Close now"</button>
}

// Asks first if a newscast would be shut out, and again if another is by the time that's answered.
fn may_replace(present: Hours, wanted: Hours, schedule: Schedule) -> Bool {
  question = "Keep the suite shut until {times.on_day(wanted.opens_at, schedule.now)}?"
  var names = shut_out(present, wanted, schedule), accepted = List<Text>()
  while names.any(name => not accepted.has(name)) {
    detail = "Nothing could be edited for {locale.list(names, :disjunction)}."
    if not await dialog.confirm(question, detail: detail, accept: "Save them anyway") {
      return false
    }

    accepted = names
    names = shut_out(present, wanted, await Server.newscasts.schedule())
  }

  true
}

// The newscasts that are still to air, and that the suite would no longer open in time for. Each
// has its airtime, since several days may have the same name.
fn shut_out(present: Hours, wanted: Hours, schedule: Schedule) -> List<Text> {
  Schedule { now, newscasts } = schedule
  lost = newscasts.filter(it => max(now, present.opens_at) < it.details.airs_at <= wanted.opens_at)
  lost.map(it => "{it.details.name} ({times.on_day(it.details.airs_at, now)})")
}

// From now until the next 11:30 at night, which is after most stations' late news.
fn usual_hours(now: Moment) -> Hours {
  night = time.TimeOfDay { hour: 23, minute: 30, second: 0, ms: 0 }
  today = times.day_of(now)
  tonight = locale.moment_at(today, night) else now
  next_night = locale.moment_at(today.plus_days(1) else today, night) else now + 24h
  Hours { opens_at: now, closes_at: if tonight > now { tonight } else { next_night } }
}
