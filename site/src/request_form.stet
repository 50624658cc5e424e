// Where a reporter asks for time. The forecast is only a guide, since the line may change before
// the request arrives. The server decides.
import editing { Draft }
import widgets/toasts
import ../../share/shown_break { Pause }
import ../../src/board { Board, Newscast }
import ../../src/requests { Minutes, Wanted }
import ./pauses
import ./layout { Field }
import ./line
import ./times

const usual_minutes: List<Minutes> = [15, 30, 45, 60]

pub view RequestForm(board: Board) {
  live coming = board.newscasts.filter(newscast => newscast.airs_at > board.now)

  <div class="card stack" id="request">
    <h2>"Ask for edit time"</h2>
    if board.hours is none {
      <p class="muted">"You can ask once a producer has opened the suite."</p>
    } else if @coming.is_empty() {
      <p class="muted">"You can ask once a producer has listed a newscast."</p>
    } else {
      if board.job is some(job) and job.minutes_over > 0 {
        <p class="alert warning" role="status">
          "The job in the suite is running over, so these times may slip."
        </p>
      }
      <Form newscasts={@coming} breaks={board.breaks} now={board.now}/>
    }
  </div>
}

view Form(newscasts: List<Newscast>, breaks: List<Pause>, now: Moment) {
  var draft = Draft<Wanted>.blank()
  live chosen = newscasts.first_where(newscast => newscast.id == @draft.newscast_id.text())

  <form
    edits={edit @draft}
    key={1}
    on.submit={
      starts_at = await Server.requests.ask(form)
      form.reset()
      toasts.show("Booked. Your edit starts at {times.on_day(starts_at, now)}.", kind: :success)
    }
  >
    <Field label="Story" value={edit @draft.slug} required autocomplete="off"/>
    <fieldset class="choices">
      <legend>"Newscast"</legend>
      for newscast in newscasts {
        <label class.full={newscast.room == 0}>
          <input
            type="radio"
            name="newscast"
            aria-label={newscast.name}
            value={newscast.id}
            checked={edit @draft.newscast_id}
            required
          />
          <span>{newscast.name}<small>{times.on_day(newscast.airs_at, now)}</small></span>
          <small>{line.room_text(newscast.room)}</small>
        </label>
      }
    </fieldset>
    <div class="minutes">
      <Field label="Minutes" inputmode="numeric" value={edit @draft.minutes} required/>
      for minutes in usual_minutes {
        <button type="button" aria-label="{minutes} minutes" on.click={@draft.minutes.set(minutes)}>
          "{minutes}"
        </button>
      }
    </div>
    <div role="status" class="forecast">
      if @chosen is some(newscast) and @draft.minutes.value() is some(minutes) {
        <Forecast
          newscast={newscast}
          minutes={minutes}
          breaks={breaks}
          now={now}
          on.trim={@draft.minutes.set(value)}
        />
      }
    </div>
    <label>
      <input type="checkbox" checked={edit @draft.has_footage} required/>
      "My footage is in hand"
    </label>
    <button class="primary">"Book the suite"</button>
  </form>
}

view Forecast(
  newscast: Newscast,
  minutes: Minutes,
  breaks: List<Pause>,
  now: Moment,
  on.trim: Minutes,
) {
  if minutes <= newscast.room {
    ready_at = pauses.done_at(breaks, newscast.next_start, 1m * minutes)
    <p class="alert success">
      "That fits, from {times.on_day(newscast.next_start, now)} to {times.on_day(ready_at, now)}"
      if pauses.pausing(breaks, newscast.next_start, ready_at) is some(names) {
        ", pausing for {names}"
      }
      "."
    </p>
  } else if Minutes.of(newscast.room) is some(room) {
    <p class="alert warning">
      <span>"That won't fit."</span>
      <button type="button" class="link" on.click={on.trim(room)}>"Make it {room} min"</button>
    </p>
  } else {
    <p class="alert warning">"{newscast.name} is full."</p>
  }
}
