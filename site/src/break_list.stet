// The editor's breaks. Everyone sees the next 24 hours', and some may change them.
import calls
import editing { Draft }
import icons { Icon }
import widgets/dialog
import ../../share/shown_break { Pause }
import ../../src/board { Board }
import ../../src/breaks
import ./layout { Field }
import ./times

pub view BreakList(board: Board, may_change: Bool) {
  var is_adding = false
  var shows_later = false
  live open = board.breaks.filter(pause => pause.stage is not :over)
  live soon = @open.filter(pause => pause.starts_at() <= board.now + 24h)
  live later_count = @open.size - @soon.size
  live listed = if @shows_later { @open } else { @soon }

  if may_change or not @soon.is_empty() {
    <div class="card breaks">
      <header>
        <h2>"Breaks"</h2>
        if @soon.is_empty() { <p class="muted">"None in the next 24 hours"</p> }
        if may_change and @later_count > 0 {
          <button class="ghost small" on.click={@shows_later = not @shows_later}>
            "{if @shows_later { "Hide" } else { "Show" }} {@later_count} later"
          </button>
        }
        if may_change {
          <button class="small" on.click={@is_adding = true}>
            <Icon name={icons.plus}/>"Add a break"
          </button>
        }
      </header>
      <ul>
        for pause in @listed key pause.id() {
          <BreakRow pause={pause} now={board.now} may_change={may_change}/>
        }
      </ul>
    </div>
  }
  if @is_adding {
    <AddDialog now={board.now} on.close={@is_adding = false}/>
  }
}

view BreakRow(pause: Pause, now: Moment, may_change: Bool) {
  live decision = calls.deciding_on(pause.listed)
  var is_changing = false

  fn remove() {
    if await dialog.confirm("Remove {pause.name()}?", accept: "Remove it", is_destructive: true) {
      await Server.breaks.end(@decision.seen)
    }
  }

  <li class="pause">
    <time>{times.on_day(pause.starts_at(), now)}</time>
    <div class="about">
      <strong>{pause.name()}</strong>
      <small>"{pause.minutes()} min · until {times.on_day(pause.ends_at, now)}"</small>
    </div>
    if may_change {
      if pause.stage is :under_way {
        <button
          class="small"
          aria-label="End {pause.name()} now"
          on.click={await Server.breaks.end(@decision.seen)}
        >
          "End now"
        </button>
      }
      <button
        class="ghost icon small"
        aria-label="Change {pause.name()}"
        on.click={@is_changing = true}
      >
        <Icon name={icons.pencil}/>
      </button>
      if pause.stage is :to_come {
        <button
          class="ghost icon small"
          aria-label="Remove {pause.name()}"
          on.click={await remove()}
        >
          <Icon name={icons.trash}/>
        </button>
      }
    }
    if @is_changing {
      <ChangeDialog pause={pause} on.close={@is_changing = false}/>
    }
  </li>
}

view AddDialog(now: Moment, on.close) {
  <dialog.Dialog aria-label="Add a break" on.close={on.close()}>
    // allow(unchecked-edit): the form only adds, and only suggests the time now.
    <form
      on.submit={
        await Server.breaks.add(form)
        on.close()
      }
    >
      <h2>"Add a break"</h2>
      <p class="muted">"It can't make a story late, or put back the job in the suite."</p>
      <Field
        label="Break name"
        name="name"
        placeholder="Lunch"
        required
        autocomplete="off"
        autofocus
      />
      // Until it's typed in, this follows the clock, so the break can start at once.
      <Field label="Starts" name="starts_at" type="datetime-local" value={now} required/>
      <Field label="Break minutes" name="minutes" inputmode="numeric" required/>
      <footer>
        <button type="button" on.click={on.close()}>"Cancel"</button>
        <button class="primary">"Add break"</button>
      </footer>
    </form>
  </dialog.Dialog>
}

view ChangeDialog(pause: Pause, on.close) {
  var draft = Draft.of(pause.listed.details)

  // A start that was typed before the break began is left open, so that it can be put back.
  live is_start_fixed = pause.stage is :under_way and @draft.starts_at.value() == pause.starts_at()

  <dialog.Dialog aria-label="Change this break" on.close={on.close()}>
    <form
      edits={edit @draft}
      key={pause.id()}
      on.submit={
        await Server.breaks.update(pause.id(), form)
        on.close()
      }
    >
      <h2>"Change this break"</h2>
      <p class="muted">
        if pause.stage is :under_way {
          "It's under way, so it keeps its start, and its minutes count from then."
        } else {
          "It can't make a story late, or put back the job in the suite."
        }
      </p>
      <Field label="Break name" value={edit @draft.name} required autocomplete="off"/>
      <Field
        label="Starts"
        type="datetime-local"
        value={edit @draft.starts_at}
        disabled={@is_start_fixed}
        required
      />
      <Field
        label="Break minutes"
        inputmode="numeric"
        value={edit @draft.minutes}
        required
        autofocus
      />
      <footer>
        <button type="button" on.click={on.close()}>"Cancel"</button>
        <button class="primary">"Save"</button>
      </footer>
    </form>
  </dialog.Dialog>
}
