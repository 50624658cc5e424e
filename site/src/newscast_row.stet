// One newscast in a producer's plan, which they can edit or remove.
import calls
import editing { Draft }
import icons { Icon }
import locale
import widgets/dialog
import ../../src/newscasts { Newscast }
import ./layout { Field }

pub view NewscastRow(newscast: Newscast, now: Moment) {
  live name = newscast.details.name
  live decision = calls.deciding_on(newscast)
  var is_editing = false

  fn remove() {
    if await dialog.confirm("Remove {@name}?", accept: "Remove it", is_destructive: true) {
      await Server.newscasts.remove(@decision.seen)
    }
  }

  <li>
    <time>{locale.moment_time(newscast.details.airs_at)}</time>
    <div><strong>{@name}</strong></div>
    if newscast.details.airs_at <= now { <span class="badge">"Aired"</span> }
    <button class="ghost icon" aria-label="Edit {@name}" on.click={@is_editing = true}>
      <Icon name={icons.pencil}/>
    </button>
    <button class="ghost icon" aria-label="Remove {@name}" on.click={await remove()}>
      <Icon name={icons.trash}/>
    </button>
    if @is_editing {
      <EditDialog newscast={newscast} on.close={@is_editing = false}/>
    }
  </li>
}

view EditDialog(newscast: Newscast, on.close) {
  var draft = Draft.of(newscast.details)

  <dialog.Dialog aria-label="Edit this newscast" on.close={on.close()}>
    <form
      edits={edit @draft}
      key={newscast.id}
      on.submit={
        await Server.newscasts.update(newscast.id, form)
        on.close()
      }
    >
      <h2>"Edit this newscast"</h2>
      <p class="muted">
        "Its stories follow a new airtime, as long as nothing in line would be late."
      </p>
      <Field label="Newscast name" value={edit @draft.name} required autocomplete="off"/>
      <Field label="Airtime" type="datetime-local" value={edit @draft.airs_at} required/>
      <footer>
        <button type="button" on.click={on.close()}>"Cancel"</button>
        <button class="primary">"Save"</button>
      </footer>
    </form>
  </dialog.Dialog>
}
