// What a person can do to a story that's waiting.
import calls
import editing { Draft }
import icons { Icon }
import widgets/dialog
import widgets/menus
import widgets/toasts
import ../../src/board { Board, Booking, Listing, Newscast }
import ../../src/requests { Details, Standing }
import ./layout { Field }
import ./times

pub view StoryMenu(story: Listing, board: Board) {
  live decision = calls.deciding_on(story.booking)
  live others = board.newscasts.filter(it => it.airs_at > board.now and it.airs_at != story.airs_at)
  live standing: Standing = if board.missed.has(story) { :missed } else { :in_line }
  var is_changing = false

  // This and `drop` tell the server what their question said, which may be stale by its answer.
  fn move_to(newscast: Newscast) {
    told = @standing
    question = "Move “{story.booking.slug}” to {newscast.name}?"
    detail = if told is :missed {
      "It goes behind the stories already booked for that newscast."
    } else {
      "It gives up its place, and goes behind the stories already booked for that newscast."
    }

    if await dialog.confirm(question, detail: detail, accept: "Move it") {
      await Server.requests.move(@decision.seen, newscast.id, told)
      toasts.show("Moved to {newscast.name}.", kind: :success)
    }
  }

  fn drop() {
    told = @standing
    question = "Drop “{story.booking.slug}”?"
    detail = if told is :missed {
      "It has missed its newscast."
    } else {
      "Its {story.booking.minutes} min will be free for others."
    }

    if await dialog.confirm(question, detail: detail, accept: "Drop it", is_destructive: true) {
      await Server.requests.drop(@decision.seen, told)
    }
  }

  <menus.Menu aria-label="Options for {story.booking.slug}" class="ghost icon small">
    view label() { <Icon name={icons.ellipsis}/> }
    if story.may_change {
      <menus.MenuItem on.click={@is_changing = true}>"Change name or minutes"</menus.MenuItem>
    }
    if story.may_change and not @others.is_empty() {
      <menus.Submenu>
        view label() { "Move to" }
        for newscast in @others {
          <menus.MenuItem on.click={await move_to(newscast)}>
            "{newscast.name}, {times.on_day(newscast.airs_at, board.now)}"
          </menus.MenuItem>
        }
      </menus.Submenu>
    }
    <menus.MenuItem on.click={await drop()}>"Drop from the lineup"</menus.MenuItem>
  </menus.Menu>
  if @is_changing {
    <ChangeDialog booking={story.booking} standing={@standing} on.close={@is_changing = false}/>
  }
}

view ChangeDialog(booking: Booking, standing: Standing, on.close) {
  var draft = Draft.of(Details { slug: booking.slug, minutes: booking.minutes })

  <dialog.Dialog aria-label="Change this story" on.close={on.close()}>
    <form
      edits={edit @draft}
      key={booking.ticket}
      on.submit={
        await Server.requests.change(booking.ticket, form)
        on.close()
      }
    >
      <h2>"Change this story"</h2>
      <p class="muted">
        if standing is :missed {
          "It has missed its newscast, so it can't get longer."
        } else {
          "It keeps its place. It can only get longer if nothing would be late."
        }
      </p>
      <Field label="Story name" value={edit @draft.slug} required autocomplete="off"/>
      <Field
        label="Editing minutes"
        inputmode="numeric"
        value={edit @draft.minutes}
        required
        autofocus
      />
      <footer>
        <button type="button" on.click={on.close()}>"Cancel"</button>
        <button class="primary">"Save"</button>
      </footer>
    </form>
  </dialog.Dialog>
}
