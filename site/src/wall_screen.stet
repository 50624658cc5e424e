// The lineup for a monitor on the newsroom's wall. It has large type, and nothing to press.
import ../../src/board
import ./layout { Layout }
import ./line { OutlookBadge }
import ./masthead { Masthead }
import ./suite_panel { SuitePanel }
import ./times

// This many fit on a 16:9 screen.
const most_rows = 6

view WallScreen() at "/wall" in Layout {
  live board = await Server.board.current()

  task live { await Server.follow_changes() }

  <title>"Wall display"</title>
  <main class="wall dark">
    <Masthead title="Edit suite" board={@board}/>
    <SuitePanel board={@board} may_run={false}/>
    <ol>
      for slot in @board.line[..min(most_rows, @board.line.size)] key slot.story.booking.ticket {
        <li>
          <time>{times.on_day(slot.starts_at, @board.now)}</time>
          <strong>{slot.story.booking.slug}</strong>
          <span>{slot.story.reporter}</span>
          <span>{slot.story.newscast}</span>
          <OutlookBadge outlook={slot.outlook}/>
        </li>
      }
    </ol>
    <footer>
      <p>
        if @board.line.size > most_rows { "And {@board.line.size - most_rows} more" }
      </p>
      <a href="/">"Back to the lineup"</a>
    </footer>
  </main>
}
