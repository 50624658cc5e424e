// The lineup for a monitor on the newsroom's wall. It has large type, and nothing to press.
import ../../src/board
import ./layout { Layout }
import ./line { MissedBadge, OutlookBadge }
import ./masthead { Masthead }
import ./suite_panel { SuitePanel }
import ./times

// This many fit on a 16:9 screen. A break's banner takes the room of one.
const most_rows = 6

view WallScreen() at "/wall" in Layout {
  live board = await Server.board.current()
  live rows = most_rows - @board.breaks.count(pause => pause.stage is :under_way)
  live slots = @board.line[..min(@rows, @board.line.size)]
  live missed = @board.missed[..min(@rows - @slots.size, @board.missed.size)]

  task live { await Server.follow_changes() }

  <title>"Wall display"</title>
  <main class="wall dark">
    <Masthead title="Edit suite" board={@board}/>
    <SuitePanel board={@board} may_run={false} may_add_time={false}/>
    <ol>
      for slot in @slots key slot.story.booking.ticket {
        <li>
          <time>{times.on_day(slot.starts_at, @board.now)}</time>
          <strong>{slot.story.booking.slug}</strong>
          <span>{slot.story.reporter}</span>
          <span>{slot.story.newscast}</span>
          <OutlookBadge outlook={slot.outlook}/>
        </li>
      }
      for story in @missed key story.booking.ticket {
        <li>
          <span></span>
          <strong>{story.booking.slug}</strong>
          <span>{story.reporter}</span>
          <span>{story.newscast}</span>
          <MissedBadge/>
        </li>
      }
    </ol>
    <footer>
      <p>{left_out(@board.line.size - @slots.size, @board.missed.size - @missed.size)}</p>
      <a href="/">"Back to the lineup"</a>
    </footer>
  </main>
}

table left_out(in_line: Int, missed: Int) -> Text {
  0 | 0 => ""
  _ | 0 => "And {in_line} more"
  0 | _ => "And {missed} missed"
  _ | _ => "And {in_line} more, and {missed} missed"
}
