// The first screen, which has the order of work in the suite.
import tab
import ../../src/account
import ../../src/board { Board }
import ./hours_form { SuiteStatus }
import ./layout { Shell }
import ./line { Line }
import ./request_form { RequestForm }
import ./suite_panel { SuitePanel }
import ./timeline { Timeline }
import ./times

view LineupScreen() at "/" in Shell {
  live me = await Server.account.me()
  live board = await Server.board.current()

  // A hidden tab doesn't follow changes by itself, and its title has to stay true.
  task keep_title_fresh {
    run while not tab.visible

    loop {
      await sleep(30s)
      Server.refresh()
    }
  }

  <title>{title(@board)}</title>
  <header>
    <hgroup>
      <h1>"Lineup"</h1>
      <SuiteStatus hours={@board.hours} now={@board.now}/>
    </hgroup>
    <time class="clock">{times.on_day(@board.now, @board.now)}</time>
  </header>
  <SuitePanel board={@board} may_run={@me.duties.has(:run_suite)}/>
  <Timeline board={@board}/>
  <div class.with-aside={@me.duties.has(:request_time)}>
    <Line board={@board} may_plan={@me.duties.has(:plan_day)}/>
    if @me.duties.has(:request_time) {
      <aside><RequestForm board={@board}/></aside>
    }
  </div>
}

// A reporter who is writing in another tab can still see when their turn comes.
fn title(board: Board) -> Text {
  mine = board.line.first_where(slot => slot.is_mine) else return "Lineup"
  "{times.on_day(mine.starts_at, board.now)}: {mine.booking.slug}"
}
