// The first screen, which has the order of work in the suite.
import ../../src/account
import ../../src/board
import ./hours_form { SuiteStatus }
import ./layout { Shell }
import ./line { Line }
import ./request_form { RequestForm }
import ./times

view LineupScreen() at "/" in Shell {
  live me = await Server.account.me()
  live board = await Server.board.current()

  <title>"Lineup"</title>
  <header>
    <hgroup>
      <h1>"Lineup"</h1>
      <SuiteStatus hours={@board.hours} now={@board.now}/>
    </hgroup>
    <time class="clock">{times.on_day(@board.now, @board.now)}</time>
  </header>
  <div class.with-aside={@me.duties.has(:request_time)}>
    <Line board={@board} may_plan={@me.duties.has(:plan_day)}/>
    if @me.duties.has(:request_time) {
      <aside><RequestForm board={@board}/></aside>
    }
  </div>
}
