// The first screen, which has the order of work in the suite.
import locale
import tab
import ../../src/account
import ../../src/board { Board }
import ../../src/history
import ./break_list { BreakList }
import ./hold
import ./layout { Shell }
import ./line { Line }
import ./masthead { Masthead }
import ./request_form { RequestForm }
import ./suite_panel { SuitePanel }
import ./timeline { Timeline }
import ./times

view LineupScreen() at "/" in Shell {
  live me = await Server.account.me()
  live board = await Server.board.current()
  live dropped = await Server.history.dropped_by_others()
  live may_request = @me.duties.has(:request_time)
  live may_plan = @me.duties.has(:plan_day)

  // A hidden tab doesn't follow changes by itself, and its title has to stay true.
  task keep_title_fresh {
    run while not tab.visible

    loop {
      await sleep(30s)
      Server.refresh()
    }
  }

  <title>{title(@board)}</title>
  <Masthead title="Lineup" board={@board}/>
  if @may_request and @board.hours is not none {
    <a class="button primary narrow-only" href="#request">"Ask for edit time"</a>
  }
  if @may_plan and @board.hours is none and not @board.newscasts.is_empty() {
    <p class="alert warning">
      <span>
        "Reporters can't ask for time until you " <a href="/plan">"open the suite"</a> "."
      </span>
    </p>
  }
  for entry in @dropped key entry.ticket {
    if entry.ending is :dropped(by) {
      <p class="alert danger dropped" role="status">
        "{by} dropped your story “{entry.slug}” at {locale.moment_time(entry.at)}."
      </p>
    }
  }
  <fieldset class="lineup" class.with-aside={@may_request} role="none" disabled={hold.is_on}>
    <div class="stack">
      <SuitePanel
        board={@board}
        may_run={@me.duties.has(:run_suite)}
        may_add_time={@board.job?.may_add_time == true}
      />
      <Timeline board={@board}/>
      <BreakList board={@board} may_change={@me.duties.has(:plan_breaks)}/>
      <Line board={@board} may_plan={@may_plan}/>
    </div>
    if @may_request { <aside><RequestForm board={@board}/></aside> }
  </fieldset>
}

// A reporter who is writing in another tab can still see when their turn comes.
fn title(board: Board) -> Text {
  mine = board.line.first_where(slot => slot.story.is_mine) else return "Lineup"
  "{times.on_day(mine.starts_at, board.now)}: {mine.story.booking.slug}"
}
