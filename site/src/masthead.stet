// A screen's heading, with the suite's hours and the station's clock.
import locale
import ../../src/board { Board }
import ../../src/hours { Hours }
import ./times

pub view Masthead(title: Str, board: Board) {
  <header class="masthead">
    <hgroup><h1>{title}</h1><SuiteStatus hours={board.hours} now={board.now}/></hgroup>
    <time class="clock">{locale.moment_time(board.now)}</time>
  </header>
}

pub view SuiteStatus(hours: Hours?, now: Moment) {
  match hours {
    none => <p class="status suite-status">"The suite is closed"</p>
    some(shift) if now < shift.opens_at => {
      <p class="status warning suite-status">
        "The suite opens at {times.on_day(shift.opens_at, now)}"
      </p>
    }
    some(shift) => {
      <p class="status success suite-status">"Open until {times.on_day(shift.closes_at, now)}"</p>
    }
  }
}
