// What's in the suite now, and what's next. The editor works from here, and a reporter can add time
// to their own job.
import calls
import icons { Icon }
import widgets/dialog
import ../../share/shown_break { Pause }
import ../../src/board { Board, Booking, Job, Slot }
import ../../src/requests { Minutes }
import ../../src/work
import ./pauses { back_at, working_time }
import ./hold
import ./line { OutlookBadge, pause_text }
import ./times

const extensions: List<Minutes> = [5, 15]

pub view SuitePanel(board: Board, may_run: Bool, may_add_time: Bool) {
  live current_break = board.breaks.first_where(pause => pause.stage is :under_way)

  <div class="panel dark">
    if @current_break is some(pause) {
      back = times.on_day(back_at(board.breaks, pause), board.now)
      <p class="on-break" role="status">
        <Icon name={icons.pause}/>"{pause.name()}, back at {back}"
      </p>
    }
    <div class="current">
      if board.job is some(job) {
        <CurrentJob job={job} breaks={board.breaks} now={board.now}/>
        if may_add_time {
          <JobButtons job={job.slot} line={board.line} breaks={board.breaks} may_run={may_run}/>
        }
      } else {
        <p class="tally">"In the suite"</p>
        <h2 class="muted">"Nothing is being edited"</h2>
      }
    </div>
    <div class="next">
      <p class="tally">"Up next"</p>
      if board.line.first() is some(slot) {
        <Headline slot={slot}/>
        <p class="timing">
          "{times.on_day(slot.starts_at, board.now)}, for {slot.story.booking.minutes} min"
          {pause_text(slot, board.breaks)}
        </p>
        if may_run
            and board.job is none
            and @current_break is none
            and not is_before_opening(board) {
          <StartButton booking={slot.story.booking} key={slot.story.booking.ticket}/>
        }
      } else {
        <h2 class="muted">"Nobody is waiting"</h2>
      }
    </div>
  </div>
}

fn is_before_opening(board: Board) -> Bool {
  board.hours is some(hours) and board.now < hours.opens_at
}

view Headline(slot: Slot) {
  <h2>{slot.story.booking.slug}</h2>
  <p class="byline">"{slot.story.reporter}, for {slot.story.newscast}"</p>
}

view CurrentJob(job: Job, breaks: List<Pause>, now: Moment) {
  live slot = job.slot
  live total = working_time(breaks, @slot.starts_at, @slot.ready_at) / 1m
  live left = min(@total, working_time(breaks, now, @slot.ready_at) / 1m)

  <p class="tally lit">"In the suite"</p>
  <Headline slot={@slot}/>
  <progress
    aria-label="Time used"
    class.over={job.minutes_over > 0}
    max={@total}
    value={if job.minutes_over > 0 { @total } else { @total - @left }}
  ></progress>
  <div class="row">
    <p class="timing">
      "Started {times.on_day(@slot.starts_at, now)} · "
      if job.minutes_over > 0 {
        <strong class="warning">"{times.length(job.minutes_over)} over"</strong>
      } else {
        "ready {times.on_day(@slot.ready_at, now)} · "
        <strong>"{times.length(@left)} left"</strong>
        {pause_text(@slot, breaks)}
      }
    </p>
    <span class="end"><OutlookBadge outlook={@slot.outlook}/></span>
  </div>
}

view StartButton(booking: Booking) {
  live decision = calls.deciding_on(booking)

  <div class="buttons">
    <button
      class="primary"
      aria-label="Start {booking.slug}"
      on.click={await hold.around(() => await Server.work.start(@decision.seen))}
    >
      <Icon name={icons.play}/>"Start"
    </button>
  </div>
}

view JobButtons(job: Slot, line: List<Slot>, breaks: List<Pause>, may_run: Bool) {
  live booking = job.story.booking

  fn add_time(more: Minutes) {
    ticket = @booking.ticket
    warnings = warnings_for(job, line, breaks, more)

    // Only the editor can go ahead anyway. The server tells a reporter what would fit.
    if may_run and not warnings.is_empty() {
      (question, detail) = ("Add {more} minutes?", warnings.join(" "))
      if not await dialog.confirm(question, detail: detail, accept: "Add them anyway") { return }
    }

    await Server.work.add_time(ticket, more)
  }

  <div class="buttons">
    if may_run {
      <button
        class="primary"
        aria-label="Finish {@booking.slug}"
        on.click={await hold.around(() => await Server.work.finish(@booking.ticket))}
      >
        <Icon name={icons.check}/>"Finish"
      </button>
    }
    for more in extensions {
      <button on.click={await add_time(more)}>"Add {more} min"</button>
    }
  </div>
}

// A sentence for each story that these extra minutes would harm, in the order of work.
fn warnings_for(job: Slot, line: [Slot], breaks: [Pause], more: Minutes) -> List<Text> {
  // The line is put back by less than that if it's waiting for opening time.
  idle = working_time(breaks, job.ready_at, line.first()?.starts_at else job.ready_at)
  delay = max(0s, 1m * more - idle)
  delays = [(job, 1m * more)] + line.map(slot => (copy slot, delay))
  delays.filter_map(((slot, by)) => warning(slot, breaks, by))
}

// The delay is in working time, as the time to spare is.
fn warning(slot: Slot, breaks: [Pause], delay: Duration) -> Text? {
  slug = slot.story.booking.slug
  match slot.outlook {
    :spare(minutes) if delay > 1m * minutes => "“{slug}” would no longer be ready in time."
    :past_closing if delay > working_time(breaks, slot.ready_at, slot.story.airs_at) =>
      "“{slug}” would miss its newscast."
    else => none
  }
}
