// What's in the suite now, and what's next. The editor works from here.
import calls
import icons { Icon }
import widgets/dialog
import ../../src/board { Board, Booking, Job, Slot }
import ../../src/requests { Minutes }
import ../../src/work
import ./line { OutlookBadge }
import ./times

const extensions: List<Minutes> = [5, 15]

pub view SuitePanel(board: Board, may_run: Bool) {
  <div class="panel dark">
    <div class="current">
      if board.job is some(job) {
        <CurrentJob job={job} now={board.now}/>
        if may_run {
          <JobButtons job={job.slot} line={board.line}/>
        }
      } else {
        <p class="tally">"In the suite"</p>
        <h2 class="muted">"Nothing is being edited"</h2>
      }
    </div>
    <div class="next">
      <p class="tally">"Up next"</p>
      if board.line.first() is some(slot) {
        <Headline slot={slot}/>
        <p class="timing">
          "{times.on_day(slot.starts_at, board.now)}, for {slot.story.booking.minutes} min"
        </p>
        if may_run and board.job is none and not is_before_opening(board) {
          <StartButton booking={slot.story.booking} key={slot.story.booking.ticket}/>
        }
      } else {
        <h2 class="muted">"Nobody is waiting"</h2>
      }
    </div>
  </div>
}

fn is_before_opening(board: Board) -> Bool {
  board.hours is some(hours) and board.now < hours.opens_at
}

view Headline(slot: Slot) {
  <h2>{slot.story.booking.slug}</h2>
  <p class="byline">"{slot.story.reporter}, for {slot.story.newscast}"</p>
}

view CurrentJob(job: Job, now: Moment) {
  live slot = job.slot
  live total = (@slot.ready_at - @slot.starts_at) / 1m
  live left = min(@total, (@slot.ready_at - now) / 1m)

  <p class="tally lit">"In the suite"</p>
  <Headline slot={@slot}/>
  <progress
    aria-label="Time used"
    class.over={job.minutes_over > 0}
    max={@total}
    value={if job.minutes_over > 0 { @total } else { @total - @left }}
  ></progress>
  <div class="row">
    <p class="timing">
      "Started {times.on_day(@slot.starts_at, now)} · "
      if job.minutes_over > 0 {
        <strong class="warning">"{times.length(job.minutes_over)} over"</strong>
      } else {
        "ready {times.on_day(@slot.ready_at, now)} · "
        <strong>"{times.length(@left)} left"</strong>
      }
    </p>
    <span class="end"><OutlookBadge outlook={@slot.outlook}/></span>
  </div>
}

view StartButton(booking: Booking) {
  live decision = calls.deciding_on(booking)

  <div class="buttons">
    <button
      class="primary"
      aria-label="Start {booking.slug}"
      on.click={await Server.work.start(@decision.seen)}
    >
      <Icon name={icons.play}/>"Start"
    </button>
  </div>
}

view JobButtons(job: Slot, line: List<Slot>) {
  live booking = job.story.booking

  fn add_time(more: Minutes) {
    ticket = @booking.ticket
    warnings = warnings_for(job, line, more)
    if not warnings.is_empty() {
      (question, detail) = ("Add {more} minutes?", warnings.join(" "))
      if not await dialog.confirm(question, detail: detail, accept: "Add them anyway") { return }
    }

    await Server.work.add_time(ticket, more)
  }

  <div class="buttons">
    <button
      class="primary"
      aria-label="Finish {@booking.slug}"
      on.click={await Server.work.finish(@booking.ticket)}
    >
      <Icon name={icons.check}/>"Finish"
    </button>
    for more in extensions {
      <button on.click={await add_time(more)}>"Add {more} min"</button>
    }
  </div>
}

// A sentence for each story that these extra minutes would harm, in the order of work.
fn warnings_for(job: Slot, line: [Slot], more: Minutes) -> List<Text> {
  // The line is put back by less than that if it's waiting for opening time.
  free_at = job.ready_at + 1m * more
  delay = max(0s, free_at - (line.first()?.starts_at else free_at))
  delays = [(job, 1m * more)] + line.map(slot => (copy slot, delay))
  delays.filter_map(((slot, by)) => warning(slot, by))
}

fn warning(slot: Slot, delay: Duration) -> Text? {
  slug = slot.story.booking.slug
  match slot.outlook {
    :spare(minutes) if delay > 1m * minutes => "“{slug}” would no longer be ready in time."
    :past_closing if slot.ready_at + delay > slot.story.airs_at =>
      "“{slug}” would miss its newscast."
    else => none
  }
}
