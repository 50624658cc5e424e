// The video editor's part: starting jobs, adding time to them and finishing them.
import calls { Seen }
import server/backend { Tx, User }
import ./access
import ./board
import ./board { Booking }
import ./clock
import ./progress
import ./state { State }
import ./story { Job, Minutes, Ticket }

export mutation start(user: User, edit db: State, edit tx: Tx, seen: Seen<Booking>) {
  access.permit(user, :run_suite)
  ticket = seen.value.ticket
  progress.start(edit db.suite, ticket, tx.now) catch obstacle {
    fail calls.invalid(explain(obstacle))
  }

  seen.check_unchanged(board.booking(current_job(db, ticket).story))
}

// This is the one change that may make stories late, since it only reports what's happening.
export mutation add_time(user: User, edit db: State, edit tx: Tx, ticket: Int, more: Minutes) {
  access.permit(user, :run_suite)
  now = clock.round_up(tx.now)
  db.suite.job = progress.extended(current_job(db, ticket), more, db.suite.breaks, now)
    else fail calls.invalid("That job is a day over its booking. Please mark it finished.")
}

export mutation finish(user: User, edit db: State, edit tx: Tx, ticket: Int) {
  access.permit(user, :run_suite)
  job = current_job(db, ticket)
  db.record(tx, job.story, :finished(job.started_at))
  db.suite.job = none
}

// The ticket keeps a press on a stale screen from reaching the job that came after.
fn current_job(db: State, ticket: Ticket) -> Job {
  if db.suite.job is some(job) and job.story.ticket == ticket { return job }
  fail calls.invalid("That story isn't being edited now.")
}

fn explain(obstacle: progress.Obstacle) -> Text {
  match obstacle {
    :busy(story) => "“{story.slug}” is in the suite. Finish it first."
    :not_open => "The suite hasn't opened yet."
    :on_break(pause) => "No job can start during {pause.name}."
    :not_waiting => "That story is no longer in line."
    :missed(story) => "“{story.slug}” has missed its newscast. It has to be moved or dropped."
    :out_of_turn(next) => "“{next.slug}” is next in line now."
  }
}
