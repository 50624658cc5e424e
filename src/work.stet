// Starting jobs, adding time to them and finishing them. That's the video editor's part, though a
// reporter may add time to their own.
import calls { Seen }
import server/backend { Tx, User }
import ./access
import ./board
import ./board { Booking }
import ./clock
import ./clock { Minute }
import ./progress
import ./progress { Asker }
import ./setbacks
import ./state { State }
import ./story { Job, Minutes, Ticket }
import ./suite { Suite }

export mutation start(user: User, edit db: State, edit tx: Tx, seen: Seen<Booking>) {
  access.permit(user, :run_suite)
  ticket = seen.value.ticket
  progress.start(edit db.suite, ticket, tx.now) catch obstacle {
    fail calls.invalid(explain_obstacle(obstacle))
  }

  seen.check_unchanged(board.booking(current_job(db, ticket).story))
}

// From the editor, this is the one change that may make stories late, since it only reports what's
// happening. From a reporter it's a request, and has to fit like any other.
export mutation add_time(user: User, edit db: State, edit tx: Tx, ticket: Int, more: Minutes) {
  spec line = old db.suite
  spec minute = clock.round_up(old tx.now)
  spec is_editor = access.has_duty(user, :run_suite)

  claim succeeds
    == (line.job is some(was)
      and may_try_adding(user, was, ticket, more, line, minute)
      and (is_editor or progress.fits_longer(line, was, more, minute)))

  // Nothing changes but when the job will be ready, which is just that many working minutes later.
  claim if succeeds {
    line.job is some(was)
      and db.suite.job is some(is_now)
      and identical(db.suite, Suite {
        ..line,
        job: Job { ..was, extra_minutes: is_now.extra_minutes },
      })
      and is_now.spec_ready_at(line.breaks, minute) == progress.ready_with(line, was, more, minute)
  }

  claim if fails
      and line.job is some(was)
      and may_try_adding(user, was, ticket, more, line, minute) {
    fails calls.CallError(refusal) and any most: Int {
      progress.is_most_extra(most, line, was, minute) and refusal.message.ends_with(offer(most))
    }
  }

  job = current_job(db, ticket)
  if not access.may_add_time(user, job.story) {
    fail calls.forbidden("Only its reporter or the video editor can add time to a job.")
  }

  now = clock.round_up(tx.now)
  asker: Asker = if access.has_duty(user, :run_suite) { :editor } else { :reporter }
  progress.add_time(edit db.suite, job, more, asker, now) catch refusal {
    fail calls.invalid(explain_refusal(refusal, asker, db.suite, now))
  }
}

export mutation finish(user: User, edit db: State, edit tx: Tx, ticket: Int) {
  access.permit(user, :run_suite)
  job = current_job(db, ticket)
  db.record(tx, job.story, :finished(job.started_at))
  db.suite.job = none
}

// The ticket keeps a press on a stale screen from reaching the job that came after.
fn current_job(db: State, ticket: Ticket) -> Job {
  if db.suite.job is some(job) and job.story.ticket == ticket { return job }
  fail calls.invalid("That story isn't being edited now.")
}

fn explain_obstacle(obstacle: progress.Obstacle) -> Text {
  match obstacle {
    :busy(story) => "“{story.slug}” is in the suite. Finish it first."
    :not_open => "The suite hasn't opened yet."
    :on_break(pause) => "No job can start during {pause.name}."
    :not_waiting => "That story is no longer in line."
    :missed(story) => "“{story.slug}” has missed its newscast. It has to be moved or dropped."
    :out_of_turn(next) => "“{next.slug}” is next in line now."
  }
}

fn explain_refusal(refusal: progress.Refusal, asker: Asker, suite: Suite, now: Minute) -> Text {
  match refusal {
    :a_day_over => {
      advice = if asker is :editor {
        "Please mark it finished."
      } else {
        "Ask the editor to finish it."
      }

      "That job is a day over its booking. {advice}"
    }
    :harms(story, most) => "{setbacks.explain(:extra_time, suite, story, now)} {offer(most)}"
  }
}

fn offer(room: Int) -> Text {
  claim result.starts_with(if room == 0 { "No more minutes" } else { "Only {room} more minute" })

  if room == 0 { return "No more minutes would fit." }
  "Only {room} more {if room == 1 { "minute" } else { "minutes" }} would fit."
}

// It's the job that they meant, they may add time to it, and it would be at most a day over.
spec fn may_try_adding(
  user: User,
  job: Job,
  ticket: Int,
  more: Minutes,
  suite: Suite,
  now: Minute,
) -> Bool {
  job.story.ticket == ticket
    and (job.story.reporter_id == user.id or access.has_duty(user, :run_suite))
    and job.extra_minutes + job.minutes_over(suite.breaks, now) + more <= 24 * 60
}
