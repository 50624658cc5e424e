// What the log has to say, as tests on a change from one State to the next.
import server/saved_state { Tx }
import ./break_time
import ./state { LogEntry, State }
import ./story { Story, Ticket }

// Whether a job that has left the suite was logged as finished. No story may join the line in the
// same change, or the job could go back there under a new ticket.
pub fn job_leaves_finished(before: State, after: State) -> Bool {
  job = before.suite.job else return true
  after.suite.job is not none
    or (new_entry(before, after, job.story)?.outcome == :finished(job.started_at)
      and after.suite.waiting.all(story => before.suite.waiting.has(story)))
}

// Whether each story that was waiting still is, or has started, or has just been logged.
pub fn loses_no_story(before: State, after: State) -> Bool {
  before.suite.waiting.all(story => {
    is_booked(after, story.ticket) or new_entry(before, after, story) is not none
  })
}

// Whether each new entry says what happened, to which story, when, and who did it.
pub fn tells_the_truth(before: State, after: State, tx: Tx) -> Bool {
  after.log.all_changes(before.log, (ticket, _, written) => {
    written is some(entry)
      and entry.story.ticket == ticket
      and entry.at == tx.now
      and entry.by_id == tx.user_id
      and before.newscasts.get(entry.story.newscast_id)?.name == entry.newscast
      and has_happened(before, after, entry)
  })
}

fn has_happened(before: State, after: State, entry: LogEntry) -> Bool {
  story = entry.story
  has_left_line = before.suite.waiting.has(story) and not is_booked(after, story.ticket)
  match entry.outcome {
    :finished(started_at) => before.suite.job is some(job)
      and job.story == story
      and job.started_at == started_at
      and after.suite.job is none
      and entry.paused == break_time.time_spent(before.suite.breaks, started_at, entry.at)
    :dropped => has_left_line
    :moved(to) => has_left_line and after.suite.waiting.any(successor => {
      successor.ticket >= before.suite.next_ticket
        and successor.newscast_id != story.newscast_id
        and successor.is_alike(story)
        and after.newscasts.get(successor.newscast_id)?.name == to
    })
  }
}

pub fn new_entry(before: State, after: State, story: Story) -> LogEntry? {
  if before.log.has(story.ticket) { none } else { after.log.get(story.ticket) }
}

fn is_booked(state: State, ticket: Ticket) -> Bool {
  state.suite.job?.story.ticket == ticket
    or state.suite.waiting.any(story => story.ticket == ticket)
}
