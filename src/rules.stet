// Who may change what, as tests on a change from one State to the next.
import server/saved_state { Tx }
import ./promises
import ./roles
import ./roles { Duty }
import ./state { State }
import ./story { Story }
import ./suite { Suite }

fn has_duty(tx: Tx, duty: Duty) -> Bool { roles.with_rank(tx.role).has_duty(duty) }

pub fn may_set_names(before: State, after: State, tx: Tx) -> Bool {
  has_duty(tx, :plan_day)
    or after.names.all_changes(before.names, (member_id, _, _) => member_id == tx.user_id)
}

// Everyone joins as a reporter, so an invitation from a producer has no role to set.
pub fn may_set_roles(tx: Tx) -> Bool {
  roles.with_rank(tx.role) is :admin or tx.members.new_roles().is_empty()
}

pub fn may_set_plan(before: State, after: State, tx: Tx) -> Bool {
  same_newscasts = after.newscasts.all_changes(before.newscasts, (_, _, _) => false)
  has_duty(tx, :plan_day) or (same_newscasts and after.suite.hours == before.suite.hours)
}

pub fn may_set_breaks(before: Suite, after: Suite, tx: Tx) -> Bool {
  after.breaks == before.breaks or has_duty(tx, :plan_breaks)
}

pub fn may_set_job(before: Suite, after: Suite, tx: Tx) -> Bool {
  after.job?.started_at == before.job?.started_at or has_duty(tx, :run_suite)
}

pub fn may_set_extra_time(before: Suite, after: Suite, tx: Tx) -> Bool {
  was = before.job else return true
  job = after.job else return true
  job.extra_minutes == was.extra_minutes
    or has_duty(tx, :run_suite)
    or (job.extra_minutes > was.extra_minutes and was.story.reporter_id == tx.user_id)
}

// Whether this is just the editor's word that the job needs longer, which may make stories late.
pub fn is_editors_extra_time(before: Suite, after: Suite, tx: Tx) -> Bool {
  has_duty(tx, :run_suite) and promises.only_adds_time(before, after)
}

pub fn may_write_stories(before: Suite, after: Suite, tx: Tx) -> Bool {
  has_duty(tx, :plan_day)
    or after.waiting.all(story => story.reporter_id == tx.user_id or before.waiting.has(story))
}

pub fn may_remove_stories(before: Suite, after: Suite, tx: Tx) -> Bool {
  has_duty(tx, :plan_day)
    or has_duty(tx, :run_suite)
    or before.waiting.all(story => story.reporter_id == tx.user_id or after.waiting.has(story))
}

// A story with a new ticket is either a reporter's own request, or one that has just been moved.
pub fn may_add_stories(before: State, after: State, tx: Tx) -> Bool {
  after.suite.waiting.all(story => {
    story.ticket < before.suite.next_ticket
      or is_own_request(story, tx)
      or before.suite.waiting.any(was => was_moved_to(story, was, after))
  })
}

fn was_moved_to(story: Story, was: Story, after: State) -> Bool {
  was.reporter_id == story.reporter_id and after.log.get(was.ticket)?.outcome is some(:moved(_))
}

pub fn is_own_request(story: Story, tx: Tx) -> Bool {
  story.reporter_id == tx.user_id and has_duty(tx, :request_time)
}
