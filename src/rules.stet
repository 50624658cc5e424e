// Who may change what, as tests on a change from one State to the next.
import server/saved_state { Tx }
import ./logbook
import ./promises
import ./roles
import ./roles { Duty }
import ./state { State }
import ./story { Story }
import ./suite { Suite }

fn has_duty(tx: Tx, duty: Duty) -> Bool { roles.with_rank(tx.role).has_duty(duty) }

pub fn may_set_names(before: State, after: State, tx: Tx) -> Bool {
  has_duty(tx, :plan_day)
    or after.names.all_changes(before.names, (member_id, _, _) => member_id == tx.user_id)
}

// Everyone joins as a reporter, so an invitation from a producer has no role to set.
pub fn may_set_roles(tx: Tx) -> Bool {
  roles.with_rank(tx.role) is :admin or tx.members.new_roles().is_empty()
}

pub fn may_set_plan(before: State, after: State, tx: Tx) -> Bool {
  same_newscasts = after.newscasts.all_changes(before.newscasts, (_, _, _) => false)
  has_duty(tx, :plan_day) or (same_newscasts and after.suite.hours == before.suite.hours)
}

pub fn may_set_breaks(before: Suite, after: Suite, tx: Tx) -> Bool {
  after.breaks == before.breaks or has_duty(tx, :plan_breaks)
}

pub fn may_set_job(before: Suite, after: Suite, tx: Tx) -> Bool {
  after.job?.started_at == before.job?.started_at or has_duty(tx, :run_suite)
}

pub fn may_set_extra_time(before: Suite, after: Suite, tx: Tx) -> Bool {
  was = before.job else return true
  job = after.job else return true
  job.extra_minutes == was.extra_minutes
    or has_duty(tx, :run_suite)
    or (job.extra_minutes > was.extra_minutes and was.story.reporter_id == tx.user_id)
}

// Whether this is just the editor's word that the job needs longer, which may make stories late.
pub fn is_editors_extra_time(before: Suite, after: Suite, tx: Tx) -> Bool {
  has_duty(tx, :run_suite) and promises.only_adds_time(before, after)
}

pub fn may_write_stories(before: Suite, after: Suite, tx: Tx) -> Bool {
  has_duty(tx, :plan_day)
    or after.waiting.all(story => story.reporter_id == tx.user_id or before.waiting.has(story))
}

pub fn may_remove_stories(before: Suite, after: Suite, tx: Tx) -> Bool {
  has_duty(tx, :plan_day)
    or has_duty(tx, :run_suite)
    or before.waiting.all(story => story.reporter_id == tx.user_id or after.waiting.has(story))
}

// A story with a new ticket is either a reporter's own request, or one that has just been moved.
pub fn may_add_stories(before: State, after: State, tx: Tx) -> Bool {
  after.suite.waiting.all(story => {
    story.ticket < before.suite.next_ticket
      or may_ask_for(story, tx)
      or before.suite.waiting.any(was => was_moved_to(story, was, after))
  })
}

fn was_moved_to(story: Story, was: Story, after: State) -> Bool {
  was.reporter_id == story.reporter_id and after.log.get(was.ticket)?.outcome is some(:moved(_))
}

fn may_ask_for(story: Story, tx: Tx) -> Bool {
  story.reporter_id == tx.user_id and has_duty(tx, :request_time)
}

// A moved story gets a new ticket, and two stories can be alike, so they're matched by counting.
// Any that are left over have to be the user's own requests.
pub fn books_each_move_once(before: State, after: State, tx: Tx) -> Bool {
  (booked, moved) = (newly_booked(before, after), newly_moved(before, after))
  booked.all(story => {
    left_over = booked.count(it => it.is_alike(story)) - moved.count(it => it.is_alike(story))
    left_over == 0 or (left_over > 0 and may_ask_for(story, tx))
  })
}

fn newly_booked(before: State, after: State) -> List<Story> {
  after.suite.waiting.filter(story => story.ticket >= before.suite.next_ticket)
}

fn newly_moved(before: State, after: State) -> List<Story> {
  before.suite.waiting.filter(story => is_newly_moved(before, after, story))
}

fn is_newly_moved(before: State, after: State, story: Story) -> Bool {
  logbook.new_entry(before, after, story)?.outcome is some(:moved(_))
}

// Moving just the story at this position keeps that rule.
pub proof fn one_move_is_booked_once(
  before: State,
  after: State,
  tx: Tx,
  position: Size,
  successor: Story,
) {
  require position < before.suite.waiting.size
  require every i, story in before.suite.waiting {
    is_newly_moved(before, after, story) == (i == position)
  }

  require after.suite.waiting == before.suite.without(position).waiting + [successor]
  require successor.ticket >= before.suite.next_ticket
    and successor.is_alike(before.suite.waiting[position])
  claim books_each_move_once(before, after, tx)

  waiting = before.suite.waiting
  prove newly_booked(before, after) == [successor]
  prove waiting == waiting[..position] + [waiting[position]] + waiting[position + 1..]
  prove waiting[..position].filter(story => is_newly_moved(before, after, story)).size == 0
  prove waiting[position + 1..].filter(story => is_newly_moved(before, after, story)).size == 0
  prove newly_moved(before, after) == [waiting[position]]
}
