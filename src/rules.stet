// The rules about who may change what. `State.rules` checks them on every change.
import server/saved_state { Tx }
import ./roles
import ./state { State }
import ./suite { Suite }

pub fn check_duties(before: State, after: State, edit tx: Tx) {
  State { names, newscasts, suite, log: _ } = after
  role = roles.with_rank(tx.role)

  only_own_name = names.all_changes(before.names, (member_id, _, _) => member_id == tx.user_id)
  tx.guard_rule(
    "only a producer can set someone else's name",
    only_own_name or role.has_duty(:plan_day),
  )

  same_newscasts = newscasts.all_changes(before.newscasts, (_, _, _) => false)
  same_plan = same_newscasts and suite.hours == before.suite.hours
  tx.guard_rule("only a producer plans the day", same_plan or role.has_duty(:plan_day))

  same_work = suite.job?.started_at == before.suite.job?.started_at
    and suite.job?.extra_minutes == before.suite.job?.extra_minutes
  tx.guard_rule("only the editor runs the suite", same_work or role.has_duty(:run_suite))
}

pub fn check_owners(before: Suite, after: Suite, edit tx: Tx) {
  role = roles.with_rank(tx.role)
  is_producer = role.has_duty(:plan_day)

  only_own_written =
    after.waiting.all(story => story.reporter_id == tx.user_id or before.waiting.has(story))
  tx.guard_rule(
    "only its reporter or a producer books or changes a story",
    only_own_written or is_producer,
  )

  only_own_removed =
    before.waiting.all(story => story.reporter_id == tx.user_id or after.waiting.has(story))
  tx.guard_rule(
    "a reporter can't take another's story out of line",
    only_own_removed or is_producer or role.has_duty(:run_suite),
  )
}
