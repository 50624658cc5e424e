// Who may do what. Queries and mutations ask these functions, and don't test the user themselves.
// Stet makes two more tests: an export that takes `Staff` refuses anyone below a producer, and a
// call that's made `as_staff` refuses an account that `may_change_account` wouldn't offer.
// rules.stet then checks each change again, without this file.
//
// Everyone with an account was invited into the newsroom, and may read all of its work.
import calls
import server/backend { Staff, User }
import ./roles
import ./roles { Duty, Role }
import ./state { State }
import ./story { Story, Ticket }

pub fn has_duty(user: User, duty: Duty) -> Bool { roles.with_rank(user.role).has_duty(duty) }

pub fn permit(user: User, duty: Duty) {
  if not has_duty(user, duty) { fail calls.forbidden(whose_duty(duty)) }
}

table whose_duty(duty: Duty) -> Str {
  :request_time => "Only a reporter can ask for edit time."
  :run_suite    => "Only the video editor can start or finish a job."
  :plan_day     => "Only a producer can set the newscasts and the suite's hours."
  :plan_breaks  => "Only the video editor or a producer can plan breaks."
}

pub fn is_own(user: User, story: Story) -> Bool { story.reporter_id == user.id }

// For the story that's in the suite. The lineup asks this too.
pub fn may_add_time(user: User, story: Story) -> Bool {
  is_own(user, story) or has_duty(user, :run_suite)
}

pub type StoryAction = change | drop

// Returns why `user` may not do this to a waiting story, or none if they may. The lineup asks this
// too, so the page offers only what the server would allow.
pub fn story_refusal(user: User, story: Story, action: StoryAction) -> Str? {
  story_rules(action, roles.with_rank(user.role), is_own(user, story))
}

// The first row that matches wins.
table story_rules(action: StoryAction, role: Role, is_own: Bool) -> Str? {
  _       | _                   | true  => none
  _       | :producer or :admin | false => none
  :drop   | :editor             | false => none
  :drop   | :reporter           | false => "Only its reporter, a producer or the editor can drop a story."
  :change | _                   | false => "Only its reporter or a producer can change a story."
}

// Returns the story's position in `waiting`, if `user` may do this to it.
pub fn waiting_story(db: State, user: User, ticket: Ticket, action: StoryAction) -> Size {
  if db.suite.job is some(job) and job.story.ticket == ticket {
    fail calls.invalid("“{job.story.slug}” is already being edited, so it stays as it is.")
  }

  position =
    db.suite.position_of(ticket) else fail calls.invalid("That story is no longer in line.")
  if story_refusal(user, db.suite.waiting[position], action) is some(reason) {
    fail calls.forbidden(reason)
  }

  position
}

pub fn may_give_roles(staff: Staff) -> Bool { roles.with_rank(staff.role) is :admin }

pub fn permit_giving_roles(staff: Staff) {
  if not may_give_roles(staff) { fail calls.forbidden("You aren't allowed to do that.") }
}

// Whether People offers a menu for the account that has this id and rank.
pub fn may_change_account(staff: Staff, id: Str, rank: Int) -> Bool {
  rank < staff.role or (rank == staff.role and staff.role >= Role.admin.rank() and id != staff.id)
}
