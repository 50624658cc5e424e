// Who may do what. Queries and mutations ask these functions, and don't test the user themselves.
// Everyone with an account was invited into the newsroom, and may read all of its work.
import calls
import server/backend { User }
import ./roles
import ./roles { Duty }
import ./story { Story }

pub fn has_duty(user: User, duty: Duty) -> Bool { roles.with_rank(user.role).has_duty(duty) }

pub fn permit(user: User, duty: Duty) {
  if not has_duty(user, duty) { fail calls.forbidden(whose_duty(duty)) }
}

table whose_duty(duty: Duty) -> Str {
  :request_time => "Only a reporter can ask for edit time."
  :run_suite    => "Only the video editor can start, extend or finish a job."
  :plan_day     => "Only a producer can set the newscasts and the suite's hours."
}

pub fn is_own(user: User, story: Story) -> Bool { story.reporter_id == user.id }
