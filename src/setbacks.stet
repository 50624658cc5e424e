// Which story a change would harm, and the sentence that says so. A producer's change, a break and
// a reporter's extra time are each tried on a copy of the suite, which is then judged here.
import ./clock { Minute }
import ./promises
import ./story { Story }
import ./suite { Suite }

// The first story in the order of work that `proposed` would make late or later, if there is one.
pub fn first_harmed(suite: Suite, proposed: Suite, now: Minute) -> Story? {
  claim never panics

  if not promises.job_is_no_worse_off(suite, proposed, now) { return proposed.job?.story }
  waiting = proposed.line(now) + proposed.missed(now)
  waiting.first_where(story => not promises.is_no_worse_off(story, suite, proposed, now))
}

pub type Cause = new_airtime_or_hours | new_break | extra_time

// `suite` is as it was before the change.
pub fn explain(cause: Cause, suite: Suite, harmed: Story, now: Minute) -> Text {
  slug = harmed.slug
  is_job = suite.job?.story.ticket == harmed.ticket
  match cause {
    :new_airtime_or_hours if is_job => "That would make “{slug}” late, and it's being edited now."
    :new_airtime_or_hours =>
      "That would make “{slug}” {how_late(suite, harmed, now)}. Shorten, move or drop it first."
    :new_break if is_job => "That would put back “{slug}”, which is being edited now."
    :new_break => "That would make “{slug}” {how_late(suite, harmed, now)}."
    :extra_time => "That would make “{slug}” {how_late(suite, harmed, now)}, so ask the editor."
  }
}

// This finds the story in `suite`, since `harmed` may have the airtime that was refused.
fn how_late(suite: Suite, harmed: Story, now: Minute) -> Text {
  is_late = if suite.job is some(job) and job.story.ticket == harmed.ticket {
    job.ready_at(suite.breaks, now) > suite.deadline(job.story.airs_at)
  } else {
    position = suite.position_of(harmed.ticket) else panic("these changes add no story")
    suite.spare(suite.waiting[position], now) < 0
  }

  if is_late { "even later" } else { "late" }
}

// A story is named exactly when the store's rule would refuse the change.
pub proof fn agrees_with_the_rule(suite: Suite, proposed: Suite, now: Minute) {
  claim (first_harmed(suite, proposed, now) is none)
    == promises.makes_nothing_late(suite, proposed, now)
}
