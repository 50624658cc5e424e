// A producer's changes can delay many stories at once, so each is tried on a copy of the suite.
import calls
import ./clock { Minute }
import ./promises
import ./story { Story }
import ./suite { Suite }

// Replaces `suite` with `proposed`, or refuses and names the story that would suffer.
pub fn adopt(edit suite: Suite, take proposed: Suite, now: Minute) {
  if not promises.makes_nothing_late(suite, proposed, now) {
    story = promises.first_made_late(suite, proposed, now) else panic("one was made late")
    fail calls.invalid(explain(suite, story, now))
  }

  suite = proposed
}

fn explain(suite: Suite, story: Story, now: Minute) -> Text {
  position = suite.position_of(story.ticket)
    else return "That would make “{story.slug}” late, and it's being edited now."
  how = how_late(suite, suite.waiting[position], now)
  "That would make “{story.slug}” {how}. Shorten, move or drop it first."
}

// What a refused change would have made this story, which is waiting or being edited.
pub fn how_late(suite: Suite, story: Story, now: Minute) -> Text {
  is_late = if suite.job is some(job) and job.story.ticket == story.ticket {
    job.ready_at(suite.breaks, now) > suite.deadline(story.airs_at)
  } else {
    suite.spare(story, now) < 0
  }

  if is_late { "even later" } else { "late" }
}

// The suite as it would be if this newscast aired at another time.
pub fn with_airtime(suite: Suite, newscast_id: Str, airs_at: Minute) -> Suite {
  var proposed = copy suite
  proposed.waiting = suite.waiting.map(story => retimed(story, newscast_id, airs_at))
  if edit proposed.job is some(job) { job.story = retimed(job.story, newscast_id, airs_at) }
  proposed
}

fn retimed(story: Story, newscast_id: Str, airs_at: Minute) -> Story {
  Story { ..story, airs_at: if story.newscast_id == newscast_id { airs_at } else { story.airs_at } }
}
