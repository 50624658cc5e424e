// A producer's changes can delay many stories at once, so each is tried on a copy of the suite.
import calls
import ./clock { Minute }
import ./setbacks
import ./story { Story }
import ./suite { Suite }

// Replaces `suite` with `proposed`, or refuses and names the story that would suffer.
pub fn adopt(edit suite: Suite, take proposed: Suite, now: Minute) {
  if setbacks.first_harmed(suite, proposed, now) is some(story) {
    fail calls.invalid(setbacks.explain(:new_airtime_or_hours, suite, story, now))
  }

  suite = proposed
}

// The suite as it would be if this newscast aired at another time.
pub fn with_airtime(suite: Suite, newscast_id: Str, airs_at: Minute) -> Suite {
  var proposed = copy suite
  proposed.waiting = suite.waiting.map(story => retimed(story, newscast_id, airs_at))
  if edit proposed.job is some(job) { job.story = retimed(job.story, newscast_id, airs_at) }
  proposed
}

fn retimed(story: Story, newscast_id: Str, airs_at: Minute) -> Story {
  Story { ..story, airs_at: if story.newscast_id == newscast_id { airs_at } else { story.airs_at } }
}
