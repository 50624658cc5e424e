// Counting time around the lineup's Pauses, which are in the order that they happen.
import ../../share/shown_break { Pause }

// The time from one moment to a later one, leaving out breaks.
pub fn working_time(breaks: [Pause], from: Moment, to: Moment) -> Duration {
  to - from - breaks.sum(pause => {
    max(0s, min(to, pause.ends_at) - max(from, pause.starts_at()))
  })
}

// When this much work is done, if it begins at a moment that's in no break.
pub fn done_at(breaks: [Pause], from: Moment, work: Duration) -> Moment {
  var done = from + work
  for pause in breaks {
    if from <= pause.starts_at() < done { done += 1m * pause.minutes() }
  }

  done
}

// The breaks that work between these times has yet to resume after, as in "Lunch and Meeting".
pub fn pausing(breaks: [Pause], starts_at: Moment, ready_at: Moment) -> Text? {
  names = breaks
    .filter(pause => pause.stage is not :over and starts_at < pause.ends_at < ready_at)
    .map(pause => pause.name())
  last = try names.last()
  if names.size == 1 { last } else { "{names[..names.size - 1].join(", ")} and {last}" }
}

// When the editor is back from this break, and from any that follow it with no gap.
pub fn back_at(breaks: [Pause], current: Pause) -> Moment {
  var back = current.ends_at
  for pause in breaks {
    if pause.starts_at() == back { back = pause.ends_at }
  }

  back
}
