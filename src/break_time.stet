// The editor's breaks as they're saved, and counting minutes around them. A working minute is one
// that's in no break.
import ../share/shown_break { BreakMinutes, BreakName }
import ./clock
import ./clock { Minute }

// `ended_at` is when it was cut short, if it was. `minutes` then runs to the end of that minute,
// since a minute that has begun is gone.
pub data Break {
  id: Text,
  name: BreakName,
  starts_at: Minute,
  minutes: BreakMinutes,
  ended_at: Moment? = none,
}

pub fn Break.ends_at(self) -> Int { @starts_at + @minutes }

pub fn Break.overlaps(self, other: Break) -> Bool {
  @starts_at < other.ends_at() and other.starts_at < @ends_at()
}

// The plan goes by `ends_at`, but a break that's cut short is over at once.
pub fn Break.is_over(self, now: Moment) -> Bool {
  @ends_at() <= clock.round_down(now) or (@ended_at is some(ended_at) and ended_at <= now)
}

pub fn Break.is_under_way(self, now: Moment) -> Bool {
  // Starting a job and the rule that it keeps both call this, so only this would notice a mistake.
  claim if @ended_at is none {
    result == (@starts_at * 60_000_000 <= now.micros() < (@starts_at + @minutes) * 60_000_000)
  }

  @starts_at <= clock.round_down(now) and not @is_over(now)
}

// These are in the order that they happen, and no two overlap.
pub type Breaks = List<Break> where are_in_order(it)

pub fn are_in_order(breaks: [Break]) -> Bool {
  every later in 0..breaks.size {
    every earlier in 0..later { breaks[earlier].ends_at() <= breaks[later].starts_at }
  }
}

// Exactly how much of the time between these moments was spent on breaks.
pub fn time_spent(breaks: Breaks, from: Moment, to: Moment) -> Duration {
  breaks.sum(pause => {
    over_at = pause.ended_at else clock.moment(pause.ends_at())
    max(0s, min(to, over_at) - max(from, clock.moment(pause.starts_at)))
  })
}

// Every break is over by then, since it's the last Minute and the longest break.
const end_of_time = 10_000_000_240

// A time or a length in minutes. The range is far wider than any plan needs, and yet too narrow for
// a sum to overflow.
pub type Count = Int where -100 * end_of_time <= it <= 100 * end_of_time

// How many working minutes there are from one time to another. It's negative if they're backward.
pub fn working_minutes(breaks: Breaks, from: Count, to: Count) -> Int {
  claim result == work_clock(breaks, to) - work_clock(breaks, from)
  claim result.abs() <= (to - from).abs()
  claim never panics

  to - from - (minutes_before(breaks, to) - minutes_before(breaks, from))
}

fn minutes_before(breaks: Breaks, time: Count) -> Int {
  claim result == time - work_clock(breaks, time)
  claim 0 <= result <= 240 * breaks.size
  claim never panics

  breaks.sum(pause => min(max(time, pause.starts_at), pause.ends_at()) - pause.starts_at)
}

// When this many minutes of work are done, if they begin as soon as they can from this time.
pub fn done_at(breaks: Breaks, from: Count, minutes: Count) -> Int {
  require minutes >= 1
  claim result == real_time(breaks, work_clock(breaks, from) + minutes)
  claim from + minutes <= result <= from + minutes + 240 * breaks.size
  claim result <= max(from, end_of_time) + minutes
  claim never panics

  proof runs_on_after_the_last(breaks, from, max(from, end_of_time) + minutes)
  var time = from + minutes - minutes_before(breaks, from)
  for at, pause in breaks {
    invariant time == real_time(breaks[..at], work_clock(breaks, from) + minutes)
    invariant time <= from + minutes + 240 * at

    if pause.starts_at < time { time += pause.minutes }
  }

  time
}

// ## Only for claims and their proofs

// The time by a clock that stands still during each break.
pub spec fn work_clock(breaks: [Break], time: Int) -> Int {
  opaque

  time - breaks.sum(pause => (time - pause.starts_at).clamp(0, pause.minutes))
}

// When that clock first shows this time.
pub spec fn real_time(breaks: [Break], shown: Int) -> Int {
  opaque

  last = breaks.last() else return shown
  time = real_time(breaks[..breaks.size - 1], shown)
  if last.starts_at < time { time + last.minutes } else { time }
}

proof fn shows_it_first(breaks: [Break], shown: Int) {
  require are_in_order(breaks)
  claim work_clock(breaks, real_time(breaks, shown)) == shown
  claim work_clock(breaks, real_time(breaks, shown) - 1) == shown - 1

  unfold real_time(breaks, shown)
  if breaks.size > 0 { shows_it_first(breaks[..breaks.size - 1], shown) }
}

proof fn runs_on_after_the_last(breaks: [Break], from: Int, to: Int) {
  require are_in_order(breaks) and from <= to
  claim 0 <= work_clock(breaks, to) - work_clock(breaks, from) <= to - from
  claim if breaks.last() is some(last) {
    work_clock(breaks, to) - work_clock(breaks, from) >= to - max(from, last.ends_at())
  }

  if breaks.size > 0 { runs_on_after_the_last(breaks[..breaks.size - 1], from, to) }
}

// It never goes back, and never runs faster than a real clock.
pub proof fn work_clock_is_steady(breaks: Breaks, from: Int, to: Int) {
  about work_clock(breaks, from), work_clock(breaks, to)
  claim if from <= to {
    0 <= work_clock(breaks, to) - work_clock(breaks, from) <= to - from
  }

  if from <= to { runs_on_after_the_last(breaks, from, to) }
}

pub proof fn real_time_is_shown(breaks: Breaks, shown: Int) {
  about real_time(breaks, shown)
  claim work_clock(breaks, real_time(breaks, shown)) == shown

  shows_it_first(breaks, shown)
}

// How many of the minutes between these times are in no break, going through them one by one.
pub spec fn count_free(breaks: [Break], from: Int, to: Int) -> Int {
  decreases max(0, to - from)

  if to <= from { return 0 }
  count_free(breaks, from, to - 1) + if is_free(breaks, to - 1) { 1 } else { 0 }
}

pub spec fn is_free(breaks: [Break], minute: Int) -> Bool {
  every pause in breaks {
    minute < pause.starts_at or pause.starts_at + pause.minutes <= minute
  }
}

pub proof fn ticks_when_free(breaks: [Break], minute: Int) {
  require are_in_order(breaks)
  claim work_clock(breaks, minute + 1)
    == work_clock(breaks, minute) + if is_free(breaks, minute) { 1 } else { 0 }

  if breaks.size > 0 { ticks_when_free(breaks[..breaks.size - 1], minute) }
}

pub proof fn counts_free_minutes(breaks: Breaks, from: Int, to: Int) {
  require from <= to
  decreases to - from
  claim count_free(breaks, from, to) == work_clock(breaks, to) - work_clock(breaks, from)

  if from < to {
    counts_free_minutes(breaks, from, to - 1)
    ticks_when_free(breaks, to - 1)
  }
}

// Work is done by a time exactly when there are enough working minutes before it.
pub proof fn is_done_by(breaks: Breaks, shown: Int, time: Int) {
  about real_time(breaks, shown), work_clock(breaks, time)
  claim (real_time(breaks, shown) <= time) == (shown <= work_clock(breaks, time))

  shows_it_first(breaks, shown)
}
