// The editor's breaks, and counting minutes around them. A working minute is one that's in no
// break.
import ./clock
import ./clock { Minute }

pub const max_break_minutes = 240

// A form shows the message that follows each `where`.
pub type BreakName = Text
  where not it.is_blank() and it.char_count() <= 40, "Name the break, in up to 40 characters."

pub type BreakMinutes = Int where 1 <= it <= 240, "A break lasts 1 to 240 minutes."

// `ended_at` is when it was cut short, if it was. `minutes` then runs to the end of that minute,
// since a minute that has begun is gone.
pub data Break {
  id: Text,
  name: BreakName,
  starts_at: Minute,
  minutes: BreakMinutes,
  ended_at: Moment? = none,
}

pub fn Break.ends_at(self) -> Int { @starts_at + @minutes }

pub fn Break.overlaps(self, other: Break) -> Bool {
  @starts_at < other.ends_at() and other.starts_at < @ends_at()
}

// The plan goes by `ends_at`, but the editor is free from this moment.
fn Break.over_at(self) -> Moment { @ended_at else clock.moment(@ends_at()) }

pub fn Break.is_over(self, now: Moment) -> Bool { @over_at() <= now }

pub fn Break.is_under_way(self, now: Moment) -> Bool {
  claim result
    == (@starts_at <= clock.round_down(now)
      and if @ended_at is some(ended_at) {
        now < ended_at
      } else {
        clock.round_down(now) < @starts_at + @minutes
      })

  clock.moment(@starts_at) <= now and not @is_over(now)
}

// These are in the order that they happen, and no two overlap.
pub type Breaks = List<Break> where are_in_order(it)

pub fn are_in_order(breaks: [Break]) -> Bool {
  every later in 0..breaks.size {
    every earlier in 0..later { breaks[earlier].ends_at() <= breaks[later].starts_at }
  }
}

// Exactly how much of the time between these moments was spent on breaks.
pub fn time_spent(breaks: Breaks, from: Moment, to: Moment) -> Duration {
  breaks.sum(pause => max(0s, min(to, pause.over_at()) - max(from, clock.moment(pause.starts_at))))
}

// How many working minutes there are from one time to another. It's negative if they're backward.
pub fn working_minutes(breaks: Breaks, from: Int, to: Int) -> Int {
  claim result == work_clock(breaks, to) - work_clock(breaks, from)

  to - from - (minutes_before(breaks, to) - minutes_before(breaks, from))
}

fn minutes_before(breaks: Breaks, time: Int) -> Int {
  claim result == time - work_clock(breaks, time)

  breaks.sum(pause => min(max(time, pause.starts_at), pause.ends_at()) - pause.starts_at)
}

// When this many minutes of work are done, if they begin as soon as they can from this time.
pub fn done_at(breaks: Breaks, from: Int, minutes: Int) -> Int {
  require minutes >= 1
  claim work_clock(breaks, result) == work_clock(breaks, from) + minutes
  claim work_clock(breaks, result - 1) == work_clock(breaks, result) - 1

  var time = from + minutes - minutes_before(breaks, from)
  for at, pause in breaks {
    invariant work_clock(breaks[..at], time) == work_clock(breaks, from) + minutes
    invariant work_clock(breaks[..at], time - 1) == work_clock(breaks, from) + minutes - 1

    if pause.starts_at < time { time += pause.minutes }
  }

  time
}

// The time by a clock that stands still during each break.
pub spec fn work_clock(breaks: [Break], time: Int) -> Int {
  time - breaks.sum(pause => (time - pause.starts_at).clamp(0, pause.minutes))
}

// It never goes back, and never runs faster than a real clock.
pub proof fn work_clock_is_steady(breaks: [Break], from: Int, to: Int) {
  require are_in_order(breaks) and from <= to
  claim 0 <= work_clock(breaks, to) - work_clock(breaks, from) <= to - from
  claim if breaks.last() is some(last) {
    work_clock(breaks, to) - work_clock(breaks, from) >= to - max(from, last.ends_at())
  }

  if breaks.size > 0 { work_clock_is_steady(breaks[..breaks.size - 1], from, to) }
}
