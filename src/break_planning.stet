// Adding, changing and ending breaks. Like a producer's change, a break is tried on a copy of the
// suite.
import ../share/shown_break { BreakMinutes, max_break_minutes }
import ./break_time { Break, Breaks, are_in_order, work_clock }
import ./clock
import ./clock { Minute }
import ./promises
import ./setbacks
import ./story { Story }
import ./suite { Suite }

// Of those that are under way or to come.
const max_breaks = 20

pub type Refusal =
  | is_over
  | keeps_start
  | starts_in_past
  | ends_in_past
  | too_far_off
  | too_many
  | overlaps(other: Break)
  | harms(story: Story)

// Adds this break, or puts it in place of the one that has its id.
pub fn place(edit suite: Suite, wanted: Break, now: Moment) {
  spec minute = clock.round_up(now)
  claim succeeds == is_accepted(old suite, wanted, now)
  claim identical(suite, Suite { ..old suite, breaks: suite.breaks })
  claim if fails { identical(suite, old suite) } else { suite.breaks.has(wanted) }
  claim every other in old suite.breaks {
    other.id == wanted.id or other.is_over(now) or suite.breaks.has(other)
  }

  claim if succeeds { promises.makes_nothing_late(old suite, suite, minute) }
  claim if succeeds { promises.breaks_leave_job_on_time(old suite, suite, minute) }

  suite = with_break(suite, wanted, now)
}

// The most minutes with which this break would be accepted. It's 0 if none would.
pub fn longest(suite: Suite, wanted: Break, now: Moment) -> Int {
  claim 0 <= result <= 240 and every minutes: BreakMinutes {
    minutes < result or is_accepted(suite, Break { ..wanted, minutes }, now) == (minutes == result)
  }

  for minutes in reverse 1..=max_break_minutes {
    if is_accepted(suite, Break { ..wanted, minutes }, now) { return minutes }
  }

  0
}

fn is_accepted(suite: Suite, wanted: Break, now: Moment) -> Bool {
  claim never panics

  _ = with_break(suite, wanted, now) catch _ { return false }
  true
}

// The suite as it would be with this break. This fails with the first reason to refuse it.
fn with_break(suite: Suite, wanted: Break, now: Moment) -> Suite {
  check_times(suite, wanted, now)
  others = other_breaks(suite, wanted, now)
  check_against(others, wanted, now)
  proposed = Suite { ..copy suite, breaks: inserted(others, wanted) }
  check_harmless(suite, proposed, clock.round_up(now))
  proposed
}

fn check_times(suite: Suite, wanted: Break, now: Moment) {
  saved = suite.breaks.first_where(other => other.id == wanted.id)
  if saved is some(was) and was.is_over(now) { fail Refusal.is_over }
  if saved is some(was) and was.is_under_way(now) {
    if wanted.starts_at != was.starts_at { fail Refusal.keeps_start }
  } else if wanted.starts_at < clock.round_down(now) {
    // The minute that a clock shows counts as now, or a break could never be asked to start at
    // once.
    fail Refusal.starts_in_past
  }

  minute = clock.round_up(now)
  if wanted.ends_at() < minute { fail Refusal.ends_in_past }
  if wanted.ends_at() > minute + clock.week { fail Refusal.too_far_off }
}

// The breaks that would be kept beside `wanted`.
fn other_breaks(suite: Suite, wanted: Break, now: Moment) -> List<Break> {
  claim are_in_order(result)

  proof other_breaks_stay_in_order(suite, wanted, now)
  kept = suite.current_breaks(now).filter(other => other.id != wanted.id)
  kept.filter_map(other => making_way(other, wanted, now))
}

// A break that was ended a moment ago gives up the rest of its last minute to one that starts now.
fn making_way(other: Break, wanted: Break, now: Moment) -> Break? {
  if not other.is_over(now) or not other.overlaps(wanted) { return other }
  minutes = try BreakMinutes.of(wanted.starts_at - other.starts_at)
  Break { ..other, minutes, ended_at: none }
}

fn check_against(others: [Break], wanted: Break, now: Moment) {
  if others.first_where(other => other.overlaps(wanted)) is some(other) {
    fail Refusal.overlaps(other)
  }

  if others.count(other => not other.is_over(now)) >= max_breaks { fail Refusal.too_many }
}

// Puts `wanted` among the others, in the order that they happen.
fn inserted(others: [Break], wanted: Break) -> Breaks {
  proved require are_in_order(others) and not others.any(other => other.overlaps(wanted))

  earlier = others.filter(other => other.starts_at < wanted.starts_at)
  later = others.filter(other => other.starts_at > wanted.starts_at)
  proof fits_between(earlier, wanted, later)
  earlier + [wanted] + later
}

// Unlike a story in line, the job may not be put back even if it has time to spare.
fn check_harmless(suite: Suite, proposed: Suite, now: Minute) {
  if suite.job is some(job) and not promises.breaks_leave_job_on_time(suite, proposed, now) {
    fail Refusal.harms(job.story)
  }

  if setbacks.first_harmed(suite, proposed, now) is some(story) { fail Refusal.harms(story) }
}

// Ends the break at this position if it's under way, and removes it if it's to come.
pub fn end(edit suite: Suite, position: Size, now: Moment) {
  require position < suite.breaks.size and not suite.breaks[position].is_over(now)
  spec minute = clock.round_up(now)
  claim identical(suite, Suite { ..old suite, breaks: suite.breaks })
  claim promises.makes_nothing_late(old suite, suite, minute)
  claim promises.breaks_leave_job_on_time(old suite, suite, minute)

  // The editor can then start at once.
  claim if old suite.breaks[position].is_under_way(now) {
    not suite.breaks.any(pause => pause.is_under_way(now))
  }

  was = copy suite.breaks[position]
  if BreakMinutes.of(clock.round_up(now) - was.starts_at) is some(minutes) {
    suite.breaks[position] = Break { ..was, minutes, ended_at: now }
  } else {
    _ = suite.breaks.remove(position)
  }

  prove every from: Int, to: Int {
    from > to
      or work_clock(suite.breaks, to) - work_clock(suite.breaks, from)
        >= work_clock(old suite.breaks, to) - work_clock(old suite.breaks, from)
  } by {
    unfold work_clock(suite.breaks, to)
    unfold work_clock(suite.breaks, from)
    unfold work_clock(old suite.breaks, to)
    unfold work_clock(old suite.breaks, from)
  }

  proof promises.more_time_harms_nobody(old suite, suite, minute)
}

// ## Only for the proofs that the breaks stay in order

proof fn other_breaks_stay_in_order(suite: Suite, wanted: Break, now: Moment) {
  spec kept = suite.current_breaks(now).filter(other => other.id != wanted.id)
  claim are_in_order(kept.filter_map(other => making_way(other, wanted, now)))

  filter_keeps_order(suite.current_breaks(now), other => other.id != wanted.id)
  making_way_keeps_order(kept, wanted, now)
}

proof fn making_way_keeps_order(breaks: [Break], wanted: Break, now: Moment) {
  require are_in_order(breaks)

  spec left = breaks.filter_map(other => making_way(other, wanted, now))
  claim are_in_order(left)
  claim every pause in left { pause.ends_at() <= breaks[breaks.size - 1].ends_at() }

  if breaks.size > 0 {
    making_way_keeps_order(breaks[..breaks.size - 1], wanted, now)
  }
}

proof fn filter_keeps_order(breaks: [Break], keeps: fn(Break) -> Bool) {
  require are_in_order(breaks)
  claim are_in_order(breaks.filter(keeps))

  if breaks.size > 0 { filter_keeps_order(breaks[..breaks.size - 1], keeps) }
}

proof fn fits_between(earlier: [Break], pause: Break, later: [Break]) {
  require are_in_order(earlier) and are_in_order(later)
  require every other in earlier { other.ends_at() <= pause.starts_at }
  require every other in later { pause.ends_at() <= other.starts_at }

  spec all = earlier + [pause] + later
  claim every j in 0..all.size {
    every i in 0..j { all[i].ends_at() <= all[j].starts_at }
  }
}
