// Takes each break's start and minutes.
pub fn breaks_at(spans: [(Minute, BreakMinutes)]) -> Breaks {
  spans.map(((starts_at, minutes)) => Break {
    id: "at {starts_at}",
    name: "Break",
    starts_at,
    minutes,
  })
}

test "work pauses at a break, unless it's done on the dot" {
  breaks = breaks_at([(30, 45)])
  expect [29, 30, 31].map(minutes => done_at(breaks, 0, minutes)) == [29, 30, 76]
  expect done_at(breaks, each(30, 50, 75), 1) == 76
  expect [30, 50, 75, 90].map(time => working_minutes(breaks, 0, time)) == [30, 30, 30, 45]
  expect working_minutes(breaks, 90, 0) == -45
}

type Gap = Int where 0 <= it <= 3
type Short = Int where 1 <= it <= 5
type Early = Int where 0 <= it <= 20

test "minutes are counted as they are one at a time" (
  gaps_and_lengths: List<(Gap, Short)>,
  from: Early,
) {
  var spans = List<(Minute, BreakMinutes)>(), is_working = List<Bool>()
  for (gap, minutes) in gaps_and_lengths {
    is_working.grow_by(gap, true)
    spans.push((is_working.size, minutes))
    is_working.grow_by(minutes, false)
  }

  is_working.grow_by(30, true)
  breaks = breaks_at(spans)
  var worked = 0
  for minute in from..is_working.size {
    expect working_minutes(breaks, from, minute) == worked
    if not is_working[minute] { continue }
    worked += 1
    expect done_at(breaks, from, worked) == minute + 1
  }
}
