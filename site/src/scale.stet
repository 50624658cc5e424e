// A stretch of the day, laid out from left to right.

pub data Scale { start: Moment, end: Moment }

// Whole hours from `first` to `last`, on a clock that's `offset` ahead of UTC. A scale is never
// shorter than three hours, or longer than a day.
pub fn covering(first: Moment, last: Moment, offset: Duration) -> Scale {
  start = (first + offset).round_down(1h) - offset
  Scale { start, end: start + (last - start).round_up(1h).clamp(3h, 24h) }
}

// How far along a moment is, from 0 to 100. One that's off the scale is put at its edge.
pub fn Scale.percent(self, moment: Moment) -> F64 {
  length = @end - @start
  100.0 * (moment - @start).clamp(0s, length).float_seconds() / length.float_seconds()
}

// The hours to label, of which there are at most eight.
pub fn Scale.ticks(self) -> List<Moment> {
  hours = (@end - @start) / 1h
  step = hours.ceil_div(8)
  List.filled_by(hours.ceil_div(step), i => @start + 1h * (i * step))
}

test "a scale begins on the local hour, and has room for its last moment" {
  zero = Moment.epoch()
  expect covering(zero + 70m, zero + 301m, 0s) == Scale { start: zero + 1h, end: zero + 6h }
  expect covering(zero + 70m, zero + 80m, 330m) == Scale { start: zero + 30m, end: zero + 210m }
  expect covering(zero, zero + 99h, 0s).ticks().size == 8
  expect covering(zero, zero + 4h, 0s).percent(each(zero + 4h, zero + 9h)) == 100.0
}
