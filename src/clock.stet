// The suite is planned in whole minutes. Each rounding here errs toward having less time.

// A time, as the number of minutes since 1970 began. The range covers every Moment.
pub type Minute = Int where -10_000_000_000 <= it <= 10_000_000_000

pub const day = 24 * 60
pub const week = 7 * day

// The minute that a clock shows at this moment. Deadlines are rounded this way.
pub fn round_down(moment: Moment) -> Minute {
  claim result * 60_000_000 <= moment.micros() < (result + 1) * 60_000_000

  moment.micros().floor_div(60_000_000)
}

// The first minute that hasn't yet begun. Work is planned from there.
pub fn round_up(moment: Moment) -> Minute {
  claim (result - 1) * 60_000_000 < moment.micros() <= result * 60_000_000

  moment.micros().ceil_div(60_000_000)
}

pub fn moment(minute: Int) -> Moment { Moment.epoch() + 1m * minute }

expect round_down(moment(90) + 59s) == 90 and round_up(moment(90) + 1s) == 91
expect round_down(moment(90)) == 90 and round_up(moment(90)) == 90
