// Converts between a percentage of uptime and minutes of downtime.
import ./spans { minutes_a_day }
import ./units { Downtime }

pub type Uptime = Decimal(3)

pub type Target = Uptime where 0 < it <= 100, "Enter a percentage above 0, and up to 100."

pub type Days = Int where 28 <= it <= 31

// A thousandth of a percent of a day is 0.0144 minutes, so an allowance needs no rounding.
const daily_step = 144

// The downtime that a target allows in a month of this many days.
pub fn allowance(target: Target, days: Days) -> Downtime {
  claim result.units * 100_000 == (100_000 - target.units) * days * minutes_a_day * 10_000

  Downtime.units((100_000 - target.units) * days * daily_step)
}

// This is rounded down, so that it never flatters the service.
pub fn uptime_after(downtime: Downtime, days: Days) -> Uptime {
  // The printed percentage is under a target just when that target's allowance was exceeded.
  claim every target: Target { (result < target) == (downtime > allowance(target, days)) }

  // It's the part of the month that wasn't downtime, or under a thousandth of a percent less.
  spec month = days * minutes_a_day * 10_000
  claim result.units * month <= (month - downtime.units) * 100_000 < (result.units + 1) * month

  Uptime.units(100_000 - downtime.units.ceil_div(days * daily_step))
}

expect allowance(99.9, 30) == 43.2
expect allowance(99.999, 31) == 0.4464
expect allowance(100, 28) == 0
expect uptime_after(0, 31) == 100
expect uptime_after(43.2, 30) == 99.9
expect uptime_after(43.2001, 30) == 99.899
expect uptime_after(43_200, 30) == 0
