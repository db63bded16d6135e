// The service credit that a contract gives for a month's downtime.
import json { Json }
import ./currencies { smallest_unit }
import ./units { Downtime, Money, Name, Percent, Share }
import ./uptime { Days, Target, allowance }

// The upper limit keeps any sum of fees far from overflowing.
pub type Fee = Money where 0 <= it <= 1_000_000_000_000, "Enter an amount from 0 to a trillion."

// If uptime is below `below`, the customer gets `credit` percent of their fee back.
pub data Level { below: Target, credit: Share }

// The levels may be in any order. The minimum is as it was entered, and is none if it was blank.
pub data Plan { key id: Int, name: Name, levels: List<Level>, minimum: Fee? = none }
pub Plan is Json

// The least that it promises a customer who has reached a level. It's 0 if there's no minimum.
pub fn Plan.minimum_credit(self) -> Fee { @minimum else 0 }

// Using exactly the allowance keeps the promise.
pub fn Level.is_reached(self, downtime: Downtime, days: Days) -> Bool {
  downtime > allowance(@below, days)
}

// The level that pays the most, of those that have been reached. If several pay the same, it's the
// one that was reached first.
pub fn Plan.level_reached(self, downtime: Downtime, days: Days) -> Level? {
  claim (result is none) == @levels.all(level => downtime <= allowance(level.below, days))
  claim if result is some(paid) { @levels.has(paid) and downtime > allowance(paid.below, days) }

  // The level is what earned the credit: within its allowance, the customer would have had less.
  claim if result is some(paid) {
    every level in @levels { level.below <= paid.below or level.credit < paid.credit }
  }

  @levels
    .filter(level => level.is_reached(downtime, days))
    .max_by(level => (level.credit, level.below))
}

pub fn Plan.credit(self, downtime: Downtime, days: Days) -> Percent {
  // A customer gets no less than any level that was reached, and nothing that no level gives.
  claim every level in @levels {
    if downtime > allowance(level.below, days) { result >= level.credit }
  }

  claim result == 0 or any level in @levels {
    downtime > allowance(level.below, days) and result == level.credit
  }

  @level_reached(downtime, days)?.credit else 0
}

// The first level that would raise the credit if there were more downtime. If several begin at the
// same uptime, it's the one that would be paid.
pub fn Plan.next_level(self, downtime: Downtime, days: Days) -> Level? {
  claim (result is none) == @levels.all(level => level.credit <= @credit(downtime, days))
  claim if result is some(next) {
    @levels.has(next) and downtime <= allowance(next.below, days)
  }

  // The credit that a customer is told comes next is what they'd get just past that allowance.
  claim if result is some(next) {
    @credit(allowance(next.below, days) + 0.0001, days) == next.credit
  }

  credit = @credit(downtime, days)
  @levels.filter(level => level.credit > credit).max_by(level => (level.below, level.credit))
}

// The credit stays as it is up to the next level's allowance, and rises just past it.
pub proof fn next_level_is_where_the_credit_rises(
  plan: Plan,
  now: Downtime,
  more: Downtime,
  days: Days,
) {
  require now <= more
  claim plan.credit(more, days) >= plan.credit(now, days)
  claim (plan.credit(more, days) > plan.credit(now, days))
    == (plan.next_level(now, days) is some(next) and more > allowance(next.below, days))
}

// A part of the currency's unit is rounded up, in the customer's favor, unless that passes the fee.
pub fn earned_credit(fee: Fee, credit: Percent, currency: Str) -> Money {
  require 0 <= credit <= 100
  claim is_payable(result, fee, credit, currency)

  // Nobody is billed for an outage, or paid more than they paid.
  claim 0 <= result <= fee

  unit = smallest_unit(currency)
  rounded_up = unit * (fee.units * credit.units).ceil_div(unit.units * 10_000)
  if rounded_up <= fee { rounded_up } else { rounded_up - unit }
}

// The amount is a whole number of the currency's unit, within the fee, and less than a unit from
// the exact figure. It's below that figure only if one more unit would pass the fee.
pub spec fn is_payable(amount: Money, fee: Fee, credit: Percent, currency: Str) -> Bool {
  unit = smallest_unit(currency).units
  excess = amount.units * 10_000 - fee.units * credit.units
  amount.units % unit == 0
    and 0 <= amount <= fee
    and -unit * 10_000 < excess < unit * 10_000
    and (excess >= 0 or amount.units + unit > fee.units)
}

// A minimum is rounded up as a credit is, and stops at the fee.
pub fn payable_minimum(minimum: Fee, fee: Fee, currency: Str) -> Money {
  unit = smallest_unit(currency)
  unit * min(minimum.units.ceil_div(unit.units), fee.units / unit.units)
}
