// A month's statement: each region's total, and each customer's credit.
import time
import ./contracts { Contracts }
import ./credits { Level, Plan, earned_credit, is_payable, payable_minimum }
import ./currencies { smallest_unit }
import ./ledgers { Item, Ledger, minute_by_minute }
import ./outages { Outage }
import ./records { Customer, Region, Terms }
import ./spans { Month, minutes_a_day, span_of }
import ./units { Downtime, Money, Percent }
import ./uptime { Days, allowance, uptime_after }

pub data RegionTotal { region: Region, ledger: Ledger }

// How a customer's month went. They're judged by the worst of their regions. What they're to be
// paid is `due()`.
pub data Account {
  customer: Customer,
  plan: Plan,
  worst_region: Region,
  downtime: Downtime,
  credit: Percent,
  // What that percentage of their fee comes to, after rounding.
  earned: Money,
  // Their credit for the whole month: what they earned, or more if the plan's minimum raises it.
  full_credit: Money,
  reached: Margin?,
  next: Margin?,
  // In a correction, what the month's earlier issues gave them.
  issued_before: Money = 0,
}

pub fn Account.is_raised(self) -> Bool { @full_credit > @earned }

// It was raised, but the fee kept it below the minimum.
pub fn Account.is_capped(self) -> Bool { @is_raised() and @full_credit < @plan.minimum_credit() }

// What this statement pays. A credit is never taken back, so it isn't below zero.
pub fn Account.due(self) -> Money { max(@full_credit - @issued_before, 0) }

pub fn Account.overpaid(self) -> Money {
  // Nobody is both owed and overpaid, and the one that they are is the whole difference.
  claim min(result, @due()) == 0
    and @due().units - result.units == @full_credit.units - @issued_before.units

  max(@issued_before - @full_credit, 0)
}

// A level, and how far the downtime was from that level's allowance.
pub data Margin { level: Level, distance: Downtime }

// Which issue of a closed month a statement is.
pub data Stamp { number: Int, date: time.Date }

pub data Statement {
  terms: Terms,
  month: Month,
  days: Days,
  allowance: Downtime,
  regions: List<RegionTotal>,
  accounts: List<Account>,
  stamp: Stamp? = none,
}

pub fn Statement.new(contracts: Contracts, outages: [Outage], month: Month) -> Statement {
  // Every region is listed, with the total that the rules give it.
  claim result.regions.map(it => it.region) == contracts.regions
  claim every it in result.regions {
    it.ledger.total.units
      == minute_by_minute(outages, it.region.id, span_of(month), contracts.terms.notice)
  }

  // All that's claimed of a ledger's lines is true of a statement's.
  claim every it in result.regions {
    identical(it.ledger, Ledger(outages, it.region.id, span_of(month), contracts.terms.notice))
  }

  // Every customer is listed, and judged by the worst of their own regions.
  claim result.accounts.map(it => it.customer) == contracts.customers
  claim every account in result.accounts { is_judged_by_worst(account, result.regions) }

  // The allowance and the credits are for a month of this length, under each customer's own plan.
  claim result.days * minutes_a_day == span_of(month).minutes()
  claim result.allowance == allowance(contracts.terms.target, result.days)
  claim every account in result.accounts { is_paid_by_plan(account, contracts.plans, result.days) }

  // Rounding costs nobody a whole unit, and only the plan's minimum adds to what was earned.
  claim every account in result.accounts {
    is_payable(account.earned, account.customer.fee, account.credit, contracts.terms.currency)
  }

  claim every account in result.accounts { has_its_minimum(account, contracts.terms.currency) }

  // Whatever the minimum, every credit can be paid, isn't lowered and is within the fee.
  claim every account in result.accounts {
    account.full_credit.units % smallest_unit(contracts.terms.currency).units == 0
      and account.earned <= account.full_credit <= account.customer.fee
  }

  // Nobody is paid for a month that kept all of their plan's promises.
  claim every account in result.accounts {
    account.full_credit == 0
      or account.plan.levels.any(level => account.downtime > allowance(level.below, result.days))
  }

  // A region is said to have gone over just when its printed uptime is below the target.
  claim every it in result.regions {
    result.is_over(it) == (uptime_after(it.ledger.total, result.days) < contracts.terms.target)
  }

  // Each customer is told truly how far they are past their level, and short of the next.
  claim every account in result.accounts {
    has_true_level(account, result.days) and has_true_next_level(account, result.days)
  }

  // Each credit is due in full.
  claim every account in result.accounts { account.due() == account.full_credit }

  claim result.terms == contracts.terms and result.month == month

  terms = contracts.terms
  days = time.days_in_month(month.year, month.month)
  regions = contracts.regions.map(region => {
    RegionTotal { region, ledger: Ledger(outages, region.id, span_of(month), terms.notice) }
  })

  accounts = contracts.customers.map(customer => settle(customer, contracts, regions, days))
  Statement { terms, month, days, allowance: allowance(terms.target, days), regions, accounts }
}

fn settle(customer: Customer, contracts: Contracts, regions: [RegionTotal], days: Days) -> Account {
  claim identical(result.customer, customer) and is_judged_by_worst(result, regions)
  claim is_paid_by_plan(result, contracts.plans, days)
  claim is_payable(result.earned, customer.fee, result.credit, contracts.terms.currency)
  claim has_its_minimum(result, contracts.terms.currency)
  claim has_true_level(result, days) and has_true_next_level(result, days)
  claim result.issued_before == 0

  plan = contracts.plan_of(customer)
  worst = regions.filter(it => customer.regions.has(it.region.id)).max_by(it => it.ledger.total)
    else panic("contracts have their customers' regions")
  downtime = worst.ledger.total
  credit = plan.credit(downtime, days)
  reached = plan.level_reached(downtime, days)
  currency = contracts.terms.currency
  earned = earned_credit(customer.fee, credit, currency)
  least = payable_minimum(plan.minimum_credit(), customer.fee, currency)
  Account {
    customer,
    plan,
    worst_region: worst.region,
    downtime,
    credit,
    earned,
    full_credit: if reached is none { earned } else { max(earned, least) },
    reached: reached.map(level => margin_to(level, downtime, days)),
    next: plan.next_level(downtime, days).map(level => margin_to(level, downtime, days)),
  }
}

// With the minimum and the rounding too, a worse month never pays a customer less.
pub proof fn more_downtime_never_pays_less(
  better: Account,
  worse: Account,
  days: Days,
  currency: Str,
) {
  require identical(better.plan, worse.plan) and better.customer.fee == worse.customer.fee
  require better.downtime <= worse.downtime

  // Each account is as `Statement.new` claims that it is.
  require every it in [better, worse] {
    it.credit == it.plan.credit(it.downtime, days)
      and is_payable(it.earned, it.customer.fee, it.credit, currency)
      and has_its_minimum(it, currency)
      and has_true_level(it, days)
  }

  claim better.full_credit <= worse.full_credit
}

fn margin_to(level: Level, downtime: Downtime, days: Days) -> Margin {
  Margin { level, distance: (allowance(level.below, days) - downtime).abs() }
}

spec fn is_judged_by_worst(account: Account, regions: [RegionTotal]) -> Bool {
  used = regions.filter(it => account.customer.regions.has(it.region.id))
  used.all(it => it.ledger.total <= account.downtime)
    and used.any(it => it.region == account.worst_region and it.ledger.total == account.downtime)
}

spec fn is_paid_by_plan(account: Account, plans: [Plan], days: Days) -> Bool {
  plans.has(account.plan)
    and account.plan.id == account.customer.plan
    and account.credit == account.plan.credit(account.downtime, days)
}

// Someone who reached a level and earned less than the minimum gets the fewest whole units that
// meet it, or else as many as their fee holds. Everyone else gets just what they earned.
spec fn has_its_minimum(account: Account, currency: Str) -> Bool {
  minimum = account.plan.minimum else 0
  if account.reached is none or account.earned >= minimum {
    return account.full_credit == account.earned
  }

  (amount, fee) = (account.full_credit.units, account.customer.fee.units)
  unit = smallest_unit(currency).units
  amount % unit == 0
    and account.earned.units <= amount <= fee
    and amount - unit < minimum.units
    and (amount >= minimum.units or amount + unit > fee)
}

// The level that's named is one of the plan's, pays the credit, and was missed by that distance.
spec fn has_true_level(account: Account, days: Days) -> Bool {
  reached = account.reached else return account.credit == 0
  account.plan.level_reached(account.downtime, days) == reached.level
    and reached.level.credit == account.credit
    and reached.distance > 0
    and account.downtime.units - reached.distance.units
      == allowance(reached.level.below, days).units
}

// With `distance` more downtime the plan would pay the same, and just past that it would
// pay the next level's credit. If there's no next level, none of the plan's pays more.
spec fn has_true_next_level(account: Account, days: Days) -> Bool {
  plan = account.plan
  next = account.next else return plan.levels.all(level => level.credit <= account.credit)
  line = allowance(next.level.below, days)
  plan.levels.has(next.level)
    and next.distance >= 0
    and account.downtime.units + next.distance.units == line.units
    and plan.credit(line, days) == account.credit
    and plan.credit(line + 0.0001, days) == next.level.credit
    and next.level.credit > account.credit
}

pub fn Statement.credits_due(self) -> Money {
  claim result.units == @accounts.sum(account => account.due().units)

  @accounts.sum(account => account.due())
}

pub fn Statement.overpaid(self) -> Money {
  claim result.units == @accounts.sum(account => account.overpaid().units)

  @accounts.sum(account => account.overpaid())
}

pub fn Statement.is_correction(self) -> Bool { @stamp is some(stamp) and stamp.number > 1 }

pub fn Statement.has_raised_credit(self) -> Bool { @accounts.any(account => account.is_raised()) }

pub fn Statement.is_over(self, total: RegionTotal) -> Bool { total.ledger.total > @allowance }

// The largest total, or the allowance if that's larger.
pub fn Statement.largest_figure(self) -> Downtime {
  max(@allowance, @regions.map(it => it.ledger.total).max() else 0)
}

// The lines of all the regions together.
pub fn Statement.items(self) -> List<Item> { @regions.flat_map(it => it.ledger.items) }
