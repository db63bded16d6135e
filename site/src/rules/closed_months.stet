// A month whose credits have gone out. It keeps all that its statements were worked out from, so
// nothing else in the book can alter them.
import json { Json }
import time { Date }
import ./contracts { Contracts }
import ./ledgers { Ledger, minute_by_minute }
import ./outages { NoticeHours, Outage }
import ./overlaps { worst_share }
import ./records { Region, are_distinct }
import ./spans { Month, span_of }
import ./statements { Account, Stamp, Statement }
import ./units { Downtime, RegionId }

// The month's outages, as they stood on the day that a statement was issued.
pub type Issue { pub readonly date: Date, pub readonly outages: List<Outage> }
  // allow(slow-guard): These are typed in by hand, so the list stays short.
  claim are_distinct(@outages.map(it => it.id))

pub Issue is Json

pub fn Issue.new(date: Date, outages: [Outage], month: Month) -> Issue {
  proved require are_distinct(outages.map(it => it.id))
  claim is_record_of(result, date, outages, month)

  period = span_of(month)
  Issue { date, outages: outages.filter(it => it.has_minute_in(period)) }
}

// It has that date, and just the outages that have a minute in the month, as they were entered.
pub spec fn is_record_of(issue: Issue, date: Date, outages: [Outage], month: Month) -> Bool {
  period = span_of(month)
  issue.date == date
    and identical(
      issue.outages,
      outages.filter(it => it.span.from < period.to and period.from < it.span.to),
    )
}

// Leaving out other months' outages loses no downtime.
pub proof fn a_record_has_every_minute(
  issue: Issue,
  outages: [Outage],
  month: Month,
  region: RegionId,
  notice: NoticeHours,
) {
  require is_record_of(issue, issue.date, outages, month)
  claim minute_by_minute(issue.outages, region, span_of(month), notice)
    == minute_by_minute(outages, region, span_of(month), notice)

  spec recorded = issue.outages.filter(outage => outage.regions.has(region))
  spec all = outages.filter(outage => outage.regions.has(region))
  spec minutes = range_list(Int(span_of(month).from), Int(span_of(month).to))
  prove every minute in minutes {
    worst_share(recorded, minute, notice) == worst_share(all, minute, notice)
  }
}

pub type Issues = List<Issue> where not it.is_empty()

// Its issues are numbered from 1, in this order.
pub data ClosedMonth { month: Month, contracts: Contracts, issues: Issues }

pub fn ClosedMonth.issue(self, number: Int) -> Statement {
  require 1 <= number <= @issues.size
  claim result.stamp == Stamp { number, date: @issues[number - 1].date }
  claim follows(result, @issues[..number - 1], @contracts, @issues[number - 1].outages, @month)

  issue = @issues[number - 1]
  statement = statement_after(@issues[..number - 1], @contracts, issue.outages, @month)
  Statement { ..statement, stamp: Stamp { number, date: issue.date } }
}

pub fn ClosedMonth.latest(self) -> Statement { @issue(@issues.size) }

// The statement of these outages, once the earlier issues have gone out.
fn statement_after(
  earlier: [Issue],
  contracts: Contracts,
  outages: [Outage],
  month: Month,
) -> Statement {
  claim follows(result, earlier, contracts, outages, month)

  plain = Statement(contracts, outages, month)
  issued = earlier.map(issue => Statement(contracts, issue.outages, month))

  // Each issue topped a customer up to its full credit, unless they'd had more already.
  accounts = List.filled_by(plain.accounts.size, i => Account {
    ..plain.accounts[i],
    issued_before: issued.map(it => it.accounts[i].full_credit).max() else 0,
  })

  Statement { ..plain, accounts }
}

// It's the statement that an open month would have, so it keeps all of those rules. It adds only a
// stamp, and the largest full credit that each customer had in the earlier issues.
spec fn follows(
  statement: Statement,
  earlier: [Issue],
  contracts: Contracts,
  outages: [Outage],
  month: Month,
) -> Bool {
  plain = Statement(contracts, outages, month)
  identical(statement, Statement { ..plain, accounts: statement.accounts, stamp: statement.stamp })
    and statement.accounts.size == plain.accounts.size
    and every i, account in statement.accounts {
      identical(account, Account { ..plain.accounts[i], issued_before: account.issued_before })
        and (every issue in earlier {
          Statement(contracts, issue.outages, month).accounts[i].full_credit
            <= account.issued_before
        })
        and if earlier.is_empty() {
          account.issued_before == 0
        } else {
          any issue in earlier {
            Statement(contracts, issue.outages, month).accounts[i].full_credit
              == account.issued_before
          }
        }
    }
}

// What these statements made due to the customer at position `i`, in hundredths.
spec fn paid(issued: [Statement], i: Int) -> Int {
  issued.sum(it => it.accounts.get(i)?.due().units else 0)
}

// `issued` is a month's statements from issue 1 on, as `ClosedMonth.issue` claims that they are.
pub proof fn nobody_is_paid_twice(closed: ClosedMonth, issued: [Statement], i: Int) {
  require 1 <= issued.size <= closed.issues.size and 0 <= i < closed.contracts.customers.size
  require every issue in closed.issues {
    Statement(closed.contracts, issue.outages, closed.month) returns _
  }

  require every k, statement in issued {
    follows(statement, closed.issues[..k], closed.contracts, closed.issues[k].outages, closed.month)
  }

  decreases issued.size

  // What a customer is issued adds up to the largest full credit in any of the issues.
  claim every it in issued { it.accounts[i].full_credit.units <= paid(issued, i) }
  claim any it in issued { it.accounts[i].full_credit.units == paid(issued, i) }

  // They're told truly what they had before, are never billed, and never get more than their fee.
  spec last = issued.size - 1
  claim issued[last].accounts[i].issued_before.units == paid(issued[..last], i)
  claim issued[last].accounts[i].due() >= 0
  claim paid(issued, i) <= closed.contracts.customers[i].fee.units

  if last > 0 { nobody_is_paid_twice(closed, issued[..last], i) }
}

// Adding or withdrawing a later issue doesn't alter an earlier one.
pub proof fn later_issues_alter_nothing(closed: ClosedMonth, issues: Issues, number: Int) {
  require 1 <= number <= min(closed.issues.size, issues.size)
  require identical(issues[..number], closed.issues[..number])

  spec changed = ClosedMonth { ..closed, issues }
  claim if closed.issue(number) returns before {
    if changed.issue(number) returns after { identical(after, before) }
  }
}

pub data ChangedTotal { region: Region, was: Downtime, now: Downtime }

// How a month now differs from its latest issue, and the statement that would be issued next.
pub data Correction { totals: List<ChangedTotal>, statement: Statement }

// There's nothing to correct unless these outages change a region's total.
pub fn ClosedMonth.correction(self, outages: [Outage]) -> Correction? {
  claim (result is none) == @contracts.regions.all(it => not has_changed(self, outages, it))
  claim if result is some(correction) {
    correction.totals.map(it => it.region)
        == @contracts.regions.filter(it => has_changed(self, outages, it))
      and every it in correction.totals {
        it.was.units == minutes_in(self, @issues[@issues.size - 1].outages, it.region)
          and it.now.units == minutes_in(self, outages, it.region)
      }
  }

  claim if result is some(correction) {
    follows(correction.statement, @issues, @contracts, outages, @month)
  }

  issued = @issues[@issues.size - 1].outages
  totals = @contracts.regions
    .map(region => ChangedTotal {
      region,
      was: @total(issued, region),
      now: @total(outages, region),
    })
    .filter(it => it.was != it.now)
  if totals.is_empty() { return none }
  Correction { totals, statement: statement_after(@issues, @contracts, outages, @month) }
}

fn ClosedMonth.total(self, outages: [Outage], region: Region) -> Downtime {
  claim result.units == minutes_in(self, outages, region)

  Ledger(outages, region.id, span_of(@month), @contracts.terms.notice).total
}

spec fn minutes_in(closed: ClosedMonth, outages: [Outage], region: Region) -> Int {
  minute_by_minute(outages, region.id, span_of(closed.month), closed.contracts.terms.notice)
}

spec fn has_changed(closed: ClosedMonth, outages: [Outage], region: Region) -> Bool {
  issued = closed.issues[closed.issues.size - 1].outages
  minutes_in(closed, outages, region) != minutes_in(closed, issued, region)
}

// `today` is in UTC.
pub fn has_ended(month: Month, today: Date) -> Bool {
  claim result
    == (today.year > month.year or (today.year == month.year and today.month > month.month))

  today > month.last_day()
}
