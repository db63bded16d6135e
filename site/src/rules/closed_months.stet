// A month whose credits have gone out. It keeps all that its statements were worked out from, so
// nothing else in the book can alter them.
import json { Json }
import time { Date }
import ./books { Region, are_distinct }
import ./contracts { Contracts }
import ./ledgers { Ledger }
import ./outages { Outage }
import ./spans { Month, span_of }
import ./statements { Stamp, Statement }
import ./units { Downtime }

// The month's outages, as they stood on the day that a statement was issued.
pub type Issue { pub readonly date: Date, pub readonly outages: List<Outage> }
  // allow(slow-guard): These are typed in by hand, so the list stays short.
  claim are_distinct(@outages.map(it => it.id))

pub Issue is Json

pub fn Issue.new(date: Date, outages: [Outage], month: Month) -> Issue {
  proved require are_distinct(outages.map(it => it.id))

  period = span_of(month)
  Issue { date, outages: outages.filter(it => it.span.shared_with(period) is not none) }
}

pub type Issues = List<Issue> where not it.is_empty()

// Its issues are numbered from 1, in this order.
pub data ClosedMonth { month: Month, contracts: Contracts, issues: Issues }

pub fn ClosedMonth.issue(self, number: Int) -> Statement {
  require 1 <= number <= @issues.size

  issue = @issues[number - 1]
  Statement { ..@after(number - 1, issue.outages), stamp: Stamp { number, date: issue.date } }
}

// The statement of these outages, once the first `count` issues have gone out.
fn ClosedMonth.after(self, count: Int, outages: [Outage]) -> Statement {
  require 0 <= count <= @issues.size

  var statement = Statement(@contracts, outages, @month)
  for issue in @issues[..count] {
    earlier = Statement(@contracts, issue.outages, @month)

    // Each issue topped the customer up to its full credit, unless they'd had more already.
    for i, edit account in statement.accounts {
      account.issued_before = max(account.issued_before, earlier.accounts[i].amount)
    }
  }

  statement
}

pub fn ClosedMonth.latest(self) -> Statement { @issue(@issues.size) }

pub data ChangedTotal { region: Region, was: Downtime, now: Downtime }

// How a month now differs from its latest issue, and the statement that would be issued next.
pub data Correction { totals: List<ChangedTotal>, statement: Statement }

// There's nothing to correct unless these outages change a region's total.
pub fn ClosedMonth.correction(self, outages: [Outage]) -> Correction? {
  issued = @issues[@issues.size - 1].outages
  totals = @contracts.regions
    .map(region => ChangedTotal {
      region,
      was: @total(issued, region),
      now: @total(outages, region),
    })
    .filter(it => it.was != it.now)
  if totals.is_empty() { return none }
  Correction { totals, statement: @after(@issues.size, outages) }
}

fn ClosedMonth.total(self, outages: [Outage], region: Region) -> Downtime {
  Ledger(outages, region.id, span_of(@month), @contracts.terms.notice).total
}

// `today` is in UTC.
pub fn has_ended(month: Month, today: Date) -> Bool { today > month.last_day() }
