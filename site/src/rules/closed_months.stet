// A month whose credits have gone out. It keeps all that its statements were worked out from, so
// nothing else in the book can alter them.
import json { Json }
import time { Date }
import ./books { are_distinct }
import ./contracts { Contracts }
import ./outages { Outage }
import ./spans { Month, span_of }
import ./statements { Stamp, Statement }

// The month's outages, as they stood on the day that a statement was issued.
pub type Issue { pub readonly date: Date, pub readonly outages: List<Outage> }
  // allow(slow-guard): These are typed in by hand, so the list stays short.
  claim are_distinct(@outages.map(it => it.id))

pub Issue is Json

pub fn Issue.new(date: Date, outages: [Outage], month: Month) -> Issue {
  proved require are_distinct(outages.map(it => it.id))

  period = span_of(month)
  Issue { date, outages: outages.filter(it => it.span.shared_with(period) is not none) }
}

pub type Issues = List<Issue> where not it.is_empty()

// Its issues are numbered from 1, in this order.
pub data ClosedMonth { month: Month, contracts: Contracts, issues: Issues }

pub fn ClosedMonth.issue(self, number: Int) -> Statement {
  require 1 <= number <= @issues.size

  issue = @issues[number - 1]
  Statement {
    ..Statement(@contracts, issue.outages, @month),
    stamp: Stamp { number, date: issue.date },
  }
}

pub fn ClosedMonth.latest(self) -> Statement { @issue(@issues.size) }

// `today` is in UTC.
pub fn has_ended(month: Month, today: Date) -> Bool { today > month.last_day() }
