// Everything that the engineer enters. Her statements are all worked out from it.
import json { Json }
import time { Date }
import ./closed_months { ClosedMonth, Correction, Issue, has_ended, is_record_of }
import ./contracts { Contracts }
import ./credits { Plan }
import ./outages { Outage }
import ./records { Customer, Region, Terms, are_distinct, are_known }
import ./spans { Month, span_of }
import ./statements { Statement }
import ./units { RegionId, is_same_name }

// Only this module can write a book's fields, so the two files that change one are parts of it.
part book_edits, book_issues

// Why a change isn't made. Only the store gives `out_of_date`, when another tab got there first.
pub type Refusal =
  | name_taken
  | no_such_region
  | no_such_plan
  | in_use(by: Text)
  | in_closed_month(Month)
  | not_ended(Month)
  | already_closed
  | not_closed
  | nothing_to_correct
  | out_of_date

// A saved book or a backup that breaks one of these claims can't be read.
pub type Book {
  pub readonly terms: Terms,
  // The month whose statement it gives. It's saved with each change, and a new tab opens there.
  pub month: Month,
  pub readonly is_example: Bool = false,
  pub readonly regions: List<Region>,
  pub readonly outages: List<Outage>,
  pub readonly plans: List<Plan>,
  pub readonly customers: List<Customer>,
  pub readonly closed: List<ClosedMonth> = [],
}
  // No outage or customer can drop off a statement by pointing at something that has gone.
  // allow(slow-guard): A service has few regions and plans.
  claim @outages.all(outage => are_known(outage.regions, @regions))
    and @customers.all(customer => are_known(customer.regions, @regions))
    and @customers.all(customer => @plans.any(plan => plan.id == customer.plan))
  // Nothing is listed twice.
  // allow(slow-guard): These lists are typed in by hand, so they stay short.
  claim are_distinct(@regions.map(it => it.id))
    and are_distinct(@outages.map(it => it.id))
    and are_distinct(@plans.map(it => it.id))
    and are_distinct(@customers.map(it => it.id))
  // No month is closed twice.
  // allow(slow-guard): There are twelve months a year.
  claim every i in 0..@closed.size {
    every j in 0..i { @closed[i].month != @closed[j].month }
  }
  // An outage can still be entered in each region that a closed month has.
  // allow(slow-guard): A service has few regions.
  claim every closed in @closed {
    every region in closed.contracts.regions { @regions.any(it => it.id == region.id) }
  }

pub Book is Json

pub fn Book.new(take terms: Terms, month: Month) -> Book {
  Book { terms, month, regions: [], outages: [], plans: [], customers: [] }
}

pub fn Book.opened_at(self, month: Month) -> Book { Book { ..self, month } }

pub fn Book.closed_month(self, month: Month) -> ClosedMonth? {
  claim (result is none) == @closed.all(it => it.month != month)
  claim every it in @closed { it.month != month or identical(result, some(it)) }

  @closed.first_where(it => it.month == month)
}

// The closed months that have a minute of this outage, from the earliest.
pub fn Book.closed_during(self, outage: Outage) -> List<ClosedMonth> {
  @closed
    .filter(it => outage.has_minute_in(span_of(it.month)))
    .sorted_by(it => it.month.first_day())
}

// One for each closed month in which a total now differs from the latest issue's, from the
// earliest.
pub fn Book.corrections(self) -> List<Correction> {
  claim is_permutation(result, @closed.filter_map(it => it.correction(@outages)))

  @closed.filter_map(it => it.correction(@outages)).sorted_by(it => it.statement.month.first_day())
}

// Its contracts as they are today.
pub fn Book.contracts(self) -> Contracts {
  claim identical(result.terms, @terms) and identical(result.regions, @regions)
  claim identical(result.plans, @plans) and identical(result.customers, @customers)

  Contracts(@terms, @regions, @plans, @customers)
}

// A closed month judges outages by its own contracts, and an open one by today's.
pub fn Book.contracts_in(self, month: Month) -> Contracts {
  claim every it in @closed { it.month != month or identical(result, it.contracts) }
  claim if @closed.all(it => it.month != month) { identical(result, @contracts()) }

  @closed_month(month)?.contracts else @contracts()
}

// Those of an outage's regions that count for nothing under these contracts, by today's names.
pub fn Book.later_regions(self, outage: Outage, contracts: Contracts) -> List<Text> {
  @regions
    .filter(it => outage.regions.has(it.id) and not contracts.has_region(it.id))
    .map(it => it.name)
}

// The statement of the month that it's open at. For a closed month, that's its latest issue.
pub fn Book.statement(self) -> Statement {
  claim every it in @closed {
    it.month != @month or identical(result, it.issue(it.issues.size))
  }

  claim if @closed.all(it => it.month != @month) {
    identical(result, Statement(@contracts(), @outages, @month))
  }

  @closed_month(@month)?.latest() else Statement(@contracts(), @outages, @month)
}

// The months in which an outage begins or ends, from the earliest. Those between are left out,
// since a mistyped year could give thousands.
pub fn Book.months_with_outages(self) -> List<Month> {
  var months = List<Month>()
  for minute in @outages.flat_map(it => [it.span.from, it.span.last_minute()]).sorted() {
    if minute.month() is some(month) and not months.has(month) { months.push(month) }
  }

  months
}
