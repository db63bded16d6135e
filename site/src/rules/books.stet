// Everything that the engineer enters. Her statements are all worked out from it.
import json { Json }
import time { Date }
import ./closed_months { ClosedMonth, Correction, Issue, has_ended, is_record_of }
import ./contracts { Contracts }
import ./credits { Plan }
import ./outages { Outage }
import ./records { Customer, Region, Terms, are_distinct, are_known }
import ./spans { Month, Span, span_of }
import ./statements { Statement }
import ./units { RegionId, is_same_name }

// Why a change isn't made. Only the store gives `out_of_date`, when another tab got there first.
pub type Refusal =
  | name_taken
  | no_such_region
  | no_such_plan
  | in_use(by: Text)
  | in_closed_month(Month)
  | not_ended(Month)
  | already_closed
  | not_closed
  | nothing_to_correct
  | out_of_date

// A saved book or a backup that breaks one of these claims can't be read.
pub type Book {
  pub readonly terms: Terms,
  // The month whose statement it gives. It's saved with each change, and a new tab opens there.
  pub month: Month,
  pub readonly is_example: Bool = false,
  pub readonly regions: List<Region>,
  pub readonly outages: List<Outage>,
  pub readonly plans: List<Plan>,
  pub readonly customers: List<Customer>,
  pub readonly closed: List<ClosedMonth> = [],
}
  // No outage or customer can drop off a statement by pointing at something that has gone.
  // allow(slow-guard): A service has few regions and plans.
  claim @outages.all(outage => are_known(outage.regions, @regions))
    and @customers.all(customer => are_known(customer.regions, @regions))
    and @customers.all(customer => @plans.any(plan => plan.id == customer.plan))
  // Nothing is listed twice.
  // allow(slow-guard): These lists are typed in by hand, so they stay short.
  claim are_distinct(@regions.map(it => it.id))
    and are_distinct(@outages.map(it => it.id))
    and are_distinct(@plans.map(it => it.id))
    and are_distinct(@customers.map(it => it.id))
  // No month is closed twice.
  // allow(slow-guard): There are twelve months a year.
  claim every i in 0..@closed.size {
    every j in 0..i { @closed[i].month != @closed[j].month }
  }
  // An outage can still be entered in each region that a closed month has.
  // allow(slow-guard): A service has few regions.
  claim every closed in @closed {
    every region in closed.contracts.regions { @regions.any(it => it.id == region.id) }
  }

pub Book is Json

pub fn Book.new(take terms: Terms, month: Month) -> Book {
  Book { terms, month, regions: [], outages: [], plans: [], customers: [] }
}

pub fn Book.opened_at(self, month: Month) -> Book { Book { ..self, month } }

pub fn Book.closed_month(self, month: Month) -> ClosedMonth? {
  claim (result is none) == @closed.all(it => it.month != month)
  claim every it in @closed { it.month != month or identical(result, some(it)) }

  @closed.first_where(it => it.month == month)
}

// The closed months that have a minute of this span, from the earliest.
pub fn Book.closed_during(self, span: Span) -> List<ClosedMonth> {
  @closed
    .filter(it => span_of(it.month).shared_with(span) is not none)
    .sorted_by(it => it.month.first_day())
}

// One for each closed month in which a total now differs from the latest issue's, from the
// earliest.
pub fn Book.corrections(self) -> List<Correction> {
  claim is_permutation(result, @closed.filter_map(it => it.correction(@outages)))

  @closed.filter_map(it => it.correction(@outages)).sorted_by(it => it.statement.month.first_day())
}

// Its contracts as they are today.
pub fn Book.contracts(self) -> Contracts {
  claim identical(result.terms, @terms) and identical(result.regions, @regions)
  claim identical(result.plans, @plans) and identical(result.customers, @customers)

  Contracts(@terms, @regions, @plans, @customers)
}

// A closed month judges outages by its own contracts, and an open one by today's.
pub fn Book.contracts_in(self, month: Month) -> Contracts {
  claim every it in @closed { it.month != month or identical(result, it.contracts) }
  claim if @closed.all(it => it.month != month) { identical(result, @contracts()) }

  @closed_month(month)?.contracts else @contracts()
}

// Those of an outage's regions that count for nothing under these contracts, by today's names.
pub fn Book.later_regions(self, outage: Outage, contracts: Contracts) -> List<Text> {
  @regions
    .filter(it => outage.regions.has(it.id) and not contracts.has_region(it.id))
    .map(it => it.name)
}

// The statement of the month that it's open at. For a closed month, that's its latest issue.
pub fn Book.statement(self) -> Statement {
  claim every it in @closed {
    it.month != @month or identical(result, it.issue(it.issues.size))
  }

  claim if @closed.all(it => it.month != @month) {
    identical(result, Statement(@contracts(), @outages, @month))
  }

  @closed_month(@month)?.latest() else Statement(@contracts(), @outages, @month)
}

// The months in which an outage begins or ends, from the earliest. Those between are left out,
// since a mistyped year could give thousands.
pub fn Book.months_with_outages(self) -> List<Month> {
  var months = List<Month>()
  for minute in @outages.flat_map(it => [it.span.from, it.span.last_minute()]).sorted() {
    if minute.month() is some(month) and not months.has(month) { months.push(month) }
  }

  months
}

// Someone who renames the example's service has made it their own.
pub fn Book.save_terms(edit self, take terms: Terms) {
  claim identical(self, Book {
    ..old self,
    terms,
    is_example: old @is_example and terms.service == old @terms.service,
  })

  if terms.service != @terms.service { @is_example = false }
  @terms = terms
}

// The record replaces the one that has its id, or else goes last. The rest are as they were.
spec fn is_saved<T: Exact>(record: T, before: [T], after: [T], id_of: fn(T) -> Int) -> Bool {
  if before.any(it => id_of(it) == id_of(record)) {
    identical(after, before.map(it => if id_of(it) == id_of(record) { record } else { it }))
  } else {
    identical(after, before + [record])
  }
}

// Each change claims when it's refused, what it does, and that it touches nothing else.
pub fn Book.save_region(edit self, take region: Region) {
  claim succeeds
    == (old @regions).all(it => it.id == region.id or not is_same_name(it.name, region.name))
  claim if fails {
    identical(self, old self)
  } else {
    is_saved(region, old @regions, @regions, it => it.id)
  }

  claim identical(self, Book { ..old self, regions: @regions })

  if @regions.any(it => it.id != region.id and is_same_name(it.name, region.name)) {
    fail Refusal.name_taken
  }

  match @regions.find_where(it => it.id == region.id) {
    some(i) => @regions[i] = region
    none => @regions.push(region)
  }
}

pub fn Book.save_outage(edit self, take outage: Outage) {
  claim succeeds == are_known(outage.regions, @regions)
  claim if fails {
    identical(self, old self)
  } else {
    is_saved(outage, old @outages, @outages, it => it.id)
  }

  claim identical(self, Book { ..old self, outages: @outages })

  if not are_known(outage.regions, @regions) { fail Refusal.no_such_region }
  match @outages.find_where(it => it.id == outage.id) {
    some(i) => @outages[i] = outage
    none => @outages.push(outage)
  }
}

pub fn Book.save_plan(edit self, take plan: Plan) {
  claim succeeds == (old @plans).all(it => it.id == plan.id or not is_same_name(it.name, plan.name))
  claim if fails {
    identical(self, old self)
  } else {
    is_saved(plan, old @plans, @plans, it => it.id)
  }

  claim identical(self, Book { ..old self, plans: @plans })

  if @plans.any(it => it.id != plan.id and is_same_name(it.name, plan.name)) {
    fail Refusal.name_taken
  }

  match @plans.find_where(it => it.id == plan.id) {
    some(i) => @plans[i] = plan
    none => @plans.push(plan)
  }
}

pub fn Book.save_customer(edit self, take customer: Customer) {
  claim succeeds
    == (are_known(customer.regions, @regions)
      and @plans.any(it => it.id == customer.plan)
      and (old @customers).all(
        it => it.id == customer.id or not is_same_name(it.name, customer.name)
      ))
  claim if fails {
    identical(self, old self)
  } else {
    is_saved(customer, old @customers, @customers, it => it.id)
  }

  claim identical(self, Book { ..old self, customers: @customers })

  if not are_known(customer.regions, @regions) { fail Refusal.no_such_region }
  if not @plans.any(plan => plan.id == customer.plan) { fail Refusal.no_such_plan }
  if @customers.any(it => it.id != customer.id and is_same_name(it.name, customer.name)) {
    fail Refusal.name_taken
  }

  match @customers.find_where(it => it.id == customer.id) {
    some(i) => @customers[i] = customer
    none => @customers.push(customer)
  }
}

pub fn Book.remove_region(edit self, id: RegionId) {
  claim fails
    == (@closed.any(it => it.contracts.regions.any(region => region.id == id))
      or @outages.any(it => it.regions.has(id))
      or @customers.any(it => it.regions.has(id)))
  claim if fails {
    identical(self, old self)
  } else {
    identical(self, Book { ..old self, regions: (old @regions).filter(it => it.id != id) })
  }

  if @closed.first_where(it => it.contracts.has_region(id)) is some(user) {
    fail Refusal.in_closed_month(user.month)
  }

  if @outages.first_where(it => it.regions.has(id)) is some(user) {
    fail Refusal.in_use(user.title)
  }

  if @customers.first_where(it => it.regions.has(id)) is some(user) {
    fail Refusal.in_use(user.name)
  }

  if @regions.find_where(it => it.id == id) is some(i) {
    proof only_one_has_its_id(@regions, i, it => it.id)
    _ = @regions.remove(i)
  }
}

pub fn Book.remove_outage(edit self, id: Int) {
  claim identical(self, Book { ..old self, outages: (old @outages).filter(it => it.id != id) })

  if @outages.find_where(it => it.id == id) is some(i) {
    proof only_one_has_its_id(@outages, i, it => it.id)
    _ = @outages.remove(i)
  }
}

pub fn Book.remove_plan(edit self, id: Int) {
  claim fails == @customers.any(it => it.plan == id)
  claim if fails {
    identical(self, old self)
  } else {
    identical(self, Book { ..old self, plans: (old @plans).filter(it => it.id != id) })
  }

  if @customers.first_where(it => it.plan == id) is some(user) { fail Refusal.in_use(user.name) }
  if @plans.find_where(it => it.id == id) is some(i) {
    proof only_one_has_its_id(@plans, i, it => it.id)
    _ = @plans.remove(i)
  }
}

pub fn Book.remove_customer(edit self, id: Int) {
  claim identical(self, Book { ..old self, customers: (old @customers).filter(it => it.id != id) })

  if @customers.find_where(it => it.id == id) is some(i) {
    proof only_one_has_its_id(@customers, i, it => it.id)
    _ = @customers.remove(i)
  }
}

// Records the month's statement as issue 1.
pub fn Book.close_month(edit self, month: Month, today: Date) {
  claim succeeds == (has_ended(month, today) and (old @closed).all(it => it.month != month))
  claim if fails {
    identical(self, old self)
  } else {
    @closed.last() is some(added)
      and identical(@closed, old @closed + [added])
      and added.month == month
      and identical(added.contracts, (old self).contracts())
      and added.issues.size == 1
      and is_record_of(added.issues[0], today, @outages, month)
  }

  claim identical(self, Book { ..old self, closed: @closed })

  if not has_ended(month, today) { fail Refusal.not_ended(month) }
  if @closed.any(it => it.month == month) { fail Refusal.already_closed }
  issue = Issue(today, @outages, month)
  @closed.push(ClosedMonth { month, contracts: @contracts(), issues: [issue] })
}

// Records the month's next issue, from the outages as they stand.
pub fn Book.issue_correction(edit self, month: Month, today: Date) {
  claim succeeds
    == (old @closed).any(it => it.month == month and it.correction(@outages) is not none)
  claim if fails {
    identical(self, old self)
  } else {
    @closed.size == old @closed.size and every i, was in old @closed {
      if was.month == month {
        @closed[i].issues.last() is some(added)
          and is_record_of(added, today, @outages, month)
          and identical(@closed[i].issues, was.issues + [added])
          and identical(@closed[i], ClosedMonth { ..was, issues: @closed[i].issues })
      } else {
        identical(@closed[i], was)
      }
    }
  }

  claim identical(self, Book { ..old self, closed: @closed })

  i = @closed.find_where(it => it.month == month) else fail Refusal.not_closed
  if @closed[i].correction(@outages) is none { fail Refusal.nothing_to_correct }
  @closed[i].issues.push(Issue(today, @outages, month))
}

// Removes the month's latest issue. If that's issue 1, the month is open again.
pub fn Book.withdraw_issue(edit self, month: Month) {
  claim succeeds == (old @closed).any(it => it.month == month)
  claim if fails {
    identical(self, old self)
  } else if (old @closed).any(it => it.month == month and it.issues.size == 1) {
    identical(@closed, (old @closed).filter(it => it.month != month))
  } else {
    @closed.size == old @closed.size and every i, was in old @closed {
      if was.month == month {
        identical(@closed[i].issues, was.issues[..was.issues.size - 1])
          and identical(@closed[i], ClosedMonth { ..was, issues: @closed[i].issues })
      } else {
        identical(@closed[i], was)
      }
    }
  }

  claim identical(self, Book { ..old self, closed: @closed })

  i = @closed.find_where(it => it.month == month) else fail Refusal.not_closed
  if @closed[i].issues.size == 1 { _ = @closed.remove(i) } else { _ = @closed[i].issues.pop() }
}

// No two records share an id, so removing one removes all that have its id.
proof fn only_one_has_its_id<T: Exact>(records: [T], at: Int, id_of: fn(T) -> Int) {
  require 0 <= at < records.size
  require every i, it in records { i == at or id_of(it) != id_of(records[at]) }
  claim identical(records.without(at), records.filter(it => id_of(it) != id_of(records[at])))
}
