// Saving and removing a book's records. Each change claims when it's refused, what it does, and
// that it touches nothing else.
part of books

// Someone who renames the example's service has made it their own.
pub fn Book.save_terms(edit self, take terms: Terms) {
  claim identical(self, Book {
    ..old self,
    terms,
    is_example: old @is_example and terms.service == old @terms.service,
  })

  if terms.service != @terms.service { @is_example = false }
  @terms = terms
}

// The record replaces the one that has its id, or else goes last. The rest are as they were.
spec fn is_saved<T: Exact>(record: T, before: [T], after: [T], id_of: fn(T) -> Int) -> Bool {
  if before.any(it => id_of(it) == id_of(record)) {
    identical(after, before.map(it => if id_of(it) == id_of(record) { record } else { it }))
  } else {
    identical(after, before + [record])
  }
}

pub fn Book.save_region(edit self, take region: Region) {
  claim succeeds
    == (old @regions).all(it => it.id == region.id or not is_same_name(it.name, region.name))
  claim if fails {
    identical(self, old self)
  } else {
    is_saved(region, old @regions, @regions, it => it.id)
  }

  claim identical(self, Book { ..old self, regions: @regions })

  if @regions.any(it => it.id != region.id and is_same_name(it.name, region.name)) {
    fail Refusal.name_taken
  }

  match @regions.find_where(it => it.id == region.id) {
    some(i) => @regions[i] = region
    none => @regions.push(region)
  }
}

pub fn Book.save_outage(edit self, take outage: Outage) {
  claim succeeds == are_known(outage.regions, @regions)
  claim if fails {
    identical(self, old self)
  } else {
    is_saved(outage, old @outages, @outages, it => it.id)
  }

  claim identical(self, Book { ..old self, outages: @outages })

  if not are_known(outage.regions, @regions) { fail Refusal.no_such_region }
  match @outages.find_where(it => it.id == outage.id) {
    some(i) => @outages[i] = outage
    none => @outages.push(outage)
  }
}

pub fn Book.save_plan(edit self, take plan: Plan) {
  claim succeeds == (old @plans).all(it => it.id == plan.id or not is_same_name(it.name, plan.name))
  claim if fails {
    identical(self, old self)
  } else {
    is_saved(plan, old @plans, @plans, it => it.id)
  }

  claim identical(self, Book { ..old self, plans: @plans })

  if @plans.any(it => it.id != plan.id and is_same_name(it.name, plan.name)) {
    fail Refusal.name_taken
  }

  match @plans.find_where(it => it.id == plan.id) {
    some(i) => @plans[i] = plan
    none => @plans.push(plan)
  }
}

pub fn Book.save_customer(edit self, take customer: Customer) {
  claim succeeds
    == (are_known(customer.regions, @regions)
      and @plans.any(it => it.id == customer.plan)
      and (old @customers).all(
        it => it.id == customer.id or not is_same_name(it.name, customer.name)
      ))
  claim if fails {
    identical(self, old self)
  } else {
    is_saved(customer, old @customers, @customers, it => it.id)
  }

  claim identical(self, Book { ..old self, customers: @customers })

  if not are_known(customer.regions, @regions) { fail Refusal.no_such_region }
  if not @plans.any(plan => plan.id == customer.plan) { fail Refusal.no_such_plan }
  if @customers.any(it => it.id != customer.id and is_same_name(it.name, customer.name)) {
    fail Refusal.name_taken
  }

  match @customers.find_where(it => it.id == customer.id) {
    some(i) => @customers[i] = customer
    none => @customers.push(customer)
  }
}

pub fn Book.remove_region(edit self, id: RegionId) {
  claim fails
    == (@closed.any(it => it.contracts.regions.any(region => region.id == id))
      or @outages.any(it => it.regions.has(id))
      or @customers.any(it => it.regions.has(id)))
  claim if fails {
    identical(self, old self)
  } else {
    identical(self, Book { ..old self, regions: (old @regions).filter(it => it.id != id) })
  }

  if @closed.first_where(it => it.contracts.has_region(id)) is some(user) {
    fail Refusal.in_closed_month(user.month)
  }

  if @outages.first_where(it => it.regions.has(id)) is some(user) {
    fail Refusal.in_use(user.title)
  }

  if @customers.first_where(it => it.regions.has(id)) is some(user) {
    fail Refusal.in_use(user.name)
  }

  if @regions.find_where(it => it.id == id) is some(i) {
    proof only_one_has_its_id(@regions, i, it => it.id)
    _ = @regions.remove(i)
  }
}

pub fn Book.remove_outage(edit self, id: Int) {
  claim identical(self, Book { ..old self, outages: (old @outages).filter(it => it.id != id) })

  if @outages.find_where(it => it.id == id) is some(i) {
    proof only_one_has_its_id(@outages, i, it => it.id)
    _ = @outages.remove(i)
  }
}

pub fn Book.remove_plan(edit self, id: Int) {
  claim fails == @customers.any(it => it.plan == id)
  claim if fails {
    identical(self, old self)
  } else {
    identical(self, Book { ..old self, plans: (old @plans).filter(it => it.id != id) })
  }

  if @customers.first_where(it => it.plan == id) is some(user) { fail Refusal.in_use(user.name) }
  if @plans.find_where(it => it.id == id) is some(i) {
    proof only_one_has_its_id(@plans, i, it => it.id)
    _ = @plans.remove(i)
  }
}

pub fn Book.remove_customer(edit self, id: Int) {
  claim identical(self, Book { ..old self, customers: (old @customers).filter(it => it.id != id) })

  if @customers.find_where(it => it.id == id) is some(i) {
    proof only_one_has_its_id(@customers, i, it => it.id)
    _ = @customers.remove(i)
  }
}

// No two records share an id, so removing one removes all that have its id.
proof fn only_one_has_its_id<T: Exact>(records: [T], at: Int, id_of: fn(T) -> Int) {
  require 0 <= at < records.size
  require every i, it in records { i == at or id_of(it) != id_of(records[at]) }
  claim identical(records.without(at), records.filter(it => id_of(it) != id_of(records[at])))
}
