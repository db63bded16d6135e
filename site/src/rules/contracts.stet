// All that a month's outages are judged by.
import json { Json }
import ./credits { Plan }
import ./records { Customer, Region, Terms, are_distinct, are_known }
import ./units { RegionId }

pub type Contracts {
  pub readonly terms: Terms,
  pub readonly regions: List<Region>,
  pub readonly plans: List<Plan>,
  pub readonly customers: List<Customer>,
}
  // allow(slow-guard): A service has few regions and plans.
  claim @customers.all(customer => are_known(customer.regions, @regions))
    and @customers.all(customer => @plans.any(plan => plan.id == customer.plan))
  // allow(slow-guard): These lists are typed in by hand, so they stay short.
  claim are_distinct(@regions.map(it => it.id))
    and are_distinct(@plans.map(it => it.id))
    and are_distinct(@customers.map(it => it.id))

pub Contracts is Json

pub fn Contracts.new(
  take terms: Terms,
  take regions: List<Region>,
  take plans: List<Plan>,
  take customers: List<Customer>,
) -> Contracts {
  proved require customers.all(customer => are_known(customer.regions, regions))
    and customers.all(customer => plans.any(plan => plan.id == customer.plan))
  proved require are_distinct(regions.map(it => it.id))
    and are_distinct(plans.map(it => it.id))
    and are_distinct(customers.map(it => it.id))
  claim identical(result.terms, terms) and identical(result.regions, regions)
  claim identical(result.plans, plans) and identical(result.customers, customers)

  Contracts { terms, regions, plans, customers }
}

pub fn Contracts.has_region(self, id: RegionId) -> Bool { @regions.any(region => region.id == id) }

pub fn Contracts.region_names(self, ids: [RegionId]) -> List<Text> {
  @regions.filter(region => ids.has(region.id)).map(region => region.name)
}

pub fn Contracts.plan_of(self, customer: Customer) -> Plan {
  @plans.first_where(plan => plan.id == customer.plan)
    else panic("contracts have their customers' plans")
}
