// The terms that a statement is worked out under.
import icons { Icon }
import ../rules/books { Book }
import ../rules/credits { Plan }
import ../rules/records { Region, Terms }
import ../rules/uptime { Days, allowance }
import ../words
import ./customer_list { CustomerList }
import ./editors { new_id }
import ./tables { RowButtons }

pub view ContractsSheet(book: Book, days: Days) {
  <div class="sheet">
    <ServiceTerms terms={book.terms}/>
    <Listing
      id="regions"
      title="Regions"
      adds="Add region"
      on.add={editors.open(:region(new_id()))}
    >
      <RegionList regions={book.regions}/>
    </Listing>
    <Listing id="plans" title="Credit plans" adds="Add plan" on.add={editors.open(:plan(new_id()))}>
      <PlanList
        plans={book.plans}
        currency={book.terms.currency}
        days={days}
        is_closed={book.closed_month(book.month) is not none}
      />
    </Listing>
    <Listing
      id="customers"
      title="Customers"
      adds="Add customer"
      on.add={editors.open(:customer(new_id()))}
    >
      <CustomerList book={book}/>
    </Listing>
  </div>
}

view ServiceTerms(terms: Terms) {
  <section class="part">
    <header>
      <div><p class="eyebrow">"Service terms"</p><h1>{terms.service}</h1></div>
      <button on.click={editors.open_terms()}><Icon name={icons.pencil}/>"Edit terms"</button>
    </header>
    <dl class="terms">
      <div>
        <dt>"Uptime target, which sets the allowance"</dt><dd>{words.percent(terms.target)}</dd>
      </div>
      <div>
        <dt>"Notice that maintenance needs"</dt><dd>{terms.notice.with_noun("hour", "hours")}</dd>
      </div>
      <div><dt>"Currency"</dt><dd>{terms.currency}</dd></div>
    </dl>
    <p class="muted">
      "Changes here affect only open months. A closed month keeps the terms, regions, plans and customers that it was closed with."
    </p>
  </section>
}

view Listing(title: Str, adds: Str, on.add, children: view(), ...section) {
  <section class="part" ...>
    <header>
      <h2>{title}</h2>
      <button on.click={on.add()}><Icon name={icons.plus}/>{adds}</button>
    </header>
    children()
  </section>
}

view RegionList(regions: [Region]) {
  if regions.is_empty() {
    <p class="muted">"Add each region that should have a total of its own."</p>
  }
  <ul class="tiles">
    for region in regions {
      <li>
        <header>
          <strong>{region.name}</strong><RowButtons name={region.name} record={:region(region.id)}/>
        </header>
      </li>
    }
  </ul>
}

view PlanList(plans: [Plan], currency: Str, days: Days, is_closed: Bool) {
  // A closed month has plans of its own.
  period = if is_closed { "in {days} days" } else { "this month" }

  if plans.is_empty() {
    <p class="muted">
      "Add a plan to say what credit is due at each level of uptime. Customers need one."
    </p>
  }
  <ul class="tiles">
    for plan in plans {
      <li>
        <header>
          <strong>{plan.name}</strong><RowButtons name={plan.name} record={:plan(plan.id)}/>
        </header>
        if plan.levels.is_empty() { <p class="level muted">"No credits"</p> }
        for i, level in plan.levels.sorted_by(it => -it.below.units) key i {
          <p class="level">
            <span>
              "Below {words.percent(level.below)} "
              <small class="note">
                "over {words.minutes(allowance(level.below, days))} {period} "
              </small>
            </span>
            <b>"{words.percent(level.credit)} back"</b>
          </p>
        }
        if plan.minimum_credit() > 0 {
          <p class="level minimum">"At least {words.money(plan.minimum_credit(), currency)}"</p>
        }
      </li>
    }
  </ul>
}
