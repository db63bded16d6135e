import time { YearMonth }
import ./credits { Fee }
import ./episodes { episodes_of }
import ./example { example_book }
import ./helpers { set_minimum }
import ./outages { Outage }

// These figures were worked out by hand.
test "the example's December" {
  statement = example_book().statement()
  expect statement.allowance == 44.64
  expect statement.regions.map(it => it.ledger.total) == [72.3, 43.2, 19.65]
  expect statement.accounts.map(it => it.full_credit) == [4500, 240, 0, 950, 0, 85]
  expect statement.accounts.map(it => it.next?.distance) == [16.98, 150.9, 1.44, 1.44, 2.67, 150.9]
  expect statement.accounts.map(it => it.reached?.distance)
    == [27.66, 27.66, none, 20.88, none, 27.66]
  expect statement.credits_due() == 5775
}

test "an outage across midnight gives its first minutes to November" {
  var book = example_book()
  book.month = YearMonth { year: 2026, month: 11 }
  statement = book.statement()
  expect statement.allowance == 43.2
  expect statement.regions.map(it => it.ledger.total) == [0, 0, 12]
  expect statement.accounts[5].worst_region.name == "Asia Pacific"
  expect statement.credits_due() == 0
}

// The claims say nothing of a calculation that panics.
test "any outages and contract give a statement, whose close-ups add up to its totals" (
  terms: Terms,
  outages: List<Outage>,
  plan: Plan,
  fee: Fee,
) {
  var book = example_book()
  book.save_terms(terms)
  book.save_plan(Plan { ..plan, id: 1, name: "Drawn" })
  book.save_customer(Customer { ..book.customers[0], plan: 1, fee })
  for outage in outages { book.save_outage(Outage { ..outage, regions: [1] }) }
  if outages.first()?.span.from.month() is some(month) { book.month = month }
  for total in book.statement().regions {
    expect episodes_of(total.ledger).sum(it => it.counted()) == total.ledger.total
  }
}

fn raised(statement: Statement) -> List<Text> {
  statement.accounts.filter(it => it.is_raised()).map(it => it.customer.name)
}

test "a credit is raised only if it's below the minimum after rounding" {
  cases: List<(Fee, List<Text>, Money)> = [
    (0, [], 5775),
    (85, [], 5775),
    (85.01, ["Tidewater Games"], 5775.01),
    (240, ["Tidewater Games"], 5930),
    (240.01, ["Kite & Anchor", "Tidewater Games"], 5930.02),
  ]
  (minimum, names, total) = each(cases)
  var book = example_book()
  set_minimum(edit book, minimum)
  expect raised(book.statement()) == names and book.statement().credits_due() == total
}

test "a minimum stops at the fee, and is a whole number of the currency's unit" {
  cases: List<(Text, Fee, Fee, Money)> = [
    ("USD", 60, 100, 60),
    ("USD", 100, 100, 100),
    ("USD", 0, 100, 0),
    ("USD", 849.99, 1_000_000_000_000, 849.99),
    ("JPY", 849.99, 100.01, 101),
    ("JPY", 849.99, 849.5, 849),
    ("JPY", 849.99, 1000, 849),
    ("JPY", 0.99, 100, 0),
  ]
  (currency, fee, minimum, amount) = each(cases)
  var book = example_book()
  book.save_terms(Terms { ..book.terms, currency })
  book.save_customer(Customer { ..book.customers[5], fee })
  set_minimum(edit book, minimum)
  tidewater = book.statement().accounts[5]
  expect tidewater.full_credit == amount and tidewater.is_raised() == (amount > 0)
}

type Cents = Int where 0 <= it <= 30_000

// The model adds one unit at a time to the credit that there'd be with no minimum.
test "a minimum tops up those who reached a level, and changes nothing else" (
  fees: [Cents; 6],
  minimum: Cents,
  is_yen: Bool,
) {
  var book = example_book()
  if is_yen { book.save_terms(Terms { ..book.terms, currency: "JPY" }) }
  for i, fee in fees {
    book.save_customer(Customer { ..book.customers[i], fee: Money.units(fee) })
  }

  var expected = book.statement()
  set_minimum(edit book, Money.units(minimum))

  unit: Money = if is_yen { 1 } else { 0.01 }
  for edit account in expected.accounts {
    if account.plan.name != "Standard" { continue }
    account.plan.minimum = Money.units(minimum)
    if account.reached is none { continue }
    while account.full_credit.units < minimum
        and account.full_credit + unit <= account.customer.fee {
      account.full_credit += unit
    }
  }

  expect book.statement() == expected
}
