import time { YearMonth }
import ./credits { Fee }
import ./episodes { episodes_of }
import ./example { example_book }
import ./outages { Outage }

// These figures were worked out by hand.
test "the example's December" {
  statement = example_book().statement()
  expect statement.allowance == 44.64
  expect statement.regions.map(it => it.ledger.total) == [72.3, 43.2, 19.65]
  expect statement.accounts.map(it => it.amount) == [4500, 240, 0, 950, 0, 85]
  expect statement.accounts.map(it => it.next?.distance) == [16.98, 150.9, 1.44, 1.44, 2.67, 150.9]
  expect statement.accounts.map(it => it.reached?.distance)
    == [27.66, 27.66, none, 20.88, none, 27.66]
  expect statement.credits_due() == 5775
}

test "an outage across midnight gives its first minutes to November" {
  var book = example_book()
  book.month = YearMonth { year: 2026, month: 11 }
  statement = book.statement()
  expect statement.allowance == 43.2
  expect statement.regions.map(it => it.ledger.total) == [0, 0, 12]
  expect statement.accounts[5].worst_region.name == "Asia Pacific"
  expect statement.credits_due() == 0
}

// The claims say nothing of a calculation that panics.
test "any outages and contract give a statement, whose close-ups add up to its totals" (
  terms: Terms,
  outages: List<Outage>,
  plan: Plan,
  fee: Fee,
) {
  var book = example_book()
  book.save_terms(terms)
  book.save_plan(Plan { ..plan, id: 1, name: "Drawn" })
  book.save_customer(Customer { ..book.customers[0], plan: 1, fee })
  for outage in outages { book.save_outage(Outage { ..outage, regions: [1] }) }
  if outages.first()?.span.from.month() is some(month) { book.month = month }
  for total in book.statement().regions {
    expect episodes_of(total.ledger).sum(it => it.counted()) == total.ledger.total
  }
}
