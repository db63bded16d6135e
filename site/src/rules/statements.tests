import time { YearMonth }
import ./example { example_book }

// These figures were worked out by hand.
test "the example's December" {
  statement = Statement(example_book())
  expect statement.allowance == 44.64
  expect statement.regions.map(it => it.ledger.total) == [72.3, 43.2, 19.65]
  expect statement.accounts.map(it => it.amount) == [4500, 240, 0, 950, 0, 85]
  expect statement.accounts.map(it => it.next?.distance) == [16.98, 150.9, 1.44, 1.44, 2.67, 150.9]
  expect statement.accounts.map(it => it.reached?.distance)
    == [27.66, 27.66, none, 20.88, none, 27.66]
  expect statement.credits_due() == 5775
}

test "an outage across midnight gives its first minutes to November" {
  var book = example_book()
  book.month = YearMonth { year: 2026, month: 11 }
  statement = Statement(book)
  expect statement.allowance == 43.2
  expect statement.regions.map(it => it.ledger.total) == [0, 0, 12]
  expect statement.accounts[5].worst_region.name == "Asia Pacific"
  expect statement.credits_due() == 0
}
