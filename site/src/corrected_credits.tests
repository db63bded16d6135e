// What a correction says is due, in its table, its letters and its CSV.
import test_tabs { css }
import ./rules/example { example_book }
import ./rules/helpers { corrected, set_minimum }
import ./rules/records { Customer, Terms }
import ./views/steps {
  billing_rows, clock_at, enter_minimum, everything_issued, expect_credits_to_fit, letter_to,
  open_book, stamp,
}

with test_tabs
with Clock = clock_at("2027-01-08T09:00")

test "a correction's headline, table, letters and CSV give only what was still owed" {
  tab = open_book(corrected(example_book(), ["27 20:00"]))
  expect stamp(tab) == "Issue 2, of 8 January 2027"
  expect tab.has_text(css(".verdict"), "$1,550.00 is due to 2 customers.")
  expect tab.texts(css(".in-full"))
    == ["$4,500.00", "$240.00", "$125.00", "$2,375.00", "$0.00", "$85.00"]
  expect tab.texts(css(".before"))
    == ["$4,500.00", "$240.00", "$0.00", "$950.00", "$0.00", "$85.00"].map(
      it => "{it} issued before"
    )
  expect tab.texts(css("td.due"))
    == ["$0.00", "$0.00", "$125.00", "$1,425.00", "$0.00", "$0.00", "$1,550.00"]

  rows = billing_rows(tab)
  expect tab.downloads()[0].name == "credits-2026-12-issue-2.csv"
  expect rows.map(row => "{row.split(',').list()[8]}")
    == ["Due", "0.00", "0.00", "125.00", "1425.00", "0.00", "0.00"]
  expect rows[4]
    == "2026-12,Nordlicht Energie,Enterprise,Europe,45.2000,99.898,9500.00,25.00,1425.00,USD"

  expect letter_to(tab, "Nordlicht Energie").ends_with(
    "25% of your $9,500.00 fee. You have been credited $950.00, and are due a further $1,425.00."
  )
  expect letter_to(tab, "Halcyon Bank")
    .ends_with("$18,000.00 fee. You have been credited $4,500.00, and nothing further is due.")
  expect letter_to(tab, "Maison Verte").ends_with("$1,250.00 fee. You are due $125.00.")
  expect letter_to(tab, "Sakura Logistics")
    .ends_with("No credit is due under your Enterprise plan.")
}

test "someone who was overpaid is told all that they were credited, in the month's currency" {
  var book = example_book()
  book.save_terms(Terms { ..book.terms, currency: "JPY" })
  tab = open_book(corrected(book, ["27 20:00", "27 19:52"]))
  expect tab.has_text(css(".verdict"), "No credits are due.")
  expect letter_to(tab, "Maison Verte").ends_with(
    "No credit is due under your Standard plan. You have been credited ¥125, and nothing further is due."
  )
  expect letter_to(tab, "Nordlicht Energie")
    .ends_with("10% of your ¥9,500 fee. You have been credited ¥2,375, and nothing further is due.")
  expect billing_rows(tab)[4].ends_with(",10.00,0,JPY")
}

test "a correction raises the full credit, by the minimum that the month was closed with" {
  var book = example_book()
  set_minimum(edit book, 200)
  tab = open_book(corrected(book, ["27 20:00"]))
  expect tab.texts(css(".in-full"))
    == ["$4,500.00", "$240.00", "$200.00", "$2,375.00", "$0.00", "$200.00"]
  expect tab.texts(css("td.due"))
    == ["$0.00", "$0.00", "$200.00", "$1,425.00", "$0.00", "$0.00", "$1,625.00"]
  expect tab.count(css(".raised")) == 2
  expect letter_to(tab, "Maison Verte").ends_with("minimum of $200.00. You are due $200.00.")
  expect letter_to(tab, "Tidewater Games")
    .ends_with("minimum of $200.00. You have been credited $200.00, and nothing further is due.")

  issued = everything_issued(tab)
  enter_minimum(tab, "Standard", each("", "1000"))
  expect everything_issued(tab) == issued
}

test "both issues' tables fit at every width, and on paper" {
  set_time_limit(120s)
  var book = example_book()
  set_minimum(edit book, each(none, 1000))
  if each(false, true) {
    name = "Halcyon".repeat(8)
    book.save_terms(Terms { ..book.terms, currency: "KWD" })
    book.save_customer(Customer { ..book.customers[3], name, fee: 1_000_000_000_000 })
  }

  tab = open_book(corrected(book, ["27 20:00"]))
  expect_credits_to_fit(tab)
  tab.click("Issue 1")
  expect_credits_to_fit(tab)
}
