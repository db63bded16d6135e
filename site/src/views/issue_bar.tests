// Choosing which of a closed month's issues is on show.
import test_tabs { css, open_tab }
import ../rules/example { example_book }
import ../rules/helpers { corrected, january_8, november }
import ./steps { clock_at, close_month, everything_issued, open_book, stamp, withdraw }

with test_tabs
with Clock = clock_at("2027-01-08T09:00")

test "an earlier issue can be opened and printed, and is as it was" {
  set_time_limit(120s)
  first = open_tab("/", browser: "laptop")
  close_month(first)
  tab = open_book(corrected(example_book(), ["27 20:00"]))
  tab.click("Issue 1")
  expect everything_issued(tab) == everything_issued(first)
  expect tab.downloads()[0].name == "credits-2026-12.csv"
  tab.click("Print")
  tab.set_printing(true)
  expect stamp(tab) == "Issue 1, of 8 January 2027" and not tab.is_visible("Issue 2")
}

test "the latest issue shows on coming back to a month, and is the one that's withdrawn" {
  var book = corrected(example_book(), ["27 20:00", "27 19:52"])
  book.close_month(november, january_8)
  tab = open_book(book)
  tab.click("Issue 2")
  tab.click("Previous month")
  expect stamp(tab) == "Issue 1, of 8 January 2027"
  tab.click("Next month")
  expect stamp(tab) == "Issue 3, of 8 January 2027"
  tab.click("Issue 1")
  tab.click("Withdraw issue 3")
  expect tab.is_visible("Withdraw issue 3 of December 2026?")
  tab.click("Withdraw it")
  expect stamp(tab) == "Issue 2, of 8 January 2027"
  withdraw(tab)
  expect stamp(tab) == "Issue 1, of 8 January 2027"
}

test "a month with a dozen issues fits a phone" {
  ends: List<Str> = List.filled_by(11, i => if i % 2 == 0 { "27 20:00" } else { "27 19:52" })
  tab = open_book(corrected(example_book(), ends))
  tab.resize(360, 740)
  expect tab.count(css(".segmented button")) == 12
  for box in ["html", ".segmented"] { expect not tab.overflows_horizontally(css(box)) }
}
