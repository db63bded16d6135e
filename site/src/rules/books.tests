import time { YearMonth }
import ./helpers { ada, at, incident, small_book }
import ./spans { Minute, Span }

test "saving something again replaces it" {
  var book = small_book()
  book.save_outage(incident(1, "03 10:00", "03 11:00", 75))
  book.save_customer(Customer { ..ada, fee: 200 })
  expect book.outages.map(it => it.share) == [75]
  expect book.customers.map(it => it.fee) == [200]
}

test "a region or a plan can only be removed once nothing uses it" {
  var book = small_book()
  expect book.remove_region(1) fails Refusal.in_use("Outage 1")
  expect book.remove_region(2) fails Refusal.in_use("Ada")
  expect book.remove_plan(1) fails Refusal.in_use("Ada")
  book.remove_customer(1)
  book.remove_plan(1)
  expect book.save_customer(ada) fails Refusal.no_such_plan
  book.remove_region(2)
  expect book.save_customer(ada) fails Refusal.no_such_region
}

test "a name can't be used twice, however it's spelled" {
  var book = small_book()
  expect book.save_region(Region { id: 3, name: " east" }) fails Refusal.name_taken
  expect book.save_customer(Customer { ..ada, id: 2, name: "ADA" }) fails Refusal.name_taken
  expect book.save_plan(Plan { id: 2, name: "standard", levels: [] }) fails Refusal.name_taken
  expect book == small_book()
}

test "each month with outages is listed once, from the earliest" {
  var book = small_book()
  book.save_outage(incident(2, "2026-10-03 10:00", "2026-10-03 11:00", 50))
  book.save_outage(incident(3, "04 10:00", "04 11:00", 50))
  expect book.months_with_outages().map(it => "{it}") == ["2026-10", "2026-12"]
}

test "a book reads back from its JSON, unless that breaks a rule" {
  text = json.encode(small_book())
  expect json.try_decode<Book>(text) == small_book()
  (good, bad) = each(
    (`"plan":1`, `"plan":9`),
    ("[1]", "[9]"),
    ("[1]", "[]"),
    ("T11:00", "T09:00"),
    ("50.00", "150"),
  )
  expect json.try_decode<Book>(text.replace(good, bad)) is none
}

test "an outage that runs past midnight into a new month lists that month too" {
  var book = small_book()
  book.save_outage(incident(2, "31 23:00", "2027-01-01 10:00", 100))
  expect book.months_with_outages().map(it => "{it}") == ["2026-12", "2027-01"]
}

// Outages of up to four weeks, which begin and end on a midnight or a minute from one.
type StartDay = Int where 0 <= it <= 62
type Length = Int where 1 <= it <= 27
type Nudge = Int where -1 <= it <= 1
data Drawn { day: StartDay, days: Length, from: Nudge, to: Nudge }

test "a month is listed just when it has a minute of an outage" (outages: List<Drawn>) {
  var book = small_book()
  for id, drawn in outages {
    midnight = Int(at("2027-01-31 00:00")) + drawn.day * 1440
    span = Span {
      from: Minute(midnight + drawn.from),
      to: Minute(midnight + drawn.days * 1440 + drawn.to),
    }

    book.save_outage(Outage { id, title: "Drawn", span, regions: [1], share: 100 })
  }

  months = book.month.through(YearMonth { year: 2027, month: 6 }).filter_map(it => Month.of(it))
  expect book.months_with_outages()
    == months.filter(month => book.outages.any(it => it.affects(1, span_of(month))))
}
