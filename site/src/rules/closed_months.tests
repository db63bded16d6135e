import json
import ./books { Book, Customer, Refusal, Region, Terms }
import ./example { example_book }
import ./helpers { december, incident, january_8, november }

fn closed_book() -> Book {
  var book = example_book()
  book.close_month(december, january_8)
  book
}

test "issue 1 is the statement as it was, whatever happens to the contracts and the outages" {
  var book = closed_book()
  book.save_customer(Customer { ..book.customers[0], fee: 24_000 })
  book.remove_customer(4)
  book.save_region(Region { id: 1, name: "Virginia" })
  book.save_terms(Terms { ..book.terms, notice: 12, currency: "JPY" })
  book.save_outage(incident(13, "30 10:00", "30 10:10", 100))
  expect book.statement()
    == Statement { ..example_book().statement(), stamp: Stamp { number: 1, date: january_8 } }

  book.remove_outage(13)
  book.withdraw_issue(december)
  expect book.statement().stamp is none and book.statement().credits_due() == 6325
  expect book.withdraw_issue(december) fails Refusal.not_closed
}

test "a month can be closed once, from the day after its last, and in any order" {
  var book = example_book()
  expect book.close_month(december, Date {
    year: 2026,
    month: 12,
    day: 31,
  }) fails Refusal.not_ended(december)

  book.close_month(december, Date { year: 2027, month: 1, day: 1 })
  expect book.close_month(december, january_8) fails Refusal.already_closed
  book.close_month(november, january_8)
  expect book.closed.map(it => it.issues[0].outages.size) == [12, 1]
}

test "a closed month's region can't be removed, though its plans and customers can" {
  var book = example_book()
  book.save_region(Region { id: 4, name: "Canada" })
  book.close_month(december, january_8)
  book.save_region(Region { id: 5, name: "Brazil" })
  expect book.remove_region(each(1, 4)) fails Refusal.in_closed_month(december)
  book.remove_region(5)
  for id in [2, 3, 6] { book.remove_customer(id) }
  book.remove_plan(1)
  expect book.statement().credits_due() == 5775
}

test "a closed month reads back from its JSON, unless that breaks a rule" {
  var book = closed_book()
  book.close_month(november, january_8)
  text = json.encode(book)
  expect json.try_decode<Book>(text) == book

  (open, some(closed)) = text.cut_text(`"closed":`) else panic("it has closed months")
  (good, bad) = each(
    (`"month":"2026-11"`, `"month":"2026-12"`),
    (`"plan":1`, `"plan":9`),
    (`"id":2,"name":"Kite`, `"id":1,"name":"Kite`),
    (`"id":2,"title"`, `"id":1,"title"`),
    (`"Europe"}`, `"Europe"},{"id":9,"name":"Gone"}`),
    (`"issues":`, `"issues":[],"lost":`),
  )
  expect json.try_decode<Book>(open + `"closed":` + closed.replace(good, bad)) is none
}
