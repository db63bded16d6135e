import json
import ./books { Book, Refusal }
import ./example { example_book }
import ./records { Customer, Region, Terms }
import ./spans { Minute, Span }
import ./units { Money, Share }
import ./helpers { at, december, end_backlog, incident, january_8, november, set_minimum }

fn closed_book() -> Book {
  var book = example_book()
  book.close_month(december, january_8)
  book
}

test "issue 1 is the statement as it was, whatever happens to the contracts and the outages" {
  var book = closed_book()
  book.save_customer(Customer { ..book.customers[0], fee: 24_000 })
  book.remove_customer(4)
  book.save_region(Region { id: 1, name: "Virginia" })
  book.save_terms(Terms { ..book.terms, notice: 12, currency: "JPY" })
  book.save_outage(incident(13, "30 10:00", "30 10:10", 100))
  expect book.statement()
    == Statement { ..example_book().statement(), stamp: Stamp { number: 1, date: january_8 } }

  book.remove_outage(13)
  book.withdraw_issue(december)
  expect book.statement().stamp is none and book.statement().credits_due() == 6325
  expect book.withdraw_issue(december) fails Refusal.not_closed
}

test "a month can be closed once, from the day after its last, and in any order" {
  var book = example_book()
  expect book.close_month(december, Date {
    year: 2026,
    month: 12,
    day: 31,
  }) fails Refusal.not_ended(december)

  book.close_month(december, Date { year: 2027, month: 1, day: 1 })
  expect book.close_month(december, january_8) fails Refusal.already_closed
  book.close_month(november, january_8)
  expect book.closed.map(it => it.issues[0].outages.size) == [12, 1]
}

test "a closed month's region can't be removed, though its plans and customers can" {
  var book = example_book()
  book.save_region(Region { id: 4, name: "Canada" })
  book.close_month(december, january_8)
  book.save_region(Region { id: 5, name: "Brazil" })
  expect book.remove_region(each(1, 4)) fails Refusal.in_closed_month(december)
  book.remove_region(5)
  for id in [2, 3, 6] { book.remove_customer(id) }
  book.remove_plan(1)
  expect book.statement().credits_due() == 5775
}

test "a closed month reads back from its JSON, unless that breaks a rule" {
  var book = closed_book()
  book.close_month(november, january_8)
  text = json.encode(book)
  expect json.try_decode<Book>(text) == book

  (open, some(closed)) = text.cut_text(`"closed":`) else panic("it has closed months")
  (good, bad) = each(
    (`"month":"2026-11"`, `"month":"2026-12"`),
    (`"plan":1`, `"plan":9`),
    (`"id":2,"name":"Kite`, `"id":1,"name":"Kite`),
    (`"id":2,"title"`, `"id":1,"title"`),
    (`"Europe"}`, `"Europe"},{"id":9,"name":"Gone"}`),
    (`"issues":`, `"issues":[],"lost":`),
  )
  expect json.try_decode<Book>(open + `"closed":` + closed.replace(good, bad)) is none
}

// What each customer is still owed, and then what each was overpaid.
fn balances(book: Book) -> (List<Money>, List<Money>) {
  accounts = book.corrections()[0].statement.accounts
  (accounts.map(it => it.due()), accounts.map(it => it.overpaid()))
}

test "a correction pays only what no earlier issue has, and takes nothing back" {
  nothing: List<Money> = [0, 0, 0, 0, 0, 0]
  var book = closed_book()
  expect book.issue_correction(december, january_8) fails Refusal.nothing_to_correct
  expect book.issue_correction(november, january_8) fails Refusal.not_closed
  end_backlog(edit book, "27 20:00")
  expect book.corrections()[0].totals.map(it => (it.was, it.now)) == [(72.3, 74.3), (43.2, 45.2)]
  expect balances(book) == ([0, 0, 125, 1425, 0, 0], nothing)
  book.issue_correction(december, january_8)
  expect book.corrections().is_empty() and book.statement().credits_due() == 1550

  end_backlog(edit book, "27 19:52")
  expect balances(book) == (nothing, [0, 0, 125, 1425, 0, 0])
  book.issue_correction(december, january_8)
  expect book.corrections().is_empty() and book.statement().credits_due() == 0

  book.save_outage(Outage { ..incident(13, "20 01:00", "20 01:50", 100), regions: [2] })
  expect balances(book) == ([4500, 0, 0, 2375, 0, 0], nothing)
}

test "a closed month keeps its minimum, which a correction pays only once" {
  var book = example_book()
  set_minimum(edit book, 200)
  book.close_month(december, january_8)
  set_minimum(edit book, each(0, 1000))
  expect book.statement().credits_due() == 5890 and book.corrections().is_empty()

  // Maison Verte now reaches 10%, which is $125.00.
  end_backlog(edit book, "27 20:00")
  expect balances(book).0 == [0, 0, 200, 1425, 0, 0]
  book.issue_correction(december, january_8)

  // At 25%, Tidewater Games has $212.50 in full. The rest of that isn't raised again.
  book.save_outage(incident(13, "20 01:00", "20 04:00", 100))
  expect balances(book).0 == [4500, 360, 0, 0, 0, 12.5]
}

// The generated outages begin in the last two hours of November, so many are in both months.
type Pick = Int where 0 <= it <= 3
type Offset = Int where 0 <= it <= 120

type Step =
  | save(id: Pick, region: Pick, start: Offset, length: Offset, share: Share)
  | remove(Pick)
  | reprice(Pick, Offset)
  | set_minimum(Offset)
  | issue(is_december: Bool)
  | withdraw(is_december: Bool)

// The model is a second book with no closed months, which is copied as a month is closed, and a
// list of the statements that went out.
data Modeled { book: Book, issued: List<Statement> }

fn Modeled.next(self, outages: [Outage]) -> Statement {
  var book = copy @book
  for outage in @book.outages { book.remove_outage(outage.id) }
  for outage in outages { book.save_outage(outage) }
  var statement = book.statement()
  for i, edit account in statement.accounts {
    account.issued_before = @issued.sum(it => it.accounts[i].due())
  }

  Statement { ..statement, stamp: Stamp { number: @issued.size + 1, date: january_8 } }
}

fn totals_of(statement: Statement) -> List<Downtime> {
  statement.regions.map(it => it.ledger.total)
}

test "any run of changes leaves the issues that went out, and pays nobody twice" (
  steps: List<Step>,
) {
  set_time_limit(120s)
  var book = example_book(), open = example_book()
  var model = Map<Month, Modeled>()
  for step in steps {
    match step {
      :save(id, region, start, length, share) => {
        from = Int(at("2026-11-30 22:00")) + start
        span = Span { from: Minute(from), to: Minute(from + 1 + 2 * length) }
        outage = Outage { id, title: "Drawn", span, regions: [max(region, 1)], share }
        book.save_outage(outage)
        open.save_outage(outage)
      }
      :remove(id) => {
        book.remove_outage(id)
        open.remove_outage(id)
      }
      :reprice(index, fee) => {
        customer = Customer { ..book.customers[index], fee: Money.units(fee * 1001) }
        book.save_customer(customer)
        open.save_customer(customer)
      }
      :set_minimum(minimum) => {
        set_minimum(edit book, Money.units(minimum * 1001))
        set_minimum(edit open, Money.units(minimum * 1001))
      }
      :issue(is_december) => {
        month = if is_december { december } else { november }
        edit modeled =
          model.get_or_insert(month, Modeled { book: open.opened_at(month), issued: [] })
        next = modeled.next(open.outages)
        if modeled.issued.last().map(totals_of) == totals_of(next) {
          expect book.issue_correction(month, january_8) fails Refusal.nothing_to_correct
          expect next.credits_due() == 0
        } else if modeled.issued.is_empty() {
          book.close_month(month, january_8)
          modeled.issued.push(next)
        } else {
          expect book.corrections().any(it => it.statement == Statement { ..next, stamp: none })
          book.issue_correction(month, january_8)
          modeled.issued.push(next)
        }
      }
      :withdraw(is_december) => {
        month = if is_december { december } else { november }
        edit modeled = model.get(month) else continue
        book.withdraw_issue(month)
        _ = modeled.issued.pop()
        model.retain((_, it) => not it.issued.is_empty())
      }
    }
  }

  for month in [november, december] {
    closed = book.closed_month(month) else {
      expect not model.has(month)
        and book.opened_at(month).statement() == open.opened_at(month).statement()
      continue
    }

    issued = List.filled_by(closed.issues.size, i => closed.issue(i + 1))
    expect model.get(month)?.issued == issued
    for i, customer in closed.contracts.customers {
      paid = issued.sum(it => it.accounts[i].due())
      expect issued.map(it => it.accounts[i].full_credit).max() == paid and paid <= customer.fee
    }
  }
}
