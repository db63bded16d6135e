// Short ways for a test to write its data.
import time { Date, YearMonth }
import ./books { Book }
import ./credits { Fee, Plan }
import ./outages { Announcement, Outage }
import ./records { Customer, Region, Terms }
import ./spans { Minute, Month, Span }
import ./units { Share }

// Reads "03 14:02" as that time on 3 December 2026. A whole date may be given in place of the day.
pub fn at(text: Str) -> Minute {
  month = if text.has('-') { "" } else { "2026-12-" }
  Minute.read("{month}{text.replace(" ", "T")}") else panic("that isn't a time")
}

pub fn span(from: Str, to: Str) -> Span { Span { from: at(from), to: at(to) } }

// An incident in region 1.
pub fn incident(id: Int, from: Str, to: Str, share: Share) -> Outage {
  Outage { id, title: "Outage {id}", span: span(from, to), regions: [1], share }
}

pub fn announced(outage: Outage, window: Span, sent: Str) -> Outage {
  Outage { ..outage, announcement: Announcement { window, sent: at(sent) } }
}

pub const november: Month = YearMonth { year: 2026, month: 11 }
pub const december: Month = YearMonth { year: 2026, month: 12 }
pub const january_8 = Date { year: 2027, month: 1, day: 8 }

// Moves the end of the example's "Queue backlog".
pub fn end_backlog(edit book: Book, end: Str) {
  backlog = book.outages[10]
  book.save_outage(Outage { ..backlog, span: Span { ..backlog.span, to: at(end) } })
}

// Closes December, and then corrects it for each end of "Queue backlog".
pub fn corrected(take book: Book, ends: [Str]) -> Book {
  book.close_month(december, january_8)
  for end in ends {
    end_backlog(edit book, end)
    book.issue_correction(december, january_8)
  }

  book
}

// Gives the example's Standard plan this minimum.
pub fn set_minimum(edit book: Book, minimum: Fee?) {
  book.save_plan(Plan { ..book.plans[0], minimum })
}

pub const ada = Customer { id: 1, name: "Ada", plan: 1, fee: 100, regions: [2] }

// One outage in the region East, and one customer in West.
pub fn small_book() -> Book {
  terms = Terms { service: "API", target: 99.9, notice: 72, currency: "USD" }
  var book = Book(terms, december)
  book.save_region(Region { id: 1, name: "East" })
  book.save_region(Region { id: 2, name: "West" })
  book.save_plan(Plan { id: 1, name: "Standard", levels: [] })
  book.save_outage(incident(1, "03 10:00", "03 11:00", 50))
  book.save_customer(ada)
  book
}
