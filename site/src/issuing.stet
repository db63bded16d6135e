// Closes the month on show, corrects it, or withdraws its latest issue. Each asks first.
import time { Date }
import widgets/dialog
import ./rules/books { Book, Refusal }
import ./rules/closed_months { has_ended }
import ./store
import ./words

fn today() -> Date { time.date(Clock.now()) }

pub action close_month() {
  skip if running

  seen = copy store.book
  if not has_ended(seen.month, today()) { return store.warn_of(:not_ended(seen.month)) }
  month = words.month(seen.month)
  detail =
    "{words.total_due(seen.statement())} This is recorded as issue 1, which no later change alters."
  if not await dialog.confirm("Close {month}?", detail: detail, accept: "Close it") { return }
  date = today()
  change_as_seen(seen, "Closed {month}.", book => book.close_month(book.month, date))
}

pub action issue_correction() {
  skip if running

  seen = copy store.book
  closed = seen.closed_month(seen.month) else return
  correction = closed.correction(seen.outages) else return
  (month, number) = (words.month(seen.month), closed.issues.size + 1)
  detail = "{words.still_owed(correction.statement)} This is recorded as issue {number}, from the outages as they stand."
  if not await dialog.confirm(
    "Issue a correction for {month}?",
    detail: detail,
    accept: "Issue it",
  ) {
    return
  }

  date = today()
  change_as_seen(seen, "Corrected {month}.", book => book.issue_correction(book.month, date))
}

pub action withdraw() {
  skip if running

  seen = copy store.book
  latest = seen.statement()
  stamp = latest.stamp else return
  issue = "issue {stamp.number} of {words.month(seen.month)}"
  total = words.money(latest.credits_due(), latest.terms.currency)
  outcome = if stamp.number == 1 {
    " The month will be open again, under today's contracts."
  } else {
    ""
  }

  detail = "It was issued on {words.date(stamp.date)}, for {total}. The page will forget that it was paid.{outcome}"
  if not await dialog.confirm(
    "Withdraw {issue}?",
    detail: detail,
    accept: "Withdraw it",
    is_destructive: true,
  ) {
    return
  }

  change_as_seen(seen, "Withdrew {issue}.", book => book.withdraw_issue(book.month))
}

// A yes is about the book that the question showed, which another tab may have changed since.
fn change_as_seen(seen: Book, message: Str, make_change: pure fn(edit Book) fails Refusal) {
  store.change_and_offer_undo(message, book => {
    if book != seen { fail Refusal.out_of_date }
    make_change(edit book)
  })
}
