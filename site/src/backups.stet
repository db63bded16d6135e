// Saves the whole book to a file, or puts another book in its place.
import browser
import json
import time
import widgets/dialog
import widgets/toasts
import ./rules/backup_reader { read_backup }
import ./rules/books { Book }
import ./rules/example { example_book }
import ./rules/records { Terms }
import ./rules/spans { Month }
import ./sheets
import ./store
import ./words

pub fn download() {
  name = "downtime-backup-{time.date(Clock.now())}.json"
  Files.download(File([json.encode(store.book)], name))
}

pub fn download_unreadable() {
  text = store.unreadable.latest() else return
  Files.download(File([text], "downtime-unreadable.json"))
}

pub action restore(file: File) {
  queue if running

  text = await Files.read_text(file) else ""
  book = read_backup(text) catch fault { return toasts.show(words.bad_backup(fault), kind: :error) }
  _ = await replace_book(book, "Restored the backup.")
}

pub action start_afresh() {
  skip if running

  // Until the middle of a month, it's the last one that's being accounted for.
  month = Month.of(time.date(Clock.now() - 24h * 15).year_month()) else store.book.month
  terms = Terms { service: "My service", target: 99.9, notice: 72, currency: "USD" }
  if await replace_book(Book(terms, month), "Started afresh.") { sheets.show(:contracts) }
}

pub action load_example() {
  skip if running

  if await replace_book(example_book(), "Loaded the example.") { sheets.show(:statement) }
}

// Asks first, unless there's only the untouched example to lose. Returns false if they say no.
fn replace_book(next: Book, message: Str) -> Bool {
  example = example_book()
  var current = copy store.book
  current.month = example.month
  if current != example {
    lost = if current.closed.is_empty() { "outages" } else { "outages and issues" }
    detail = "Every month's {lost} will go, and so will your regions, plans and customers."
    if not await dialog.confirm(
      "Replace everything?",
      detail: detail,
      accept: "Replace",
      is_destructive: true,
    ) {
      return false
    }
  }

  store.change_and_offer_undo(message, book => book = copy next)
  true
}
