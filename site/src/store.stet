// The book, which is saved in the browser. Other files change it only through this one.
import router
import storage
import widgets/toasts
import ./history
import ./rules/books { Book, Refusal }
import ./rules/example { example_book }
import ./rules/spans { Month }
import ./unreadable_books { book_key }
import ./words

// Undoing past another tab's change would erase it, so such a change ends the history.
live saved =
  storage.slot(book_key, example_book(), area: :unsent, on.outside_change: forget_history())

// Each tab has its own, so that a look at another month isn't a change to the book.
live shown_month = storage.slot("month", @saved.value.month, area: :session, shows_notice: false)

pub live book = @saved.value.opened_at(@shown_month.value)
pub live is_unreadable = @saved.is_unreadable
pub live unreadable = unreadable_books.finder(@is_unreadable)
pub live is_stored = not @saved.has_failed
pub live statement = @book.statement()
pub live corrections = @saved.value.corrections()

pub fn show_month(month: Month) { @shown_month.set(month) }

// A tab opens where the last change was made, but doesn't follow other tabs' later ones.
task hold_first_month { show_month(@book.month) }

task guard_unstored_work {
  run while not @is_stored

  await router.ask_before_leaving("Your changes haven't been saved. Leave anyway?")
}

fn save(next: Book) fails Refusal {
  unreadable_books.keep_latest_last()

  // A tab that was asleep may have missed another's changes. It then catches up, and saves nothing.
  seen = copy @saved.value
  @saved.change(book => {
    if book != seen { fail Refusal.out_of_date }
    book = copy next
  }) catch refusal {
    @saved.read_again()
    fail refusal
  }

  show_month(next.month)
}

// Saves a change, as one step that can be undone. Returns false if it left the book as it was.
pub fn change(make_change: pure fn(edit Book) fails Refusal) -> ignorable Bool fails Refusal {
  before = copy @book
  var after = copy before
  make_change(edit after)
  save(after)
  if after == before { return false }

  offer_undo.stop()
  history.record(before, after)
  true
}

// Saves a change and says so, or why not. If nothing changed, an offer would undo an earlier one.
pub fn change_and_offer_undo(message: Str, make_change: pure fn(edit Book) fails Refusal) {
  is_changed = change(make_change) catch refusal { return warn_of(refusal) }
  if is_changed { offer_undo(message) } else { toasts.show(message) }
}

pub fn warn_of(refusal: Refusal) { toasts.show(words.refusal(refusal), kind: :warning) }

// The offer is withdrawn at the next change, so that it can't undo something else.
action offer_undo(message: Text) {
  restart if running

  if await toasts.show_with_button(message, "Undo") { undo() }
}

pub fn undo() {
  history.go_back(@book, save) catch refusal { warn_of(refusal) }
  offer_undo.stop()
}

pub fn redo() {
  history.go_forward(@book, save) catch refusal { warn_of(refusal) }
}

fn forget_history() {
  history.clear()
  offer_undo.stop()
}
