// The book, which is saved in the browser. Other files change it only through this one.
import storage
import extra/undo { History }
import widgets/toasts
import ./rules/books { Book }
import ./rules/example { example_book }
import ./rules/spans { Month }
import ./rules/statements { Statement }

pub var history = History<Book>.new(max_steps: 100)

// Undoing past another tab's change would erase it, so such a change ends the history.
live saved =
  storage.slot("book", example_book(), area: :unsent, on.outside_change: forget_history())

pub live book = @saved.value
pub live is_unreadable = @saved.is_unreadable
pub live statement = Statement(@book)

pub fn show_month(month: Month) { @saved.change(book => book.month = month) }

// Saves a change, as one step that can be undone.
pub fn change<E>(make_change: pure fn(edit Book) fails E) fails E {
  before = @saved.change(book => {
    original = copy book
    make_change(edit book)
    original
  })

  if before == @book { return }
  offer_undo.stop()
  @history.record(before)
}

// Saves a change and says so. If it left the book as it was, an offer would undo an earlier one.
pub fn change_and_offer_undo<E>(message: Str, make_change: pure fn(edit Book) fails E) fails E {
  before = copy @book
  change(make_change)
  if before == @book { toasts.show(message) } else { offer_undo(message) }
}

// The offer is withdrawn at the next change, so that it can't undo something else.
action offer_undo(message: Text) {
  restart if running

  if await toasts.show_with_button(message, "Undo") { undo() }
}

pub fn undo() {
  var restored = copy @book
  if @history.undo(edit restored) { @saved.set(restored) }
  offer_undo.stop()
}

pub fn redo() {
  var restored = copy @book
  if @history.redo(edit restored) { @saved.set(restored) }
}

fn forget_history() {
  @history.clear()
  offer_undo.stop()
}
