// The steps that Undo and Redo go through, and the month that each of them shows. Only the store
// changes them.
import extra/undo { History }
import ./rules/books { Book, Refusal }
import ./rules/spans { Month }

// The months on show just before and just after a change was first made. Undo goes to the one, and
// Redo to the other.
data Move { from: Month, to: Month }

data Version { book: Book, made_by: Move? }

var versions = History<Version>.new(max_steps: 100)

// The move of the change that gave the present book. The book that a tab opens with has none.
var made_by: Move? = none

pub live can_undo = @versions.can_undo()
pub live can_redo = @versions.can_redo()

pub fn record(take before: Book, after: Book) {
  move = Move { from: before.month, to: after.month }
  @versions.record(Version { book: before, made_by: @made_by })
  @made_by = move
}

// If there's a step to undo, this gives `save` the book from before it.
pub fn go_back(present: Book, save: fn(Book) fails Refusal) fails Refusal {
  move = copy @made_by else return
  var version = Version { book: present, made_by: move }
  if not @versions.undo(edit version) { return }
  save(version.book.opened_at(move.from))
  @made_by = version.made_by
}

// If there's a step to redo, this gives `save` the book from after it.
pub fn go_forward(present: Book, save: fn(Book) fails Refusal) fails Refusal {
  var version = Version { book: present, made_by: @made_by }
  if not @versions.redo(edit version) { return }
  move = version.made_by else panic("a change gave each book that can be redone")
  save(version.book.opened_at(move.to))
  @made_by = move
}

pub fn clear() { @versions.clear() }
