// Saved books that couldn't be read, which are kept for someone to mend by hand and restore.
//
// Such a book stays under `book_key` until the next save. The book's slot then sets it aside, under
// a key of its own.
import storage

pub const book_key = "book"

// The slot chooses this name, from `book_key`. Later books have ".2", ".3" and so on after it.
const first_key = "book.unread"

// Nothing is saved through this slot. Markup can't ask Storage, so the slot follows the first key
// for it, and the menu learns at once when any tab has set a book aside.
live first_set_aside = storage.slot<Text>(first_key, "", from_text: read_as_is, area: :unsent)

fn read_as_is(text: Str) -> Text? { text }

// `is_saved_unreadable` says that there's one under `book_key` now.
pub helper finder(is_saved_unreadable: Bool) {
  pub live has_any = is_saved_unreadable or @first_set_aside.found is not none

  pub fn latest() -> Text? {
    Storage.get(:unsent, if is_saved_unreadable { book_key } else { try set_aside_keys().last() })
  }
}

// The keys of the books that have been set aside, with the latest last.
fn set_aside_keys() -> List<Text> {
  stored = Storage.keys(:unsent)
  var keys = List<Text>()
  loop {
    key = if keys.is_empty() { first_key } else { "{first_key}.{keys.size + 1}" }
    if not stored.has(key) { return keys }
    keys.push(key)
  }
}

// Call this before each save. A slot makes no second copy of the same text. So if the book that's
// about to be saved over was set aside once before, that copy changes places with the last.
pub fn keep_latest_last() {
  var keys = set_aside_keys()
  last = keys.pop() else return
  text = Storage.get(:unsent, book_key) else return
  repeat = keys.first_where(key => Storage.get(:unsent, key) == text) else return
  if Storage.set(:unsent, repeat, Storage.get(:unsent, last)) {
    _ = Storage.set(:unsent, last, text)
  }
}
