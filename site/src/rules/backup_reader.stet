// Reads a book from a backup, or says why that can't be restored.
import json { Node }
import unicode
import ./books { Book }
import ./units { is_same_name }

// Why a backup isn't restored.
pub type BadBackup = unreadable | repeats(records: Text, name: Text) | unknown_field(name: Text)

// A backup may have been edited by hand, so its names are held to the forms' rule, and it may have
// no field that would be dropped. A saved book that breaks those rules still has to open.
pub fn read_backup(text: Str) -> Book fails BadBackup {
  claim succeeds
    == (json.try_decode<Book>(text) is some(book)
      and has_own_names(book)
      and unknown_field(text, book) is none)
  claim if succeeds { json.try_decode<Book>(text) == result }

  book = json.try_decode<Book>(text) else fail BadBackup.unreadable
  refuse_repeats("regions", book.regions.map(it => it.name))
  refuse_repeats("plans", book.plans.map(it => it.name))
  refuse_repeats("customers", book.customers.map(it => it.name))
  if unknown_field(text, book) is some(name) { fail BadBackup.unknown_field(name) }
  book
}

fn refuse_repeats(records: Str, names: [Text]) fails BadBackup {
  claim succeeds == all_differ(names)

  keys = names.map(name => unicode.name_key(name))
  for i, name in names {
    if keys[..i].has(keys[i]) { fail BadBackup.repeats(records, name) }
  }
}

spec fn has_own_names(book: Book) -> Bool {
  all_differ(book.regions.map(it => it.name))
    and all_differ(book.plans.map(it => it.name))
    and all_differ(book.customers.map(it => it.name))
}

spec fn all_differ(names: [Text]) -> Bool {
  every i in 0..names.size {
    every j in 0..i { not is_same_name(names[i], names[j]) }
  }
}

// The name of a field that's in the backup, at any depth, but not in the book that it gave.
//
// It's found by writing the book out again and comparing them. `json.decode_strict` would also
// refuse `"closed": null`, and gives only a path, which can't be split where a name has a dot.
fn unknown_field(backup: Str, book: Book) -> Text? {
  // An unknown field may be repeated, or hold anything.
  options = json.Options { allow_duplicates: true, keep_deeper_raw: true }
  written = json.encode(book)
  given = json.parse_with(backup, options) catch _ { panic("a book was read from it") }
  kept = json.parse(written) catch _ { panic("it was just written") }
  first_dropped(given.root(), kept.root(), "")
}

// `parent` is the name of the field that these are the value of, or an item of.
fn first_dropped(given: Node, kept: Node, parent: Str) -> Text? {
  kept_items = (kept.as_list() else json.no_items).list()
  for i, item in (given.as_list() else json.no_items).list() {
    if first_dropped(item, kept_items[i], parent) is some(name) { return name }
  }

  for field in given.as_object() else json.no_members {
    if kept.get(field.name) is some(value) {
      if first_dropped(field.value, value, field.name) is some(name) { return name }
    } else if not is_unwritten_when_null(parent, field.name) {
      return field.name
    }
  }

  none
}

// Each optional field of a saved record needs a row, or a backup that gives it as null is refused.
table is_unwritten_when_null(parent: Str, name: Str) -> Bool {
  "outages" | "announcement" => true
  "plans"   | "minimum"      => true
  _         | _              => false
}
