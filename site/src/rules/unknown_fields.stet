// Finds what the JSON reader skipped in a backup, by writing the book out again and comparing them.
// `json.decode_strict` would also refuse `"closed": null`, and gives only a path, which can't be
// split where a name has a dot.
import json { Node }
import ./books { Book }

// The name of a field that's in the backup, at any depth, but not in the book that it gave.
pub fn unknown_field(backup: Str, book: Book) -> Text? {
  // An unknown field may be repeated, or hold anything.
  options = json.Options { allow_duplicates: true, keep_deeper_raw: true }
  written = json.encode(book)
  given = json.parse_with(backup, options) catch _ { panic("a book was read from it") }
  kept = json.parse(written) catch _ { panic("it was just written") }
  first_dropped(given.root(), kept.root(), "")
}

// `parent` is the name of the field that these are the value of, or an item of.
fn first_dropped(given: Node, kept: Node, parent: Str) -> Text? {
  kept_items = (kept.as_list() else json.no_items).list()
  for i, item in (given.as_list() else json.no_items).list() {
    if first_dropped(item, kept_items[i], parent) is some(name) { return name }
  }

  for field in given.as_object() else json.no_members {
    if kept.get(field.name) is some(value) {
      if first_dropped(field.value, value, field.name) is some(name) { return name }
    } else if not is_unwritten_when_null(parent, field.name) {
      return field.name
    }
  }

  none
}

table is_unwritten_when_null(parent: Str, name: Str) -> Bool {
  "outages" | "announcement" => true
  "plans"   | "minimum"      => true
  _         | _              => false
}
