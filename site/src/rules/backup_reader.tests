import time { YearMonth }
import ../words
import ./credits { Level, Plan }
import ./helpers { ada, announced, incident, january_8, small_book, span }
import ./outages { Outage }
import ./records { Customer, Region, Terms }
import ./units { Name }

test "a backup is refused just when a form would refuse one of its names" {
  name: Name = each("Ada", " ADA ", "east", "West", "standard", "Outage 1", "Zoe", "ZOE\u{308}")
  var book = small_book()
  book.save_customer(Customer { ..ada, id: 2, name: "Zoë" })
  kind = each(0..3)

  // The record is saved under another name, which is then changed by hand.
  var spare = copy book
  add_named(edit spare, kind, "Spare")
  backup = json.encode(spare).replace(`"Spare"`, json.quote(name))
  expect json.try_decode<Book>(backup).map(it => json.encode(it)) == backup

  add_named(edit book, kind, name) catch _ {
    expect read_backup(backup) fails _
    return
  }

  expect read_backup(backup) == book
}

fn add_named(edit book: Book, kind: Int, name: Name) {
  match kind {
    0 => book.save_region(Region { id: 9, name })
    1 => book.save_plan(Plan { id: 9, name, levels: [] })
    else => book.save_customer(Customer { ..ada, id: 9, name })
  }
}

// It has every kind of record, with and without its optional field, today and in a closed month.
fn full_book() -> Book {
  var book = small_book()
  levels = [Level { below: 99.9, credit: 10 }]
  book.save_plan(Plan { id: 2, name: "Gold", levels, minimum: 100 })
  work = incident(2, "04 10:00", "04 11:00", 50)
  book.save_outage(announced(work, span("04 10:00", "04 11:00"), "01 09:00"))
  book.close_month(book.month, january_8)
  book
}

fn refusal_of(backup: Str) -> Text? {
  _ = read_backup(backup) catch fault { return words.bad_backup(fault) }
  none
}

// One backup for each object in this one, with the field added to that object.
fn with_field_anywhere(backup: Str, name: Str, value: Str) -> List<Text> {
  var backups = List<Text>()
  for i in 0..backup.size {
    if backup[i] != '{' { continue }
    backups.push("{backup[..=i]}{json.quote(name)}:{value},{backup[i + 1..]}")
  }

  backups
}

// This goes by the JSON library's strict reader, which the page doesn't use.
fn has_only_known_fields(backup: Str) -> Bool {
  _ = json.decode_strict<Book>(backup) catch _ { return false }
  true
}

fn expect_nothing_to_be_dropped(name: Str, value: Str) {
  for backup in with_field_anywhere(json.encode(full_book()), name, value) {
    expected: Text? = if json.try_decode<Book>(backup) is none {
      "That isn't a backup from this page, so nothing has changed."
    } else if has_only_known_fields(backup) {
      none
    } else {
      "That backup has an unknown field called “{name}”, so nothing has changed."
    }

    expect refusal_of(backup) == expected
  }
}

test "a field with any name, at any depth, is restored or else refused" (name: Text, value: Int?) {
  expect_nothing_to_be_dropped(name, json.encode(value))
}

test "a field that belongs somewhere else, or that looks like a path, is restored or else refused" {
  name = each("announcement", "minimum", "closed", "is_example", "id", "Name", "", "plans[0].id")
  expect_nothing_to_be_dropped(name, each("null", "100", "[]", `{"a":1,"a":2}`))
}

test "a field that's nested very deep, or holds odd text, is restored or else refused" {
  depth = each(150, 20_000)
  value = each(`"\ud800"`, "1e999", `"\x"`, "01", "\"\t\"")
  expect_nothing_to_be_dropped("note", "[".repeat(depth) + value + "]".repeat(depth))
}

test "a null still stands for an optional field that's left out, and hides no unknown field" {
  (was, now) = each(
    (`"closed":[]`, `"closed":null`),
    (`"is_example":false`, `"is_example":null`),
    (`"levels":[]`, `"levels":[],"minimum":null`),
    (`"share":50.00`, `"share":50.00,"announcement":null`),
  )
  backup = json.encode(small_book()).replace(was, now)
  expect backup.contains(now) and read_backup(backup) == small_book()
  expect refusal_of(backup.replace(now, now + `,"note":1`))
    == "That backup has an unknown field called “note”, so nothing has changed."
}

test "a backup that has another fault as well as an unknown field is refused for that fault" {
  (was, now) = each((`"West"`, `"east"`), (`"plan":1`, `"plan":9`), (`"fee"`, `"fea"`))
  faulty = json.encode(small_book()).replace(was, now)
  expect refusal_of(faulty) is not none
  for backup in with_field_anywhere(faulty, "note", "1") {
    expect refusal_of(backup) == refusal_of(faulty)
  }
}

test "whatever the page downloads is restored" (outages: List<Outage>, plan: Plan, terms: Terms) {
  var book = full_book()
  book.save_terms(terms)
  book.save_plan(Plan { ..plan, id: 3, name: "Plan {plan.name}" })
  for outage in outages { book.save_outage(Outage { ..outage, regions: [1] }) }
  book.close_month(YearMonth { year: 2026, month: 11 }, january_8)
  expect read_backup(json.encode(book)) == book
}
