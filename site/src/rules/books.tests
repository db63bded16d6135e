import time { YearMonth }
import ../words
import ./helpers { announced, at, incident, january_8, span }
import ./credits { Level }
import ./spans { Minute }

const ada = Customer { id: 1, name: "Ada", plan: 1, fee: 100, regions: [2] }

fn small_book() -> Book {
  terms = Terms { service: "API", target: 99.9, notice: 72, currency: "USD" }
  var book = Book(terms, YearMonth { year: 2026, month: 12 })
  book.save_region(Region { id: 1, name: "East" })
  book.save_region(Region { id: 2, name: "West" })
  book.save_plan(Plan { id: 1, name: "Standard", levels: [] })
  book.save_outage(incident(1, "03 10:00", "03 11:00", 50))
  book.save_customer(ada)
  book
}

test "saving something again replaces it" {
  var book = small_book()
  book.save_outage(incident(1, "03 10:00", "03 11:00", 75))
  book.save_customer(Customer { ..ada, fee: 200 })
  expect book.outages.map(it => it.share) == [75]
  expect book.customers.map(it => it.fee) == [200]
}

test "a region or a plan can only be removed once nothing uses it" {
  var book = small_book()
  expect book.remove_region(1) fails Refusal.in_use("Outage 1")
  expect book.remove_region(2) fails Refusal.in_use("Ada")
  expect book.remove_plan(1) fails Refusal.in_use("Ada")
  book.remove_customer(1)
  book.remove_plan(1)
  expect book.save_customer(ada) fails Refusal.no_such_plan
  book.remove_region(2)
  expect book.save_customer(ada) fails Refusal.no_such_region
}

test "a name can't be used twice, however it's spelled" {
  var book = small_book()
  expect book.save_region(Region { id: 3, name: " east" }) fails Refusal.name_taken
  expect book.save_customer(Customer { ..ada, id: 2, name: "ADA" }) fails Refusal.name_taken
  expect book.save_plan(Plan { id: 2, name: "standard", levels: [] }) fails Refusal.name_taken
  expect book == small_book()
}

test "each month with outages is listed once, from the earliest" {
  var book = small_book()
  book.save_outage(incident(2, "2026-10-03 10:00", "2026-10-03 11:00", 50))
  book.save_outage(incident(3, "04 10:00", "04 11:00", 50))
  expect book.months_with_outages().map(it => "{it}") == ["2026-10", "2026-12"]
}

test "a book reads back from its JSON, unless that breaks a rule" {
  text = json.encode(small_book())
  expect json.try_decode<Book>(text) == small_book()
  (good, bad) = each(
    (`"plan":1`, `"plan":9`),
    ("[1]", "[9]"),
    ("[1]", "[]"),
    ("T11:00", "T09:00"),
    ("50.00", "150"),
  )
  expect json.try_decode<Book>(text.replace(good, bad)) is none
}

test "an outage that runs past midnight into a new month lists that month too" {
  var book = small_book()
  book.save_outage(incident(2, "31 23:00", "2027-01-01 10:00", 100))
  expect book.months_with_outages().map(it => "{it}") == ["2026-12", "2027-01"]
}

// Outages of up to four weeks, which begin and end on a midnight or a minute from one.
type StartDay = Int where 0 <= it <= 62
type Length = Int where 1 <= it <= 27
type Nudge = Int where -1 <= it <= 1
data Drawn { day: StartDay, days: Length, from: Nudge, to: Nudge }

test "a month is listed just when it has a minute of an outage" (outages: List<Drawn>) {
  var book = small_book()
  for id, drawn in outages {
    midnight = Int(at("2027-01-31 00:00")) + drawn.day * 1440
    span = Span {
      from: Minute(midnight + drawn.from),
      to: Minute(midnight + drawn.days * 1440 + drawn.to),
    }

    book.save_outage(Outage { id, title: "Drawn", span, regions: [1], share: 100 })
  }

  months = book.month.through(YearMonth { year: 2027, month: 6 }).filter_map(it => Month.of(it))
  expect book.months_with_outages()
    == months.filter(month => book.outages.any(it => it.affects(1, span_of(month))))
}

test "a backup is refused just when a form would refuse one of its names" {
  name: units.Name =
    each("Ada", " ADA ", "east", "West", "standard", "Outage 1", "Zoe", "ZOE\u{308}")
  var book = small_book()
  book.save_customer(Customer { ..ada, id: 2, name: "Zoë" })
  var edited = copy book
  is_taken = {
    match each(0..3) {
      0 => {
        edited.regions.push(Region { id: 9, name })
        book.save_region(Region { id: 9, name })
      }
      1 => {
        edited.plans.push(Plan { id: 9, name, levels: [] })
        book.save_plan(Plan { id: 9, name, levels: [] })
      }
      else => {
        edited.customers.push(Customer { ..ada, id: 9, name })
        book.save_customer(Customer { ..ada, id: 9, name })
      }
    }

    false
  } catch _ {
    true
  }

  backup = json.encode(edited)
  expect json.try_decode<Book>(backup) == edited
  if is_taken { expect read_backup(backup) fails _ } else { expect read_backup(backup) == book }
}

// It has every kind of record, with and without its optional field, today and in a closed month.
fn full_book() -> Book {
  var book = small_book()
  levels = [Level { below: 99.9, credit: 10 }]
  book.save_plan(Plan { id: 2, name: "Gold", levels, minimum: 100 })
  work = incident(2, "04 10:00", "04 11:00", 50)
  book.save_outage(announced(work, span("04 10:00", "04 11:00"), "01 09:00"))
  book.close_month(book.month, january_8)
  book
}

fn refusal_of(backup: Str) -> Text? {
  _ = read_backup(backup) catch fault { return words.bad_backup(fault) }
  none
}

// One backup for each object in this one, with the field added to that object.
fn with_field_anywhere(backup: Str, name: Str, value: Str) -> List<Text> {
  var backups = List<Text>()
  for i in 0..backup.size {
    if backup[i] != '{' { continue }
    backups.push("{backup[..=i]}{json.quote(name)}:{value},{backup[i + 1..]}")
  }

  backups
}

// This goes by the JSON library's strict reader, which the page doesn't use.
fn has_only_known_fields(backup: Str) -> Bool {
  _ = json.decode_strict<Book>(backup) catch _ { return false }
  true
}

fn expect_nothing_to_be_dropped(name: Str, value: Str) {
  for backup in with_field_anywhere(json.encode(full_book()), name, value) {
    expected: Text? = if json.try_decode<Book>(backup) is none {
      "That isn't a backup from this page, so nothing has changed."
    } else if has_only_known_fields(backup) {
      none
    } else {
      "That backup has an unknown field called “{name}”, so nothing has changed."
    }

    expect refusal_of(backup) == expected
  }
}

test "a field with any name, at any depth, is restored or else refused" (name: Text, value: Int?) {
  expect_nothing_to_be_dropped(name, json.encode(value))
}

test "so is a field that belongs somewhere else, or that looks like a path" {
  name = each("announcement", "minimum", "closed", "is_example", "id", "Name", "", "plans[0].id")
  expect_nothing_to_be_dropped(name, each("null", "100", "[]", `{"a":1,"a":2}`))
}

test "so is one that's nested very deep, or holds odd text" {
  depth = each(150, 20_000)
  value = each(`"\ud800"`, "1e999", `"\x"`, "01", "\"\t\"")
  expect_nothing_to_be_dropped("note", "[".repeat(depth) + value + "]".repeat(depth))
}

test "a null still stands for an optional field that's left out, and hides no unknown field" {
  (was, now) = each(
    (`"closed":[]`, `"closed":null`),
    (`"is_example":false`, `"is_example":null`),
    (`"levels":[]`, `"levels":[],"minimum":null`),
    (`"share":50.00`, `"share":50.00,"announcement":null`),
  )
  backup = json.encode(small_book()).replace(was, now)
  expect backup.contains(now) and read_backup(backup) == small_book()
  expect refusal_of(backup.replace(now, now + `,"note":1`))
    == "That backup has an unknown field called “note”, so nothing has changed."
}

test "a backup that has another fault as well as an unknown field is refused for that fault" {
  (was, now) = each((`"West"`, `"east"`), (`"plan":1`, `"plan":9`), (`"fee"`, `"fea"`))
  faulty = json.encode(small_book()).replace(was, now)
  expect refusal_of(faulty) is not none
  for backup in with_field_anywhere(faulty, "note", "1") {
    expect refusal_of(backup) == refusal_of(faulty)
  }
}

test "whatever the page downloads is restored" (outages: List<Outage>, plan: Plan, terms: Terms) {
  var book = full_book()
  book.save_terms(terms)
  book.save_plan(Plan { ..plan, id: 3, name: "Plan {plan.name}" })
  for outage in outages { book.save_outage(Outage { ..outage, regions: [1] }) }
  book.close_month(YearMonth { year: 2026, month: 11 }, january_8)
  expect read_backup(json.encode(book)) == book
}
