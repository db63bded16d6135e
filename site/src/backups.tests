import test_tabs { becomes_true, css, open_tab, wait }
import ./rules/credits { Fee, Plan }
import ./rules/helpers { january_8 }
import ./rules/outages { Announcement, Outage }
import ./rules/records { Customer, Region }
import ./rules/spans { Minute, Span, span_of }
import ./views/steps {
  change_contract, clock_at, close_month, download_backup, drop_backup, dues, end_backlog_at,
  enter_minimum, everything_issued, fill_outage, issue_correction, minimums, notices, stamp, totals,
  withdraw,
}

with test_tabs

test "someone who starts their own is led from an empty page to a total" {
  tab = open_tab("/")
  tab.click("Start your own")
  expect not tab.is_visible("Start your own")
  tab.click("Statement")
  tab.click("Add outage")
  expect tab.is_visible("First add a region, under Contracts.")
  tab.click("Set up regions")
  tab.click("Add region")
  tab.type("Name", "Global")
  tab.click("Save")
  tab.click("Add customer")
  expect tab.is_visible("First add a plan for the customer to be on.")

  // The only region is chosen already.
  fill_outage(tab, "Bad config", "2027-02-03T10:00", "2027-02-03T10:30", "50")
  tab.click("Save")
  expect totals(tab) == ["15 min"] and tab.is_visible("40.32 min allowed in each region")
}

test "a fresh start opens last month until 15 days of this one have passed in UTC"
    with Clock = clock_at("2027-03-15T23:59") {
  (delay, month) = each((0m, "February 2027"), (1m, "March 2027"))
  tab = open_tab("/")
  wait(delay)
  tab.click("Start your own")
  expect tab.texts(css(".month output")) == [month]
}

test "work isn't replaced without asking, and then it can be undone" {
  tab = open_tab("/")
  tab.click("Outages")
  tab.click("Remove Database failover")
  tab.click("Start your own")
  tab.click("Cancel")
  expect totals(tab)[0] == "60.7 min"
  tab.click("More")
  tab.click("Load the example")
  tab.click("Replace")
  expect totals(tab)[0] == "72.3 min"
  tab.click("Undo")
  expect totals(tab)[0] == "60.7 min"
}

test "a change to the contracts alone isn't replaced without asking either" {
  tab = open_tab("/")
  tab.click("Contracts")
  tab.click("Remove Halcyon Bank")
  tab.click("Start your own")
  expect tab.is_visible("Replace everything?")
  tab.click("Cancel")
  expect tab.count(css("#customers tbody tr")) == 5
}

test "a backup carries the book to another browser" {
  tab = open_tab("/")
  tab.click("Outages")
  tab.click("Remove Database failover")
  other = open_tab("/", browser: "laptop")
  drop_backup(other, download_backup(tab))
  expect totals(other) == ["60.7 min", "43.2 min", "19.65 min"]
}

test "restoring what's already there doesn't offer to undo an earlier change" {
  tab = open_tab("/")
  fill_outage(tab, "Bad config", "2026-12-30T10:00", "2026-12-30T10:30", "50")
  tab.click("Europe")
  tab.click("Save")
  drop_backup(tab, download_backup(tab))
  tab.click("Replace")
  expect tab.is_visible("Restored the backup.")
  expect not tab.is_visible("Undo")
}

test "a file that isn't a backup changes nothing" {
  tab = open_tab("/")
  drop_backup(tab, `{"outages": []}`)
  expect tab.is_visible("That isn't a backup from this page, so nothing has changed.")
  expect tab.is_disabled("Undo the last change")
}

test "a backup may begin with a byte-order mark, but may not give a field twice" {
  tab = open_tab("/")
  backup = download_backup(tab)
  drop_backup(tab, "\u{feff}{backup}")
  expect tab.is_visible("Restored the backup.")
  drop_backup(tab, backup.replace(`"Standard"`, `"Standard","minimum": 100, "minimum": 200`))
  expect tab.is_visible("That isn't a backup from this page, so nothing has changed.")
  expect dues(tab)[6] == "$5,775.00"
}

// The example's backup, with a record typed in after the one that ends with `last`.
fn example_with(last: Str, record: Str) -> Text {
  json.encode(example_book()).replace(last, "{last},{record}")
}

fn with_second_halcyon() -> Text {
  example_with(`[3,1]}`, `{"id":7,"name":"halcyon bank","plan":2,"fee":18000,"regions":[1,2]}`)
}

test "a backup that repeats a name is refused before anything is asked or changed" {
  (backup, repeated) = each(
    (with_second_halcyon(), "customers called “halcyon bank”"),
    (example_with(`"Asia Pacific"}`, `{"id":4,"name":"Europe"}`), "regions called “Europe”"),
    (
      example_with(`99.800,"credit":50.00}]}`, `{"id":3,"name":"Standard","levels":[]}`),
      "plans called “Standard”",
    ),
  )
  tab = open_tab("/")
  has_own_work = each(false, true)
  if has_own_work {
    change_contract(tab, "Edit terms", "Name of the service", "Search")
  }

  tab.click("Statement")
  stored = tab.stored(:unsent, "book")
  drop_backup(tab, backup)
  expect tab.is_visible("That backup has two {repeated}, so nothing has changed.")
  expect tab.has_text(css(".verdict"), "$5,775.00 is due to 4 customers.")
  expect tab.is_enabled("Undo the last change") == has_own_work
  expect tab.stored(:unsent, "book") == stored
}

test "a backup's outages may share a title" {
  tab = open_tab("/")
  drop_backup(tab, json.encode(example_book()).replace("Cold caches", "Retry storm"))
  tab.click("Outages")
  expect tab.count(css(".title", text: "Retry storm")) == 2
}

test "a saved book that repeats a name still opens, so that one can be renamed or removed" {
  tab = open_tab("/")
  tab.store(:unsent, "book", with_second_halcyon())
  tab.reload()
  expect tab.has_text(css(".verdict"), "$10,275.00 is due to 5 customers.")
  if each(true, false) {
    change_contract(tab, "Edit halcyon bank", "Name", "Halcyon Trust")
    tab.click("Statement")
    expect tab.is_visible("Letter to Halcyon Trust")
  } else {
    tab.click("Contracts")
    tab.click("Remove halcyon bank")
    tab.click("Statement")
    expect tab.has_text(css(".verdict"), "$5,775.00 is due to 4 customers.")
  }
}

test "a backup brings back every issue as it was" {
  set_time_limit(120s)
  tab = open_tab("/")
  close_month(tab)
  first = everything_issued(tab)
  end_backlog_at(tab, "20:00")
  issue_correction(tab)
  second = everything_issued(tab)
  backup = download_backup(tab)
  tab.click("Start your own")
  tab.click("Replace")
  drop_backup(tab, backup)
  tab.click("Replace")
  expect everything_issued(tab) == second
  withdraw(tab)
  expect everything_issued(tab) == first and notices(tab).has("$1,550.00 is still owed.")
}

test "a book or a backup from before months could be closed has them all open" {
  earlier = json.encode(example_book()).replace(`,"closed":[]`, "").replace("Europe", "EU")
  expect not earlier.contains("closed")
  tab = open_tab("/")
  close_month(tab)
  if each(false, true) {
    tab.store(:unsent, "book", earlier)
    tab.reload()
  } else {
    drop_backup(tab, earlier)
    tab.click("Replace")
  }

  expect stamp(tab) is none and tab.is_visible("Close the month") and tab.is_visible("EU")
}

test "a backup carries a plan's minimum" {
  tab = open_tab("/")
  enter_minimum(tab, "Standard", "100")
  other = open_tab("/", browser: "laptop")
  drop_backup(other, download_backup(tab))
  expect minimums(other) == ["At least $100.00"] and dues(other)[6] == "$5,790.00"
}

test "a book or a backup from before minimums has none, in its closed months either" {
  var book = example_book()
  if each(false, true) { book.close_month(book.month, january_8) }
  earlier = json.encode(book)
  expect not earlier.contains("minimum")
  tab = open_tab("/")
  enter_minimum(tab, "Standard", "100")
  if each(false, true) {
    tab.store(:unsent, "book", earlier)
    tab.reload()
  } else {
    drop_backup(tab, earlier)
    tab.click("Replace")
  }

  expect minimums(tab).is_empty() and dues(tab)[6] == "$5,775.00"
}

test "a backup whose minimum the form would refuse changes nothing" {
  tab = open_tab("/")
  plan = `"name":"Standard"`
  minimum = each("-5", "10.005", `"ten"`)
  drop_backup(tab, json.encode(example_book()).replace(plan, plan + `,"minimum":` + minimum))
  expect tab.is_visible("That isn't a backup from this page, so nothing has changed.")
}

test "a backup with a misspelled field is refused by name, before anything is asked or changed" {
  var book = example_book()
  book.close_month(book.month, january_8)
  (open, closed) = (json.encode(example_book()), json.encode(book))
  (before, issues) = closed.cut_text(`"closed"`)
  (backup, field) = each(
    (
      open.replace(upgrade_notice, upgrade_notice.replace("announcement", "anouncement")),
      "anouncement",
    ),
    (open.replace(`"Standard"`, `"Standard","minimun":100`), "minimun"),
    (
      before + `"closed"` + (issues else "").replace(`"Standard"`, `"Standard","minimun":100`),
      "minimun",
    ),
  )
  tab = open_tab("/")
  drop_backup(tab, backup)
  expect tab.is_visible(
    "That backup has an unknown field called “{field}”, so nothing has changed."
  )
  expect dues(tab)[6] == "$5,775.00" and stamp(tab) is none
  expect tab.is_disabled("Undo the last change") and tab.stored(:unsent, "book") is none
}

// The announcement of "Database upgrade", as a backup has it.
const upgrade_notice = `,"announcement":{"window":{"from":"2026-12-10T02:00","to":"2026-12-10T03:00"},"sent":"2026-12-02T09:00"}`

test "an optional field can be added to a backup by hand, or left out" {
  (was, now, total) = each(
    (`"Standard"`, `"Standard","minimum":100`, "$5,790.00"),
    (upgrade_notice, "", "$14,200.00"),
  )
  tab = open_tab("/")
  drop_backup(tab, json.encode(example_book()).replace(was, now))
  expect tab.is_visible("Restored the backup.") and dues(tab)[6] == total
}

test "a saved book with an unknown field still opens" {
  tab = open_tab("/")
  tab.store(:unsent, "book", json.encode(example_book()).replace(`"Europe"`, `"EU","color":"blue"`))
  tab.reload()
  expect tab.is_visible("EU") and dues(tab)[6] == "$5,775.00"
}

// 200 customers and 36 closed months, each with 20 outages and one correction. The ids are as long
// as those that the page gives.
fn three_years(minimum: Fee?) -> Book {
  first_id = 1 << 49
  var book = Book(example_book().terms, example_book().month)
  regions = List.filled_by(6, i => first_id + i)
  for id in regions {
    book.save_region(Region { id, name: "Region {id - first_id}" })
  }

  book.save_plan(Plan { ..example_book().plans[1], id: first_id, minimum })
  for i in 0..200 {
    name = "Customer {i} International Holdings"
    book.save_customer(Customer { id: first_id + i, name, plan: first_id, fee: 10_000, regions })
  }

  for back in 0..36 {
    month =
      Month.of(book.month.plus_months(-back) else panic("it's in range")) else panic("so is this")
    outages = List.filled_by(20, i => {
      from = Int(span_of(month).from) + i * 1440
      span = Span { from: Minute(from), to: Minute(from + 2) }
      Outage {
        id: first_id + back * 20 + i,
        title: "Elevated errors after a late-notice change, {i}",
        span,
        regions,
        share: 100,
        announcement: Announcement { window: span, sent: span.from },
      }
    })

    for outage in outages { book.save_outage(outage) }
    book.close_month(month, january_8)
    span = Span { ..outages[0].span, to: Minute(Int(outages[0].span.to) + 10) }
    book.save_outage(Outage { ..outages[0], span })
    book.issue_correction(month, january_8)
  }

  book
}

test "three years of closed months with 200 customers are saved, and open again" {
  set_time_limit(240s)

  // Each customer had 10% for 40 minutes, and the correction's 50 minutes make that 25%. That's
  // $2,500.00 in full, of which they had $1,000.00 or the minimum.
  cases: List<(Fee?, Text)> = [(none, "$300,000.00"), (2000, "$100,000.00")]
  (minimum, total) = each(cases)
  tab = open_tab("/")
  drop_backup(tab, json.encode(three_years(minimum)))
  expect becomes_true(10s, () => stamp(tab) is not none)
  tab.reload()
  expect stamp(tab) == "Issue 2, of 8 January 2027" and notices(tab).is_empty()
  expect tab.has_text(css(".verdict"), "{total} is due to 200 customers.")
}
