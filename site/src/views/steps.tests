// Steps that several page tests take.
import clock { FakeClock }
import json
import test_tabs { BrowserTab, css, open_tab }
import time
import ../rules/books { Book }

// Opens the form for a new outage and fills it in, but doesn't save it.
pub fn fill_outage(tab: BrowserTab, title: Str, from: Str, to: Str, percent: Str) {
  tab.click("Add outage")
  tab.type("What happened", title)
  tab.type("Started (UTC)", from)
  tab.type("Ended (UTC)", to)
  tab.type("Requests that failed (%)", percent)
}

pub fn totals(tab: BrowserTab) -> List<Text> {
  tab.click("Statement")
  tab.texts(css(".gauge .used"))
}

pub fn errors(tab: BrowserTab) -> List<Text> { tab.texts(css(".field-error, .form-error")) }

pub const try_again =
  "Another tab has made changes, which are now shown. Check them, and try again."

pub fn letter_to(tab: BrowserTab, customer: Str) -> Text {
  tab.click("Letter to {customer}")
  tab.click("Copy the letter")
  tab.click("Close")
  tab.copied() else panic("the letter was just copied")
}

pub fn billing_rows(tab: BrowserTab) -> List<Text> {
  tab.click("Download as CSV")
  text = (tab.downloads().last() else panic("it was just downloaded")).text()
  rows = text.strip_prefix("\u{feff}") else panic("the CSV begins with a byte-order mark")
  rows.lines().map(row => "{row}")
}

// Opens a form on the Contracts sheet, changes one of its fields and saves it.
pub fn change_contract(tab: BrowserTab, opener: Str, field: Str, text: Str) {
  tab.click("Contracts")
  tab.click(opener)
  tab.type(field, text)
  tab.click("Save")
}

pub fn enter_minimum(tab: BrowserTab, plan: Str, amount: Str) {
  change_contract(tab, "Edit {plan}", "Minimum credit (USD)", amount)
}

// The Due column, whose last figure is the total.
pub fn dues(tab: BrowserTab) -> List<Text> {
  tab.click("Statement")
  tab.texts(css("td.due"))
}

// The minimums that the plans' cards show.
pub fn minimums(tab: BrowserTab) -> List<Text> {
  tab.click("Contracts")
  tab.texts(css("#plans .minimum"))
}

// The credits table needs no scrolling sideways, on any screen or on paper.
pub fn expect_credits_to_fit(tab: BrowserTab) {
  screens = [320, 390, 768, 769, 820, 840, 900, 1024, 1280].map(width => (width, false))
  for (width, is_printing) in screens + [(680, true), (1000, true)] {
    tab.resize(width, 900)
    tab.set_printing(is_printing)
    expect not tab.overflows_horizontally(css("#credits .totaled"))
    boxes = tab.bounding_boxes(css("#credits td.due, #credits td button"))
    expect boxes.size == if is_printing { 7 } else { 13 }
    for box in boxes { expect 0.0 <= box.x and box.x + box.width <= F64(width) }
  }

  tab.set_printing(false)
}

// Gives Halcyon Bank the largest fee, and a long name with nowhere to break.
pub fn enlarge_halcyon(tab: BrowserTab) {
  change_contract(tab, "Edit Halcyon Bank", "Monthly fee (USD)", "1000000000000")
  change_contract(tab, "Edit Halcyon Bank", "Name", "Halcyon".repeat(8))
  tab.click("Statement")
}

// A clock that starts at this time in UTC, such as "2027-01-08T09:00".
pub fn clock_at(minute: Str) -> FakeClock {
  FakeClock { ms: (time.parse("{minute}:00Z") else panic("that isn't a time")).ms() }
}

pub fn close_month(tab: BrowserTab) {
  tab.click("Statement")
  tab.click("Close the month")
  tab.click("Close it")
}

pub fn issue_correction(tab: BrowserTab) {
  tab.click("Issue a correction")
  tab.click("Issue it")
}

// The lines of the notices above the statement.
pub fn notices(tab: BrowserTab) -> List<Text> {
  tab.texts(css(".elsewhere, .differences li, .differences p"))
}

pub fn withdraw(tab: BrowserTab) {
  tab.click("Withdraw")
  tab.click("Withdraw it")
}

// The number and date of the issue on show, if there is one.
pub fn stamp(tab: BrowserTab) -> Text? { tab.texts(css(".stamp")).first() }

// All that can leave the page: the statement, the CSV and each letter.
pub fn everything_issued(tab: BrowserTab) -> List<Text> {
  tab.click("Statement")
  rows = billing_rows(tab)
  letters = rows[1..].map(row => letter_to(tab, row.split(',').list()[1]))
  tab.texts(css(".sheet")) + rows + letters
}

pub fn add_region(tab: BrowserTab, name: Str) { change_contract(tab, "Add region", "Name", name) }

pub fn change_outage(tab: BrowserTab, title: Str, field: Str, text: Str) {
  tab.click("Outages")
  tab.click("Edit {title}")
  tab.type(field, text)
  tab.click("Save")
  tab.click("Statement")
}

// Ends the example's "Queue backlog" at this time on its day, such as "20:00".
pub fn end_backlog_at(tab: BrowserTab, time: Str) {
  change_outage(tab, "Queue backlog", "Ended (UTC)", "2026-12-27T{time}")
}

// After December is closed: shorter notice, other customers, and maintenance across the new year
// in Europe and a new region. This leaves its form open.
pub fn fill_new_year_maintenance(tab: BrowserTab) {
  change_contract(tab, "Edit terms", "Notice for maintenance (hours)", "12")
  tab.click("Remove Nordlicht Energie")
  add_region(tab, "Canada")
  tab.click("Add customer")
  tab.type("Name", "Orbit")
  tab.type("Monthly fee (USD)", "1000")
  tab.click("Europe")
  tab.click("Save")

  fill_outage(tab, "Rollover", "2026-12-31T23:50", "2027-01-01T00:10", "100")
  for box in ["Europe", "Canada", "This was announced maintenance"] { tab.click(box) }
  tab.type("Window opened (UTC)", "2026-12-31T23:50")
  tab.type("Window closed (UTC)", "2027-01-01T00:10")
  tab.type("Customers were told (UTC)", "2026-12-31T00:00")
}

pub fn open_book(book: Book) -> BrowserTab {
  tab = open_tab("/")
  tab.store(:unsent, "book", json.encode(book))
  tab
}

pub fn download_backup(tab: BrowserTab) -> Text {
  tab.click("More")
  tab.click("Download a backup")
  (tab.downloads().last() else panic("it was just downloaded")).text()
}

pub fn drop_backup(tab: BrowserTab, bytes: [u8]) {
  tab.add_file("backup.json", "application/json", bytes)
  tab.click("More")
  tab.click("Restore a backup…")
  tab.drop_files(css(".drop-zone"), ["backup.json"])
}
