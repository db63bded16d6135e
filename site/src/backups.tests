import test_tabs { BrowserTab, css, open_tab }
import ./views/steps { change_contract, fill_outage, totals }

with test_tabs

fn drop_backup(tab: BrowserTab, bytes: [u8]) {
  tab.add_file("backup.json", "application/json", bytes)
  tab.click("More")
  tab.click("Restore a backup…")
  tab.drop_files(css(".drop-zone"), ["backup.json"])
}

test "someone who starts their own is led from an empty page to a total" {
  tab = open_tab("/")
  tab.click("Start your own")
  expect not tab.is_visible("Start your own")
  tab.click("Statement")
  tab.click("Add outage")
  expect tab.is_visible("First add a region, under Contracts.")
  tab.click("Set up regions")
  tab.click("Add region")
  tab.type("Name", "Global")
  tab.click("Save")
  tab.click("Add customer")
  expect tab.is_visible("First add a plan for the customer to be on.")

  // The only region is chosen already.
  fill_outage(tab, "Bad config", "2027-02-03T10:00", "2027-02-03T10:30", "50")
  tab.click("Save")
  expect totals(tab) == ["15 min"] and tab.is_visible("40.32 min allowed in each region")
}

test "work isn't replaced without asking, and then it can be undone" {
  tab = open_tab("/")
  tab.click("Outages")
  tab.click("Remove Database failover")
  tab.click("Start your own")
  tab.click("Cancel")
  expect totals(tab)[0] == "60.7 min"
  tab.click("More")
  tab.click("Load the example")
  tab.click("Replace")
  expect totals(tab)[0] == "72.3 min"
  tab.click("Undo")
  expect totals(tab)[0] == "60.7 min"
}

test "a change to the contracts alone isn't replaced without asking either" {
  tab = open_tab("/")
  tab.click("Contracts")
  tab.click("Remove Halcyon Bank")
  tab.click("Start your own")
  expect tab.is_visible("Replace everything?")
  tab.click("Cancel")
  expect tab.count(css("#customers tbody tr")) == 5
}

test "a backup carries the book to another browser" {
  tab = open_tab("/")
  tab.click("Outages")
  tab.click("Remove Database failover")
  tab.click("More")
  tab.click("Download a backup")
  other = open_tab("/", browser: "laptop")
  drop_backup(other, tab.downloads()[0].body)
  expect totals(other) == ["60.7 min", "43.2 min", "19.65 min"]
}

test "restoring what's already there doesn't offer to undo an earlier change" {
  tab = open_tab("/")
  fill_outage(tab, "Bad config", "2026-12-30T10:00", "2026-12-30T10:30", "50")
  tab.click("Europe")
  tab.click("Save")
  tab.click("More")
  tab.click("Download a backup")
  drop_backup(tab, tab.downloads()[0].body)
  tab.click("Replace")
  expect tab.is_visible("Restored the backup.")
  expect not tab.is_visible("Undo")
}

test "a file that isn't a backup changes nothing" {
  tab = open_tab("/")
  drop_backup(tab, `{"outages": []}`)
  expect tab.is_visible("That isn't a backup from this page, so nothing has changed.")
  expect tab.is_disabled("Undo the last change")
}

test "damaged storage is reported" {
  tab = open_tab("/")
  tab.store(:unsent, "book", "nonsense")
  expect tab.has_text(css(".banner"), "can't be read")
}

test "a book that can't be read can still be downloaded, after the example has been changed" {
  tab = open_tab("/")
  tab.click("More")
  expect not tab.is_visible("Download what couldn't be read")
  tab.press("escape")
  tab.store(:unsent, "book", "a year of outages, damaged")
  tab.click("Contracts")
  tab.click("Remove Halcyon Bank")
  tab.click("More")
  tab.click("Download what couldn't be read")
  expect tab.downloads()[0].text() == "a year of outages, damaged"
}

// The example's backup, with a record typed in after the one that ends with `last`.
fn example_with(last: Str, record: Str) -> Text {
  json.encode(example_book()).replace(last, "{last},{record}")
}

fn with_second_halcyon() -> Text {
  example_with(`[3,1]}`, `{"id":7,"name":"halcyon bank","plan":2,"fee":18000,"regions":[1,2]}`)
}

test "a backup that repeats a name is refused before anything is asked or changed" {
  (backup, repeated) = each(
    (with_second_halcyon(), "customers called “halcyon bank”"),
    (example_with(`"Asia Pacific"}`, `{"id":4,"name":"Europe"}`), "regions called “Europe”"),
    (
      example_with(`99.800,"credit":50.00}]}`, `{"id":3,"name":"Standard","levels":[]}`),
      "plans called “Standard”",
    ),
  )
  tab = open_tab("/")
  has_own_work = each(false, true)
  if has_own_work {
    change_contract(tab, "Edit terms", "Name of the service", "Search")
  }

  tab.click("Statement")
  stored = tab.stored(:unsent, "book")
  drop_backup(tab, backup)
  expect tab.is_visible("That backup has two {repeated}, so nothing has changed.")
  expect tab.has_text(css(".verdict"), "$5,775.00 is due to 4 customers.")
  expect tab.is_enabled("Undo the last change") == has_own_work
  expect tab.stored(:unsent, "book") == stored
}

test "a backup's outages may share a title" {
  tab = open_tab("/")
  drop_backup(tab, json.encode(example_book()).replace("Cold caches", "Retry storm"))
  tab.click("Outages")
  expect tab.count(css(".title", text: "Retry storm")) == 2
}

test "a saved book that repeats a name still opens, so that one can be renamed or removed" {
  tab = open_tab("/")
  tab.store(:unsent, "book", with_second_halcyon())
  tab.reload()
  expect tab.has_text(css(".verdict"), "$10,275.00 is due to 5 customers.")
  if each(true, false) {
    change_contract(tab, "Edit halcyon bank", "Name", "Halcyon Trust")
    tab.click("Statement")
    expect tab.is_visible("Letter to Halcyon Trust")
  } else {
    tab.click("Contracts")
    tab.click("Remove halcyon bank")
    tab.click("Statement")
    expect tab.has_text(css(".verdict"), "$5,775.00 is due to 4 customers.")
  }
}
