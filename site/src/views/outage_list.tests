import test_tabs { css, open_tab }
import ./steps { change_contract, close_month, fill_new_year_maintenance }

with test_tabs

test "the month's outages are listed by time, and can be sorted by length" {
  tab = open_tab("/")
  tab.click("Outages")
  expect tab.count(css("tbody tr")) == 12
  expect tab.texts(css("tbody tr:nth-child(2) td"))[..5]
    == ["Bad deploy of checkout", "3 Dec 14:02–14:47", "45 min", "20%", "US East, Europe"]
  tab.click(css("th button", text: "Length"))
  expect tab.texts(css(".title"))[..2] == ["Rate limiter misfire", "Database failover"]
  tab.click("November 2026")
  expect tab.texts(css(".title")) == ["Expired TLS certificate"]
}

test "removing the worst outage hands its minutes to those under it, and can be undone" {
  tab = open_tab("/")
  tab.click("Outages")
  tab.click("Remove Database failover")
  tab.click("Statement")

  // Its 18 minutes become 11 at 20% and 7 at 60%.
  expect tab.texts(css(".gauge .used"))[0] == "60.7 min"
  tab.click("Undo")
  expect tab.texts(css(".gauge .used"))[0] == "72.3 min"
  tab.click("Redo the change")
  tab.reload()
  expect tab.texts(css(".gauge .used"))[0] == "60.7 min"
}

test "two tabs keep each other's changes, and neither can undo the other's" {
  (first, second) = (open_tab("/"), open_tab("/"))
  first.click("Outages")
  second.click("Outages")
  first.click("Remove Retry storm")
  expect first.is_visible("Undo")
  second.click("Remove Cold caches")
  expect first.count(css("tbody tr")) == 10 and second.count(css("tbody tr")) == 10
  expect first.is_disabled("Undo the last change") and not first.is_visible("Undo")
}

test "the offer to undo a removal goes at the next change" {
  tab = open_tab("/")
  tab.click("Outages")
  tab.click("Remove Retry storm")
  tab.click("Edit Cold caches")
  tab.type("What happened", "Empty caches")
  expect tab.is_visible("Undo")
  tab.click("Save")
  expect not tab.is_visible("Undo")
}

test "the list and the form judge an outage by the contracts of each month that it's in" {
  refused = "Not excused: 23 h 50 min of notice, and 72 h is required"
  excused = "Excused: inside its window, with 23 h 50 min of notice"
  left_out = "December 2026 was closed without Canada, where this counts for nothing."
  tab = open_tab("/")
  close_month(tab)
  fill_new_year_maintenance(tab)
  expect tab.texts(css(".preview strong"))
    == ["{refused} (December 2026).", "{excused} (open months).", left_out]
  tab.click("Save")
  change_contract(tab, "Edit Europe", "Name", "EU")
  expect tab.texts(css("#plans .level"))[0] == "Below 99.9% over 44.64 min in 31 days 10% back"

  tab.click("Outages")
  expect tab.texts(css("tbody tr:last-child .note")) == [refused, left_out]
  expect tab.texts(css("tbody tr:last-child td"))[4].starts_with("Europe")
  tab.click("Next month")
  expect tab.texts(css("tbody .note")) == [excused]
  expect tab.texts(css("tbody td"))[4] == "EU, Canada"

  // It's the outage's own month that judges it, and not the one on show.
  tab.click("Edit Rollover")
  tab.type("Ended (UTC)", "2027-01-01T00:00")
  expect tab.texts(css(".preview strong")) == ["{refused}.", left_out]
  tab.type("Ended (UTC)", "2027-01-01T00:10")
  tab.type("Started (UTC)", "2027-01-01T00:00")
  expect tab.texts(css(".preview strong")) == ["{excused}."]
}
