import test_tabs { BrowserTab, css, open_tab, wait }
import ./steps {
  billing_rows, change_contract, change_outage, clock_at, close_month, dues, end_backlog_at,
  everything_issued, fill_new_year_maintenance, fill_outage, issue_correction, notices, stamp,
  totals,
}

with test_tabs
with Clock = clock_at("2027-01-08T09:00")

test "a longer outage leaves the issue as it was, and is owed until a correction is issued" {
  tab = open_tab("/")
  close_month(tab)
  first = everything_issued(tab)
  end_backlog_at(tab, "20:00")
  expect everything_issued(tab) == first and totals(tab)[..2] == ["72.3 min", "43.2 min"]
  expect notices(tab) == [
    "US East was 72.3 min, and is now 74.3 min.",
    "Europe was 43.2 min, and is now 45.2 min.",
    "$1,550.00 is still owed.",
    "$125.00 to Maison Verte",
    "$1,425.00 to Nordlicht Energie",
  ]

  tab.click("Next month")
  expect notices(tab)
    == ["December 2026 has changed since its latest issue. $1,550.00 is still owed."]
  tab.click("December 2026")
  tab.click("Issue a correction")
  expect tab.has_text(css("dialog"), "$1,550.00 is still owed. This is recorded as issue 2")
  tab.click("Cancel")
  expect stamp(tab) == "Issue 1, of 8 January 2027"

  wait(24h)
  issue_correction(tab)
  expect stamp(tab) == "Issue 2, of 9 January 2027" and notices(tab).is_empty()
  expect tab.has_text(css(".verdict"), "$1,550.00 is due to 2 customers.")
  tab.click("Issue 1")
  expect everything_issued(tab) == first and notices(tab).is_empty()
  tab.click("Next month")
  expect notices(tab).is_empty()
}

test "what was overpaid isn't taken back, and counts if the credit rises again" {
  tab = open_tab("/")
  close_month(tab)
  end_backlog_at(tab, "20:00")
  issue_correction(tab)
  end_backlog_at(tab, "19:52")
  expect notices(tab)[2..] == [
    "Nothing is still owed.",
    "$1,550.00 was overpaid, and isn't taken back.",
    "$125.00 to Maison Verte",
    "$1,425.00 to Nordlicht Energie",
  ]
  issue_correction(tab)
  expect stamp(tab) == "Issue 3, of 8 January 2027" and notices(tab).is_empty()
  expect tab.has_text(css(".verdict"), "No credits are due.")

  fill_outage(tab, "Bad config", "2026-12-20T01:00", "2026-12-20T01:50", "100")
  tab.click("Europe")
  tab.click("Save")
  expect notices(tab) == [
    "Europe was 43.2 min, and is now 93.2 min.",
    "$6,875.00 is still owed.",
    "$4,500.00 to Halcyon Bank",
    "$2,375.00 to Nordlicht Energie",
  ]
}

test "what one customer was overpaid isn't set against what another is owed" {
  tab = open_tab("/")
  close_month(tab)
  tab.click("Outages")
  for title in ["Database failover", "Load balancer swap"] { tab.click("Remove {title}") }
  change_outage(tab, "Undersea cable fault", "Requests that failed (%)", "10")
  expect notices(tab) == [
    "US East was 72.3 min, and is now 40.7 min.",
    "Asia Pacific was 19.65 min, and is now 26.4 min.",
    "$720.00 is still owed.",
    "$720.00 to Sakura Logistics",
    "$3,025.00 was overpaid, and isn't taken back.",
    "$2,700.00 to Halcyon Bank",
    "$240.00 to Kite & Anchor",
    "$85.00 to Tidewater Games",
  ]
  issue_correction(tab)
  expect dues(tab).last() == "$720.00"
}

test "a correction goes by the month's own notice, regions and customers" {
  tab = open_tab("/")
  close_month(tab)
  fill_new_year_maintenance(tab)
  tab.click("Save")
  tab.click("Next month")
  expect totals(tab) == ["0 min", "0 min", "0 min", "0 min"]
  expect tab.texts(css("#region-2 td.excused")) == ["−10", "−10"]
  tab.click("December 2026")
  expect notices(tab) == [
    "Europe was 43.2 min, and is now 53.2 min.",
    "$1,550.00 is still owed.",
    "$125.00 to Maison Verte",
    "$1,425.00 to Nordlicht Energie",
  ]
  issue_correction(tab)
  expect tab.texts(css(".gauge strong")) == ["US East", "Europe", "Asia Pacific"]
  expect billing_rows(tab).size == 7 and not tab.screen().contains("Orbit")
}

test "each changed month is linked to in its own currency, and no notice is printed" {
  tab = open_tab("/")
  close_month(tab)
  change_contract(tab, "Edit terms", "Currency code", "EUR")
  tab.click("Previous month")
  close_month(tab)
  change_outage(tab, "Expired TLS certificate", "Started (UTC)", "2026-11-30T23:30")
  tab.click("Next month")
  end_backlog_at(tab, "19:53")
  november = "November 2026 has changed since its latest issue. €720.00 is still owed."
  expect notices(tab)[0] == november and notices(tab)[3..] == ["Nothing is still owed."]
  tab.set_printing(true)
  expect notices(tab).is_empty() and stamp(tab) == "Issue 1, of 8 January 2027"
  tab.set_printing(false)
  end_backlog_at(tab, "20:00")
  tab.click("Next month")
  expect notices(tab)
    == [november, "December 2026 has changed since its latest issue. $1,550.00 is still owed."]
}
