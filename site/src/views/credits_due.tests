import test_tabs { css, open_tab }

with test_tabs

test "each customer's credit is listed, with the total" {
  tab = open_tab("/")
  expect tab.texts(css("#credits td.due"))
    == ["$4,500.00", "$240.00", "$0.00", "$950.00", "$0.00", "$85.00", "$5,775.00"]
  expect tab.texts(css("#credits tr:nth-child(4) .note"))
    == ["Enterprise, $9,500.00 a month", "Europe, 43.2 min", "Missed 99.95% by 20.88 min"]
  cells = tab.texts(css("#credits tr:nth-child(4) td"))
  expect cells[1].starts_with("99.903%") and cells[2].starts_with("10%")
}

test "each customer's distance from the next level is written and drawn" {
  tab = open_tab("/")
  expect tab.texts(css(".closeness")) == [
    "16.98 min short of 50%", "150.9 min short of 25%", "1.44 min short of 10%",
    "1.44 min short of 25%", "2.67 min short of 10%", "150.9 min short of 25%",
  ]
  expect tab.attribute(css("tr:first-child .ladder > div"), "style") == "width: 62%;"
  expect tab.attribute(css("tr:nth-child(5) .ladder > div"), "style") == "width: 88%;"
  expect tab.count(css("tr:first-child .ladder.close")) == 0
  expect tab.count(css("tr:nth-child(5) .ladder.close")) == 1
}

test "a customer who pays nothing reaches their level, but isn't counted as owed" {
  tab = open_tab("/")
  tab.click("Contracts")
  tab.click("Edit Kite & Anchor")
  tab.type("Monthly fee (USD)", "0")
  tab.click("Save")
  tab.click("Statement")
  expect tab.texts(css("#credits tr:nth-child(2) td"))[2].starts_with("10%")
  expect tab.is_visible("US East went over the allowance. $5,535.00 is due to 3 customers.")
}

test "a plan with no levels pays nothing, and says so" {
  tab = open_tab("/")
  tab.click("Contracts")
  tab.click("Edit Standard")
  for number in [3, 2, 1] { tab.click("Remove level {number}") }
  tab.click("Save")
  tab.click("Statement")
  expect tab.texts(css(".closeness"))[1] == "This plan has no credits"
  expect tab.texts(css("td.due"))[1] == "$0.00"
}

test "a customer's letter has their own figures, and can be copied" {
  tab = open_tab("/")
  tab.click("Letter to Nordlicht Energie")
  tab.click("Copy the letter")
  letter = """
    Dear Nordlicht Energie,

    In December 2026, Larkspur Payments API had 99.903% uptime in Europe.

    That is 43.2 min of downtime, counting each minute once at the worst share of requests that failed. Times are in UTC.

    - 3 Dec 14:02–14:47, Bad deploy of checkout: 9 min
    - 10 Dec 02:00–03:14, Database upgrade: 14 min, leaving out 60 min of announced maintenance
    - 10 Dec 03:05–03:35, Cold caches: 6.3 min, leaving out 2.7 min of overlap
    - 15 Dec 09:12–09:36, DNS provider outage: 8.4 min
    - 27 Dec 19:30–19:52, Queue backlog: 5.5 min
    - 27 Dec 19:44–19:50, Rate limiter misfire: 0 min, leaving out 0.9 min of overlap

    Uptime was below 99.95%, so your Enterprise plan credits 10% of your $9,500.00 fee. You are due $950.00.
    """
  expect tab.copied() == letter
  tab.click("Close")
  tab.click("Letter to Maison Verte")
  expect tab.has_text(css(".letter"), "No credit is due under your Standard plan.")
  tab.click("Close")
  tab.click("Letter to Tidewater Games")
  expect tab.has_text(css(".letter"), "99.838% uptime in US East, the lowest of your regions.")
}

test "the file for billing has a row for each customer" {
  tab = open_tab("/")
  tab.click("Download as CSV")
  file = tab.downloads()[0]
  rows = file.text().lines()
  expect file.name == "credits-2026-12.csv" and rows.size == 7
  expect rows[6] == "2026-12,Tidewater Games,Standard,US East,72.3000,99.838,849.99,10.00,85.00,USD"
}
