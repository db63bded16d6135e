import test_tabs { css, open_tab }

with test_tabs

test "a region's lines add up to its total, across and down" {
  tab = open_tab("/")
  expect tab.texts(css("#region-2 .title")) == [
    "Bad deploy of checkout", "Database upgrade", "Cold caches", "DNS provider outage",
    "Queue backlog", "Rate limiter misfire",
  ]
  expect tab.texts(css("#region-2 td:nth-child(4)"))
    == ["9.0", "74.0", "9.0", "8.4", "5.5", "0.9", "106.8"]
  expect tab.texts(css("#region-2 td.excused")) == ["–", "−60.0", "–", "–", "–", "–", "−60.0"]
  expect tab.texts(css("#region-2 td.overlapped")) == ["–", "–", "−2.7", "–", "–", "−0.9", "−3.6"]
  expect tab.texts(css("#region-2 td.counted"))
    == ["9.0", "14.0", "6.3", "8.4", "5.5", "0.0", "43.2"]
  expect tab.texts(css("#region-2 tbody tr:last-child td"))[0] == "Total minutes"
  expect tab.is_visible("43.2 of 44.64 min allowed")
  expect tab.texts(css("#region-2 .badge")) == ["96% used, 1.44 min left"]
}

test "a line explains its maintenance, and how much of it fell in the month" {
  tab = open_tab("/")
  expect tab.texts(css(".itemized td .note")) == [
    "Not excused: 20 h of notice, and 72 h is required",
    "Partly excused: 14 min fell outside its window",
    "Excused: inside its window, with 176 h of notice",
  ]
  expect tab.texts(css("#region-3 tbody tr:first-child td"))[1..4]
    == ["30 Nov 23:48 – 1 Dec 00:09", "9 of 21 min × 100%", "9.00"]
}

test "a region with no outages says so" {
  tab = open_tab("/")
  tab.click("Previous month")
  expect tab.texts(css("#region-1 > p")) == ["No outages here this month."]
}
