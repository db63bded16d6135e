import test_tabs { css, open_tab }

with test_tabs

test "the first visit shows the example's totals beside the allowance" {
  tab = open_tab("/")
  expect tab.is_visible("44.64 min allowed in each region")
  expect tab.texts(css(".verdict"))
    == ["US East went over the allowance. $5,775.00 is due to 4 customers."]
  expect tab.texts(css(".reckoning dd")) == ["228.35 min", "80 min", "13.2 min", "135.15 min"]
  expect tab.texts(css(".gauge .used")) == ["72.3 min", "43.2 min", "19.65 min"]
  expect tab.texts(css(".gauge .uptime")) == ["99.838% uptime", "99.903% uptime", "99.955% uptime"]
  expect tab.texts(css(".gauge .balance"))
    == ["162% used, 27.66 min over", "96% used, 1.44 min left", "44% used, 24.99 min left"]
  expect tab.attribute(css(".series-1 .fill"), "style") == "width: 59.8%;"
  expect tab.attribute(css(".series-1 .limit"), "style") == "left: 61.7%;"
}

test "each month has its own allowance and totals, and the choice outlasts a reload" {
  tab = open_tab("/")
  tab.click("Previous month")
  tab.reload()
  expect tab.texts(css("h1")) == ["November 2026"]
  expect tab.is_visible("43.2 min allowed in each region")
  expect tab.texts(css(".verdict"))
    == ["Every region stayed within the allowance. No credits are due."]
  expect tab.texts(css(".gauge .used")) == ["0 min", "0 min", "12 min"]
  tab.click("Next month")
  tab.click("Next month")
  expect tab.texts(css(".verdict"))
    == ["No outages are recorded for this month. No credits are due."]
}

test "the chart climbs to each total, and marks where the allowance ran out" {
  tab = open_tab("/")

  // US East has used 38.4 by 09:12 on the 15th, and passes 44.64 in its 18th minute at 35%.
  expect tab.is_visible("Running totals through the month. US East ran out on 15 Dec at 09:29.")
  expect tab.attribute(css(".ceiling"), "style") == "top: 38.3%;"
  expect tab.attribute(css(".crossing"), "style") == "left: 46.44%; top: 38.3%;"

  // Asia Pacific's last outage takes it from 17.4 to 19.65, on a scale of 72.3.
  line = tab.attribute(css(".series-2 polyline"), "points") else ""
  expect line.ends_with(" 69.31,75.9 69.51,72.8 100,72.8")
}

test "only a region that's over is marked, and the allowance stays in view when none is" {
  tab = open_tab("/")
  expect tab.texts(css(".gauge.over strong")) == ["US East"]
  expect tab.texts(css(".badge.danger")) == ["162% used, 27.66 min over"]
  tab.click("Previous month")
  expect tab.count(css(".gauge.over, .badge.danger")) == 0
  expect tab.attribute(css(".series-2 .fill"), "style") == "width: 27.8%;"
  expect tab.attribute(css(".series-2 .limit"), "style") == "left: 100%;"
}
