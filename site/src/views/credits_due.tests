import test_tabs { css, open_tab }

with test_tabs

test "each customer's credit is listed, with the total" {
  tab = open_tab("/")
  expect tab.texts(css("#credits td.due"))
    == ["$4,500.00", "$240.00", "$0.00", "$950.00", "$0.00", "$85.00", "$5,775.00"]
  expect tab.texts(css("#credits tr:nth-child(4) .note"))
    == ["Enterprise, $9,500.00 a month", "Europe, 43.2 min", "Missed 99.95% by 20.88 min"]
  cells = tab.texts(css("#credits tr:nth-child(4) td"))
  expect cells[1].starts_with("99.903%") and cells[2].starts_with("10%")
}

test "each customer's distance from the next level is written and drawn" {
  tab = open_tab("/")
  expect tab.texts(css(".closeness")) == [
    "16.98 min short of 50%", "150.9 min short of 25%", "1.44 min short of 10%",
    "1.44 min short of 25%", "2.67 min short of 10%", "150.9 min short of 25%",
  ]
  expect tab.attribute(css("tr:first-child .ladder > div"), "style") == "width: 62%;"
  expect tab.attribute(css("tr:nth-child(5) .ladder > div"), "style") == "width: 88%;"
}
