import test_tabs { css, open_tab }

with test_tabs

test "each region starts with the episode that had the most taken off" {
  tab = open_tab("/")
  expect tab.texts(css(".close-up .sum")) == [
    "18 min × 20% + 18 min × 100% + 28 min × 60% = 38.4 min",
    "14 min × 100% + 21 min × 30% = 20.3 min",
    "All of it is excused.",
  ]
  expect tab.texts(css("#region-1 .axis small")) == ["14:02", "14:20", "14:38", "15:06"]
}

test "blocks are placed by their times, and are as tall as their shares" {
  tab = open_tab("/")

  // The retry storm counts for the last 28 of 64 minutes, and the upgrade is excused for 60 of 95.
  storm = "left: 56.3%; right: 0%; height: 60%;"
  expect tab.attribute(css("#region-1 .result i:last-child"), "style") == storm
  expect tab.attribute(css("#region-1 .lane:nth-of-type(3) .counted"), "style") == storm
  expect tab.attribute(css("#region-1 .lane:nth-of-type(3) .overlapped"), "style")
    == "left: 45.3%; right: 0%; height: 60%;"
  expect tab.attribute(css("#region-2 .lane .excused"), "style")
    == "left: 0%; right: 36.8%; height: 100%;"
}

test "choosing a line draws its episode, until that outage is out of view" {
  tab = open_tab("/")
  tab.click(css("#region-3 button", text: "Undersea cable fault"))
  expect tab.texts(css("#region-3 .sum")) == ["90 min × 2.5% = 2.25 min"]
  tab.click("Previous month")
  expect tab.texts(css("#region-3 .sum")) == ["12 min × 100% = 12 min"]
}
