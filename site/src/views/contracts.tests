import test_tabs { css, open_tab }
import ./steps { errors, totals }

with test_tabs

test "new terms change the allowance, what's excused and the currency" {
  tab = open_tab("/")
  tab.click("Contracts")
  tab.click("Edit terms")
  tab.type("Uptime target (%)", "99.5")
  tab.type("Notice for maintenance (hours)", "20")
  tab.type("Currency code", "euro")
  tab.click("Save")
  expect errors(tab) == ["Enter a code of three capital letters, such as USD."]
  tab.type("Currency code", "EUR")
  tab.click("Save")
  expect tab.texts(css(".terms dd")) == ["99.5%", "20 hours", "EUR"]
  expect totals(tab)[0] == "52.3 min"
  expect tab.is_visible("223.2 min allowed in each region")

  // Credits go by each plan's levels, and not by the service's target.
  expect tab.is_visible(
    "Every region stayed within the allowance. €5,775.00 is due to 4 customers."
  )
}

test "a region needs a name of its own, and keeps its outages when it's renamed" {
  tab = open_tab("/")
  tab.click("Contracts")
  tab.click("Add region")
  tab.click("Save")
  expect errors(tab).size == 1
  tab.type("Name", "europe")
  tab.click("Save")
  expect errors(tab) == ["That name is already taken."]
  tab.type("Name", "Brazil")
  tab.click("Save")
  tab.click("Edit US East")
  tab.type("Name", "Virginia")
  tab.click("Save")
  expect totals(tab) == ["72.3 min", "43.2 min", "19.65 min", "0 min"]
  expect tab.texts(css(".itemized h2")) == ["Virginia", "Europe", "Asia Pacific", "Brazil"]
}

test "a region that's in use can't be removed" {
  tab = open_tab("/")
  tab.click("Contracts")
  tab.click("Remove Europe")
  expect tab.is_visible("It can't be removed while “Bad deploy of checkout” uses it.")
  expect totals(tab).size == 3
}
