import test_tabs { css, open_tab }
import ./steps { change_contract, errors, totals }

with test_tabs

test "new terms change the allowance, what's excused and the currency" {
  tab = open_tab("/")
  tab.click("Contracts")
  tab.click("Edit terms")
  tab.type("Uptime target (%)", "99.5")
  tab.type("Notice for maintenance (hours)", "20")
  tab.type("Currency code", "euro")
  tab.click("Save")
  expect errors(tab) == ["Enter a code of three capital letters, such as USD."]
  tab.type("Currency code", "EUR")
  tab.click("Save")
  expect tab.texts(css(".terms dd")) == ["99.5%", "20 hours", "EUR"]
  expect totals(tab)[0] == "52.3 min"
  expect tab.is_visible("223.2 min allowed in each region")

  // Credits go by each plan's levels, and not by the service's target.
  expect tab.is_visible(
    "Every region stayed within the allowance. €5,775.00 is due to 4 customers."
  )
}

test "the example stops being one when its service is renamed" {
  tab = open_tab("/")
  tab.click("Contracts")
  expect tab.is_visible("This is a made-up example.")
  tab.click("Edit terms")
  tab.type("Name of the service", "Search")
  tab.click("Save")
  expect not tab.is_visible("This is a made-up example.")
}

test "a region needs a name of its own, and keeps its outages when it's renamed" {
  tab = open_tab("/")
  tab.click("Contracts")
  tab.click("Add region")
  tab.click("Save")
  expect errors(tab).size == 1
  tab.type("Name", "europe")
  tab.click("Save")
  expect errors(tab) == ["That name is already taken."]
  tab.type("Name", "Brazil")
  tab.click("Save")
  tab.click("Edit US East")
  tab.type("Name", "Virginia")
  tab.click("Save")
  expect totals(tab) == ["72.3 min", "43.2 min", "19.65 min", "0 min"]
  expect tab.texts(css(".itemized h2")) == ["Virginia", "Europe", "Asia Pacific", "Brazil"]
}

test "a region that's in use can't be removed" {
  tab = open_tab("/")
  tab.click("Contracts")
  tab.click("Remove Europe")
  expect tab.is_visible("It can't be removed while “Bad deploy of checkout” uses it.")
  expect totals(tab).size == 3
}

test "plans and customers are listed as they were entered" {
  tab = open_tab("/")
  tab.click("Contracts")
  expect tab.texts(css("#plans li:last-child .level")) == [
    "Below 99.95% over 22.32 min this month 10% back",
    "Below 99.9% over 44.64 min this month 25% back",
    "Below 99.8% over 89.28 min this month 50% back",
  ]
  expect tab.texts(css("#customers tbody tr:first-child td"))[..4]
    == ["Halcyon Bank", "Enterprise", "US East, Europe", "$18,000.00"]
}

test "a new customer on a new plan is credited by their worst region" {
  tab = open_tab("/")
  tab.click("Contracts")
  tab.click("Add plan")
  tab.type("Name", "Platinum")
  tab.click("Add level")
  tab.type("Uptime below (%), level 2", "99.95")
  tab.type("Credit (% of fee), level 2", "7.5")
  tab.click("Save")
  expect errors(tab) == ["This is required."]
  tab.double_click("Remove level 1")
  tab.click("Save")

  tab.click("Add customer")
  tab.type("Name", "Orbit")
  tab.type("Plan", "Platinum")
  tab.type("Monthly fee (USD)", "1000")
  tab.click("Asia Pacific")
  tab.click("Europe")
  tab.click("Save")
  tab.click("Statement")
  expect tab.texts(css("td.due"))[6..] == ["$75.00", "$5,850.00"]
  expect tab.texts(css(".closeness"))[6] == "Already at the top level"
}

test "changing a plan or a fee changes the credits" {
  tab = open_tab("/")
  tab.click("Contracts")
  tab.click("Edit Standard")
  tab.type("Credit (% of fee), level 1", "20")
  tab.click("Save")
  tab.click("Edit Kite & Anchor")
  tab.type("Monthly fee (USD)", "3000")
  tab.click("Save")
  tab.click("Statement")
  expect tab.texts(css("td.due"))[1] == "$600.00"
}

test "a plan can be removed once its customers have gone" {
  tab = open_tab("/")
  tab.click("Contracts")
  tab.click("Remove Enterprise")
  expect tab.is_visible("It can't be removed while “Halcyon Bank” uses it.")
  for name in ["Halcyon Bank", "Nordlicht Energie", "Sakura Logistics", "Enterprise"] {
    tab.click("Remove {name}")
  }

  expect tab.texts(css("#plans strong")) == ["Standard"]
  tab.click("Statement")
  expect tab.texts(css("td.due")) == ["$240.00", "$0.00", "$85.00", "$325.00"]
}

test "a whole fee in yen has no decimals in the list or its form, which doesn't count that as an edit" {
  (first, second) = (open_tab("/"), open_tab("/"))
  change_contract(first, "Edit terms", "Currency code", "JPY")
  expect first.texts(css("#customers tbody tr:first-child td"))[3] == "¥18,000"
  first.click("Edit Halcyon Bank")
  expect first.value("Monthly fee (JPY)") == "18000"
  first.press("escape")

  // Another tab's new fee isn't overwritten. The first press is stopped, to point it out.
  first.click("Edit Halcyon Bank")
  first.type("Name", "Halcyon")
  change_contract(second, "Edit Halcyon Bank", "Monthly fee (JPY)", "19000")
  expect first.value("Monthly fee (JPY)") == "19000"
  first.click("Save")
  first.click("Save")
  expect second.texts(css("#customers tbody tr:first-child td"))[..4]
    == ["Halcyon", "Enterprise", "US East, Europe", "¥19,000"]
}
