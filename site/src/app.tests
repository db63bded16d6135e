import test_tabs { css, open_tab }
import ./views/steps { add_region, clock_at, fill_outage, totals }

with test_tabs

test "the month that README.md works through comes out as it says"
    with Clock = clock_at("2027-01-08T09:00") {
  tab = open_tab("/")
  tab.click("Start your own")
  add_region(tab, "Europe")
  tab.click("Add plan")
  tab.type("Name", "Gold")
  tab.type("Credit (% of fee), level 1", "10")
  tab.click("Add level")
  tab.type("Uptime below (%), level 2", "99.5")
  tab.type("Credit (% of fee), level 2", "25")
  tab.click("Save")
  tab.click("Add customer")
  tab.type("Name", "Acme")
  tab.type("Monthly fee (USD)", "1,000")
  tab.click("Save")

  fill_outage(tab, "Slow database", "2026-12-03T10:00", "2026-12-03T11:00", "50")
  tab.click("Save")
  fill_outage(tab, "Failover", "2026-12-03T10:30", "2026-12-03T10:50", "100")
  tab.click("Save")
  fill_outage(tab, "Upgrade", "2026-12-10T02:00", "2026-12-10T03:10", "100")
  tab.click("This was announced maintenance")
  tab.type("Window opened (UTC)", "2026-12-10T02:00")
  tab.type("Window closed (UTC)", "2026-12-10T03:00")
  tab.type("Customers were told (UTC)", "2026-12-01T09:00")
  tab.click("Save")

  tab.click("Statement")
  expect tab.texts(css(".reckoning dd")) == ["120 min", "60 min", "10 min", "50 min"]
  expect tab.texts(css(".itemized td:nth-child(4)")) == ["30", "20", "70", "120"]
  expect tab.texts(css("td.excused")) == ["–", "–", "−60", "−60"]
  expect tab.texts(css("td.overlapped")) == ["−10", "–", "–", "−10"]
  expect tab.texts(css("td.counted")) == ["20", "20", "10", "50"]
  expect tab.texts(css(".gauge .uptime")) == ["99.887% uptime"]
  expect tab.is_visible("44.64 min allowed in each region")
  expect tab.is_visible("Europe went over the allowance. $100.00 is due to 1 customer.")
  expect tab.texts(css(".closeness")) == ["173.2 min short of a 25% credit"]
}

test "Print gives the whole statement from any sheet, without the controls" {
  tab = open_tab("/")
  tab.click("Contracts")
  tab.click("Print")
  expect tab.is_visible("Add outage")
  tab.set_printing(true)
  expect tab.texts(css("h2"))
    == ["Credits due", "US East", "Europe", "Asia Pacific", "How this is counted"]
  expect not tab.is_visible("Add outage")
}

test "every sheet fits a phone" {
  tab = open_tab("/")
  tab.resize(360, 740)
  for each_sheet in Sheet.all {
    tab.click(each_sheet.label)
    expect not tab.overflows_horizontally(css("html"))
  }
}

test "keys undo, redo and add, but not from inside a form" {
  tab = open_tab("/")
  tab.click("Outages")
  tab.click("Remove Retry storm")
  tab.press("ctrl+z")
  expect tab.count(css("tbody tr")) == 12
  tab.press("ctrl+shift+z")
  tab.press("n")
  expect tab.is_focused("What happened") and tab.value("What happened") == ""
  tab.press_in("Europe", "ctrl+z")
  tab.click("Cancel")
  expect tab.count(css("tbody tr")) == 11
}

test "using exactly the allowance keeps the promise" {
  tab = open_tab("/")
  fill_outage(tab, "Blip", "2026-12-30T10:00", "2026-12-30T10:02", "72")
  tab.click("Europe")
  tab.click("Save")
  expect tab.texts(css(".gauge .balance"))[1] == "100% used, 0 min left"
  expect tab.texts(css(".closeness"))[2] == "Right on the line for a 10% credit"
  expect tab.attribute(css("tr:nth-child(3) .ladder > div"), "style") == "width: 100%;"
  expect tab.is_visible("US East went over the allowance. $5,775.00 is due to 4 customers.")
}

test "an outage that lasts for years fills the month and no more, even when none is allowed" {
  tab = open_tab("/")
  tab.click("Contracts")
  tab.click("Edit terms")
  tab.type("Uptime target (%)", "100")
  tab.click("Save")
  tab.click("Add region")
  tab.type("Name", "Brazil")
  tab.click("Save")
  fill_outage(tab, "Lights out", "2025-12-03T10:00", "2027-12-03T10:30", "100")
  for region in ["US East", "Europe", "Asia Pacific", "Brazil"] { tab.click(region) }
  tab.click("Save")
  expect totals(tab) == ["44,640 min", "44,640 min", "44,640 min", "44,640 min"]
  expect tab.texts(css(".gauge .uptime"))[0] == "0.000% uptime"
  expect tab.is_visible("4 of 4 regions went over the allowance. $19,600.00 is due to 6 customers.")
  expect tab.texts(css("#region-3 td"))[1] == "3 Dec 2025 10:00 – 3 Dec 2027 10:30"
  expect tab.texts(css("#region-3 .axis small")) == ["1 Dec 00:00", "1 Jan 00:00"]
}

test "a double click saves once, and removes once" {
  tab = open_tab("/")
  tab.click("Outages")
  fill_outage(tab, "Blip", "2026-12-30T10:00", "2026-12-30T10:02", "72")
  tab.click("Europe")
  tab.double_click("Save")
  expect tab.count(css("tbody tr")) == 13

  // Asking for a box moves the test to a browser with layout, where the next row really moves up.
  _ = tab.bounding_box("Remove Retry storm")
  tab.double_click("Remove Retry storm")
  expect tab.count(css("tbody tr")) == 12
}

test "random use breaks nothing" {
  set_time_limit(120s)
  tab = open_tab("/")
  tab.click(each("Statement", "Outages", "Contracts"))
  tab.run_random_steps(40)
}
