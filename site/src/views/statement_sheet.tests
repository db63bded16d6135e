// The example has 31 days, is in dollars and asks for 72 hours of notice. These tests change each
// of those, and read what follows from it on the page, in a letter and in the file for billing.
import test_tabs { css, open_tab }
import ./steps { billing_rows, fill_outage, letter_to }

with test_tabs

// Maison Verte's month if Europe is down for 42 minutes, worked out by hand.
data Expected {
  month: Str,
  days: Int,
  allowance: Str,
  uptime: Str,
  closeness: Str,
  credit: Str,
  due: Str,
}

const february = Expected {
  month: "2027-02",
  days: 28,
  allowance: "40.32",
  uptime: "99.895",
  closeness: "159.6 min short of a 25% credit",
  credit: "10.00",
  due: "125.00",
}

const leap_february = Expected {
  month: "2028-02",
  days: 29,
  allowance: "41.76",
  uptime: "99.899",
  closeness: "166.8 min short of a 25% credit",
  credit: "10.00",
  due: "125.00",
}

const april = Expected {
  month: "2027-04",
  days: 30,
  allowance: "43.2",
  uptime: "99.902",
  closeness: "1.2 min short of a 10% credit",
  credit: "0.00",
  due: "0.00",
}

test "uptime, allowances and credits go by the month's own length" {
  expected = each(february, leap_february, april)
  (month, uptime) = (expected.month, expected.uptime)
  tab = open_tab("/")
  fill_outage(tab, "Bad config", "{month}-10T10:00", "{month}-10T10:42", "100")
  tab.click("Europe")
  tab.click("Save")

  expect tab.is_visible("99.9% uptime over {expected.days} days, in UTC")
  expect tab.is_visible("42 of {expected.allowance} min allowed")
  expect tab.texts(css(".gauge .uptime"))[1] == "{uptime}% uptime"
  expect tab.texts(css("#credits tr:nth-child(3) td"))[1].starts_with("{uptime}%")
  expect tab.count(css(".week")) == if expected.days == 28 { 4 } else { 5 }
  expect tab.texts(css(".closeness"))[2] == expected.closeness
  expect tab.texts(css("td.due"))[2] == "${expected.due}"
  expect letter_to(tab, "Maison Verte").contains("had {uptime}% uptime in Europe.")
  expect billing_rows(tab)[3]
    == "{month},Maison Verte,Standard,Europe,42.0000,{uptime},1250.00,{expected.credit},{expected.due},USD"

  tab.click("Contracts")
  expect tab.texts(css("#plans .level"))[0]
    == "Below 99.9% over {expected.allowance} min this month 10% back"
}

test "every sum of money is in the contracts' currency" {
  (code, sign, cents) = each(("EUR", "€", ".00"), ("JPY", "¥", ""))
  tab = open_tab("/")
  tab.click("Contracts")
  tab.click("Edit terms")
  tab.type("Currency code", code)
  tab.click("Save")
  expect tab.texts(css("#customers tbody tr:last-child td"))[3] == "{sign}849.99"
  tab.click("Edit Tidewater Games")
  expect tab.value("Monthly fee ({code})") == "849.99"
  tab.click("Cancel")

  tab.click("Statement")
  expect tab.texts(css(".verdict"))
    == ["US East went over the allowance. {sign}5,775{cents} is due to 4 customers."]
  expect tab.texts(css("#credits tr:nth-child(6) .note"))[0] == "Standard, {sign}849.99 a month"
  expect tab.texts(css("td.due"))[5..] == ["{sign}85{cents}", "{sign}5,775{cents}"]
  expect letter_to(tab, "Tidewater Games")
    .ends_with("credits 10% of your {sign}849.99 fee. You are due {sign}85{cents}.")
  expect billing_rows(tab) == [
    "Month,Customer,Plan,Worst region,Downtime (min),Uptime (%),Fee,Credit (%),Due,Currency",
    "2026-12,Halcyon Bank,Enterprise,US East,72.3000,99.838,18000.00,25.00,4500{cents},{code}",
    "2026-12,Kite & Anchor,Standard,US East,72.3000,99.838,2400.00,10.00,240{cents},{code}",
    "2026-12,Maison Verte,Standard,Europe,43.2000,99.903,1250.00,0.00,0{cents},{code}",
    "2026-12,Nordlicht Energie,Enterprise,Europe,43.2000,99.903,9500.00,10.00,950{cents},{code}",
    "2026-12,Sakura Logistics,Enterprise,Asia Pacific,19.6500,99.955,7200.00,0.00,0{cents},{code}",
    "2026-12,Tidewater Games,Standard,US East,72.3000,99.838,849.99,10.00,85{cents},{code}",
  ]
}

test "every ruling, and the small print, goes by the contracts' period of notice" {
  tab = open_tab("/")
  tab.click("Contracts")
  tab.click("Edit terms")
  tab.type("Notice for maintenance (hours)", "20")
  tab.click("Save")

  ruling = "Excused: inside its window, with 20 h of notice"
  tab.click("Statement")
  expect tab.texts(css("#region-1 td .note")) == [ruling]
  expect tab.has_text(css(".sheet"), "announced at least 20 hours before it opened")
  expect letter_to(tab, "Kite & Anchor")
    .contains("Load balancer swap: 0 min, leaving out 20 min of announced maintenance")
  tab.click("Outages")
  expect tab.is_visible(ruling)
  tab.click("Edit Load balancer swap")
  expect tab.texts(css(".preview strong")) == ["{ruling}."]
}
