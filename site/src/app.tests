import test_tabs { css, open_tab }

with test_tabs

test "Print gives the whole statement from any sheet, without the controls" {
  tab = open_tab("/")
  tab.click("Contracts")
  tab.click("Print")
  expect tab.is_visible("Add outage")
  tab.set_printing(true)
  expect tab.texts(css("h2"))
    == ["Credits due", "US East", "Europe", "Asia Pacific", "How this is counted"]
  expect not tab.is_visible("Add outage")
}

test "every sheet fits a phone" {
  tab = open_tab("/")
  tab.resize(360, 740)
  for each_sheet in Sheet.all {
    tab.click(each_sheet.label)
    expect not tab.overflows_horizontally(css("html"))
  }
}
