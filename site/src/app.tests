import test_tabs { css, open_tab }

with test_tabs

test "Print gives the whole statement from any sheet, without the controls" {
  tab = open_tab("/")
  tab.click("Contracts")
  tab.click("Print")
  expect tab.is_visible("Add outage")
  tab.set_printing(true)
  expect tab.texts(css("h2"))
    == ["Credits due", "US East", "Europe", "Asia Pacific", "How this is counted"]
  expect not tab.is_visible("Add outage")
}

test "every sheet fits a phone" {
  tab = open_tab("/")
  tab.resize(360, 740)
  for each_sheet in Sheet.all {
    tab.click(each_sheet.label)
    expect not tab.overflows_horizontally(css("html"))
  }
}

test "keys undo, redo and add, but not from inside a form" {
  tab = open_tab("/")
  tab.click("Outages")
  tab.click("Remove Retry storm")
  tab.press("ctrl+z")
  expect tab.count(css("tbody tr")) == 12
  tab.press("ctrl+shift+z")
  tab.press("n")
  expect tab.is_focused("What happened") and tab.value("What happened") == ""
  tab.press_in("Europe", "ctrl+z")
  tab.click("Cancel")
  expect tab.count(css("tbody tr")) == 11
}
