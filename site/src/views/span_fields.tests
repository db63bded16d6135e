import test_tabs { css, open_tab }
import ./steps { errors, totals }

with test_tabs

test "the start is offered as the end, unless there's one already" {
  tab = open_tab("/")
  tab.click("Add outage")
  tab.type("Started (UTC)", "2026-12-15T09:26")
  tab.focus("Ended (UTC)")
  tab.type("Started (UTC)", "2026-12-15T09:00")
  tab.focus("Ended (UTC)")
  expect tab.value("Ended (UTC)") == "2026-12-15T09:26"
}

test "the end that's offered follows the start until that field is left" {
  tab = open_tab("/")
  tab.click("Add outage")
  for start in ["2026-12-15T09:26", "", "2026-12-15T21:26"] {
    tab.type("Started (UTC)", start)
    expect tab.value("Ended (UTC)") == start
  }
}

test "an end that's too early stops being called so once the start is moved before it" {
  tab = open_tab("/")
  tab.click("Outages")
  tab.click("Edit Queue backlog")
  tab.type("Ended (UTC)", "2026-12-27T19:00")
  tab.click("Save")
  expect errors(tab) == [out_of_order]
  tab.type("Started (UTC)", "2026-12-27T19:00")
  expect errors(tab) == [out_of_order]
  tab.type("Started (UTC)", "2026-12-27T18:30")
  expect errors(tab).is_empty() and tab.is_focused("Started (UTC)")
  tab.click("Save")
  expect totals(tab) == ["74.3 min", "46.1 min", "19.65 min"]
  expect tab.has_text(css(".verdict"), "$7,325.00 is due")
}

test "a window's close that's too early stops being called so once the window is opened before it" {
  tab = open_tab("/")
  tab.click("Outages")
  tab.click("Edit Database upgrade")
  tab.type("Window closed (UTC)", "2026-12-10T01:30")
  tab.click("Save")
  expect errors(tab) == [out_of_order]
  tab.type("Window opened (UTC)", "2026-12-10T01:00")
  expect errors(tab).is_empty()
}

test "after a refused Save, the message is there just while the times are out of order" {
  (start, end) = each(("Started", "Ended"), ("Window opened", "Window closed"))
  tab = open_tab("/")
  tab.click("Outages")
  tab.click("Edit Database upgrade")
  tab.type("{end} (UTC)", "2026-12-10T01:30")
  expect errors(tab).is_empty()

  edits = [
    (start, "01:30", true),
    (end, "01:00", true),
    (start, "00:30", false),
    (end, "00:30", true),
  ]
  is_save_repeated = each(false, true)
  tab.click("Save")
  for (field, time, is_wrong) in edits {
    tab.type("{field} (UTC)", "2026-12-10T{time}")
    expect tab.value("{field} (UTC)") == "2026-12-10T{time}" and tab.is_focused("{field} (UTC)")
    expect errors(tab) == if is_wrong { [out_of_order] } else { [] }
    expect (tab.attribute("{end} (UTC)", "aria-invalid") == "true") == is_wrong
    if is_wrong and is_save_repeated {
      tab.click("Save")
      expect errors(tab) == [out_of_order]
        and tab.attribute("{end} (UTC)", "aria-invalid") == "true"
    }
  }
}

test "an outage's times and its window's each have a message of their own" {
  tab = open_tab("/")
  tab.click("Outages")
  tab.click("Edit Database upgrade")
  tab.type("Ended (UTC)", "2026-12-10T01:45")
  tab.type("Window closed (UTC)", "2026-12-10T01:30")
  tab.click("Save")
  expect errors(tab) == [out_of_order, out_of_order]
  tab.type("Started (UTC)", "2026-12-10T01:40")
  expect errors(tab) == [out_of_order]
    and tab.attribute("Window closed (UTC)", "aria-invalid") == "true"
  tab.click("This was announced maintenance")
  expect errors(tab).is_empty()
  tab.click("Save")
  expect totals(tab)[1] == "36.9 min" and tab.has_text(css(".verdict"), "$5,775.00 is due")
}
