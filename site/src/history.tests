// Which month Undo and Redo show. store.tests has how they go with other tabs.
import test_tabs { BrowserTab, css, open_tab }
import ./changes { Change, begin }
import ./views/steps { fill_outage, totals }

with test_tabs

fn month_shown(tab: BrowserTab) -> Text { tab.texts(css(".month output"))[0] }

test "Undo and Redo show the month of the change, wherever the page has been since" {
  tab = open_tab("/")
  tab.click("Outages")
  tab.click("Remove Retry storm")
  tab.click("Next month")
  tab.click("Undo the last change")
  expect month_shown(tab) == "December 2026" and totals(tab)[0] == "72.3 min"
  tab.click("Redo the change")
  expect month_shown(tab) == "December 2026" and totals(tab)[0] == "57.3 min"

  fill_outage(tab, "Bad config", "2027-02-01T00:00", "2027-02-01T00:05", "100")
  tab.click("Europe")
  tab.click("Save")
  tab.click("Undo the last change")
  expect month_shown(tab) == "December 2026"
  tab.click("Previous month")
  tab.click("Redo the change")
  expect month_shown(tab) == "February 2027" and totals(tab)[1] == "5 min"

  // Redo was pressed in November, which has nothing to do with the change.
  tab.click("Undo the last change")
  expect month_shown(tab) == "December 2026"
}

test "Undo goes to the month where each change began, and Redo to where it ended" {
  set_time_limit(120s)
  tab = open_tab("/")
  kinds: List<Change> = [:outage, :region, :plan, each(:customer, :removal), :terms, :replacement]
  var began = List<Text>(), ended = List<Text>()
  for kind in kinds {
    button = begin(tab, kind)
    began.push(month_shown(tab))
    tab.click(button)
    if kind == :replacement { tab.click("Replace") }
    ended.push(month_shown(tab))
    tab.click("Previous month")
  }

  // The second time round, each step that's undone is a Redo.
  for _ in 0..2 {
    for month in began.reversed() {
      tab.click("Next month")
      tab.click("Undo the last change")
      expect month_shown(tab) == month
    }

    for month in ended {
      tab.click("Next month")
      tab.click("Redo the change")
      expect month_shown(tab) == month
    }
  }
}
