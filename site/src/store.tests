// Nothing that has been entered is lost, whatever other tabs or the browser's storage do.
import test_tabs { BrowserTab, open_tab }

with test_tabs

fn stored_book(tab: BrowserTab) -> Text { tab.stored(:unsent, "book") else "" }

test "Undo in a tab that was asleep keeps what another tab saved meanwhile" {
  tab = open_tab("/")
  tab.click("Outages")
  tab.click("Remove Retry storm")
  tab.store(:unsent, "book", stored_book(tab).replace("Cold caches", "Their work"), is_heard: false)
  tab.click("Undo the last change")
  expect stored_book(tab).contains("Their work")
}
