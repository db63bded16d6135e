// Nothing that has been entered is lost, whatever other tabs or the browser's storage do.
import json
import test_tabs { BrowserTab, open_tab }
import ./rules/example { example_book }

with test_tabs

fn stored_book(tab: BrowserTab) -> Text {
  tab.stored(:unsent, "book") else json.encode(example_book())
}

// Each way that the page writes to the book.
type Change = outage | region | plan | customer | terms | removal | replacement | undoing | redoing

// Takes all of a change's steps but the last, and returns the button that's left to press.
fn begin(tab: BrowserTab, kind: Change) -> Str {
  tab.click(if kind == :outage { "Outages" } else { "Contracts" })
  match kind {
    :outage => rename(tab, "Edit Cold caches", "What happened")
    :region => rename(tab, "Edit Europe", "Name")
    :plan => rename(tab, "Edit Standard", "Name")
    :customer => rename(tab, "Edit Maison Verte", "Name")
    :terms => rename(tab, "Edit terms", "Name of the service")
    :removal => "Remove Maison Verte"
    :replacement => "Start your own"
    :undoing => {
      tab.click("Remove Halcyon Bank")
      "Undo the last change"
    }
    :redoing => {
      tab.click(begin(tab, :undoing))
      "Redo the change"
    }
  }
}

fn rename(tab: BrowserTab, opener: Str, field: Str) -> Str {
  tab.click(opener)
  tab.type(field, "Our work")
  "Save"
}

test "Undo in a tab that was asleep keeps what another tab saved meanwhile" {
  tab = open_tab("/")
  tab.click("Outages")
  tab.click("Remove Retry storm")
  tab.store(:unsent, "book", stored_book(tab).replace("Cold caches", "Their work"), is_heard: false)
  tab.click("Undo the last change")
  expect stored_book(tab).contains("Their work")
}

test "no change erases work that its tab hasn't seen" {
  tab = open_tab("/")
  button = begin(tab, each(Change.all))

  // The other tab changes an outage, a region, a plan, a customer and the terms.
  edits = [
    (":30.00", ":31.00"),
    ("US East", "Virginia"),
    (":99.500", ":99.400"),
    (":1250.00", ":1300.00"),
    (":72,", ":48,"),
  ]
  var theirs = stored_book(tab)
  for (was, now) in edits { theirs = theirs.replace(was, now) }
  tab.store(:unsent, "book", theirs, is_heard: false)

  tab.click(button)
  for (_, now) in edits { expect stored_book(tab).contains(now) }
}
