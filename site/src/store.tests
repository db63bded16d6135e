// Nothing that has been entered is lost, whatever other tabs or the browser's storage do.
import test_tabs { css, open_tab }
import ./changes { Change, begin, stored_book }
import ./views/steps { errors, try_again }

with test_tabs

test "Undo in a tab that was asleep keeps what another tab saved meanwhile" {
  tab = open_tab("/")
  tab.click("Outages")
  tab.click("Remove Retry storm")
  tab.store(:unsent, "book", stored_book(tab).replace("Cold caches", "Their work"), is_heard: false)
  tab.click("Undo the last change")
  expect stored_book(tab).contains("Their work") and tab.is_visible("Their work")
  expect tab.is_disabled("Undo the last change") and tab.is_disabled("Redo the change")
}

test "no change erases work that its tab hasn't seen" {
  tab = open_tab("/")
  button = begin(tab, each(Change.all))

  // The other tab changes an outage, a region, a plan, a customer and the terms.
  edits = [
    (":30.00", ":31.00"),
    ("US East", "Virginia"),
    (":99.500", ":99.400"),
    (":1250.00", ":1300.00"),
    (":72,", ":48,"),
  ]
  var theirs = stored_book(tab)
  for (was, now) in edits { theirs = theirs.replace(was, now) }
  tab.store(:unsent, "book", theirs, is_heard: false)

  tab.click(button)
  for (_, now) in edits { expect stored_book(tab).contains(now) }
}

test "a form in a tab that was asleep catches up, and then saves both tabs' changes" {
  tab = open_tab("/")
  button = begin(tab, :customer)
  tab.store(:unsent, "book", stored_book(tab).replace(":1250.00", ":1300.00"), is_heard: false)
  tab.click(button)
  expect errors(tab).has(try_again)
  expect tab.value("Name") == "Our work" and tab.value("Monthly fee (USD)") == "1300.00"

  // The next press is stopped, to point out the other tab's change.
  tab.click(button)
  tab.click(button)
  expect tab.texts(css("#customers tr:nth-child(3) td"))[..4]
    == ["Our work", "Standard", "Europe", "$1,300.00"]
}

test "a tab that couldn't store its work keeps it, and doesn't erase another tab's" {
  tab = open_tab("/")
  tab.set_storage_full(true)
  tab.click(begin(tab, :customer))
  tab.click("Remove Halcyon Bank")
  tab.set_storage_full(false)
  tab.store(:unsent, "book", stored_book(tab).replace("Cold caches", "Their work"))
  tab.click(each("Undo the last change", "Remove Tidewater Games"))
  expect stored_book(tab).contains("Their work") and tab.is_visible("Our work")
}

test "a removal can still be undone after another tab has looked at another month" {
  (first, second) = (open_tab("/"), open_tab("/"))
  button = begin(first, :undoing)
  second.click("Previous month")
  expect first.is_enabled(button)
  first.click(button)
  expect first.is_visible("Halcyon Bank")
}

// Each way to use the page without changing the book.
table Look | buttons: List<Text> {
  back     | ["Previous month"]
  forward  | ["Next month"]
  sorting  | ["Contracts", "Monthly fee"]
  letter   | ["Statement", "Letter to Halcyon Bank", "Close"]
  form     | ["Add outage", "Cancel"]
  printout | ["Print"]
  backup   | ["More", "Download a backup"]
}

test "looking around changes nothing that's stored, and nothing in another tab" {
  (first, second) = (open_tab("/"), open_tab("/"))
  first.click(begin(first, :removal))
  if each(false, true) { first.store(:unsent, "book", "unreadable") }
  (stored, screen) = (stored_book(first), first.screen())
  for look in Look.all {
    for button in look.buttons { second.click(button) }
    expect stored_book(first) == stored and first.screen() == screen
  }
}

test "each tab stays on its own month when another makes a change, and after a reload" {
  (first, second) = (open_tab("/"), open_tab("/"))
  second.click("Next month")
  second.click(begin(second, :customer))
  expect first.is_visible("Letter to Our work")
  for tab in [first, second] { tab.reload() }
  expect first.texts(css("h1")) == ["December 2026"] and second.texts(css("h1")) == ["January 2027"]

  // A new tab opens where the last change was made.
  expect open_tab("/").texts(css("h1")) == ["January 2027"]
}

test "the browser asks before leaving just while some change isn't stored" {
  tab = open_tab("/")
  button = begin(tab, each(Change.all))
  tab.set_storage_full(true)
  tab.click(button)
  expect tab.is_visible("Your changes couldn't be saved on this device.")

  // Any later save that works stores the earlier change too.
  has_room_again = each(false, true)
  if has_room_again {
    tab.set_storage_full(false)
    tab.click(begin(tab, :terms))
  }

  tab.reload()
  expect tab.browser_messages().has("Leave site?") == not has_room_again
}
