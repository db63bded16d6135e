// Nothing that has been entered is lost, whatever other tabs or the browser's storage do.
import json
import test_tabs { BrowserTab, css, open_tab, wait }
import ./rules/example { example_book }
import ./views/steps { close_month, errors, fill_outage, totals, try_again, unreadable_download }

with test_tabs

fn stored_book(tab: BrowserTab) -> Text {
  tab.stored(:unsent, "book") else json.encode(example_book())
}

// Each way that the page writes to the book.
type Change =
  | outage
  | region
  | plan
  | customer
  | terms
  | removal
  | replacement
  | undoing
  | redoing
  | closing
  | correcting
  | withdrawing

// Takes all of a change's steps but the last, and returns the button that's left to press.
fn begin(tab: BrowserTab, kind: Change) -> Str {
  tab.click(if kind == :outage { "Outages" } else { "Contracts" })
  match kind {
    :outage => rename(tab, "Edit Cold caches", "What happened")
    :region => rename(tab, "Edit Europe", "Name")
    :plan => rename(tab, "Edit Standard", "Name")
    :customer => rename(tab, "Edit Maison Verte", "Name")
    :terms => rename(tab, "Edit terms", "Name of the service")
    :removal => "Remove Maison Verte"
    :replacement => {
      tab.click("More")
      "Start afresh"
    }
    :undoing => {
      tab.click("Remove Halcyon Bank")
      "Undo the last change"
    }
    :redoing => {
      tab.click(begin(tab, :undoing))
      "Redo the change"
    }
    :closing => ask(tab, "Close the month", "Close it")
    :correcting => {
      close_month(tab)
      tab.click("Outages")
      tab.click("Remove Retry storm")
      ask(tab, "Issue a correction", "Issue it")
    }
    :withdrawing => {
      close_month(tab)
      ask(tab, "Withdraw", "Withdraw it")
    }
  }
}

fn ask(tab: BrowserTab, opener: Str, answer: Str) -> Str {
  tab.click("Statement")
  tab.click(opener)
  answer
}

fn rename(tab: BrowserTab, opener: Str, field: Str) -> Str {
  tab.click(opener)
  tab.type(field, "Our work")
  "Save"
}

test "Undo in a tab that was asleep keeps what another tab saved meanwhile" {
  tab = open_tab("/")
  tab.click("Outages")
  tab.click("Remove Retry storm")
  tab.store(:unsent, "book", stored_book(tab).replace("Cold caches", "Their work"), is_heard: false)
  tab.click("Undo the last change")
  expect stored_book(tab).contains("Their work") and tab.is_visible("Their work")
  expect tab.is_disabled("Undo the last change") and tab.is_disabled("Redo the change")
}

test "no change erases work that its tab hasn't seen" {
  tab = open_tab("/")
  button = begin(tab, each(Change.all))

  // The other tab changes an outage, a region, a plan, a customer and the terms.
  edits = [
    (":30.00", ":31.00"),
    ("US East", "Virginia"),
    (":99.500", ":99.400"),
    (":1250.00", ":1300.00"),
    (":72,", ":48,"),
  ]
  var theirs = stored_book(tab)
  for (was, now) in edits { theirs = theirs.replace(was, now) }
  tab.store(:unsent, "book", theirs, is_heard: false)

  tab.click(button)
  for (_, now) in edits { expect stored_book(tab).contains(now) }
}

test "a form in a tab that was asleep catches up, and then saves both tabs' changes" {
  tab = open_tab("/")
  button = begin(tab, :customer)
  tab.store(:unsent, "book", stored_book(tab).replace(":1250.00", ":1300.00"), is_heard: false)
  tab.click(button)
  expect errors(tab).has(try_again)
  expect tab.value("Name") == "Our work" and tab.value("Monthly fee (USD)") == "1300.00"

  // The next press is stopped, to point out the other tab's change.
  tab.click(button)
  tab.click(button)
  expect tab.texts(css("#customers tr:nth-child(3) td"))[..4]
    == ["Our work", "Standard", "Europe", "$1,300.00"]
}

test "a tab that couldn't store its work keeps it, and doesn't erase another tab's" {
  tab = open_tab("/")
  tab.set_storage_full(true)
  tab.click(begin(tab, :customer))
  tab.click("Remove Halcyon Bank")
  tab.set_storage_full(false)
  tab.store(:unsent, "book", stored_book(tab).replace("Cold caches", "Their work"))
  tab.click(each("Undo the last change", "Remove Tidewater Games"))
  expect stored_book(tab).contains("Their work") and tab.is_visible("Our work")
}

test "a removal can still be undone after another tab has looked at another month" {
  (first, second) = (open_tab("/"), open_tab("/"))
  button = begin(first, :undoing)
  second.click("Previous month")
  expect first.is_enabled(button)
  first.click(button)
  expect first.is_visible("Halcyon Bank")
}

// Each way to use the page without changing the book.
table Look | buttons: List<Text> {
  back     | ["Previous month"]
  forward  | ["Next month"]
  sorting  | ["Contracts", "Monthly fee"]
  letter   | ["Statement", "Letter to Halcyon Bank", "Close"]
  form     | ["Add outage", "Cancel"]
  printout | ["Print"]
  backup   | ["More", "Download a backup"]
}

test "looking around changes nothing that's stored, and nothing in another tab" {
  (first, second) = (open_tab("/"), open_tab("/"))
  first.click(begin(first, :removal))
  if each(false, true) { first.store(:unsent, "book", "unreadable") }
  (stored, screen) = (stored_book(first), first.screen())
  for look in Look.all {
    for button in look.buttons { second.click(button) }
    expect stored_book(first) == stored and first.screen() == screen
  }
}

test "each tab stays on its own month when another makes a change, and after a reload" {
  (first, second) = (open_tab("/"), open_tab("/"))
  second.click("Next month")
  second.click(begin(second, :customer))
  expect first.is_visible("Letter to Our work")
  for tab in [first, second] { tab.reload() }
  expect first.texts(css("h1")) == ["December 2026"] and second.texts(css("h1")) == ["January 2027"]

  // A new tab opens where the last change was made.
  expect open_tab("/").texts(css("h1")) == ["January 2027"]
}

test "an unreadable book can be downloaded just as it was, before and after any change" {
  tab = open_tab("/")
  whole = stored_book(tab)
  damaged: Text = each(whole.replace(`"plan":2`, `"plan":9`), whole.replace("]\}", "]"))
  tab.store(:unsent, "book", damaged)
  expect unreadable_download(tab) == damaged
  tab.click(begin(tab, each(Change.all)))
  tab.reload()
  expect unreadable_download(tab) == damaged
}

test "a tab that's open when the saved book is damaged keeps its own, and sets the damage aside" {
  tab = open_tab("/")
  tab.click("Outages")
  tab.click("Remove Cold caches")
  tab.store(:unsent, "book", "damaged")
  expect tab.has_text(css(".banner"), "can't be read, so the example is shown")
  expect tab.count(css("tbody tr")) == 11
  tab.click("Remove Retry storm")
  tab.reload()
  expect totals(tab)[..2] == ["57.3 min", "36.9 min"]
  expect unreadable_download(tab) == "damaged"
  expect tab.downloads()[0].name == "downtime-unreadable.json"
}

test "after any run of unreadable books, every tab downloads the latest, and none is erased" {
  set_time_limit(120s)
  (tab, other) = (open_tab("/"), open_tab("/"))

  // The same damage may come back, and the tenth book sorts before the second.
  run = each("AABACBCA", "ABCDEFGHIJKB").chars.map(letter => "damaged {letter}")
  for text in run {
    tab.store(:unsent, "book", text)
    tab.reload()
    tab.click(begin(tab, :removal))
    wait(2s)  // A browser drops the eleventh download of a burst.
    expect unreadable_download(other) == text
  }

  tab.reload()
  expect unreadable_download(tab) == run.last()
  kept = tab.stored_keys(:unsent).filter_map(key => tab.stored(:unsent, key))
  for text in run { expect kept.count(it => it == text) == 1 }
}

test "the latest unreadable book is found among those that were set aside before an upgrade" {
  tab = open_tab("/")
  tab.store(:unsent, "book.unread", "first")
  tab.store(:unsent, "book.unread.2", "second")
  tab.reload()
  expect unreadable_download(tab) == "second"
}

test "with storage full, the latest unreadable book is downloaded, and none is erased" {
  tab = open_tab("/")
  latest = each("first", "second", "third")
  stored = [("book.unread", "first"), ("book.unread.2", "second"), ("book", latest)]
  for (key, text) in stored { tab.store(:unsent, key, text) }
  tab.set_storage_full(true)
  tab.click(begin(tab, :removal))
  expect unreadable_download(tab) == latest
  for (key, text) in stored { expect tab.stored(:unsent, key) == text }
}

test "the browser asks before leaving just while some change isn't stored" {
  tab = open_tab("/")
  button = begin(tab, each(Change.all))
  tab.set_storage_full(true)
  tab.click(button)
  expect tab.is_visible("Your changes couldn't be saved on this device.")

  // Any later save that works stores the earlier change too.
  has_room_again = each(false, true)
  if has_room_again {
    tab.set_storage_full(false)
    tab.click(begin(tab, :terms))
  }

  tab.reload()
  expect tab.browser_messages().has("Leave site?") == not has_room_again
}

fn month_shown(tab: BrowserTab) -> Text { tab.texts(css(".month output"))[0] }

test "Undo and Redo show the month of the change, wherever the page has been since" {
  tab = open_tab("/")
  tab.click("Outages")
  tab.click("Remove Retry storm")
  tab.click("Next month")
  tab.click("Undo the last change")
  expect month_shown(tab) == "December 2026" and totals(tab)[0] == "72.3 min"
  tab.click("Redo the change")
  expect month_shown(tab) == "December 2026" and totals(tab)[0] == "57.3 min"

  fill_outage(tab, "Bad config", "2027-02-01T00:00", "2027-02-01T00:05", "100")
  tab.click("Europe")
  tab.click("Save")
  tab.click("Undo the last change")
  expect month_shown(tab) == "December 2026"
  tab.click("Previous month")
  tab.click("Redo the change")
  expect month_shown(tab) == "February 2027" and totals(tab)[1] == "5 min"

  // Redo was pressed in November, which has nothing to do with the change.
  tab.click("Undo the last change")
  expect month_shown(tab) == "December 2026"
}

test "Undo goes to the month where each change began, and Redo to where it ended" {
  set_time_limit(120s)
  tab = open_tab("/")
  kinds: List<Change> = [:outage, :region, :plan, each(:customer, :removal), :terms, :replacement]
  var began = List<Text>(), ended = List<Text>()
  for kind in kinds {
    button = begin(tab, kind)
    began.push(month_shown(tab))
    tab.click(button)
    if kind == :replacement { tab.click("Replace") }
    ended.push(month_shown(tab))
    tab.click("Previous month")
  }

  // The second time round, each step that's undone is a Redo.
  for _ in 0..2 {
    for month in began.reversed() {
      tab.click("Next month")
      tab.click("Undo the last change")
      expect month_shown(tab) == month
    }

    for month in ended {
      tab.click("Next month")
      tab.click("Redo the change")
      expect month_shown(tab) == month
    }
  }
}
