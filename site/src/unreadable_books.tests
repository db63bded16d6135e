// A saved book that can't be read is never erased, and the latest one can be downloaded.
import test_tabs { BrowserTab, css, open_tab, wait }
import ./changes { Change, begin, stored_book }
import ./views/steps {
  change_outage, close_month, drop_backup, dues, end_backlog_at, stamp, totals,
}

with test_tabs

fn unreadable_download(tab: BrowserTab) -> Text? {
  tab.click("More")
  tab.click("Download what couldn't be read")
  tab.downloads().last()?.text()
}

test "damaged storage is reported" {
  tab = open_tab("/")
  tab.store(:unsent, "book", "nonsense")
  expect tab.has_text(css(".banner"), "can't be read")
}

test "a book that can't be read can still be downloaded, after the example has been changed" {
  tab = open_tab("/")
  tab.click("More")
  expect not tab.is_visible("Download what couldn't be read")
  tab.press("escape")
  tab.store(:unsent, "book", "a year of outages, damaged")
  tab.click("Contracts")
  tab.click("Remove Halcyon Bank")
  tab.click("More")
  tab.click("Download what couldn't be read")
  expect tab.downloads()[0].text() == "a year of outages, damaged"
}

test "an unreadable book can be downloaded just as it was, before and after any change" {
  tab = open_tab("/")
  whole = stored_book(tab)
  damaged: Text = each(whole.replace(`"plan":2`, `"plan":9`), whole.replace("]\}", "]"))
  tab.store(:unsent, "book", damaged)
  expect unreadable_download(tab) == damaged
  tab.click(begin(tab, each(Change.all)))
  tab.reload()
  expect unreadable_download(tab) == damaged
}

test "a tab that's open when the saved book is damaged keeps its own, and sets the damage aside" {
  tab = open_tab("/")
  tab.click("Outages")
  tab.click("Remove Cold caches")
  tab.store(:unsent, "book", "damaged")
  expect tab.has_text(css(".banner"), "can't be read, so the example is shown")
  expect tab.count(css("tbody tr")) == 11
  tab.click("Remove Retry storm")
  tab.reload()
  expect totals(tab)[..2] == ["57.3 min", "36.9 min"]
  expect unreadable_download(tab) == "damaged"
  expect tab.downloads()[0].name == "downtime-unreadable.json"
}

// Cuts the last character off the saved book, and gives what's left.
fn damage(tab: BrowserTab) -> Text {
  whole = tab.stored(:unsent, "book") else panic("a book is saved")
  damaged = whole[..whole.size - 1]
  tab.store(:unsent, "book", damaged)
  tab.reload()
  damaged
}

test "a book that's damaged again is downloaded with all that was done since the first time" {
  set_time_limit(120s)
  tab = open_tab("/")
  change_outage(tab, "Retry storm", "What happened", "Storm")
  first = damage(tab)
  expect unreadable_download(tab) == first
  drop_backup(tab, first + "\}")
  end_backlog_at(tab, "20:00")
  close_month(tab)

  for (was, now) in [("Storm", "Second storm"), ("Second storm", "Third storm")] {
    change_outage(tab, was, "What happened", now)
    latest = damage(tab)
    tab.click("Outages")
    tab.click("Remove Cold caches")
    expect unreadable_download(tab) == latest
    tab.reload()
    expect unreadable_download(tab) == latest
    drop_backup(tab, latest + "\}")
    tab.click("Replace")
    expect dues(tab)[6] == "$7,325.00" and stamp(tab) == "Issue 1, of 1 March 2027"
  }
}

test "after any run of unreadable books, every tab downloads the latest, and none is erased" {
  set_time_limit(120s)
  (tab, other) = (open_tab("/"), open_tab("/"))

  // The same damage may come back, and the tenth book sorts before the second.
  run = each("AABACBCA", "ABCDEFGHIJKB").chars.map(letter => "damaged {letter}")
  for text in run {
    tab.store(:unsent, "book", text)
    tab.reload()
    tab.click(begin(tab, :removal))
    wait(2s)  // A browser drops the eleventh download of a burst.
    expect unreadable_download(other) == text
  }

  tab.reload()
  expect unreadable_download(tab) == run.last()
  kept = tab.stored_keys(:unsent).filter_map(key => tab.stored(:unsent, key))
  for text in run { expect kept.count(it => it == text) == 1 }
}

test "the latest unreadable book is found among those that were set aside before an upgrade" {
  tab = open_tab("/")
  tab.store(:unsent, "book.unread", "first")
  tab.store(:unsent, "book.unread.2", "second")
  tab.reload()
  expect unreadable_download(tab) == "second"
}

test "with storage full, the latest unreadable book is downloaded, and none is erased" {
  tab = open_tab("/")
  latest = each("first", "second", "third")
  stored = [("book.unread", "first"), ("book.unread.2", "second"), ("book", latest)]
  for (key, text) in stored { tab.store(:unsent, key, text) }
  tab.set_storage_full(true)
  tab.click(begin(tab, :removal))
  expect unreadable_download(tab) == latest
  for (key, text) in stored { expect tab.stored(:unsent, key) == text }
}
