// Closing a month and withdrawing an issue, and how issues go with Undo and other tabs.
import test_tabs { BrowserTab, css, open_blank_tab, open_tab, wait }
import ./views/steps {
  add_region, change_contract, change_outage, clock_at, close_month, dues, end_backlog_at,
  enter_minimum, everything_issued, issue_correction, notices, stamp, totals, try_again, withdraw,
}

with test_tabs
with Clock = clock_at("2027-01-08T09:00")

test "a closed month stays put while the contracts change, until its issue is withdrawn" {
  tab = open_tab("/")
  open = everything_issued(tab)
  tab.click("Close the month")
  expect tab.has_text(css("dialog"), "$5,775.00 is due to 4 customers.")
  tab.click("Cancel")
  expect stamp(tab) is none
  close_month(tab)
  expect stamp(tab) == "Issue 1, of 8 January 2027"
  expect tab.has_text(css(".verdict"), "$5,775.00 is due to 4 customers.")
  issued = everything_issued(tab)
  expect issued[1..] == open[1..]

  change_contract(tab, "Edit Halcyon Bank", "Monthly fee (USD)", "24000")
  tab.click("Remove Nordlicht Energie")
  change_contract(tab, "Edit US East", "Name", "Virginia")
  change_contract(tab, "Edit terms", "Notice for maintenance (hours)", "12")
  change_contract(tab, "Edit terms", "Currency code", "JPY")
  expect tab.has_text(css(".sheet"), "Changes here affect only open months.")
  expect everything_issued(tab) == issued and totals(tab)[0] == "72.3 min"
  expect notices(tab).is_empty() and not tab.is_visible("Issue a correction")

  tab.click("Withdraw")
  expect tab.has_text(css("dialog"), "for $5,775.00. The page will forget that it was paid.")
  tab.click("Cancel")
  expect stamp(tab) is not none
  withdraw(tab)
  expect stamp(tab) is none and totals(tab)[0] == "52.3 min"
  expect tab.is_visible("Virginia went over the allowance. ¥6,325 is due to 3 customers.")
}

test "a month can be closed once it has ended in UTC, whatever the zone or the months before"
    with Clock = clock_at("2027-01-31T23:59") {
  tab = open_blank_tab()
  tab.set_time_zone(each("Asia/Tokyo", "America/Los_Angeles"))
  tab.visit("/")
  tab.click("Next month")
  tab.click("Close the month")
  expect tab.is_visible("January 2027 can't be closed until it has ended in UTC.")
  expect not tab.is_visible("Close it") and stamp(tab) is none
  wait(1m)
  close_month(tab)
  expect stamp(tab) == "Issue 1, of 1 February 2027"
  tab.click("Previous month")
  expect stamp(tab) is none and tab.is_visible("Close the month")
}

test "an issue has the date on which the question was answered"
    with Clock = clock_at("2027-01-08T23:59") {
  tab = open_tab("/")
  tab.click("Close the month")
  wait(1m)
  tab.click("Close it")
  expect stamp(tab) == "Issue 1, of 9 January 2027"
}

test "a closed month keeps its regions, and its outages' titles" {
  tab = open_tab("/")
  add_region(tab, "Canada")
  close_month(tab)
  issued = everything_issued(tab)
  tab.click("Contracts")
  tab.click("Remove Canada")
  expect tab.is_visible("It can't be removed while December 2026, which is closed, has it.")
  change_outage(tab, "Retry storm", "What happened", "Thundering herd")
  expect everything_issued(tab) == issued and tab.is_visible("Retry storm")
  expect notices(tab).is_empty() and not tab.is_visible("Issue a correction")
}

test "a month that was closed without a minimum gets one only if it's reopened" {
  tab = open_tab("/")
  close_month(tab)
  issued = everything_issued(tab)
  enter_minimum(tab, "Standard", "100")
  expect everything_issued(tab) == issued and not tab.is_visible("Issue a correction")
  withdraw(tab)
  expect tab.has_text(css(".verdict"), "$5,790.00 is due to 4 customers.")
}

test "starting afresh asks first, and leaves no closed months" {
  tab = open_tab("/")
  close_month(tab)
  tab.click("Start your own")
  expect tab.has_text(css("dialog"), "Every month's outages and issues will go")
  tab.click("Replace")
  add_region(tab, "Global")
  tab.click("Statement")
  expect tab.texts(css("h1")) == ["December 2026"] and stamp(tab) is none
}

// December is closed, and $1,550.00 is still owed for it.
fn open_owing() -> BrowserTab {
  tab = open_tab("/")
  close_month(tab)
  end_backlog_at(tab, "20:00")
  tab
}

test "closing, correcting and withdrawing can each be undone and redone" {
  tab = open_owing()
  issue_correction(tab)
  withdraw(tab)
  tab.click("Undo the last change")
  expect stamp(tab) == "Issue 2, of 8 January 2027"
  tab.click("Undo the last change")
  expect stamp(tab) == "Issue 1, of 8 January 2027" and notices(tab).has("$1,550.00 is still owed.")
  for _ in 0..2 { tab.click("Undo the last change") }
  expect stamp(tab) is none

  // What's redone keeps the date that it was issued on.
  wait(24h)
  for _ in 0..3 { tab.click("Redo the change") }
  expect stamp(tab) == "Issue 2, of 8 January 2027" and dues(tab).last() == "$1,550.00"
  tab.click("Redo the change")
  expect stamp(tab) == "Issue 1, of 8 January 2027"
}

test "a correction that's confirmed in two tabs is issued once" {
  (first, second) = (open_owing(), open_tab("/"))
  for tab in [first, second] { tab.click("Issue a correction") }
  for tab in [first, second] { tab.click("Issue it") }
  expect second.is_visible(try_again)
  for tab in [first, second] {
    expect tab.texts(css(".segmented button")) == ["Issue 1", "Issue 2"]
      and dues(tab).last() == "$1,550.00"
    tab.click("Issue 1")
    expect dues(tab).last() == "$5,775.00"
  }
}

test "a yes does nothing once another tab has changed what was asked about" {
  (first, second) = (open_owing(), open_tab("/"))
  answer = match each(0..4) {
    0 => {
      withdraw(first)
      first.click("Close the month")
      change_contract(second, "Edit Halcyon Bank", "Monthly fee (USD)", "24000")
      "Close it"
    }
    1 => {
      first.click("Issue a correction")
      end_backlog_at(second, "23:00")
      "Issue it"
    }
    2 => {
      first.click("Withdraw")
      issue_correction(second)
      "Withdraw it"
    }
    else => {
      // The latest issue is issue 1 again, but it's another one.
      first.click("Withdraw")
      withdraw(second)
      close_month(second)
      "Withdraw it"
    }
  }

  stored = second.stored(:unsent, "book")
  first.click(answer)
  expect first.is_visible(try_again) and first.stored(:unsent, "book") == stored
}
