import test_tabs { css, open_blank_tab, open_tab, wait }
import ./steps { errors, fill_outage, totals }

with test_tabs

test "a new outage adds only what's worse than those it overlaps, in any time zone" {
  tab = open_blank_tab()
  tab.set_time_zone("Asia/Tokyo")
  tab.visit("/")
  fill_outage(tab, "Bad config", "2026-12-15T09:26", "2026-12-15T09:46", "50")
  tab.click("Europe")
  expect tab.is_visible("20 min at 50% is 10 min of downtime, before anything is taken off.")
  tab.click("Save")

  // Ten minutes rise from 35% to 50%, and ten more are new.
  expect totals(tab) == ["72.3 min", "49.7 min", "19.65 min"]
  tab.reload()
  expect tab.is_visible(
    "US East and Europe went over the allowance. $7,325.00 is due to 5 customers."
  )
}

test "maintenance is excused once it has exactly enough notice, until it's made an incident" {
  tab = open_tab("/")
  tab.click("Outages")
  tab.click("Edit Load balancer swap")
  tab.type("Customers were told (UTC)", "2026-12-15T05:01")
  expect tab.is_visible("Not excused: 71 h 59 min of notice, and 72 h is required.")
  tab.type("Customers were told (UTC)", "2026-12-15T05:00")
  tab.click("Save")
  expect totals(tab)[0] == "52.3 min"

  tab.click("Outages")
  tab.click("Edit Load balancer swap")
  tab.click("This was announced maintenance")
  tab.click("Save")
  expect totals(tab)[0] == "72.3 min"
}

test "each mistake is named, and nothing is saved" {
  tab = open_tab("/")
  fill_outage(tab, " ", "2026-12-15T09:26", "2026-12-15T09:26", "101")
  tab.click("Save")
  expect errors(tab).sorted() == [
    "Choose at least one region.",
    "Enter a name.",
    "Enter a percentage above 0, and up to 100.",
    "The end has to come after the start.",
  ]
  tab.click("Cancel")
  expect tab.is_disabled("Undo the last change")
}

test "Escape asks before it discards a half-filled form" {
  tab = open_tab("/")
  tab.click("Add outage")
  tab.type("What happened", "Bad config")
  tab.press("escape")
  tab.click("Keep editing")
  expect tab.value("What happened") == "Bad config"
  tab.press("escape")
  tab.click("Discard")
  tab.click("Add outage")
  expect tab.value("What happened") == ""
  tab.press("escape")
  expect not tab.is_visible("What happened")
}

test "an outage in another month takes the page there, and Undo comes back" {
  tab = open_tab("/")
  fill_outage(tab, "Bad config", "2027-02-01T00:00", "2027-02-01T00:05", "100")
  tab.click("Europe")
  tab.click("Save")
  expect tab.texts(css("h1")) == ["February 2027"] and totals(tab) == ["0 min", "5 min", "0 min"]
  tab.click("Undo the last change")
  expect tab.texts(css("h1")) == ["December 2026"]
}

test "two tabs that edit one outage keep both changes" {
  (first, second) = (open_tab("/"), open_tab("/"))
  for tab in [first, second] {
    tab.click("Outages")
    tab.click("Edit Undersea cable fault")
  }

  first.type("What happened", "Anchor dragged")
  second.type("Requests that failed (%)", "10")
  second.click("Save")

  // The first press is stopped, to point out the other tab's change.
  first.click("Save")
  first.click("Save")
  expect totals(second)[2] == "26.4 min" and second.is_visible("Anchor dragged")
}

test "an outage that the browser couldn't store isn't called saved, or lost without asking" {
  tab = open_tab("/")
  is_full = each(true, false)
  tab.set_storage_full(is_full)
  fill_outage(tab, "Bad config", "2026-12-15T09:26", "2026-12-15T09:46", "50")
  tab.click("Europe")
  tab.click("Save")
  expect tab.is_visible("Saved “Bad config” in December 2026.") == not is_full
  tab.reload()
  expect tab.browser_messages().has("Leave site?") == is_full
}

test "one slow click turns the maintenance switch off, after a refused Save" {
  switch = "This was announced maintenance"
  tab = open_tab("/")
  fill_outage(tab, "Upgrade", "2026-12-20T01:00", "2026-12-20T01:30", "100")
  tab.click("Europe")
  tab.click(switch)
  tab.click("Save")
  tab.type("Window opened (UTC)", "2026-12-20T00:30")

  // Asking for a box moves the test to a browser with layout, where the switch could slip away.
  box = tab.bounding_box(switch)
  tab.point_at(switch, box.width / 2.0, box.height / 2.0)
  tab.pointer_down()
  wait(100ms)
  tab.pointer_up()
  expect not tab.is_checked(switch)
}
