// Entering a plan's minimum credit.
import test_tabs { css, open_tab }
import ./steps { change_contract, dues, enter_minimum, errors, minimums }

with test_tabs

test "a minimum shows on its own plan's card, until it's saved blank or as 0" {
  tab = open_tab("/")
  enter_minimum(tab, "Standard", "100")
  expect minimums(tab) == ["At least $100.00"]
  expect tab.has_text(css("#plans li:first-child"), "At least $100.00")
  expect dues(tab)[6] == "$5,790.00"
  enter_minimum(tab, "Standard", each("", " ", "0"))
  expect minimums(tab).is_empty() and dues(tab)[6] == "$5,775.00"
}

test "a new plan has no minimum unless it's given one" {
  tab = open_tab("/")
  change_contract(tab, "Add plan", "Name", "Gold")
  expect tab.value("Minimum credit (USD)") == "" and errors(tab) == ["This is required."]
  tab.type("Credit (% of fee), level 1", "5")
  has_minimum = each(false, true)
  if has_minimum { tab.type("Minimum credit (USD)", "1000000000000") }
  tab.click("Save")
  expect tab.is_visible("Edit Gold")
  expect minimums(tab) == if has_minimum { ["At least $1,000,000,000,000.00"] } else { [] }
}

test "a minimum is refused in the words that a fee would be, and nothing changes" {
  tab = open_tab("/")
  if each(false, true) { enter_minimum(tab, "Standard", "100") }
  stored = tab.stored(:unsent, "book")
  amount = each("-5", "ten", "10.005", "1000000000000.01")
  change_contract(tab, "Edit Halcyon Bank", "Monthly fee (USD)", amount)
  refusal = errors(tab)
  tab.click("Cancel")
  enter_minimum(tab, "Standard", amount)
  expect refusal.size == 1 and errors(tab) == refusal
  expect tab.stored(:unsent, "book") == stored
}

test "a minimum can be undone and redone, and outlasts a reload and other edits to its plan" {
  tab = open_tab("/")
  enter_minimum(tab, "Standard", "100")
  tab.click("Undo the last change")
  expect dues(tab)[6] == "$5,775.00"
  tab.click("Redo the change")
  expect dues(tab)[6] == "$5,790.00"
  tab.reload()
  change_contract(tab, "Edit Standard", "Name", "Basic")
  expect minimums(tab) == ["At least $100.00"] and dues(tab)[6] == "$5,790.00"
}

test "a minimum is kept as entered when the currency changes" {
  (entered, card, field, due, total) = each(
    ("100", "At least ¥100", "100", "¥100", "¥5,790"),
    ("100.5", "At least ¥100.50", "100.50", "¥101", "¥5,791"),
  )
  tab = open_tab("/")
  enter_minimum(tab, "Standard", entered)
  change_contract(tab, "Edit terms", "Currency code", "JPY")
  expect minimums(tab) == [card] and dues(tab)[5..] == [due, total]
  tab.click("Contracts")
  tab.click("Edit Standard")
  expect tab.value("Minimum credit (JPY)") == field

  // Showing it that way isn't an edit, so nothing is asked.
  tab.press("escape")
  expect tab.count(css("dialog")) == 0
}

test "an open form doesn't overwrite the minimum that another tab has saved" {
  (first, second) = (open_tab("/"), open_tab("/"))
  (before, after, cards) =
    each(("", "200", "At least $200.00"), ("100", "200", "At least $200.00"), ("100", "", ""))
  enter_minimum(first, "Standard", before)
  first.click("Edit Standard")
  first.type("Name", "Basic")
  enter_minimum(second, "Standard", after)

  // The first press is stopped, to point out the other tab's change.
  first.click("Save")
  first.click("Save")
  expect second.is_visible("Edit Basic") and minimums(second).join("") == cards
}
