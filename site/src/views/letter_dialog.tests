// What's only covered over on paper can still be copied out of a PDF, so these tests read all of
// the text that the print styles leave.
import test_tabs { BrowserTab, css, open_tab }
import ./steps { close_month, end_backlog_at, issue_correction, letter_to }

with test_tabs

fn printed_words(tab: BrowserTab) -> List<Text> {
  tab.set_printing(true)
  printed = tab.texts(css("body"))[0]
  tab.set_printing(false)
  words_of(printed)
}

fn words_of(text: Str) -> List<Text> { text.words().map(word => "{word}") }

test "each letter prints as it's copied, with nothing else, whatever the page has behind it" {
  set_time_limit(120s)
  tab = open_tab("/")
  issues = each(0..=2)
  if issues >= 1 { close_month(tab) }
  end_backlog_at(tab, "20:00")
  if issues == 2 { issue_correction(tab) }

  // The offer to undo this names a customer, and stays in front of a dialog.
  tab.click("Contracts")
  tab.click("Remove Maison Verte")
  tab.click("Statement")
  for customer in ["Tidewater Games", "Halcyon Bank", "Sakura Logistics"] {
    letter = letter_to(tab, customer)
    tab.click("Letter to {customer}")
    expect tab.is_visible("Removed “Maison Verte”.")
    expect printed_words(tab) == words_of("Letter to {customer} {letter}")
    tab.click("Close")
  }
}

test "no other dialog is printed with the page hidden behind it" {
  set_time_limit(120s)
  openers: List<List<Text>> = [
    ["Close the month"],
    ["Add outage"],
    ["Contracts", "Edit Tidewater Games"],
    ["More", "Restore a backup…"],
  ]
  tab = open_tab("/")
  for button in each(openers) { tab.click(button) }
  tab.set_printing(true)
  expect tab.texts(css("body")).join("") == tab.texts(css("dialog")).join("")
}
