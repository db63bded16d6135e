// The changes that tests of storage and of Undo make, one of each kind.
import json
import test_tabs { BrowserTab }
import ./rules/example { example_book }
import ./views/steps { close_month }

pub fn stored_book(tab: BrowserTab) -> Text {
  tab.stored(:unsent, "book") else json.encode(example_book())
}

// Each way that the page writes to the book.
pub type Change =
  | outage
  | region
  | plan
  | customer
  | terms
  | removal
  | replacement
  | undoing
  | redoing
  | closing
  | correcting
  | withdrawing

// Takes all of a change's steps but the last, and returns the button that's left to press.
pub fn begin(tab: BrowserTab, kind: Change) -> Str {
  tab.click(if kind == :outage { "Outages" } else { "Contracts" })
  match kind {
    :outage => rename(tab, "Edit Cold caches", "What happened")
    :region => rename(tab, "Edit Europe", "Name")
    :plan => rename(tab, "Edit Standard", "Name")
    :customer => rename(tab, "Edit Maison Verte", "Name")
    :terms => rename(tab, "Edit terms", "Name of the service")
    :removal => "Remove Maison Verte"
    :replacement => {
      tab.click("More")
      "Start afresh"
    }
    :undoing => {
      tab.click("Remove Halcyon Bank")
      "Undo the last change"
    }
    :redoing => {
      tab.click(begin(tab, :undoing))
      "Redo the change"
    }
    :closing => ask(tab, "Close the month", "Close it")
    :correcting => {
      close_month(tab)
      tab.click("Outages")
      tab.click("Remove Retry storm")
      ask(tab, "Issue a correction", "Issue it")
    }
    :withdrawing => {
      close_month(tab)
      ask(tab, "Withdraw", "Withdraw it")
    }
  }
}

fn ask(tab: BrowserTab, opener: Str, answer: Str) -> Str {
  tab.click("Statement")
  tab.click(opener)
  answer
}

fn rename(tab: BrowserTab, opener: Str, field: Str) -> Str {
  tab.click(opener)
  tab.type(field, "Our work")
  "Save"
}
