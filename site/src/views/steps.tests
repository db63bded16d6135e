// Steps that several page tests take.
import test_tabs { BrowserTab, css }

// Opens the form for a new outage and fills it in, but doesn't save it.
pub fn fill_outage(tab: BrowserTab, title: Str, from: Str, to: Str, percent: Str) {
  tab.click("Add outage")
  tab.type("What happened", title)
  tab.type("Started (UTC)", from)
  tab.type("Ended (UTC)", to)
  tab.type("Requests that failed (%)", percent)
}

pub fn totals(tab: BrowserTab) -> List<Text> {
  tab.click("Statement")
  tab.texts(css(".gauge .used"))
}

pub fn errors(tab: BrowserTab) -> List<Text> { tab.texts(css(".field-error, .form-error")) }

pub fn letter_to(tab: BrowserTab, customer: Str) -> Text {
  tab.click("Letter to {customer}")
  tab.click("Copy the letter")
  tab.click("Close")
  tab.copied() else panic("the letter was just copied")
}

pub fn billing_rows(tab: BrowserTab) -> List<Text> {
  tab.click("Download as CSV")
  text = tab.downloads()[0].text()
  rows = text.strip_prefix("\u{feff}") else panic("the CSV begins with a byte-order mark")
  rows.lines().map(row => "{row}")
}

// Opens a form on the Contracts sheet, changes one of its fields and saves it.
pub fn change_contract(tab: BrowserTab, opener: Str, field: Str, text: Str) {
  tab.click("Contracts")
  tab.click(opener)
  tab.type(field, text)
  tab.click("Save")
}
