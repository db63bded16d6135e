import messages
import test_tabs { BrowserTab, css, open_tab }
import ../rules/credits { Fee, Level, Plan }
import ../rules/example { example_book }
import ../rules/records { Customer, Terms }
import ../rules/units { Money, Share }
import ./steps {
  billing_rows, change_contract, dues, end_backlog_at, enlarge_halcyon, enter_minimum,
  everything_issued, expect_credits_to_fit, letter_to,
}

with test_tabs

test "each customer's credit is listed, with the total" {
  tab = open_tab("/")
  expect tab.texts(css("#credits td.due"))
    == ["$4,500.00", "$240.00", "$0.00", "$950.00", "$0.00", "$85.00", "$5,775.00"]
  expect tab.texts(css("#credits tr:nth-child(4) .note"))
    == ["Enterprise, $9,500.00 a month", "Europe, 43.2 min", "Missed 99.95% by 20.88 min"]
  cells = tab.texts(css("#credits tr:nth-child(4) td"))
  expect cells[1].starts_with("99.903%") and cells[2].starts_with("10%")
}

test "each customer's distance from the next level is written and drawn" {
  tab = open_tab("/")
  expect tab.texts(css(".closeness")) == [
    "16.98 min short of a 50% credit",
    "150.9 min short of a 25% credit",
    "1.44 min short of a 10% credit",
    "1.44 min short of a 25% credit",
    "2.67 min short of a 10% credit",
    "150.9 min short of a 25% credit",
  ]
  expect tab.attribute(css("tr:first-child .ladder > div"), "style") == "width: 62%;"
  expect tab.attribute(css("tr:nth-child(5) .ladder > div"), "style") == "width: 88%;"
  expect tab.count(css("tr:first-child .ladder.close")) == 0
  expect tab.count(css("tr:nth-child(5) .ladder.close")) == 1
}

test "a customer who pays nothing reaches their level, but isn't counted as owed" {
  tab = open_tab("/")
  tab.click("Contracts")
  tab.click("Edit Kite & Anchor")
  tab.type("Monthly fee (USD)", "0")
  tab.click("Save")
  tab.click("Statement")
  expect tab.texts(css("#credits tr:nth-child(2) td"))[2].starts_with("10%")
  expect tab.is_visible("US East went over the allowance. $5,535.00 is due to 3 customers.")
}

test "a plan with no levels pays nothing, and says so" {
  tab = open_tab("/")
  tab.click("Contracts")
  tab.click("Edit Standard")
  for number in [3, 2, 1] { tab.click("Remove level {number}") }
  tab.click("Save")
  tab.click("Statement")
  expect tab.texts(css(".closeness"))[1] == "This plan has no credits"
  expect tab.texts(css("td.due"))[1] == "$0.00"
}

test "a customer's letter has their own figures, and can be copied" {
  tab = open_tab("/")
  tab.click("Letter to Nordlicht Energie")
  tab.click("Copy the letter")
  letter = """
    Dear Nordlicht Energie,

    In December 2026, Larkspur Payments API had 99.903% uptime in Europe.

    That is 43.2 min of downtime, counting each minute once at the worst share of requests that failed. Times are in UTC.

    - 3 Dec 14:02–14:47, Bad deploy of checkout: 9 min
    - 10 Dec 02:00–03:14, Database upgrade: 14 min, leaving out 60 min of announced maintenance
    - 10 Dec 03:05–03:35, Cold caches: 6.3 min, leaving out 2.7 min of overlap
    - 15 Dec 09:12–09:36, DNS provider outage: 8.4 min
    - 27 Dec 19:30–19:52, Queue backlog: 5.5 min
    - 27 Dec 19:44–19:50, Rate limiter misfire: 0 min, leaving out 0.9 min of overlap

    Uptime was below 99.95%, so your Enterprise plan credits 10% of your $9,500.00 fee. You are due $950.00.
    """
  expect tab.copied() == letter
  tab.click("Close")
  tab.click("Letter to Maison Verte")
  expect tab.has_text(css(".letter"), "No credit is due under your Standard plan.")
  tab.click("Close")
  tab.click("Letter to Tidewater Games")
  expect tab.has_text(css(".letter"), "99.838% uptime in US East, the lowest of your regions.")
}

test "the file for billing has a row for each customer" {
  tab = open_tab("/")
  tab.click("Download as CSV")
  file = tab.downloads()[0]
  rows = file.text().lines()
  expect file.name == "credits-2026-12.csv" and rows.size == 7
  expect rows[6] == "2026-12,Tidewater Games,Standard,US East,72.3000,99.838,849.99,10.00,85.00,USD"
}

fn credits_in(tab: BrowserTab, currency: Str) -> List<Text> {
  change_contract(tab, "Edit terms", "Currency code", currency)
  dues(tab)
}

test "each credit in yen is rounded up to a whole one, and the fees are kept as entered" {
  tab = open_tab("/")
  change_contract(tab, "Edit Kite & Anchor", "Monthly fee (USD)", "1251")
  change_contract(tab, "Edit Nordlicht Energie", "Monthly fee (USD)", "9501")
  expect credits_in(tab, "JPY") == ["¥4,500", "¥126", "¥0", "¥951", "¥0", "¥85", "¥5,662"]
  expect tab.is_visible("US East went over the allowance. ¥5,662 is due to 4 customers.")
  expect tab.is_visible("Standard, ¥1,251 a month") and tab.is_visible("Standard, ¥849.99 a month")
  expect letter_to(tab, "Kite & Anchor").ends_with("10% of your ¥1,251 fee. You are due ¥126.")
  expect billing_rows(tab)[2].ends_with(",1251.00,10.00,126,JPY")

  figures = ["4,500.00", "125.10", "0.00", "950.10", "0.00", "85.00", "5,660.20"]
  expect credits_in(tab, "USD") == figures.map(it => "${it}")
  expect credits_in(tab, "KWD") == figures.map(it => "KWD {it}")
}

test "a credit in yen is rounded down where rounding up would pass the fee" {
  tab = open_tab("/")
  change_contract(tab, "Edit Standard", "Credit (% of fee), level 1", "100")
  expect credits_in(tab, "JPY") == ["¥4,500", "¥2,400", "¥0", "¥950", "¥0", "¥849", "¥8,699"]
  expect letter_to(tab, "Tidewater Games").ends_with("100% of your ¥849.99 fee. You are due ¥849.")
  expect tab.has_text(css(".sheet"), "A credit is a whole number of JPY, and is rounded down if")
  expect credits_in(tab, "USD")[5] == "$849.99"
  expect not tab.has_text(css(".sheet"), "A credit is a whole number")
}

// The customers whose rows say that their credit was raised.
fn raised(tab: BrowserTab) -> List<Text> {
  tab.click("Statement")
  rows = tab.texts(css("#credits tbody tr")).filter(row => row.contains("Raised to the minimum"))
  example_book().customers.map(it => it.name).filter(name => rows.any(row => row.starts_with(name)))
}

fn explains_minimums(tab: BrowserTab) -> Bool {
  tab.has_text(css(".sheet > :last-child"), "A plan may have a minimum")
}

test "a raised credit keeps its percentage and its next level, and only its own handouts change" {
  tab = open_tab("/")
  before = everything_issued(tab)
  enter_minimum(tab, "Standard", "100")
  expect dues(tab) == ["$4,500.00", "$240.00", "$0.00", "$950.00", "$0.00", "$100.00", "$5,790.00"]
  expect tab.has_text(css(".verdict"), "$5,790.00 is due to 4 customers.")
  expect raised(tab) == ["Tidewater Games"] and explains_minimums(tab)
  expect tab.texts(css("#credits tr:nth-child(6) td"))[2].starts_with("10%")
  expect tab.texts(css("#credits tr:nth-child(6) td:nth-child(3) .note"))
    == ["Missed 99.9% by 27.66 min", "Raised to the minimum"]
  expect tab.texts(css(".closeness"))[5] == "150.9 min short of a 25% credit"

  [_, row, letter] = everything_issued(tab).filter(it => not before.has(it))
    else panic("just the sheet, one row and one letter have changed")
  expect row == "2026-12,Tidewater Games,Standard,US East,72.3000,99.838,849.99,10.00,100.00,USD"
  expect letter.ends_with(
    "Uptime was below 99.9%, so your Standard plan credits 10% of your $849.99 fee. That is raised to the plan's minimum of $100.00. You are due $100.00."
  )
}

test "a minimum that raises nobody leaves no trace on the statement, the letters or the CSV" {
  tab = open_tab("/")
  before = everything_issued(tab)
  enter_minimum(tab, "Standard", "85")
  expect everything_issued(tab) == before and not before.any(it => it.contains("minimum"))
}

test "a credit that's just at the minimum isn't said to be raised" {
  tab = open_tab("/")
  enter_minimum(tab, "Standard", "240")
  expect raised(tab) == ["Tidewater Games"] and dues(tab)[6] == "$5,930.00"
  enter_minimum(tab, "Standard", "240.01")
  expect raised(tab) == ["Kite & Anchor", "Tidewater Games"] and dues(tab)[6] == "$5,930.02"
}

test "each plan has its own minimum, which a higher level can pass" {
  tab = open_tab("/")
  enter_minimum(tab, "Standard", "100")
  enter_minimum(tab, "Enterprise", "1000")
  expect dues(tab)
    == ["$4,500.00", "$240.00", "$0.00", "$1,000.00", "$0.00", "$100.00", "$5,840.00"]
  expect raised(tab) == ["Nordlicht Energie", "Tidewater Games"]
  end_backlog_at(tab, "20:00")
  expect dues(tab)[2..4] == ["$125.00", "$2,375.00"] and raised(tab) == ["Tidewater Games"]
  expect tab.has_text(css(".verdict"), "$7,340.00 is due to 5 customers.")
}

test "a raise that the fee cuts short says so, and a fee that leaves no room isn't raised" {
  tab = open_tab("/")
  enter_minimum(tab, "Standard", "2400")
  expect dues(tab)[1] == "$2,400.00" and dues(tab)[5] == "$849.99"
  expect tab.texts(css(".raised"))
    == ["Raised to the minimum", "Raised to the minimum, capped at the fee"]
  expect letter_to(tab, "Kite & Anchor").ends_with("minimum of $2,400.00. You are due $2,400.00.")
  expect letter_to(tab, "Tidewater Games").ends_with(
    "$849.99 fee. That is raised to the plan's minimum of $2,400.00, capped at your fee. You are due $849.99."
  )

  change_contract(tab, "Edit Standard", "Credit (% of fee), level 1", "100")
  change_contract(tab, "Edit Kite & Anchor", "Monthly fee (USD)", "0")
  expect dues(tab)[1] == "$0.00" and dues(tab)[5] == "$849.99"
  expect not everything_issued(tab).any(it => it.contains("minimum"))
}

// Leaves out the currency's sign and the commas.
fn figure_in(text: Str) -> Text { text.bytes.filter(c => c is '0'..='9' | '.').utf8_lossy() }

test "the statement, the letters and the CSV give the same payable credits, which add up" (
  fees: [Fee; 6],
  credit: Share,
  minimum: Fee?,
) with Intl = messages.English {} {
  whole = "BIF CLP DJF GNF ISK JPY KMF KRW PYG RWF UGX VND VUV XAF XOF XPF"
  var book = example_book()
  for i, fee in fees { book.save_customer(Customer { ..book.customers[i], fee }) }
  book.save_plan(Plan { ..book.plans[0], levels: [Level { below: 100, credit }], minimum })
  book.save_plan(Plan { ..book.plans[1], levels: [Level { below: 100, credit: 100 }] })

  for currency in "{whole} USD EUR KWD HUF ZZZ".words() {
    book.save_terms(Terms { ..book.terms, currency })
    statement = book.statement()
    shown = rows_of(statement).map(row => figure_in(row.due))
    billed = handouts.credits_csv(statement).lines()[1..].map(row => "{row.split(',').list()[8]}")
    promised = statement.accounts.map(account => {
      figure_in(handouts.letter(statement, account).cut_text("You are due ").1 else "")
    })

    expect shown.all(
      it => (it.cut('.').1?.size else 0) == if whole.contains(currency) { 0 } else { 2 }
    )
    expect billed == shown[..6] and promised == billed.map(it => "{it}.")
    amounts = shown.filter_map(it => Money.read(it))
    expect amounts[..6] == statement.accounts.map(it => it.full_credit)
      and amounts[..6].sum() == amounts[6]
  }
}

test "the table fits at every width, and on paper" {
  set_time_limit(120s)
  tab = open_tab("/")
  if each(false, true) { enlarge_halcyon(tab) }
  expect_credits_to_fit(tab)
}
