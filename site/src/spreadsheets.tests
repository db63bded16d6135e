// What someone sees when they open the CSV in a spreadsheet.
import csv
import ./handouts { credits_csv }
import ./rules/example { example_book }
import ./rules/statements { Statement }
import ./rules/units { Name }

// Unless a file has a byte-order mark, Excel takes each of its bytes for a letter.
fn read_like_excel(file: Str) -> List<List<Text>> {
  text: Text = file.strip_prefix("\u{feff}") else file.bytes.map(byte => "{Char(byte)}").join("")
  csv.rows(text, ',').map(row => row.map(cell => csv.unescape_formula(cell)))
}

test "any names reach a spreadsheet whole, each in its column" (
  customer: Name,
  plan: Name,
  region: Name,
) {
  var statement = example_book().statement()
  edit account = statement.accounts[0]
  account.customer.name = customer
  account.plan.name = plan
  account.worst_region.name = region
  rows = read_like_excel(credits_csv(statement))
  expect rows.size == 7 and rows[1][..5] == ["2026-12", customer, plan, region, "72.3000"]
}
