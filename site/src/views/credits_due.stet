// What each customer is owed, and how close they came to being owed more.
import browser
import fields
import icons { Icon }
import extra/data_table { Column, actions_column, column }
import ../handouts
import ../rules/statements { Account, Statement }
import ../rules/uptime { uptime_after }
import ../words
import ./letter_dialog { LetterDialog }
import ./tables { one_page }

// A row of the table. The last one is the total, which has no customer.
data Row {
  customer: Int?,
  name: Text,
  contract: Text = "",
  uptime: Text = "",
  region: Text = "",
  closeness: Text = "",
  progress: F64? = none,
  credit: Text = "",
  reason: Text = "",
  raise: Text? = none,
  full_credit: Text = "",
  issued_before: Text = "",
  due: Text,
}

pub Row is fields.Fields

const columns: List<Column> = [
  column("name", "Customer", sortable: false, cell_class: "wrap"),
  column("uptime", "Worst uptime", sortable: false, cell_class: "wrap"),
  column("credit", "Credit", sortable: false, cell_class: "wrap"),
  column("closeness", "Next level", sortable: false, cell_class: "wrap"),
  column("full_credit", "Full credit", sortable: false, numeric: true, cell_class: "wrap"),
  column("due", "Due", sortable: false, numeric: true, cell_class: "due"),
  actions_column("Letter"),
]

// The id of the customer whose letter is open.
var addressee: Int? = none

pub view CreditsDue(statement: Statement) {
  // Only in a correction can the full credit differ from what's due.
  live shown = columns.filter(it => it.field != "full_credit" or statement.is_correction())
  live table = data_table.table(rows_of(statement), row_key, @shown, one_page)

  fn download() {
    Files.download(File([handouts.credits_csv(statement)], handouts.csv_name(statement)))
  }

  <section class="part" id="credits">
    <header>
      <div><p class="eyebrow">"Under each contract"</p><h2>"Credits due"</h2></div>
      <button class="screen-only" disabled={statement.accounts.is_empty()} on.click={download()}>
        <Icon name={icons.download}/>"Download as CSV"
      </button>
    </header>
    if statement.accounts.is_empty() {
      <p class="muted">"Add your customers under Contracts to see what they're owed."</p>
    } else {
      <data_table.Table table={@table} label="Credits due" class="totaled" cell={Cell}/>
    }
    if statement.accounts.first_where(it => it.customer.id == @addressee) is some(account) {
      <LetterDialog
        customer={account.customer.name}
        letter={handouts.letter(statement, account)}
        on.close={@addressee = none}
      />
    }
  </section>
}

view Cell(row: Row, field: Text) {
  match field {
    "name" => <div>{row.name}<small class="note">{row.contract}</small></div>
    "due" => "{row.due}"
    _ if row.customer is none => {}
    "full_credit" => <div>
      <span class="in-full">{row.full_credit}</span>
      <small class="note before">"{row.issued_before} issued before"</small>
    </div>
    "uptime" => <div>{row.uptime}<small class="note">{row.region}</small></div>
    "credit" => <div>
      {row.credit}
      <small class="note">{row.reason}</small>
      if row.raise is some(raise) { <small class="note raised">{raise}</small> }
    </div>
    "actions" => <button
      class="ghost icon screen-only"
      aria-label="Letter to {row.name}"
      data-tip="Write to them"
      on.click={@addressee = row.customer}
    >
      <Icon name={icons.mail}/>
    </button>
    else => <div class="closeness">
      {row.closeness}
      if row.progress is some(percent) {
        <div class="ladder" class.close={percent >= 85.0}><div style.width="{percent}%"></div></div>
      }
    </div>
  }
}

fn row_key(row: Row) -> Text {
  if row.customer is some(id) { "{id}" } else { "total" }
}

fn rows_of(statement: Statement) -> List<Row> {
  var rows = statement.accounts.map(account => row_of(account, statement))
  total = words.money(statement.credits_due(), statement.terms.currency)
  rows.push(Row { customer: none, name: "Total", due: total })
  rows
}

fn row_of(account: Account, statement: Statement) -> Row {
  currency = statement.terms.currency
  Row {
    customer: account.customer.id,
    name: account.customer.name,
    contract: "{account.plan.name}, {words.money(account.customer.fee, currency)} a month",
    uptime: "{uptime_after(account.downtime, statement.days)}%",
    region: "{account.worst_region.name}, {words.minutes(account.downtime)}",
    closeness: words.closeness(account),
    progress: progress_to_next(account),
    credit: if account.credit == 0 { "None" } else { words.percent(account.credit) },
    reason: account.reached.map(
      it => "Missed {words.percent(it.level.below)} by {words.minutes(it.distance)}"
    ) else "",
    raise: raise_of(account),
    full_credit: words.money(account.full_credit, currency),
    issued_before: words.money(account.issued_before, currency),
    due: words.money(account.due(), currency),
  }
}

fn raise_of(account: Account) -> Text? {
  if account.is_capped() { return "Raised to the minimum, capped at the fee" }
  if account.is_raised() { "Raised to the minimum" } else { none }
}

// How far the customer got from the level that they reached to the next one, as a percentage.
fn progress_to_next(account: Account) -> F64? {
  ahead = F64((try account.next).distance)
  behind = F64(account.reached?.distance else account.downtime)
  if ahead == 0.0 { 100.0 } else { (100.0 * behind / (behind + ahead)).round() }
}
