// The month's incidents and maintenance, as they were entered.
import fields
import extra/data_table { Column, actions_column, column }
import ../rules/books { Book }
import ../rules/outages { Outage }
import ../rules/spans { Month, span_of }
import ../store
import ../words
import ./tables { RowButtons, one_page }

data Row { outage: Outage, minutes: Int, regions: Text, left_out: Text?, ruling: Text? }
pub Row is fields.Fields

const columns: List<Column> = [
  column("outage.title", "Outage", cell_class: "wrap"),
  column("outage.span.from", "When (UTC)"),
  column("minutes", "Length"),
  column("outage.share", "Failed"),
  column("regions", "Regions", cell_class: "wrap"),
  actions_column("Edit or remove", width: 88),
]

pub view OutageList(book: Book) {
  var query = one_page
  live table = data_table.table(
    rows_of(book),
    row => "{row.outage.id}",
    columns,
    @query,
    default_sort: "outage.span.from",
    on.query: @query = value,
  )

  <section class="part" id="outages">
    <header>
      <div>
        <p class="eyebrow">"Incidents and maintenance"</p><h1>{words.month(book.month)}</h1>
      </div>
    </header>
    if book.closed_month(book.month) is not none {
      <p class="muted">
        "This month is closed, so it judges these by its own contracts. If you change a region's total, its Statement offers a correction."
      </p>
    }
    <data_table.Table
      table={@table}
      label="Outages"
      empty="No outages are recorded for this month."
      cell={Cell}
    />
    <OtherMonths book={book}/>
  </section>
}

view Cell(row: Row, field: Text) {
  outage = row.outage

  match field {
    "outage.title" => <div>
      <span class="title">{outage.title}</span>
      if row.ruling is some(ruling) {
        " " <span class="badge">"Maintenance"</span>
        <small class="note">{ruling}</small>
      }
    </div>
    "outage.span.from" => "{words.times(outage.span)}"
    "minutes" => "{words.length(row.minutes)}"
    "outage.share" => "{words.percent(outage.share)}"
    "regions" => <div>
      {row.regions}
      if row.left_out is some(note) { <small class="note">{note}</small> }
    </div>
    else => <RowButtons name={outage.title} record={:outage(outage.id)}/>
  }
}

// An outage with a mistyped date would be hard to find without these.
view OtherMonths(book: Book) {
  months = book.months_with_outages().filter(month => month != book.month)

  if months.is_empty() { return }
  <p class="row">
    <span class="muted">"Other months with outages:"</span>
    for month in months key (month.year, month.month) {
      <button class="link" on.click={store.show_month(month)}>{words.month(month)}</button>
    }
  </p>
}

fn rows_of(book: Book) -> List<Row> {
  (period, contracts) = (span_of(book.month), book.contracts_in(book.month))
  book.outages.filter(it => it.has_minute_in(period)).map(outage => Row {
    outage,
    minutes: outage.span.minutes(),
    regions: contracts.region_names(outage.regions).join(", "),
    left_out: words.left_out(book.later_regions(outage, contracts), book.month),
    ruling: words.ruling(outage, contracts.terms.notice),
  })
}
