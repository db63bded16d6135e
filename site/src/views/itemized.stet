// A region's total, line by line.
import fields
import extra/data_table { Column, column }
import ../rules/episodes { episodes_of }
import ../rules/ledgers { Item, Ledger }
import ../rules/outages { NoticeHours }
import ../rules/records { Region }
import ../rules/statements { RegionTotal, Statement }
import ../rules/units { Downtime }
import ../words
import ./close_up { CloseUp }
import ./tables { one_page }

pub view Itemized(statement: Statement, total: RegionTotal) {
  <section class="part itemized" id="region-{total.region.id}">
    <header>
      <div><p class="eyebrow">"Itemized total"</p><h2>{total.region.name}</h2></div>
      <p class="standing">
        <span>
          <strong>{words.exact(total.ledger.total)}</strong>
          " of {words.minutes(statement.allowance)} allowed"
        </span>
        <span class="badge" class.danger={statement.is_over(total)}>
          {words.balance(total.ledger.total, statement.allowance)}
        </span>
      </p>
    </header>
    if total.ledger.items.is_empty() {
      <p class="muted">"No outages here this month."</p>
    } else {
      <Lines region={total.region} ledger={total.ledger} notice={statement.terms.notice}/>
    }
  </section>
}

// A row of the table. The last one is the total, which has no outage.
data Line {
  outage: Int?,
  title: Text,
  ruling: Text? = none,
  times: Text = "",
  weight: Text = "",
  reported: Text,
  excused: Text,
  overlapped: Text,
  counted: Text,
}

pub Line is fields.Fields

const columns: List<Column> = [
  column("title", "Outage", sortable: false, cell_class: "wrap"),
  column("times", "When (UTC)", sortable: false),
  column("weight", "Length × failed", sortable: false, numeric: true),
  column("reported", "Reported", sortable: false, numeric: true),
  column("excused", "Excused", sortable: false, numeric: true, cell_class: "excused"),
  column("overlapped", "Overlap", sortable: false, numeric: true, cell_class: "overlapped"),
  column("counted", "Counted", sortable: false, numeric: true, cell_class: "counted"),
]

view Lines(region: Region, ledger: Ledger, notice: NoticeHours) {
  live table = data_table.table(lines_of(ledger, notice), line_key, columns, one_page)
  var chosen_outage: Int? = none
  live all_episodes = episodes_of(ledger)
  live drawn = @all_episodes.first_where(it => it.has(@chosen_outage))
    else @all_episodes.max_by(it => it.taken_off())

  fn choose(outage: Int?) {
    @chosen_outage = outage
    Window.scroll_into_view("close-up-{region.id}")
  }

  <data_table.Table table={@table} label="Downtime in {region.name}" class="totaled">
    view cell(line, field) {
      if field == "title" and line.outage is not none {
        <button
          class="plain title"
          aria-pressed={@drawn?.has(line.outage) else false}
          on.click={choose(line.outage)}
        >
          {line.title}
        </button>
        if line.ruling is some(ruling) { <small class="note">{ruling}</small> }
      } else {
        {@table.cell_text(line, field)}
      }
    }
  </data_table.Table>
  if @drawn is some(episode) { <CloseUp id="close-up-{region.id}" episode={episode}/> }
  if @all_episodes.size > 1 {
    <small class="note screen-only">"Choose an outage in the table to draw it here."</small>
  }
}

fn line_key(line: Line) -> Text {
  if line.outage is some(id) { "{id}" } else { "total" }
}

fn lines_of(ledger: Ledger, notice: NoticeHours) -> List<Line> {
  items = ledger.items
  places = words.places_for(items.flat_map(it => [it.reported(), it.excused(), it.counted]))
  var lines = items.map(item => line_of(item, notice, places))
  lines.push(Line {
    outage: none,
    title: "Total minutes",
    reported: words.exact(items.sum(it => it.reported()), places),
    excused: deduction(items.sum(it => it.excused()), places),
    overlapped: deduction(items.sum(it => it.overlapped()), places),
    counted: words.exact(ledger.total, places),
  })

  lines
}

fn line_of(item: Item, notice: NoticeHours, places: Size) -> Line {
  outage = item.outage
  out_of = if item.span == outage.span { "" } else { " of {outage.span.minutes().with_commas()}" }
  Line {
    outage: outage.id,
    title: outage.title,
    ruling: words.ruling(outage, notice),
    times: words.times(outage.span),
    weight: "{item.span.minutes().with_commas()}{out_of} min × {words.percent(outage.share)}",
    reported: words.exact(item.reported(), places),
    excused: deduction(item.excused(), places),
    overlapped: deduction(item.overlapped(), places),
    counted: words.exact(item.counted, places),
  }
}

fn deduction(amount: Downtime, places: Size) -> Text {
  if amount == 0 { "–" } else { "−{words.exact(amount, places)}" }
}
