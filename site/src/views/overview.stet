// The top of the statement, which has the month's answer in brief.
import locale
import ../rules/statements { RegionTotal, Statement }
import ../rules/units { Downtime }
import ../rules/uptime { uptime_after }
import ../words
import ./month_chart { MonthChart, series_count }

pub view Overview(statement: Statement) {
  terms = statement.terms

  <section class="part">
    <header>
      <div>
        <p class="eyebrow">"Downtime statement · {terms.service}"</p>
        <h1>{words.month(statement.month)}</h1>
        if statement.stamp is some(stamp) {
          <p class="stamp">"Issue {stamp.number}, of {words.date(stamp.date)}"</p>
        }
      </div>
      <p class="allowance">
        <strong>"{words.minutes(statement.allowance)} allowed in each region"</strong>
        <span>"{words.percent(terms.target)} uptime over {statement.days} days, in UTC"</span>
      </p>
    </header>
    <p class="verdict">"{verdict(statement)} {words.total_due(statement)}"</p>
    <Reckoning statement={statement}/>
    <div class="usage">
      <ul class="gauges">
        for index, total in statement.regions key total.region.id {
          <li class="series-{index % series_count}">
            <Gauge statement={statement} total={total}/>
          </li>
        }
      </ul>
      <MonthChart statement={statement}/>
    </div>
  </section>
}

fn verdict(statement: Statement) -> Text {
  if statement.items().is_empty() { return "No outages are recorded for this month." }
  over = statement.regions.filter(it => statement.is_over(it)).map(it => it.region.name)
  if over.is_empty() { return "Every region stayed within the allowance." }
  if over.size > 3 {
    return "{over.size} of {statement.regions.size} regions went over the allowance."
  }

  "{locale.list(over)} went over the allowance."
}

// Shows how the plain sum of the outages comes down to the honest one.
view Reckoning(statement: Statement) {
  live items = statement.items()

  <dl class="reckoning">
    <Term label="Reported, all regions" amount={@items.sum(it => it.reported())}/>
    <Term class="excused" label="Excused maintenance" amount={@items.sum(it => it.excused())}/>
    <Term class="overlapped" label="Overlap" amount={@items.sum(it => it.overlapped())}/>
    <Term class="counted" label="Counted, all regions" amount={@items.sum(it => it.counted)}/>
  </dl>
}

view Term(label: Str, amount: Downtime, ...div) {
  <div ...><dt>{label}</dt><dd>{words.exact(amount)}<small>" min"</small></dd></div>
}

// All the gauges have one scale, so that the allowance is a straight line through them.
view Gauge(statement: Statement, total: RegionTotal) {
  (used, allowed) = (total.ledger.total, statement.allowance)
  scale = 100.0 / max(F64(statement.largest_figure()), 0.0001)

  <div class="gauge" class.over={statement.is_over(total)}>
    <strong>{total.region.name}</strong>
    <span class="used">{words.minutes(used)}</span>
    <div class="track" aria-hidden="true">
      <div class="fill" style.width="{(F64(used) * scale).round_to(1)}%"></div>
      <div class="limit" style.left="{(F64(allowed) * scale).round_to(1)}%"></div>
    </div>
    <small class="uptime">"{uptime_after(used, statement.days)}% uptime"</small>
    <small class="balance">{words.balance(used, allowed)}</small>
  </div>
}
