// Each region's running total through the month, against the allowance.
import ../rules/ledgers { Ledger }
import ../rules/spans { Minute, Span, minutes_a_day, span_of }
import ../rules/statements { Statement }
import ../rules/units { Downtime }
import ../words

// The style sheet has this many colors for regions.
pub const series_count = 6

// Places things in the chart, as percentages of its width and height.
data Scale { period: Span, top: Downtime }

fn Scale.x(self, minute: Minute) -> F64 {
  (100.0 * F64(Int(minute) - Int(@period.from)) / F64(@period.minutes())).round_to(2)
}

fn Scale.y(self, downtime: Downtime) -> F64 {
  (100.0 - 100.0 * F64(downtime) / max(F64(@top), 0.0001)).round_to(1)
}

pub view MonthChart(statement: Statement) {
  scale = Scale { period: span_of(statement.month), top: statement.largest_figure() }

  <figure class="month-chart">
    <div class="plot">
      for day in 0..statement.days by 7 {
        midnight = Minute(Int(scale.period.from) + day * minutes_a_day)
        <div class="week" style.left="{scale.x(midnight)}%">
          <small>{words.day(midnight)}</small>
        </div>
      }
      <div class="ceiling" style.top="{scale.y(statement.allowance)}%">
        <small>"Allowance, {words.minutes(statement.allowance)}"</small>
      </div>
      for index, total in statement.regions key total.region.id {
        <div class="series-{index % series_count}">
          <svg viewBox="0 0 100 100" preserveAspectRatio="none" aria-hidden="true">
            <polyline points={points(total.ledger, scale)}/>
          </svg>
          if total.ledger.minute_past(statement.allowance) is some(minute) {
            <i
              class="crossing"
              style.left="{scale.x(minute)}%"
              style.top="{scale.y(statement.allowance)}%"
            ></i>
          }
        </div>
      }
    </div>
    <figcaption>
      "Running totals through the month."
      for total in statement.regions key total.region.id {
        minute = total.ledger.minute_past(statement.allowance) else continue
        " {total.region.name} ran out on {words.day(minute)} at {minute.clock()}."
      }
    </figcaption>
  </figure>
}

fn points(ledger: Ledger, scale: Scale) -> Text {
  var line = "0,100", so_far: Downtime = 0
  for charge in ledger.charges {
    line.add(" {scale.x(charge.span.from)},{scale.y(so_far)}")
    so_far += charge.downtime()
    line.add(" {scale.x(charge.span.to)},{scale.y(so_far)}")
  }

  "{line} 100,{scale.y(so_far)}"
}
