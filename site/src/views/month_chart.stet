// Each region's running total through the month, against the allowance.
import ../rules/ledgers { Ledger }
import ../rules/spans { Minute, Span, minutes_a_day, span_of }
import ../rules/statements { Statement }
import ../rules/units { Downtime }
import ../words

// The style sheet has this many colors for regions.
pub const series_count = 12

// Without its color, a region is known by its dashes. Each pattern is used thick, and then thin.
const dash_patterns: List<Text> = ["none", "7 4", "1.5 3.5", "9 3 2 3", "15 4", "8 2 2 2 2 2"]

fn dashes(series: Int) -> Text { dash_patterns[series % dash_patterns.size] }

fn thickness(series: Int) -> F64 {
  if series < dash_patterns.size { 3.0 } else { 1.4 }
}

// Places things in the chart, as percentages of its width and height.
data Scale { period: Span, top: Downtime }

fn Scale.x(self, minute: Minute) -> F64 {
  (100.0 * F64(Int(minute) - Int(@period.from)) / F64(@period.minutes())).round_to(2)
}

fn Scale.y(self, downtime: Downtime) -> F64 {
  (100.0 - 100.0 * F64(downtime) / max(F64(@top), 0.0001)).round_to(1)
}

pub view MonthChart(statement: Statement) {
  scale = Scale { period: span_of(statement.month), top: statement.largest_figure() }

  <figure class="month-chart">
    <div class="plot">
      for day in 0..statement.days by 7 {
        midnight = Minute(Int(scale.period.from) + day * minutes_a_day)
        <div class="week" style.left="{scale.x(midnight)}%">
          <small>{words.day(midnight)}</small>
        </div>
      }
      <div class="ceiling" style.top="{scale.y(statement.allowance)}%"></div>
      for index, total in statement.regions key total.region.id {
        series = index % series_count
        <div class="series-{series}">
          <svg viewBox="0 0 100 100" preserveAspectRatio="none" aria-hidden="true">
            <polyline
              points={points(total.ledger, scale)}
              stroke-dasharray={dashes(series)}
              stroke-width={thickness(series)}
            />
          </svg>
          if total.ledger.minute_past(statement.allowance) is some(minute) {
            <i
              class="crossing"
              style.left="{scale.x(minute)}%"
              style.top="{scale.y(statement.allowance)}%"
            ></i>
          }
        </div>
      }
    </div>
    <Names labels={labels_of(statement)} scale={scale}/>
    <figcaption>
      "Running totals through the month."
      for total in statement.regions key total.region.id {
        minute = total.ledger.minute_past(statement.allowance) else continue
        " {total.region.name} ran out on {words.day(minute)} at {minute.clock()}."
      }
    </figcaption>
  </figure>
}

// A line's name, and the figure at which it ends. The allowance's has no series.
data Label { name: Text, figure: Downtime, series: Int? }

// They run from the highest line down, so that no two of their leaders cross.
fn labels_of(statement: Statement) -> List<Label> {
  name = "Allowance, {words.minutes(statement.allowance)}"
  var labels: List<Label> = [Label { name, figure: statement.allowance, series: none }]
  for index, total in statement.regions {
    series = index % series_count
    labels.push(Label { name: total.region.name, figure: total.ledger.total, series })
  }

  labels.sorted_by(label => -label.figure.units)
}

// The names have a column of their own, where no line goes. Its rows are all of one height, so a
// leader can go from a line's end to the middle of its row without anything being measured.
view Names(labels: [Label], scale: Scale) {
  <svg class="leaders" viewBox="0 0 100 100" preserveAspectRatio="none" aria-hidden="true">
    for row, label in labels key row {
      middle = (100.0 * (F64(row) + 0.5) / F64(labels.size)).round_to(1)
      <line x1="0" y1={scale.y(label.figure)} x2="100" y2={middle}/>
    }
  </svg>
  <ul class="names">
    for row, label in labels key row {
      <li>
        if label.series is some(series) {
          <svg class="sample series-{series}" aria-hidden="true">
            <line
              x1="0"
              y1="50%"
              x2="100%"
              y2="50%"
              stroke-dasharray={dashes(series)}
              stroke-width={thickness(series)}
            />
          </svg>
        } else {
          <i class="sample allowed"></i>
        }
        <span>{label.name}</span>
      </li>
    }
  </ul>
}

fn points(ledger: Ledger, scale: Scale) -> Text {
  var line = "0,100", so_far: Downtime = 0
  for charge in ledger.charges {
    line.add(" {scale.x(charge.span.from)},{scale.y(so_far)}")
    so_far += charge.downtime()
    line.add(" {scale.x(charge.span.to)},{scale.y(so_far)}")
  }

  "{line} 100,{scale.y(so_far)}"
}
