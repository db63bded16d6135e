// What an outage would count for, shown in its form before it's saved.
import ../rules/books { Book }
import ../rules/outages { NoticeHours, Outage }
import ../rules/spans { span_of }
import ../rules/units { weigh }
import ../words

pub view OutagePreview(outage: Outage, book: Book) {
  length = outage.span.minutes()

  <p class="preview" role="status">
    <span>
      "{words.length(length)} at {words.percent(outage.share)} is {words.minutes(weigh(length, outage.share))} of downtime, before anything is taken off."
    </span>
    for ruling in rulings(outage, book) { <strong>{ruling}</strong> }
    for closed in book.closed_during(outage) key "{closed.month}" {
      regions = book.later_regions(outage, closed.contracts)
      if words.left_out(regions, closed.month) is some(note) { <strong>{note}</strong> }
    }
  </p>
}

// The notice that maintenance needs in one closed month, or in all of the open ones.
data Requirement { months: Text, notice: NoticeHours }

data Ruling { months: Text, text: Text }

// The months that maintenance falls in may ask for different notice. Each is named if they
// disagree. An incident has no rulings.
fn rulings(outage: Outage, book: Book) -> List<Text> {
  given = requirements(outage, book)
    .filter_map(it => Ruling { months: it.months, text: try words.ruling(outage, it.notice) })

  first = given.first() else return []
  if given.all(it => it.text == first.text) { return ["{first.text}."] }
  given.map(it => "{it.text} ({it.months}).")
}

// One for each closed month that the outage falls in, and one more if any of it is in an open one.
fn requirements(outage: Outage, book: Book) -> List<Requirement> {
  closed = book.closed_during(outage)
  var found = closed.map(it => Requirement {
    months: words.month(it.month),
    notice: it.contracts.terms.notice,
  })

  closed_minutes = closed.sum(it => outage.span.shared_with(span_of(it.month))?.minutes() else 0)
  if closed_minutes < outage.span.minutes() {
    found.push(Requirement { months: "open months", notice: book.terms.notice })
  }

  found
}
