// Adds an outage, or changes one.
import calls { Edit }
import editing { Draft }
import form_state
import widgets/toasts
import ../rules/books { Book }
import ../rules/outages { NoticeHours, Outage }
import ../rules/spans { span_of }
import ../rules/units { weigh }
import ../store
import ../words
import ./forms { FormDialog, RegionChoices }
import ./span_fields { SpanFields, order_warning }

pub view OutageForm(id: Int, on.close) {
  live subject = forms.subject("outage", store.book.outages.first_where(it => it.id == id))
  var draft = Draft.of(@subject.record).preset((edit new) => if @subject.record is none {
    new.id.set(id)
    new.share.set(100)
    if store.book.regions is [only] { new.regions.set([only.id]) }
  })

  live span_warning = order_warning(@draft.span)
  live window_warning = order_warning(@draft.announcement.window)

  <FormDialog
    title={@subject.title}
    key={id}
    edits={edit @draft}
    on.submit={
      @span_warning.hear_save()
      @window_warning.hear_save()
      if @subject.is_new { save(form) } else { save(typed(form)) }
      on.close()
    }
    on.close={on.close()}
  >
    <label>"What happened" <input value={edit @draft.title} autofocus/></label>
    <SpanFields from="Started" to="Ended" span={edit @draft.span} warning={@span_warning}/>
    <RegionChoices regions={store.book.regions} chosen={edit @draft.regions}/>
    <label>
      "Requests that failed (%)"
      <input inputmode="decimal" value={edit @draft.share}/>
    </label>
    <label>
      <input type="checkbox" role="switch" checked={edit @draft.announcement}/>
      "This was announced maintenance"
    </label>
    if @draft.announcement.is_on() {
      <SpanFields
        from="Window opened"
        to="Window closed"
        span={edit @draft.announcement.window}
        warning={@window_warning}
      />
      <label>
        "Customers were told (UTC)"
        <input type="datetime-local" value={edit @draft.announcement.sent}/>
      </label>
    }
    if @draft.value() is some(entered) { <Preview outage={entered}/> }
  </FormDialog>
}

view Preview(outage: Outage) {
  length = outage.span.minutes()

  <p class="preview" role="status">
    <span>
      "{words.length(length)} at {words.percent(outage.share)} is {words.minutes(weigh(length, outage.share))} of downtime, before anything is taken off."
    </span>
    for ruling in rulings(outage, store.book) { <strong>{ruling}</strong> }
    for closed in store.book.closed_during(outage.span) key "{closed.month}" {
      regions = store.book.later_regions(outage, closed.contracts)
      if words.left_out(regions, closed.month) is some(note) { <strong>{note}</strong> }
    }
  </p>
}

// The months that maintenance falls in may ask for different notice. Each is named if they
// disagree.
fn rulings(outage: Outage, book: Book) -> List<Text> {
  closed = book.closed_during(outage.span)
  var judges: List<(Text, NoticeHours)> =
    closed.map(it => (words.month(it.month), it.contracts.terms.notice))
  closed_minutes = closed.sum(it => outage.span.shared_with(span_of(it.month))?.minutes() else 0)
  if closed_minutes < outage.span.minutes() { judges.push(("open months", book.terms.notice)) }

  given = judges.filter_map(((months, notice)) => (months, try words.ruling(outage, notice)))
  (_, first) = given.first() else return []
  if given.all(it => it.1 == first) { return ["{first}."] }
  given.map(((months, ruling)) => "{ruling} ({months}).")
}

// An outage that's in another month takes the page there, so that it doesn't seem to vanish.
fn save(entries: Outage?) {
  outage = forms.entered(entries)
  forms.submit(book => {
    book.save_outage(outage)
    if outage.span.shared_with(span_of(book.month)) is none {
      book.month = outage.span.from.month() else book.month
    }
  })

  if store.is_stored {
    toasts.show("Saved “{outage.title}” in {words.month(store.book.month)}.")
  }
}

fn typed(change: Edit<Outage?>) -> Outage? { form_state.typed(change) }
