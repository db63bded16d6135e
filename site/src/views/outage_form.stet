// Adds an outage, or changes one.
import calls { Edit }
import editing { Draft }
import form_state
import widgets/toasts
import ../rules/books { Book }
import ../rules/outages { NoticeHours, Outage }
import ../rules/spans { Span, span_of }
import ../rules/units { weigh }
import ../store
import ../words
import ./forms { Field, FormDialog, RegionChoices }

// Who says that two times are out of order. The form does when it refuses a Save, but its message
// only goes when the end changes. So from the next edit on, the fields say it while it's true.
type Warner = nobody | form | fields

fn is_backward(span: Draft<Span>) -> Bool {
  span.from.value() is some(from) and span.to.value() is some(to) and to <= from
}

fn warner_at_save(span: Draft<Span>) -> Warner {
  if is_backward(span) { :form } else { :nobody }
}

pub view OutageForm(id: Int, on.close) {
  live subject = forms.subject("outage", store.book.outages.first_where(it => it.id == id))
  var draft = Draft.of(@subject.record).preset((edit new) => if @subject.record is none {
    new.id.set(id)
    new.share.set(100)
    if store.book.regions is [only] { new.regions.set([only.id]) }
  })

  var span_warner = Warner.nobody
  var window_warner = Warner.nobody

  <FormDialog
    title={@subject.title}
    key={id}
    edits={edit @draft}
    on.submit={
      @span_warner = warner_at_save(@draft.span)
      @window_warner = warner_at_save(@draft.announcement.window)
      if @subject.is_new { save(form) } else { save(typed(form)) }
      on.close()
    }
    on.close={on.close()}
  >
    <label>"What happened" <input value={edit @draft.title} autofocus/></label>
    <SpanFields from="Started" to="Ended" span={edit @draft.span} warner={edit @span_warner}/>
    <RegionChoices regions={store.book.regions} chosen={edit @draft.regions}/>
    <label>
      "Requests that failed (%)"
      <input inputmode="decimal" value={edit @draft.share}/>
    </label>
    <label>
      <input type="checkbox" role="switch" checked={edit @draft.announcement}/>
      "This was announced maintenance"
    </label>
    if @draft.announcement.is_on() {
      <SpanFields
        from="Window opened"
        to="Window closed"
        span={edit @draft.announcement.window}
        warner={edit @window_warner}
      />
      <label>
        "Customers were told (UTC)"
        <input type="datetime-local" value={edit @draft.announcement.sent}/>
      </label>
    }
    if @draft.value() is some(entered) { <Preview outage={entered}/> }
  </FormDialog>
}

view SpanFields(from: Str, to: Str, edit span: Draft<Span>, edit warner: Warner) {
  var is_end_following = false
  var end_key = 0
  live is_warning = @warner == :fields and is_backward(@span)

  // A new key replaces the end's field, and the form's message goes with the old one.
  fn take_over_warning(is_end_unchanged: Bool) {
    if @warner != :form { return }
    @warner = :fields
    if is_end_unchanged { @end_key += 1 }
  }

  // This saves typing the date twice. It can't be saved by mistake, since it has no length.
  // It's done as the start is typed, since a change on leaving it could shift the form in
  // mid-click.
  fn suggest_end() {
    if @span.to.text().is_empty() { @is_end_following = true }
    if not @is_end_following { return }
    match @span.from.value() {
      some(start) => @span.to.set(start)
      none => editing.enter(edit @span.to, "")
    }
  }

  <div class="pair">
    <Field label="{from} (UTC)">
      <input
        type="datetime-local"
        value={edit @span.from}
        on.input={
          suggest_end()
          take_over_warning(true)
        }
        on.blur={@is_end_following = false}
      />
    </Field>
    <div>
      <Field label="{to} (UTC)">
        <input
          type="datetime-local"
          key={@end_key}
          value={edit @span.to}
          aria-invalid={if @is_warning { "true" } else { none }}
          on.input={take_over_warning(false)}
        />
      </Field>
      if @is_warning {
        <small class="field-error">"The end has to come after the start."</small>
      }
    </div>
  </div>
}

view Preview(outage: Outage) {
  length = outage.span.minutes()

  <p class="preview" role="status">
    <span>
      "{words.length(length)} at {words.percent(outage.share)} is {words.minutes(weigh(length, outage.share))} of downtime, before anything is taken off."
    </span>
    for ruling in rulings(outage, store.book) { <strong>{ruling}</strong> }
    for closed in store.book.closed_during(outage.span) key "{closed.month}" {
      regions = store.book.later_regions(outage, closed.contracts)
      if words.left_out(regions, closed.month) is some(note) { <strong>{note}</strong> }
    }
  </p>
}

// The months that maintenance falls in may ask for different notice. Each is named if they
// disagree.
fn rulings(outage: Outage, book: Book) -> List<Text> {
  closed = book.closed_during(outage.span)
  var judges: List<(Text, NoticeHours)> =
    closed.map(it => (words.month(it.month), it.contracts.terms.notice))
  closed_minutes = closed.sum(it => outage.span.shared_with(span_of(it.month))?.minutes() else 0)
  if closed_minutes < outage.span.minutes() { judges.push(("open months", book.terms.notice)) }

  given = judges.filter_map(((months, notice)) => (months, try words.ruling(outage, notice)))
  (_, first) = given.first() else return []
  if given.all(it => it.1 == first) { return ["{first}."] }
  given.map(((months, ruling)) => "{ruling} ({months}).")
}

// An outage that's in another month takes the page there, so that it doesn't seem to vanish.
fn save(entries: Outage?) {
  outage = forms.entered(entries)
  forms.submit(book => {
    book.save_outage(outage)
    if outage.span.shared_with(span_of(book.month)) is none {
      book.month = outage.span.from.month() else book.month
    }
  })

  if store.is_stored {
    toasts.show("Saved “{outage.title}” in {words.month(store.book.month)}.")
  }
}

fn typed(change: Edit<Outage?>) -> Outage? { form_state.typed(change) }
