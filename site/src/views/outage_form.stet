// Adds an outage, or changes one.
import calls { Edit }
import editing { Draft }
import form_state
import widgets/toasts
import ../rules/outages { Outage }
import ../rules/spans { span_of }
import ../store
import ../words
import ./forms { FormDialog, RegionChoices }
import ./outage_preview { OutagePreview }
import ./span_fields { SpanFields, order_warning }

pub view OutageForm(id: Int, on.close) {
  live subject = forms.subject("outage", store.book.outages.first_where(it => it.id == id))
  var draft = Draft.of(@subject.record).preset((edit new) => if @subject.record is none {
    new.id.set(id)
    new.share.set(100)
    if store.book.regions is [only] { new.regions.set([only.id]) }
  })

  live span_warning = order_warning(@draft.span)
  live window_warning = order_warning(@draft.announcement.window)

  <FormDialog
    title={@subject.title}
    key={id}
    edits={edit @draft}
    on.submit={
      @span_warning.hear_save()
      @window_warning.hear_save()
      if @subject.is_new { save(form) } else { save(typed(form)) }
      on.close()
    }
    on.close={on.close()}
  >
    <label>"What happened" <input value={edit @draft.title} autofocus/></label>
    <SpanFields from="Started" to="Ended" span={edit @draft.span} warning={@span_warning}/>
    <RegionChoices regions={store.book.regions} chosen={edit @draft.regions}/>
    <label>
      "Requests that failed (%)"
      <input inputmode="decimal" value={edit @draft.share}/>
    </label>
    <label>
      <input type="checkbox" role="switch" checked={edit @draft.announcement}/>
      "This was announced maintenance"
    </label>
    if @draft.announcement.is_on() {
      <SpanFields
        from="Window opened"
        to="Window closed"
        span={edit @draft.announcement.window}
        warning={@window_warning}
      />
      <label>
        "Customers were told (UTC)"
        <input type="datetime-local" value={edit @draft.announcement.sent}/>
      </label>
    }
    if @draft.value() is some(entered) { <OutagePreview outage={entered} book={store.book}/> }
  </FormDialog>
}

// An outage that's in another month takes the page there, so that it doesn't seem to vanish.
fn save(entries: Outage?) {
  outage = forms.entered(entries)
  forms.submit(book => {
    book.save_outage(outage)
    if not outage.has_minute_in(span_of(book.month)) {
      book.month = outage.span.from.month() else book.month
    }
  })

  if store.is_stored {
    toasts.show("Saved “{outage.title}” in {words.month(store.book.month)}.")
  }
}

fn typed(change: Edit<Outage?>) -> Outage? { form_state.typed(change) }
