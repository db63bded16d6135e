// The two fields of a span: when it starts, and when it ends.
import editing { Draft }
import ../rules/spans { Span, out_of_order }
import ./forms { Field }

// Who says that the times are out of order.
type Speaker = nobody | form | fields

// Says that a span's end isn't after its start, from a refused Save on, just while that's true.
//
// The form gives that message when it refuses the Save, but only takes it away when the end
// changes. So at the next edit of either time, the fields take the message over. A form declares
// one of these for each span, and calls `hear_save` before it reads its entries.
pub helper order_warning(span: Draft<Span>) {
  var speaker = Speaker.nobody
  live is_backward = span.from.value() is some(from) and span.to.value() is some(to) and to <= from

  // A new key replaces the end's field, and the form's message goes with the old one.
  pub var end_key = 0
  pub live is_shown = @speaker == :fields and @is_backward

  pub fn hear_save() {
    @speaker = if @is_backward { :form } else { :nobody }
  }

  pub fn hear_new_start() {
    if @speaker != :form { return }
    @speaker = :fields
    @end_key += 1
  }

  pub fn hear_new_end() {
    if @speaker == :form { @speaker = :fields }
  }
}

pub view SpanFields(from: Str, to: Str, edit span: Draft<Span>, warning: order_warning) {
  <div class="pair">
    <StartField label="{from} (UTC)" span={edit @span} on.input={warning.hear_new_start()}/>
    <div>
      <Field label="{to} (UTC)">
        <input
          type="datetime-local"
          key={warning.end_key}
          value={edit @span.to}
          aria-invalid={if warning.is_shown { "true" } else { none }}
          on.input={warning.hear_new_end()}
        />
      </Field>
      if warning.is_shown { <small class="field-error">{out_of_order}</small> }
    </div>
  </div>
}

// A blank end follows the start until this field is left, which saves typing the date twice. It
// can't be saved by mistake, since it has no length.
view StartField(label: Str, edit span: Draft<Span>, on.input) {
  var is_end_following = false

  // It's done as the start is typed, since a change on leaving it could shift the form in
  // mid-click.
  fn suggest_end() {
    if @span.to.text().is_empty() { @is_end_following = true }
    if not @is_end_following { return }
    match @span.from.value() {
      some(start) => @span.to.set(start)
      none => editing.enter(edit @span.to, "")
    }
  }

  <Field label={label}>
    <input
      type="datetime-local"
      value={edit @span.from}
      on.input={
        suggest_end()
        on.input()
      }
      on.blur={@is_end_following = false}
    />
  </Field>
}
