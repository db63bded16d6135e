// What the page's forms have in common.
import calls
import editing { Draft }
import form_state
import router
import widgets/dialog
import ../rules/books { Book, Refusal }
import ../rules/credits { Fee }
import ../rules/records { Region }
import ../rules/units { Regions }
import ../store
import ../words

// The record that a form adds or changes. `saved` is none while the book has none with its id,
// which is also so once another tab has removed it.
//
// A form's Save calls `save(form)` if this is new, and otherwise `save(typed(form))`. `typed` takes
// the form as an Edit, which stops a press once to point out another tab's change. A record that
// was removed has nothing left to clash with, so that Save mustn't be stopped. Each form declares
// those two functions for its own type, since `form` can't be passed to a generic one.
pub helper subject<T: Copy + Owned + Equal>(noun: Str, saved: T?) {
  var kept = saved

  // The record as it was last saved, which its form goes on from if another tab removes it.
  pub live record = saved else @kept
  pub live is_new = saved is none
  pub live title = if @is_new { "New {noun}" } else { "Edit {noun}" }

  task keep {
    restart on saved

    if saved is not none { @kept = saved }
  }
}

// A form's draft is optional, since it may be adding, but a preset id means that it's always there.
pub fn entered<T: Owned>(take draft: T?) -> T {
  draft else panic("a form that has an id isn't blank")
}

// For a preset. It shows a saved sum as the page writes it, so a whole one in yen has no decimals.
// Only what's shown differs, or this would clash with another tab's change to the sum.
pub fn show_money(edit field: Draft<Fee>) {
  if field.value() is some(sum) { editing.enter(edit field, "{sum}", shown: as_shown(sum)) }
}

// The same, for a sum that may be left blank. A function can't be generic in a draft's type.
pub fn show_optional_money(edit field: Draft<Fee?>) {
  if field.value() is some(sum) { editing.enter(edit field, "{sum}", shown: as_shown(sum)) }
}

fn as_shown(sum: Fee) -> Text { words.plain_money(sum, store.book.terms.currency) }

// If the book refuses the change, the form stays open and says why.
pub fn submit(make_change: pure fn(edit Book) fails Refusal) {
  store.change(make_change) catch refusal {
    fail calls.invalid(words.refusal(refusal), field: field_at_fault(refusal))
  }
}

// A message that's shown with a field goes when that field is changed.
table field_at_fault(refusal: Refusal) -> Str? {
  :name_taken     => "name"
  :no_such_region => "regions"
  else            => none
}

// A form in a dialog, with its buttons. A stray click, Escape or reload asks before it loses what's
// typed.
pub view FormDialog(title: Str, on.close, children: view(), ...form) {
  task guard_entries {
    run while form_state.is_dirty("editor")

    await router.ask_before_leaving("Discard what you've entered?")
  }

  action ask_and_close() {
    skip if running

    if form_state.is_dirty("editor") {
      if not await dialog.confirm(
        "Discard what you've entered?",
        accept: "Discard",
        decline: "Keep editing",
        is_destructive: true,
      ) {
        return
      }
    }

    await on.close()
  }

  <dialog.AlertDialog class="editor" role="dialog" aria-label={title} on.close={ask_and_close()}>
    <h2>{title}</h2>
    <form id="editor" ...>
      children()
      <footer>
        <button type="button" on.click={on.close()}>"Cancel"</button>
        <button class="primary">"Save"</button>
      </footer>
    </form>
  </dialog.AlertDialog>
}

// A field in a row. Its message is put after its label, and the wrapper keeps both in one column.
pub view Field(label: Str, children: view()) {
  <div><label>{label} children()</label></div>
}

pub view RegionChoices(regions: [Region], edit chosen: Draft<Regions>) {
  <fieldset class="choices" name="regions">
    <legend>"Regions"</legend>
    for region in regions {
      <label><input type="checkbox" value={region.id} checked={edit @chosen}/>{region.name}</label>
    }
    // Without a box, a region that another tab has removed would stay chosen for good.
    for id in @chosen.value() else [] {
      if regions.any(region => region.id == id) { continue }
      <label><input type="checkbox" value={id} checked={edit @chosen}/>"A removed region"</label>
    }
  </fieldset>
}
