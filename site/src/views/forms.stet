// What the page's forms have in common.
import calls
import editing { Draft }
import form_state
import router
import widgets/dialog
import ../rules/books { Book, Refusal, Region }
import ../rules/units { Regions }
import ../store
import ../words

// A form's draft is optional, since it may be adding, but a preset id means that it's always there.
//
// A form takes it as an Edit only while its record is in the book. That stops a press once to point
// out another tab's change, and a record that was removed has nothing left to clash with.
pub fn entered<T: Owned>(take draft: T?) -> T {
  draft else panic("a form that has an id isn't blank")
}

// A record as it was last saved, which its form goes on from if another tab removes it.
pub helper last_saved<T: Copy + Owned + Equal>(saved: T?) {
  var kept = saved
  pub live record = saved else @kept

  task keep {
    restart on saved

    if saved is not none { @kept = saved }
  }
}

// If the book refuses the change, the form stays open and says why.
pub fn submit(make_change: pure fn(edit Book) fails Refusal) {
  store.change(make_change) catch refusal {
    fail calls.invalid(words.refusal(refusal), field: field_at_fault(refusal))
  }
}

// A message that's shown with a field goes when that field is changed.
table field_at_fault(refusal: Refusal) -> Str? {
  :name_taken     => "name"
  :no_such_region => "regions"
  else            => none
}

// A dialog round a form whose id is "editor". A stray click, Escape or reload asks before it loses
// what's typed.
pub view FormDialog(title: Str, on.close, children: view()) {
  task guard_entries {
    run while form_state.is_dirty("editor")

    await router.ask_before_leaving("Discard what you've entered?")
  }

  action ask_and_close() {
    skip if running

    if form_state.is_dirty("editor") {
      if not await dialog.confirm(
        "Discard what you've entered?",
        accept: "Discard",
        decline: "Keep editing",
        is_destructive: true,
      ) {
        return
      }
    }

    await on.close()
  }

  <dialog.AlertDialog class="editor" role="dialog" aria-label={title} on.close={ask_and_close()}>
    <h2>{title}</h2>
    children()
  </dialog.AlertDialog>
}

// A field in a row. Its message is put after its label, and the wrapper keeps both in one column.
pub view Field(label: Str, children: view()) {
  <div><label>{label} children()</label></div>
}

pub view FormButtons(on.cancel) {
  <footer>
    <button type="button" on.click={on.cancel()}>"Cancel"</button>
    <button class="primary">"Save"</button>
  </footer>
}

pub view RegionChoices(regions: [Region], edit chosen: Draft<Regions>) {
  <fieldset class="choices" name="regions">
    <legend>"Regions"</legend>
    for region in regions {
      <label><input type="checkbox" value={region.id} checked={edit @chosen}/>{region.name}</label>
    }
    // Without a box, a region that another tab has removed would stay chosen for good.
    for id in @chosen.value() else [] {
      if regions.any(region => region.id == id) { continue }
      <label><input type="checkbox" value={id} checked={edit @chosen}/>"A removed region"</label>
    }
  </fieldset>
}
