import calls { Edit }
import editing { Draft }
import form_state
import ../rules/books { Region }
import ../store
import ./forms { FormButtons, FormDialog }

pub view RegionForm(id: Int, on.close) {
  live saved = store.book.regions.first_where(it => it.id == id)
  live last = forms.last_saved(@saved)
  var draft = Draft.of(@last.record).preset((edit new) => new.id.set(id))

  fn save(entries: Region?) {
    forms.submit(book => book.save_region(forms.entered(entries)))
    on.close()
  }

  fn save_edit(change: Edit<Region?>) { save(form_state.typed(change)) }

  <FormDialog
    title={if @saved is none { "New region" } else { "Edit region" }}
    on.close={on.close()}
  >
    <form
      id="editor"
      key={id}
      edits={edit @draft}
      on.submit={if @saved is none { save(form) } else { save_edit(form) }}
    >
      <label>"Name" <input value={edit @draft.name} autofocus/></label>
      <FormButtons on.cancel={on.close()}/>
    </form>
  </FormDialog>
}
