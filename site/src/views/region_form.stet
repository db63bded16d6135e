import calls { Edit }
import editing { Draft }
import ../rules/books { Region }
import ../store
import ./forms { FormButtons, FormDialog }

pub view RegionForm(id: Int, on.close) {
  live saved = store.book.regions.first_where(it => it.id == id)
  var original = @saved  // The form falls back on this if another tab removes the region.
  var draft = Draft.of(@saved else @original).preset((edit new) => new.id.set(id))

  fn save(change: Edit<Region?>) {
    forms.submit(book => book.save_region(forms.entered(change)))
    on.close()
  }

  <FormDialog
    title={if @saved is none { "New region" } else { "Edit region" }}
    on.close={on.close()}
  >
    <form id="editor" key={id} edits={edit @draft} on.submit={save(form)}>
      <label>"Name" <input value={edit @draft.name} autofocus/></label>
      <FormButtons on.cancel={on.close()}/>
    </form>
  </FormDialog>
}
