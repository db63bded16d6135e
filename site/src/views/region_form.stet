import calls { Edit }
import editing { Draft }
import form_state
import ../rules/records { Region }
import ../store
import ./forms { FormDialog }

pub view RegionForm(id: Int, on.close) {
  live subject = forms.subject("region", store.book.regions.first_where(it => it.id == id))
  var draft = Draft.of(@subject.record).preset((edit new) => new.id.set(id))

  fn save(entries: Region?) {
    forms.submit(book => book.save_region(forms.entered(entries)))
    on.close()
  }

  fn typed(change: Edit<Region?>) -> Region? { form_state.typed(change) }

  <FormDialog
    title={@subject.title}
    key={id}
    edits={edit @draft}
    on.submit={if @subject.is_new { save(form) } else { save(typed(form)) }}
    on.close={on.close()}
  >
    <label>"Name" <input value={edit @draft.name} autofocus/></label>
  </FormDialog>
}
