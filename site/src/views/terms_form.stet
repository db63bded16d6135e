import calls { Edit }
import editing { Draft }
import form_state
import ../rules/records { Terms }
import ../store
import ./forms { Field, FormDialog }

pub view TermsForm(on.close) {
  var draft = Draft.of(store.book.terms)

  fn save(change: Edit<Terms>) {
    forms.submit(book => book.save_terms(form_state.typed(change)))
    on.close()
  }

  <FormDialog
    title="Service terms"
    key="terms"
    edits={edit @draft}
    on.submit={save(form)}
    on.close={on.close()}
  >
    <label>"Name of the service" <input value={edit @draft.service} autofocus/></label>
    <div class="pair">
      <Field label="Uptime target (%)">
        <input inputmode="decimal" value={edit @draft.target}/>
      </Field>
      <Field label="Notice for maintenance (hours)">
        <input inputmode="numeric" value={edit @draft.notice}/>
      </Field>
    </div>
    <label>
      "Currency code" <input autocapitalize="characters" value={edit @draft.currency}/>
    </label>
  </FormDialog>
}
