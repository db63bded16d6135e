import calls { Edit }
import editing { Draft }
import form_state
import ../rules/records { Customer }
import ../store
import ./forms { Field, FormDialog, RegionChoices }

pub view CustomerForm(id: Int, on.close) {
  live subject = forms.subject("customer", store.book.customers.first_where(it => it.id == id))
  var draft = Draft.of(@subject.record).preset((edit new) => if @subject.record is none {
    new.id.set(id)
    if store.book.plans.first() is some(plan) { new.plan.set(plan.id) }
    if store.book.regions is [only] { new.regions.set([only.id]) }
  } else {
    forms.show_money(edit new.fee)
  })

  fn save(entries: Customer?) {
    forms.submit(book => book.save_customer(forms.entered(entries)))
    on.close()
  }

  fn typed(change: Edit<Customer?>) -> Customer? { form_state.typed(change) }

  <FormDialog
    title={@subject.title}
    key={id}
    edits={edit @draft}
    on.submit={if @subject.is_new { save(form) } else { save(typed(form)) }}
    on.close={on.close()}
  >
    <label>"Name" <input value={edit @draft.name} autofocus/></label>
    <div class="pair">
      <Field label="Plan">
        <select value={edit @draft.plan}>
          for plan in store.book.plans { <option value={plan.id}>{plan.name}</option> }
        </select>
      </Field>
      <Field label="Monthly fee ({store.book.terms.currency})">
        <input inputmode="decimal" value={edit @draft.fee}/>
      </Field>
    </div>
    <RegionChoices regions={store.book.regions} chosen={edit @draft.regions}/>
    <p class="muted">"Their credit goes by whichever of these regions had the most downtime."</p>
  </FormDialog>
}
