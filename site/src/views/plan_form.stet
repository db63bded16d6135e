import calls { Edit }
import editing { Draft }
import form_state
import icons { Icon }
import ../rules/credits { Level, Plan }
import ../store
import ./forms { Field, FormDialog }

pub view PlanForm(id: Int, on.close) {
  live subject = forms.subject("plan", store.book.plans.first_where(it => it.id == id))
  var draft = Draft.of(@subject.record).preset((edit new) => if @subject.record is none {
    new.id.set(id)
    new.levels.add().below.set(store.book.terms.target)
  } else {
    forms.show_optional_money(edit new.minimum)
  })

  fn save(entries: Plan?) {
    forms.submit(book => book.save_plan(forms.entered(entries)))
    on.close()
  }

  fn typed(change: Edit<Plan?>) -> Plan? { form_state.typed(change) }

  <FormDialog
    title={@subject.title}
    key={id}
    edits={edit @draft}
    on.submit={if @subject.is_new { save(form) } else { save(typed(form)) }}
    on.close={on.close()}
  >
    <label>"Name" <input value={edit @draft.name} autofocus/></label>
    <p class="muted">"A customer gets the largest credit of the levels that were reached."</p>
    for i in 0..@draft.levels.size {
      <LevelFields
        number={i + 1}
        level={edit @draft.levels[i]}
        on.remove={_ = @draft.levels.remove(i)}
      />
    }
    <div>
      <button type="button" on.click={_ = @draft.levels.add()}>
        <Icon name={icons.plus}/>"Add level"
      </button>
    </div>
    <Field label="Minimum credit ({store.book.terms.currency})">
      <input inputmode="decimal" value={edit @draft.minimum}/>
    </Field>
    <p class="muted">
      "A customer who reached a level gets at least this, but never more than their fee. Leave it blank for none."
    </p>
  </FormDialog>
}

view LevelFields(number: Int, edit level: Draft<Level>, on.remove) {
  <div class="level">
    <Field label="Uptime below (%)">
      <input
        inputmode="decimal"
        aria-label="Uptime below (%), level {number}"
        value={edit @level.below}
      />
    </Field>
    <Field label="Credit (% of fee)">
      <input
        inputmode="decimal"
        aria-label="Credit (% of fee), level {number}"
        value={edit @level.credit}
      />
    </Field>
    // Levels have no keys, so a double click would also remove the one that moves up.
    <button
      type="button"
      class="ghost icon"
      aria-label="Remove level {number}"
      on.click={if event.click_count <= 1 { on.remove() }}
    >
      <Icon name={icons.x}/>
    </button>
  </div>
}
