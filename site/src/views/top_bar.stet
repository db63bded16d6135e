import icons { Icon }
import ../rules/spans { Month }
import ../store
import ../words

pub view TopBar() {
  <header class="top-bar">
    <p class="name"><img src="/icon.svg" alt="" width="26" height="26"/>"Downtime Added Up"</p>
    <MonthPicker/>
    <UndoButtons/>
  </header>
}

view UndoButtons() {
  <div>
    <button
      class="ghost icon"
      aria-label="Undo the last change"
      data-tip="Undo the last change"
      disabled={not store.history.can_undo()}
      on.click={store.undo()}
    >
      <Icon name={icons.undo_2}/>
    </button>
    <button
      class="ghost icon"
      aria-label="Redo the change"
      data-tip="Redo the change"
      disabled={not store.history.can_redo()}
      on.click={store.redo()}
    >
      <Icon name={icons.redo_2}/>
    </button>
  </div>
}

view MonthPicker() {
  fn step(months: Int) {
    next = store.book.month.plus_months(months) else return
    store.show_month(Month.of(next) else return)
  }

  <div class="month" role="group" aria-label="Month">
    <button class="ghost icon" aria-label="Previous month" on.click={step(-1)}>
      <Icon name={icons.chevron_left}/>
    </button>
    <output>{words.month(store.book.month)}</output>
    <button class="ghost icon" aria-label="Next month" on.click={step(1)}>
      <Icon name={icons.chevron_right}/>
    </button>
  </div>
}
