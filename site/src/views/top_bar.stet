import icons { Icon }
import uploads
import widgets/dialog
import widgets/menus
import ../backups
import ../history
import ../rules/spans { Month }
import ../store
import ../words

pub view TopBar() {
  <header class="top-bar screen-only">
    <p class="name"><img src="/icon.svg" alt="" width="26" height="26"/>"Downtime Added Up"</p>
    <MonthPicker/>
    <UndoButtons/>
    <MoreMenu/>
  </header>
}

view UndoButtons() {
  <div>
    <button
      class="ghost icon"
      aria-label="Undo the last change"
      data-tip="Undo the last change"
      disabled={not history.can_undo}
      on.click={store.undo()}
    >
      <Icon name={icons.undo_2}/>
    </button>
    <button
      class="ghost icon"
      aria-label="Redo the change"
      data-tip="Redo the change"
      disabled={not history.can_redo}
      on.click={store.redo()}
    >
      <Icon name={icons.redo_2}/>
    </button>
  </div>
}

view MonthPicker() {
  fn step(months: Int) {
    next = store.book.month.plus_months(months) else return
    store.show_month(Month.of(next) else return)
  }

  <div class="month" role="group" aria-label="Month">
    <button class="ghost icon" aria-label="Previous month" on.click={step(-1)}>
      <Icon name={icons.chevron_left}/>
    </button>
    <output>{words.month(store.book.month)}</output>
    <button class="ghost icon" aria-label="Next month" on.click={step(1)}>
      <Icon name={icons.chevron_right}/>
    </button>
  </div>
}

view MoreMenu() {
  var is_restoring = false

  <menus.Menu class="ghost icon" aria-label="More">
    view label() { <Icon name={icons.ellipsis}/> }
    <menus.MenuItem on.click={backups.download()}>"Download a backup"</menus.MenuItem>
    <menus.MenuItem on.click={@is_restoring = true}>"Restore a backup…"</menus.MenuItem>
    if store.unreadable.has_any {
      <menus.MenuItem on.click={backups.download_unreadable()}>
        "Download what couldn't be read"
      </menus.MenuItem>
    }
    <hr/>
    <menus.MenuItem on.click={backups.load_example()}>"Load the example"</menus.MenuItem>
    <menus.MenuItem on.click={backups.start_afresh()}>"Start afresh"</menus.MenuItem>
  </menus.Menu>
  if @is_restoring { <RestoreDialog on.close={@is_restoring = false}/> }
}

view RestoreDialog(on.close) {
  fn restore(files: [File]) {
    backups.restore(files.first() else return)
    on.close()
  }

  <dialog.Dialog class="editor" aria-label="Restore a backup" on.close={on.close()}>
    <h2>"Restore a backup"</h2>
    <uploads.DropZone class="empty" on.files={restore(value)}>
      <p>"Drop a backup here. It replaces everything."</p>
      <div class="row">
        <button on.click={on.close()}>"Cancel"</button>
        <uploads.FileButton
          class="primary"
          accept=".json"
          multiple={false}
          on.files={restore(value)}
        >
          "Choose a file"
        </uploads.FileButton>
      </div>
    </uploads.DropZone>
  </dialog.Dialog>
}
