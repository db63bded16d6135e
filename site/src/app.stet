import icons { Icon }
import widgets/dialog
import widgets/shortcuts { Command }
import widgets/tabs
import widgets/toasts
import widgets/tooltips
import ./sheets { Sheet }
import ./store
import ./views/banners { Banners }
import ./views/contracts_sheet { ContractsSheet }
import ./views/corrections { CorrectionNotices }
import ./views/editors { OpenEditor, new_id }
import ./views/outage_list { OutageList }
import ./views/statement_sheet { StatementSheet }
import ./views/top_bar { TopBar }

type Shortcut = add_outage | undo | redo

const commands: List<Command<Shortcut>> = [
  Command { id: :add_outage, label: "Add outage", keys: "n" },
  Command { id: :undo, label: "Undo", keys: "mod+z" },
  Command { id: :redo, label: "Redo", keys: "mod+shift+z" },
]

fn run(shortcut: Shortcut) {
  match shortcut {
    :add_outage => editors.open(:outage(new_id()))
    :undo => store.undo()
    :redo => store.redo()
  }
}

view Page() {
  var listener = shortcuts.Listener()

  <div on.keydown={if @listener.press(event, commands) is some(shortcut) { run(shortcut) }}>
    <TopBar/>
    <TabBar/>
    <main>
      <Banners/>
      <tabs.Panel id="sheets">
        match sheets.shown {
          :statement => {
            <CorrectionNotices corrections={store.corrections} shown={store.book.month}/>
            <StatementSheet
              statement={store.statement}
              closed={store.book.closed_month(store.book.month)}
            />
          }
          :outages => <OutageList book={store.book}/>
          :contracts => <ContractsSheet book={store.book} days={store.statement.days}/>
        }
      </tabs.Panel>
    </main>
    <OpenEditor/>
    <dialog.ConfirmDialog/>
    <toasts.ToastList/>
    <tooltips.Tooltips/>
  </div>
}

view TabBar() {
  <div class="tab-bar screen-only">
    <tabs.Tabs
      id="sheets"
      aria-label="Sheets"
      items={Sheet.all}
      selected={sheets.shown}
      on.select={sheets.show(value)}
    >
      view label(tab) { {tab.label} }
    </tabs.Tabs>
    <button class="ghost" on.click={sheets.print_statement()}>
      <Icon name={icons.printer}/><span class="caption">"Print"</span>
    </button>
    <button class="primary" data-tip="Add outage" data-tip-keys="N" on.click={run(:add_outage)}>
      <Icon name={icons.plus}/><span class="caption">"Add outage"</span>
    </button>
  </div>
}
