import icons { Icon }
import widgets/dialog
import widgets/tabs
import widgets/toasts
import widgets/tooltips
import ./sheets { Sheet }
import ./store
import ./views/banners { Banners }
import ./views/contracts { Contracts }
import ./views/editors { OpenEditor, new_id }
import ./views/outage_list { OutageList }
import ./views/statement_sheet { StatementSheet }
import ./views/top_bar { TopBar }

view Page() {
  <div>
    <TopBar/>
    <div class="tab-bar screen-only">
      <tabs.Tabs
        id="sheets"
        aria-label="Sheets"
        items={Sheet.all}
        selected={sheets.shown}
        on.select={sheets.show(value)}
      >
        view label(tab) { {tab.label} }
      </tabs.Tabs>
      <button class="ghost" on.click={sheets.print_statement()}>
        <Icon name={icons.printer}/>"Print"
      </button>
      <button class="primary" on.click={editors.open(:outage(new_id()))}>
        <Icon name={icons.plus}/>"Add outage"
      </button>
    </div>
    <main>
      <Banners/>
      <tabs.Panel id="sheets">
        match sheets.shown {
          :statement => <StatementSheet statement={store.statement}/>
          :outages => <OutageList book={store.book}/>
          :contracts => <Contracts book={store.book} days={store.statement.days}/>
        }
      </tabs.Panel>
    </main>
    <OpenEditor/>
    <dialog.ConfirmDialog/>
    <toasts.ToastList/>
    <tooltips.Tooltips/>
  </div>
}
