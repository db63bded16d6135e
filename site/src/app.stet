import icons { Icon }
import widgets/dialog
import widgets/tabs
import widgets/toasts
import widgets/tooltips
import ./store
import ./views/contracts { Contracts }
import ./views/editors { OpenEditor, new_id }
import ./views/outage_list { OutageList }
import ./views/statement_sheet { StatementSheet }
import ./views/top_bar { TopBar }

table Sheet | label: Str {
  statement | "Statement"
  outages   | "Outages"
  contracts | "Contracts"
}

var sheet = Sheet.statement

view Page() {
  <div>
    <TopBar/>
    <div class="tab-bar">
      <tabs.Tabs
        id="sheets"
        aria-label="Sheets"
        items={Sheet.all}
        selected={@sheet}
        on.select={@sheet = value}
      >
        view label(tab) { {tab.label} }
      </tabs.Tabs>
      <button class="primary" on.click={editors.open(:outage(new_id()))}>
        <Icon name={icons.plus}/>"Add outage"
      </button>
    </div>
    <main>
      <tabs.Panel id="sheets">
        match @sheet {
          :statement => <StatementSheet statement={store.statement}/>
          :outages => <OutageList book={store.book}/>
          :contracts => <Contracts book={store.book} days={store.statement.days}/>
        }
      </tabs.Panel>
    </main>
    <OpenEditor/>
    <dialog.ConfirmDialog/>
    <toasts.ToastList/>
    <tooltips.Tooltips/>
  </div>
}
