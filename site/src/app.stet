import ./store
import ./views/statement_sheet { StatementSheet }
import ./views/top_bar { TopBar }

view Page() {
  <div>
    <TopBar/>
    <main><StatementSheet statement={store.statement}/></main>
  </div>
}
