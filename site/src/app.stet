import ./store
import ./views/overview { Overview }
import ./views/top_bar { TopBar }

view Page() {
  <div>
    <TopBar/>
    <main class="sheet"><Overview statement={store.statement}/></main>
  </div>
}
