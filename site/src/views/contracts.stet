// The terms that a statement is worked out under.
import icons { Icon }
import ../rules/books { Book, Region, Terms }
import ../words
import ./editors { new_id }
import ./tables { RowButtons }

pub view Contracts(book: Book) {
  <div class="sheet">
    <ServiceTerms terms={book.terms}/>
    <Listing
      id="regions"
      title="Regions"
      adds="Add region"
      on.add={editors.open(:region(new_id()))}
    >
      <RegionList regions={book.regions}/>
    </Listing>
  </div>
}

view ServiceTerms(terms: Terms) {
  <section class="part">
    <header>
      <div><p class="eyebrow">"Service terms"</p><h1>{terms.service}</h1></div>
      <button on.click={editors.open_terms()}><Icon name={icons.pencil}/>"Edit terms"</button>
    </header>
    <dl class="terms">
      <div>
        <dt>"Uptime target, which sets the allowance"</dt><dd>{words.percent(terms.target)}</dd>
      </div>
      <div>
        <dt>"Notice that maintenance needs"</dt><dd>{terms.notice.with_noun("hour", "hours")}</dd>
      </div>
      <div><dt>"Currency"</dt><dd>{terms.currency}</dd></div>
    </dl>
    <p class="muted">
      "All that's on this sheet applies to every month, so print a statement that you want to keep before you change it."
    </p>
  </section>
}

view Listing(title: Str, adds: Str, on.add, children: view(), ...section) {
  <section class="part" ...>
    <header>
      <h2>{title}</h2>
      <button on.click={on.add()}><Icon name={icons.plus}/>{adds}</button>
    </header>
    children()
  </section>
}

view RegionList(regions: [Region]) {
  if regions.is_empty() {
    <p class="muted">"Add each region that should have a total of its own."</p>
  }
  <ul class="tiles">
    for region in regions {
      <li>
        <header>
          <strong>{region.name}</strong><RowButtons name={region.name} record={:region(region.id)}/>
        </header>
      </li>
    }
  </ul>
}
