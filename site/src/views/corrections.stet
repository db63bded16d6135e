// Says which closed months no longer match their latest issue. None of it is printed.
import ../issuing
import ../rules/closed_months { Correction }
import ../rules/spans { Month }
import ../rules/statements { Account, Statement }
import ../store
import ../words
import ../rules/units { Money }

pub view CorrectionNotices(corrections: [Correction], shown: Month) {
  for correction in corrections key "{correction.statement.month}" {
    if correction.statement.month != shown { <MonthLink statement={correction.statement}/> }
  }
  if corrections.first_where(it => it.statement.month == shown) is some(correction) {
    <Differences correction={correction}/>
  }
}

view MonthLink(statement: Statement) {
  <p class="notice elsewhere screen-only">
    <button class="link" on.click={store.show_month(statement.month)}>
      {words.month(statement.month)}
    </button>
    " has changed since its latest issue. {words.still_owed(statement)}"
  </p>
}

view Differences(correction: Correction) {
  statement = correction.statement
  (owed, overpaid) = (sums(statement, it => it.due()), sums(statement, it => it.overpaid()))

  <section class="notice differences screen-only" aria-label="Changes since the latest issue">
    <header>
      <strong>"This month's totals have changed since its latest issue."</strong>
      <button on.click={issuing.issue_correction()}>"Issue a correction"</button>
    </header>
    <ul class="changed">
      for total in correction.totals key total.region.id {
        <li>
          "{total.region.name} was {words.minutes(total.was)}, and is now {words.minutes(total.now)}."
        </li>
      }
    </ul>
    <div class="pair">
      <Balance class="owed" sums={owed}>{words.still_owed(statement)}</Balance>
      if not overpaid.is_empty() {
        <Balance class="overpaid" sums={overpaid}>
          "{words.money(statement.overpaid(), statement.terms.currency)} was overpaid, and isn't taken back."
        </Balance>
      }
    </div>
  </section>
}

data Sum { key customer: Int, text: Text }

// One for each customer whose figure isn't zero.
fn sums(statement: Statement, figure: fn(Account) -> Money) -> List<Sum> {
  statement.accounts.filter(it => figure(it) > 0).map(account => Sum {
    customer: account.customer.id,
    text: "{words.money(figure(account), statement.terms.currency)} to {account.customer.name}",
  })
}

view Balance(sums: [Sum], children: view(), ...div) {
  <div ...>
    <p><strong>children()</strong></p>
    <ul>
      for sum in sums { <li>{sum.text}</li> }
    </ul>
  </div>
}
