import ../rules/statements { Statement }
import ../sheets
import ./credits_due { CreditsDue }
import ./issue_bar { ClosedBar, OpenBar }
import ./itemized { Itemized }
import ./method { Method }
import ./overview { Overview }

pub view StatementSheet(statement: Statement) {
  if statement.stamp is not none {
    <ClosedBar/>
    <Printed statement={statement}/>
  } else if statement.regions.is_empty() {
    <FirstSteps/>
  } else {
    <OpenBar/>
    <Printed statement={statement}/>
  }
}

view Printed(statement: Statement) {
  <div class="sheet">
    <Overview statement={statement}/>
    <CreditsDue statement={statement}/>
    for total in statement.regions key total.region.id {
      <Itemized statement={statement} total={total}/>
    }
    <Method terms={statement.terms}/>
  </div>
}

view FirstSteps() {
  <div class="empty">
    <h1>"Nothing to add up yet"</h1>
    <p>
      "Name your regions, then add the month's outages. Add plans and customers to see the credits due."
    </p>
    <button on.click={sheets.show(:contracts)}>"Set up regions"</button>
  </div>
}
