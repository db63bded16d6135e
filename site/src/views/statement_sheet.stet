import ../rules/closed_months { ClosedMonth }
import ../rules/statements { Statement }
import ../sheets
import ./credits_due { CreditsDue }
import ./issue_bar { ClosedBar, OpenBar }
import ./itemized { Itemized }
import ./method { Method }
import ./overview { Overview }

pub view StatementSheet(statement: Statement, closed: ClosedMonth?) {
  if closed is some(month) {
    // The latest issue is shown again whenever there's a new latest.
    <Issues key="{month.month}/{month.issues.size}" closed={month}/>
  } else if statement.regions.is_empty() {
    <FirstSteps/>
  } else {
    <OpenBar/>
    <Printed statement={statement}/>
  }
}

view Issues(closed: ClosedMonth) {
  var number = closed.issues.size
  live statement = closed.issue(@number)

  <ClosedBar count={closed.issues.size} shown={edit @number}/>
  <Printed statement={@statement}/>
}

view Printed(statement: Statement) {
  <div class="sheet">
    <Overview statement={statement}/>
    <CreditsDue statement={statement}/>
    for total in statement.regions key total.region.id {
      <Itemized statement={statement} total={total}/>
    }
    <Method
      terms={statement.terms}
      has_raised_credit={statement.has_raised_credit()}
      is_correction={statement.is_correction()}
    />
  </div>
}

view FirstSteps() {
  <div class="empty">
    <h1>"Nothing to add up yet"</h1>
    <p>
      "Name your regions, then add the month's outages. Add plans and customers to see the credits due."
    </p>
    <button on.click={sheets.show(:contracts)}>"Set up regions"</button>
  </div>
}
