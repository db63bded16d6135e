import ../rules/statements { Statement }
import ./credits_due { CreditsDue }
import ./itemized { Itemized }
import ./overview { Overview }

pub view StatementSheet(statement: Statement) {
  <div class="sheet">
    <Overview statement={statement}/>
    <CreditsDue statement={statement}/>
    for total in statement.regions key total.region.id {
      <Itemized statement={statement} total={total}/>
    }
  </div>
}
