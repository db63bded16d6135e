import fields
import extra/data_table { Column, actions_column, column }
import ../rules/books { Book }
import ../rules/records { Customer }
import ../words
import ./tables { RowButtons, one_page }

data Row { customer: Customer, plan: Text, regions: Text, fee: Text }
pub Row is fields.Fields

const columns: List<Column> = [
  column("customer.name", "Customer", cell_class: "wrap"),
  column("plan", "Contract plan", cell_class: "wrap"),
  column("regions", "Regions", cell_class: "wrap"),
  column("customer.fee", "Monthly fee"),
  actions_column("Edit or remove", width: 88),
]

pub view CustomerList(book: Book) {
  var query = one_page
  live table = data_table.table(
    rows_of(book),
    row => "{row.customer.id}",
    columns,
    @query,
    on.query: @query = value,
  )

  <data_table.Table
    table={@table}
    label="Customers"
    empty="Add each customer with their plan, regions and monthly fee."
    cell={Cell}
  />
}

view Cell(row: Row, field: Text) {
  match field {
    "customer.name" => "{row.customer.name}"
    "plan" => "{row.plan}"
    "regions" => "{row.regions}"
    "customer.fee" => "{row.fee}"
    else => <RowButtons name={row.customer.name} record={:customer(row.customer.id)}/>
  }
}

fn rows_of(book: Book) -> List<Row> {
  contracts = book.contracts()
  book.customers.map(customer => Row {
    customer,
    plan: contracts.plan_of(customer).name,
    regions: contracts.region_names(customer.regions).join(", "),
    fee: words.money(customer.fee, book.terms.currency),
  })
}
