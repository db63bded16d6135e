// Which of the page's three sheets is on top.
pub table Sheet | label: Str {
  statement     | "Statement"
  outages       | "Outages"
  contracts     | "Contracts"
}

pub var shown = Sheet.statement

pub fn show(sheet: Sheet) { @shown = sheet }

pub action print_statement() {
  skip if running

  @shown = :statement
  await next_draw()
  Window.print()
}
