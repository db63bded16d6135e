// What an open form does when another tab removes its record, or one that it has chosen.
import test_tabs { BrowserTab, css, open_tab }
import ./sample_forms { Form, begin, minimum, sample }
import ./steps {
  add_region, change_contract, dues, end_backlog_at, enter_minimum, errors, minimums, totals,
}

with test_tabs

// Adds a plan called Gold, which has no customers and so can be removed.
fn add_gold(tab: BrowserTab) {
  tab.click("Contracts")
  tab.click("Add plan")
  tab.type("Name", "Gold")
  tab.type("Credit (% of fee), level 1", "5")
  tab.click("Save")
}

test "a form is headed New just while its record is out of the book" {
  (name, noun) = each(("Brazil", "region"), ("Gold", "plan"), ("Maison Verte", "customer"))
  (first, second) = (open_tab("/"), open_tab("/"))
  add_region(second, "Brazil")
  add_gold(second)
  first.click("Contracts")
  first.click("Edit {name}")
  expect first.texts(css("dialog h2")) == ["Edit {noun}"]
  second.click("Remove {name}")
  expect first.texts(css("dialog h2")) == ["New {noun}"]
  second.click("Undo the last change")
  expect first.texts(css("dialog h2")) == ["Edit {noun}"]
}

test "an outage's form keeps its times and share when another tab removes the outage" {
  (first, second) = (open_tab("/"), open_tab("/"))
  for tab in [first, second] { tab.click("Outages") }
  first.click("Edit Retry storm")
  first.type("What happened", "Storm")
  second.click("Remove Retry storm")
  expect first.value("Requests that failed (%)") == "60.00"
  expect first.value("Started (UTC)") == "2026-12-03T14:31"

  // Saving puts it back.
  expect first.is_visible("New outage")
  first.click("Save")
  expect totals(second)[0] == "72.3 min" and second.is_visible("Storm")
}

test "an outage's form keeps the end that another tab saved before it removed the outage" {
  (first, second) = (open_tab("/"), open_tab("/"))
  first.click("Outages")
  first.click("Edit Queue backlog")
  first.type("What happened", "Queue backlog, part 1")
  if each(false, true) { first.hide() }
  end_backlog_at(second, "20:00")
  second.click("Outages")
  second.click("Remove Queue backlog")
  first.show()
  expect first.value("What happened") == "Queue backlog, part 1"
  expect first.value("Ended (UTC)") == "2026-12-27T20:00"

  first.click("Save")
  expect totals(second) == ["74.3 min", "45.2 min", "19.65 min"]
  expect second.has_text(css(".verdict"), "$7,325.00 is due to 5 customers.")
  expect second.is_visible("Queue backlog, part 1")
}

test "a customer's form keeps the fee that another tab saved before it removed the customer" {
  (first, second) = (open_tab("/"), open_tab("/"))
  first.click("Contracts")
  first.click("Edit Kite & Anchor")
  change_contract(second, "Edit Kite & Anchor", "Monthly fee (USD)", "3000")
  second.click("Remove Kite & Anchor")
  expect first.value("Monthly fee (USD)") == "3000.00"
  first.click("Save")
  expect dues(second)[5..] == ["$300.00", "$5,835.00"]
}

test "a plan's form keeps the minimum that another tab saved before it removed the plan" {
  (first, second) = (open_tab("/"), open_tab("/"))
  add_gold(first)
  first.click("Edit Gold")
  enter_minimum(second, "Gold", "100")
  second.click("Remove Gold")
  expect first.value(minimum) == "100.00"
  first.click("Save")
  expect minimums(second) == ["At least $100.00"]
}

test "every form keeps its entries when another tab removes everything" {
  form = each(Form.all)
  tab = begin(form)
  var fields = sample(form).entries.map(it => it.field)
  if form == :plan { fields.push("Credit (% of fee), level 3") }
  entries = fields.map(field => tab.value(field))
  open_tab("/").click("Start your own")
  expect fields.map(field => tab.value(field)) == entries
}

// Which of a form's fields are typed in before another tab changes them all.
type Typed = nothing | first | everything

// The open form's fields with what they hold, and its boxes that are checked.
fn controls(tab: BrowserTab) -> List<Text> {
  screen = tab.screen()
  lines = screen.lines()
  first = lines.find_where(line => line.has('<')) else panic("a form is open")
  lines[first..].filter(line => line.has('<') or line.contains(", on]")).map(line => "{line}")
}

test "whatever either tab changed, a form stays as it was at a removal, and Save stores just that" {
  set_time_limit(120s)
  (form, typed) = (each(Form.all), each(Typed.all))
  chosen = sample(form)
  name = chosen.unused else return
  (first, second) = (open_tab("/"), open_tab("/"))
  if form == :region { add_region(first, name) }
  if form == :plan { add_gold(first) }
  for tab in [first, second] {
    tab.click(chosen.sheet)
    tab.click("Edit {name}")
  }

  for i, entry in chosen.entries {
    is_ours = typed == :everything or (typed == :first and i == 0)
    if is_ours { first.type(entry.field, entry.ours) }
    second.type(entry.field, entry.theirs)
  }

  if form is :outage | :customer { second.click("US East") }
  if form == :customer { second.type("Plan", "Enterprise") }
  if form == :plan {
    second.click("Add level")
    second.type("Uptime below (%), level 2", "99")
    second.type("Credit (% of fee), level 2", "50")
  }

  second.click("Save")
  shown = controls(first)

  // Its removal is undone and made again, too.
  for button in ["Remove Theirs", "Undo the last change", "Remove Theirs"] {
    second.click(button)
    expect controls(first) == shown
  }

  first.click("Save")
  expect first.count(css("dialog")) == 0
  second.click(if typed == :nothing { "Edit Theirs" } else { "Edit Ours" })
  expect controls(second) == shown
}

test "a form can be finished after another tab has removed a region that it had chosen" {
  other = open_tab("/")
  add_region(other, "Brazil")
  (form, regions) = each((Form.outage, "Asia Pacific"), (Form.customer, "US East, Europe"))
  tab = begin(form)
  tab.click("Brazil")
  other.click("Remove Brazil")
  tab.click("Save")
  expect errors(tab) == ["One of those regions has been removed. Uncheck it, and save again."]
  tab.click("A removed region")
  tab.click("Save")
  expect tab.has_text(css("tr", showing: "Our work"), regions)
}

test "a customer's form can be finished after another tab has removed the plan that it had chosen" {
  (first, second) = (open_tab("/"), open_tab("/"))
  add_gold(second)
  first.click("Contracts")
  first.click("Edit Kite & Anchor")
  first.type("Plan", "Gold")
  second.click("Remove Gold")
  first.click("Save")
  expect errors(first) == ["Choose one of the options."]
  first.type("Plan", "Enterprise")
  expect errors(first).is_empty()
  first.click("Save")
  expect dues(first)[1] == "$600.00" and dues(first)[6] == "$6,135.00"
}
