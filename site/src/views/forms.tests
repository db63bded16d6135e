// What's in a form isn't lost until the person cancels it.
import test_tabs { BrowserTab, css, open_tab, wait }
import ./steps {
  add_region, change_contract, dues, end_backlog_at, enter_minimum, errors, minimums, totals,
}

with test_tabs

// Each form, with the way to open it and its first field.
table Form | sheet: Str  | opener: Str            | field: Str {
  outage   | "Outages"   | "Edit Kernel patching" | "What happened"
  region   | "Contracts" | "Edit Europe"          | "Name"
  plan     | "Contracts" | "Edit Standard"        | "Name"
  customer | "Contracts" | "Edit Halcyon Bank"    | "Name"
  terms    | "Contracts" | "Edit terms"           | "Name of the service"
}

table other_fields(form: Form) -> List<Text> {
  :outage   => ["Started (UTC)", "Ended (UTC)", "Requests that failed (%)", "Window closed (UTC)"]
  :region   => []
  :plan     => ["Uptime below (%), level 1", "Credit (% of fee), level 3", minimum]
  :customer => ["Monthly fee (USD)"]
  :terms    => ["Uptime target (%)"]
}

fn begin(form: Form) -> BrowserTab {
  tab = open_tab("/")
  tab.click(form.sheet)
  tab.click(form.opener)
  tab.type(form.field, "Our work")
  tab
}

test "the browser asks before a reload just while a form has entries that aren't saved" {
  tab = begin(each(Form.all))
  ending: Str? = each(none, "Save", "Cancel")
  if ending is some(button) { tab.click(button) }
  tab.reload()
  expect tab.browser_messages().has("Leave site?") == (ending is none)
}

test "every form keeps its entries when another tab removes everything" {
  form = each(Form.all)
  tab = begin(form)
  fields = other_fields(form) + ["{form.field}"]
  entries = fields.map(field => tab.value(field))
  open_tab("/").click("Start your own")
  expect fields.map(field => tab.value(field)) == entries
}

test "a form can be finished after another tab has removed a region that it had chosen" {
  other = open_tab("/")
  other.click("Contracts")
  other.click("Add region")
  other.type("Name", "Brazil")
  other.click("Save")
  (form, regions) = each((Form.outage, "Asia Pacific"), (Form.customer, "US East, Europe"))
  tab = begin(form)
  tab.click("Brazil")
  other.click("Remove Brazil")
  tab.click("Save")
  expect errors(tab) == ["One of those regions has been removed. Uncheck it, and save again."]
  tab.click("A removed region")
  tab.click("Save")
  expect tab.has_text(css("tr", showing: "Our work"), regions)
}

test "a Save that clashes with another tab's is stopped until one of the two is chosen" {
  (choice, due, total) =
    each(("Keep mine", "$300.00", "$5,835.00"), ("Use theirs", "$500.00", "$6,035.00"))
  (first, second) = (open_tab("/"), open_tab("/"))
  first.click("Contracts")
  first.click("Edit Kite & Anchor")
  first.type("Monthly fee (USD)", "3000")
  change_contract(second, "Edit Kite & Anchor", "Monthly fee (USD)", "5000")
  first.click("Save")
  expect first.has_text(css("dialog"), "This changed to “5000.00” while you were editing.")
  first.click(choice)
  first.click("Save")
  expect dues(first)[1] == due and dues(first)[6] == total
}

const time = "2026-12-20T00:30"

// It's the one field in which a blank isn't a mistake.
const minimum = "Minimum credit (USD)"

// The buttons that open each form, and an entry that fits each of its fields.
table blank_form(form: Form) -> (List<Text>, List<(Text, Text)>) {
  :outage   => (
    ["Add outage", "This was announced maintenance"],
    [
      ("What happened", "Upgrade"),
      ("Started (UTC)", time),
      ("Ended (UTC)", "2026-12-20T01:30"),
      ("Requests that failed (%)", "50"),
      ("Window opened (UTC)", time),
      ("Window closed (UTC)", "2026-12-20T01:30"),
      ("Customers were told (UTC)", time),
    ],
  )
  :region   => (["Add region"], [("Name", "Brazil")])
  :plan     => (["Add plan"], [("Name", "Gold"), ("Uptime below (%), level 1", "99"), ("Credit (% of fee), level 1", "5"), (minimum, "100")])
  :customer => (["Add customer"], [("Name", "Orbit"), ("Monthly fee (USD)", "10")])
  :terms    => (["Edit terms"], [("Name of the service", "Search"), ("Uptime target (%)", "99"), ("Notice for maintenance (hours)", "1"), ("Currency code", "EUR")])
}

test "no control moves while the mouse is down, as each mistake of a refused Save is mended" {
  set_time_limit(120s)
  (openers, entries) = blank_form(each(Form.all))
  tab = open_tab("/")
  tab.resize(each(1280, 360), 1200)
  tab.click("Contracts")
  for button in openers { tab.click(button) }
  for (field, _) in entries {
    tab.type(field, if field == minimum { "ten" } else { "" })
  }

  tab.click("Save")
  expect errors(tab).size >= entries.size

  controls = css("dialog input, dialog select, dialog button")
  for (field, entry) in entries {
    tab.type(field, entry)
    tab.hover(css("dialog h2"))
    boxes = tab.bounding_boxes(controls)
    tab.pointer_down()
    wait(100ms)
    expect not tab.is_focused(field)
    expect tab.bounding_boxes(controls) == boxes
    tab.pointer_up()
  }
}

test "an outage's form keeps the end that another tab saved before it removed the outage" {
  (first, second) = (open_tab("/"), open_tab("/"))
  first.click("Outages")
  first.click("Edit Queue backlog")
  first.type("What happened", "Queue backlog, part 1")
  if each(false, true) { first.hide() }
  end_backlog_at(second, "20:00")
  second.click("Outages")
  second.click("Remove Queue backlog")
  first.show()
  expect first.value("What happened") == "Queue backlog, part 1"
  expect first.value("Ended (UTC)") == "2026-12-27T20:00"

  first.click("Save")
  expect totals(second) == ["74.3 min", "45.2 min", "19.65 min"]
  expect second.has_text(css(".verdict"), "$7,325.00 is due to 5 customers.")
  expect second.is_visible("Queue backlog, part 1")
}

test "a customer's form keeps the fee that another tab saved before it removed the customer" {
  (first, second) = (open_tab("/"), open_tab("/"))
  first.click("Contracts")
  first.click("Edit Kite & Anchor")
  change_contract(second, "Edit Kite & Anchor", "Monthly fee (USD)", "3000")
  second.click("Remove Kite & Anchor")
  expect first.value("Monthly fee (USD)") == "3000.00"
  first.click("Save")
  expect dues(second)[5..] == ["$300.00", "$5,835.00"]
}

// Adds a plan called Gold, which has no customers and so can be removed.
fn add_gold(tab: BrowserTab) {
  tab.click("Contracts")
  tab.click("Add plan")
  tab.type("Name", "Gold")
  tab.type("Credit (% of fee), level 1", "5")
  tab.click("Save")
}

test "a plan's form keeps the minimum that another tab saved before it removed the plan" {
  (first, second) = (open_tab("/"), open_tab("/"))
  add_gold(first)
  first.click("Edit Gold")
  enter_minimum(second, "Gold", "100")
  second.click("Remove Gold")
  expect first.value(minimum) == "100.00"
  first.click("Save")
  expect minimums(second) == ["At least $100.00"]
}

// For each kind of record, one that can be removed, and two new entries for each of its fields.
table removable(form: Form) -> (Text, List<(Text, Text, Text)>)? {
  :outage   => (
    "Kernel patching",
    [
      ("What happened", "Ours", "Theirs"),
      ("Started (UTC)", "2026-12-08T17:00", "2026-12-08T17:30"),
      ("Ended (UTC)", "2026-12-08T20:00", "2026-12-08T20:30"),
      ("Requests that failed (%)", "1.25", "2.75"),
      ("Window closed (UTC)", "2026-12-08T21:00", "2026-12-08T21:30"),
      ("Customers were told (UTC)", "2026-12-02T10:00", "2026-12-08T10:00"),
    ],
  )
  :region   => ("Brazil", [("Name", "Ours", "Theirs")])
  :plan     => ("Gold", [("Name", "Ours", "Theirs"), ("Credit (% of fee), level 1", "1.25", "2.75"), (minimum, "1.25", "2.75")])
  :customer => ("Maison Verte", [("Name", "Ours", "Theirs"), ("Monthly fee (USD)", "1.25", "2.75")])
  :terms    => none
}

// Which of a form's fields are typed in before another tab changes them all.
type Typed = nothing | first | everything

// The open form's fields with what they hold, and its boxes that are checked.
fn controls(tab: BrowserTab) -> List<Text> {
  screen = tab.screen()
  lines = screen.lines()
  first = lines.find_where(line => line.has('<')) else panic("a form is open")
  lines[first..].filter(line => line.has('<') or line.contains(", on]")).map(line => "{line}")
}

test "whatever either tab changed, a form stays as it was at a removal, and Save stores just that" {
  set_time_limit(120s)
  (form, typed) = (each(Form.all), each(Typed.all))
  (name, entries) = removable(form) else return
  (first, second) = (open_tab("/"), open_tab("/"))
  if form == :region { add_region(first, name) }
  if form == :plan { add_gold(first) }
  for tab in [first, second] {
    tab.click(form.sheet)
    tab.click("Edit {name}")
  }

  for i, (field, ours, theirs) in entries {
    if typed == :everything or (typed == :first and i == 0) { first.type(field, ours) }
    second.type(field, theirs)
  }

  if form is :outage | :customer { second.click("US East") }
  if form == :customer { second.type("Plan", "Enterprise") }
  if form == :plan {
    second.click("Add level")
    second.type("Uptime below (%), level 2", "99")
    second.type("Credit (% of fee), level 2", "50")
  }

  second.click("Save")
  shown = controls(first)

  // Its removal is undone and made again, too.
  for button in ["Remove Theirs", "Undo the last change", "Remove Theirs"] {
    second.click(button)
    expect controls(first) == shown
  }

  first.click("Save")
  expect first.count(css("dialog")) == 0
  second.click(if typed == :nothing { "Edit Theirs" } else { "Edit Ours" })
  expect controls(second) == shown
}

// Each mistake that a form can be mended of in some other way than the field that was wrong, or
// that only the book can find.
type Mistake = early_end | early_close | region_name | plan_name | customer_name | lost_region

// Opens a form, and makes that mistake in it.
fn make(mistake: Mistake) -> BrowserTab {
  (form, field, entry) = match mistake {
    :early_end => (Form.outage, "Ended (UTC)", "2026-12-08T17:00")
    :early_close => (Form.outage, "Window closed (UTC)", "2026-12-08T17:00")
    :region_name => (Form.region, "Name", "US East")
    :plan_name => (Form.plan, "Name", "Enterprise")
    :customer_name => (Form.customer, "Name", "Maison Verte")
    :lost_region => (each(Form.outage, Form.customer), "", "")
  }

  tab = begin(form)
  if mistake == :lost_region {
    other = open_tab("/")
    add_region(other, "Brazil")
    tab.click("Brazil")
    other.click("Remove Brazil")
  } else {
    tab.type(field, entry)
  }

  tab
}

fn mend(tab: BrowserTab, mistake: Mistake) {
  (earlier, later) = ("2026-12-08T16:59", "2026-12-08T18:01")
  match mistake {
    :early_end | :early_close => {
      (start, end) = if mistake == :early_end {
        ("Started", "Ended")
      } else {
        ("Window opened", "Window closed")
      }

      (field, entry) = each((start, earlier), (end, later))
      tab.type("{field} (UTC)", entry)
    }
    :region_name | :plan_name | :customer_name => tab.type("Name", "Our work")
    :lost_region => tab.click("A removed region")
  }
}

test "a refusal's message stays until its mistake is mended, by any field, and no longer" {
  set_time_limit(120s)
  mistake = each(Mistake.all)
  tab = make(mistake)
  tab.click("Save")
  wait(1s)
  expect errors(tab).size == 1
  mend(tab, mistake)
  expect errors(tab).is_empty() and tab.count(css("[aria-invalid=true]")) == 0
  tab.click("Save")
  expect tab.count(css("dialog")) == 0
}

test "a form is headed New just while its record is out of the book" {
  (name, noun) = each(("Brazil", "region"), ("Gold", "plan"), ("Maison Verte", "customer"))
  (first, second) = (open_tab("/"), open_tab("/"))
  add_region(second, "Brazil")
  add_gold(second)
  first.click("Contracts")
  first.click("Edit {name}")
  expect first.texts(css("dialog h2")) == ["Edit {noun}"]
  second.click("Remove {name}")
  expect first.texts(css("dialog h2")) == ["New {noun}"]
  second.click("Undo the last change")
  expect first.texts(css("dialog h2")) == ["Edit {noun}"]
}

test "a customer's form can be finished after another tab has removed the plan that it had chosen" {
  (first, second) = (open_tab("/"), open_tab("/"))
  add_gold(second)
  first.click("Contracts")
  first.click("Edit Kite & Anchor")
  first.type("Plan", "Gold")
  second.click("Remove Gold")
  first.click("Save")
  expect errors(first) == ["Choose one of the options."]
  first.type("Plan", "Enterprise")
  expect errors(first).is_empty()
  first.click("Save")
  expect dues(first)[1] == "$600.00" and dues(first)[6] == "$6,135.00"
}
