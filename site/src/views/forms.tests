// What's in a form isn't lost until the person cancels it.
import test_tabs { BrowserTab, css, open_tab, wait }
import ./sample_forms { Form, begin, minimum, sample }
import ./steps {
  add_region, change_contract, dues, end_backlog_at, enter_minimum, errors, minimums, totals,
}

with test_tabs

test "the browser asks before a reload just while a form has entries that aren't saved" {
  tab = begin(each(Form.all))
  ending: Str? = each(none, "Save", "Cancel")
  if ending is some(button) { tab.click(button) }
  tab.reload()
  expect tab.browser_messages().has("Leave site?") == (ending is none)
}

test "every form keeps its entries when another tab removes everything" {
  form = each(Form.all)
  tab = begin(form)
  var fields = sample(form).entries.map(it => it.field)
  if form == :plan { fields.push("Credit (% of fee), level 3") }
  entries = fields.map(field => tab.value(field))
  open_tab("/").click("Start your own")
  expect fields.map(field => tab.value(field)) == entries
}

test "a form can be finished after another tab has removed a region that it had chosen" {
  other = open_tab("/")
  other.click("Contracts")
  other.click("Add region")
  other.type("Name", "Brazil")
  other.click("Save")
  (form, regions) = each((Form.outage, "Asia Pacific"), (Form.customer, "US East, Europe"))
  tab = begin(form)
  tab.click("Brazil")
  other.click("Remove Brazil")
  tab.click("Save")
  expect errors(tab) == ["One of those regions has been removed. Uncheck it, and save again."]
  tab.click("A removed region")
  tab.click("Save")
  expect tab.has_text(css("tr", showing: "Our work"), regions)
}

test "a Save that clashes with another tab's is stopped until one of the two is chosen" {
  (choice, due, total) =
    each(("Keep mine", "$300.00", "$5,835.00"), ("Use theirs", "$500.00", "$6,035.00"))
  (first, second) = (open_tab("/"), open_tab("/"))
  first.click("Contracts")
  first.click("Edit Kite & Anchor")
  first.type("Monthly fee (USD)", "3000")
  change_contract(second, "Edit Kite & Anchor", "Monthly fee (USD)", "5000")
  first.click("Save")
  expect first.has_text(css("dialog"), "This changed to “5000.00” while you were editing.")
  first.click(choice)
  first.click("Save")
  expect dues(first)[1] == due and dues(first)[6] == total
}

test "no control moves while the mouse is down, as each mistake of a refused Save is mended" {
  set_time_limit(120s)
  chosen = sample(each(Form.all))
  tab = open_tab("/")
  tab.resize(each(1280, 360), 1200)
  tab.click("Contracts")
  for button in chosen.blank_openers { tab.click(button) }
  for entry in chosen.entries {
    tab.type(entry.field, if entry.field == minimum { "ten" } else { "" })
  }

  tab.click("Save")
  expect errors(tab).size >= chosen.entries.size

  controls = css("dialog input, dialog select, dialog button")
  for entry in chosen.entries {
    tab.type(entry.field, entry.ours)
    tab.hover(css("dialog h2"))
    boxes = tab.bounding_boxes(controls)
    tab.pointer_down()
    wait(100ms)
    expect not tab.is_focused(entry.field)
    expect tab.bounding_boxes(controls) == boxes
    tab.pointer_up()
  }
}

test "an outage's form keeps the end that another tab saved before it removed the outage" {
  (first, second) = (open_tab("/"), open_tab("/"))
  first.click("Outages")
  first.click("Edit Queue backlog")
  first.type("What happened", "Queue backlog, part 1")
  if each(false, true) { first.hide() }
  end_backlog_at(second, "20:00")
  second.click("Outages")
  second.click("Remove Queue backlog")
  first.show()
  expect first.value("What happened") == "Queue backlog, part 1"
  expect first.value("Ended (UTC)") == "2026-12-27T20:00"

  first.click("Save")
  expect totals(second) == ["74.3 min", "45.2 min", "19.65 min"]
  expect second.has_text(css(".verdict"), "$7,325.00 is due to 5 customers.")
  expect second.is_visible("Queue backlog, part 1")
}

test "a customer's form keeps the fee that another tab saved before it removed the customer" {
  (first, second) = (open_tab("/"), open_tab("/"))
  first.click("Contracts")
  first.click("Edit Kite & Anchor")
  change_contract(second, "Edit Kite & Anchor", "Monthly fee (USD)", "3000")
  second.click("Remove Kite & Anchor")
  expect first.value("Monthly fee (USD)") == "3000.00"
  first.click("Save")
  expect dues(second)[5..] == ["$300.00", "$5,835.00"]
}

// Adds a plan called Gold, which has no customers and so can be removed.
fn add_gold(tab: BrowserTab) {
  tab.click("Contracts")
  tab.click("Add plan")
  tab.type("Name", "Gold")
  tab.type("Credit (% of fee), level 1", "5")
  tab.click("Save")
}

test "a plan's form keeps the minimum that another tab saved before it removed the plan" {
  (first, second) = (open_tab("/"), open_tab("/"))
  add_gold(first)
  first.click("Edit Gold")
  enter_minimum(second, "Gold", "100")
  second.click("Remove Gold")
  expect first.value(minimum) == "100.00"
  first.click("Save")
  expect minimums(second) == ["At least $100.00"]
}

// Which of a form's fields are typed in before another tab changes them all.
type Typed = nothing | first | everything

// The open form's fields with what they hold, and its boxes that are checked.
fn controls(tab: BrowserTab) -> List<Text> {
  screen = tab.screen()
  lines = screen.lines()
  first = lines.find_where(line => line.has('<')) else panic("a form is open")
  lines[first..].filter(line => line.has('<') or line.contains(", on]")).map(line => "{line}")
}

test "whatever either tab changed, a form stays as it was at a removal, and Save stores just that" {
  set_time_limit(120s)
  (form, typed) = (each(Form.all), each(Typed.all))
  chosen = sample(form)
  name = chosen.unused else return
  (first, second) = (open_tab("/"), open_tab("/"))
  if form == :region { add_region(first, name) }
  if form == :plan { add_gold(first) }
  for tab in [first, second] {
    tab.click(chosen.sheet)
    tab.click("Edit {name}")
  }

  for i, entry in chosen.entries {
    is_ours = typed == :everything or (typed == :first and i == 0)
    if is_ours { first.type(entry.field, entry.ours) }
    second.type(entry.field, entry.theirs)
  }

  if form is :outage | :customer { second.click("US East") }
  if form == :customer { second.type("Plan", "Enterprise") }
  if form == :plan {
    second.click("Add level")
    second.type("Uptime below (%), level 2", "99")
    second.type("Credit (% of fee), level 2", "50")
  }

  second.click("Save")
  shown = controls(first)

  // Its removal is undone and made again, too.
  for button in ["Remove Theirs", "Undo the last change", "Remove Theirs"] {
    second.click(button)
    expect controls(first) == shown
  }

  first.click("Save")
  expect first.count(css("dialog")) == 0
  second.click(if typed == :nothing { "Edit Theirs" } else { "Edit Ours" })
  expect controls(second) == shown
}

// Each mistake that a form can be mended of in some other way than the field that was wrong, or
// that only the book can find.
type Mistake = early_end | early_close | region_name | plan_name | customer_name | lost_region

// Opens a form, and makes that mistake in it.
fn make(mistake: Mistake) -> BrowserTab {
  (form, field, entry) = match mistake {
    :early_end => (Form.outage, "Ended (UTC)", "2026-12-08T17:00")
    :early_close => (Form.outage, "Window closed (UTC)", "2026-12-08T17:00")
    :region_name => (Form.region, "Name", "US East")
    :plan_name => (Form.plan, "Name", "Enterprise")
    :customer_name => (Form.customer, "Name", "Maison Verte")
    :lost_region => (each(Form.outage, Form.customer), "", "")
  }

  tab = begin(form)
  if mistake == :lost_region {
    other = open_tab("/")
    add_region(other, "Brazil")
    tab.click("Brazil")
    other.click("Remove Brazil")
  } else {
    tab.type(field, entry)
  }

  tab
}

fn mend(tab: BrowserTab, mistake: Mistake) {
  (earlier, later) = ("2026-12-08T16:59", "2026-12-08T18:01")
  match mistake {
    :early_end | :early_close => {
      (start, end) = if mistake == :early_end {
        ("Started", "Ended")
      } else {
        ("Window opened", "Window closed")
      }

      (field, entry) = each((start, earlier), (end, later))
      tab.type("{field} (UTC)", entry)
    }
    :region_name | :plan_name | :customer_name => tab.type("Name", "Our work")
    :lost_region => tab.click("A removed region")
  }
}

test "a refusal's message stays until its mistake is mended, by any field, and no longer" {
  set_time_limit(120s)
  mistake = each(Mistake.all)
  tab = make(mistake)
  tab.click("Save")
  wait(1s)
  expect errors(tab).size == 1
  mend(tab, mistake)
  expect errors(tab).is_empty() and tab.count(css("[aria-invalid=true]")) == 0
  tab.click("Save")
  expect tab.count(css("dialog")) == 0
}

test "a form is headed New just while its record is out of the book" {
  (name, noun) = each(("Brazil", "region"), ("Gold", "plan"), ("Maison Verte", "customer"))
  (first, second) = (open_tab("/"), open_tab("/"))
  add_region(second, "Brazil")
  add_gold(second)
  first.click("Contracts")
  first.click("Edit {name}")
  expect first.texts(css("dialog h2")) == ["Edit {noun}"]
  second.click("Remove {name}")
  expect first.texts(css("dialog h2")) == ["New {noun}"]
  second.click("Undo the last change")
  expect first.texts(css("dialog h2")) == ["Edit {noun}"]
}

test "a customer's form can be finished after another tab has removed the plan that it had chosen" {
  (first, second) = (open_tab("/"), open_tab("/"))
  add_gold(second)
  first.click("Contracts")
  first.click("Edit Kite & Anchor")
  first.type("Plan", "Gold")
  second.click("Remove Gold")
  first.click("Save")
  expect errors(first) == ["Choose one of the options."]
  first.type("Plan", "Enterprise")
  expect errors(first).is_empty()
  first.click("Save")
  expect dues(first)[1] == "$600.00" and dues(first)[6] == "$6,135.00"
}
