// What's in a form isn't lost until the person cancels it.
import test_tabs { BrowserTab, css, open_tab }
import ./steps { errors }

with test_tabs

// Each form, with the way to open it and its first field.
table Form | sheet: Str  | opener: Str            | field: Str {
  outage   | "Outages"   | "Edit Kernel patching" | "What happened"
  region   | "Contracts" | "Edit Europe"          | "Name"
  plan     | "Contracts" | "Edit Standard"        | "Name"
  customer | "Contracts" | "Edit Halcyon Bank"    | "Name"
  terms    | "Contracts" | "Edit terms"           | "Name of the service"
}

table other_fields(form: Form) -> List<Text> {
  :outage   => ["Started (UTC)", "Ended (UTC)", "Requests that failed (%)", "Window closed (UTC)"]
  :region   => []
  :plan     => ["Uptime below (%), level 1", "Credit (% of fee), level 3"]
  :customer => ["Monthly fee (USD)"]
  :terms    => ["Uptime target (%)"]
}

fn begin(form: Form) -> BrowserTab {
  tab = open_tab("/")
  tab.click(form.sheet)
  tab.click(form.opener)
  tab.type(form.field, "Our work")
  tab
}

test "the browser asks before a reload just while a form has entries that aren't saved" {
  tab = begin(each(Form.all))
  ending: Str? = each(none, "Save", "Cancel")
  if ending is some(button) { tab.click(button) }
  tab.reload()
  expect tab.browser_messages().has("Leave site?") == (ending is none)
}

test "every form keeps its entries when another tab removes everything" {
  form = each(Form.all)
  tab = begin(form)
  fields = other_fields(form) + ["{form.field}"]
  entries = fields.map(field => tab.value(field))
  open_tab("/").click("Start your own")
  expect fields.map(field => tab.value(field)) == entries
}

test "a form can be finished after another tab has removed a region that it had chosen" {
  other = open_tab("/")
  other.click("Contracts")
  other.click("Add region")
  other.type("Name", "Brazil")
  other.click("Save")
  (form, regions) = each((Form.outage, "Asia Pacific"), (Form.customer, "US East, Europe"))
  tab = begin(form)
  tab.click("Brazil")
  other.click("Remove Brazil")
  tab.click("Save")
  expect errors(tab) == ["One of those regions has been removed. Uncheck it, and save again."]
  tab.click("A removed region")
  tab.click("Save")
  expect tab.has_text(css("tr", showing: "Our work"), regions)
}
