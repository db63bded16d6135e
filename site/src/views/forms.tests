// What's in a form isn't lost until the person cancels it.
import test_tabs { open_tab }

with test_tabs

// Each form, with the way to open it and its first field.
table Form | sheet: Str  | opener: Str            | field: Str {
  outage   | "Outages"   | "Edit Kernel patching" | "What happened"
  region   | "Contracts" | "Edit Europe"          | "Name"
  plan     | "Contracts" | "Edit Standard"        | "Name"
  customer | "Contracts" | "Edit Halcyon Bank"    | "Name"
  terms    | "Contracts" | "Edit terms"           | "Name of the service"
}

test "the browser asks before a reload just while a form has entries that aren't saved" {
  form = each(Form.all)
  tab = open_tab("/")
  tab.click(form.sheet)
  tab.click(form.opener)
  tab.type(form.field, "Our work")
  ending: Str? = each(none, "Save", "Cancel")
  if ending is some(button) { tab.click(button) }
  tab.reload()
  expect tab.browser_messages().has("Leave site?") == (ending is none)
}
