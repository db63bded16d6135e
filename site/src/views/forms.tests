// What's in a form isn't lost until the person cancels it.
import test_tabs { BrowserTab, css, open_tab, wait }
import ./sample_forms { Form, begin, minimum, sample }
import ./steps { add_region, change_contract, dues, errors }

with test_tabs

test "the browser asks before a reload just while a form has entries that aren't saved" {
  tab = begin(each(Form.all))
  ending: Str? = each(none, "Save", "Cancel")
  if ending is some(button) { tab.click(button) }
  tab.reload()
  expect tab.browser_messages().has("Leave site?") == (ending is none)
}

test "a Save that clashes with another tab's is stopped until one of the two is chosen" {
  (choice, due, total) =
    each(("Keep mine", "$300.00", "$5,835.00"), ("Use theirs", "$500.00", "$6,035.00"))
  (first, second) = (open_tab("/"), open_tab("/"))
  first.click("Contracts")
  first.click("Edit Kite & Anchor")
  first.type("Monthly fee (USD)", "3000")
  change_contract(second, "Edit Kite & Anchor", "Monthly fee (USD)", "5000")
  first.click("Save")
  expect first.has_text(css("dialog"), "This changed to “5000.00” while you were editing.")
  first.click(choice)
  first.click("Save")
  expect dues(first)[1] == due and dues(first)[6] == total
}

test "no control moves while the mouse is down, as each mistake of a refused Save is mended" {
  set_time_limit(120s)
  chosen = sample(each(Form.all))
  tab = open_tab("/")
  tab.resize(each(1280, 360), 1200)
  tab.click("Contracts")
  for button in chosen.blank_openers { tab.click(button) }
  for entry in chosen.entries {
    tab.type(entry.field, if entry.field == minimum { "ten" } else { "" })
  }

  tab.click("Save")
  expect errors(tab).size >= chosen.entries.size

  controls = css("dialog input, dialog select, dialog button")
  for entry in chosen.entries {
    tab.type(entry.field, entry.ours)
    tab.hover(css("dialog h2"))
    boxes = tab.bounding_boxes(controls)
    tab.pointer_down()
    wait(100ms)
    expect not tab.is_focused(entry.field)
    expect tab.bounding_boxes(controls) == boxes
    tab.pointer_up()
  }
}

// Each mistake that a form can be mended of in some other way than the field that was wrong, or
// that only the book can find.
type Mistake = early_end | early_close | region_name | plan_name | customer_name | lost_region

// Opens a form, and makes that mistake in it.
fn make(mistake: Mistake) -> BrowserTab {
  (form, field, entry) = match mistake {
    :early_end => (Form.outage, "Ended (UTC)", "2026-12-08T17:00")
    :early_close => (Form.outage, "Window closed (UTC)", "2026-12-08T17:00")
    :region_name => (Form.region, "Name", "US East")
    :plan_name => (Form.plan, "Name", "Enterprise")
    :customer_name => (Form.customer, "Name", "Maison Verte")
    :lost_region => (each(Form.outage, Form.customer), "", "")
  }

  tab = begin(form)
  if mistake == :lost_region {
    other = open_tab("/")
    add_region(other, "Brazil")
    tab.click("Brazil")
    other.click("Remove Brazil")
  } else {
    tab.type(field, entry)
  }

  tab
}

fn mend(tab: BrowserTab, mistake: Mistake) {
  (earlier, later) = ("2026-12-08T16:59", "2026-12-08T18:01")
  match mistake {
    :early_end | :early_close => {
      (start, end) = if mistake == :early_end {
        ("Started", "Ended")
      } else {
        ("Window opened", "Window closed")
      }

      (field, entry) = each((start, earlier), (end, later))
      tab.type("{field} (UTC)", entry)
    }
    :region_name | :plan_name | :customer_name => tab.type("Name", "Our work")
    :lost_region => tab.click("A removed region")
  }
}

test "a refusal's message stays until its mistake is mended, by any field, and no longer" {
  set_time_limit(120s)
  mistake = each(Mistake.all)
  tab = make(mistake)
  tab.click("Save")
  wait(1s)
  expect errors(tab).size == 1
  mend(tab, mistake)
  expect errors(tab).is_empty() and tab.count(css("[aria-invalid=true]")) == 0
  tab.click("Save")
  expect tab.count(css("dialog")) == 0
}
