// Each of the page's forms, for the tests that go through them all.
import test_tabs { BrowserTab, open_tab }

pub type Form = outage | region | plan | customer | terms

// A field, with two entries that fit it. Neither is what its record has.
pub data Entry { field: Text, ours: Text, theirs: Text }

pub data Sample {
  sheet: Text,
  // The button that opens it on one of the example's records.
  opener: Text,
  // The buttons that open it on a new record, if it can add one, with every field drawn.
  blank_openers: List<Text>,
  // A record that nothing uses, so that it can be removed. The example lacks Brazil and Gold.
  unused: Text?,
  // The first is its name.
  entries: List<Entry>,
}

// It's the one field in which a blank isn't a mistake.
pub const minimum = "Minimum credit (USD)"

pub fn sample(form: Form) -> Sample {
  match form {
    :outage => Sample {
      sheet: "Outages",
      opener: "Edit Kernel patching",
      blank_openers: ["Add outage", "This was announced maintenance"],
      unused: "Kernel patching",
      entries: [
        entry("What happened", "Ours", "Theirs"),
        entry("Started (UTC)", "2026-12-08T17:00", "2026-12-08T17:30"),
        entry("Ended (UTC)", "2026-12-08T20:00", "2026-12-08T20:30"),
        entry("Requests that failed (%)", "1.25", "2.75"),
        entry("Window opened (UTC)", "2026-12-08T16:00", "2026-12-08T16:30"),
        entry("Window closed (UTC)", "2026-12-08T21:00", "2026-12-08T21:30"),
        entry("Customers were told (UTC)", "2026-12-02T10:00", "2026-12-08T10:00"),
      ],
    }
    :region => Sample {
      sheet: "Contracts",
      opener: "Edit Europe",
      blank_openers: ["Add region"],
      unused: "Brazil",
      entries: [entry("Name", "Ours", "Theirs")],
    }
    :plan => Sample {
      sheet: "Contracts",
      opener: "Edit Standard",
      blank_openers: ["Add plan"],
      unused: "Gold",
      entries: [
        entry("Name", "Ours", "Theirs"),
        entry("Uptime below (%), level 1", "99.125", "99.375"),
        entry("Credit (% of fee), level 1", "1.25", "2.75"),
        entry(minimum, "1.25", "2.75"),
      ],
    }
    :customer => Sample {
      sheet: "Contracts",
      opener: "Edit Halcyon Bank",
      blank_openers: ["Add customer"],
      unused: "Maison Verte",
      entries: [entry("Name", "Ours", "Theirs"), entry("Monthly fee (USD)", "1.25", "2.75")],
    }
    :terms => Sample {
      sheet: "Contracts",
      opener: "Edit terms",
      blank_openers: ["Edit terms"],
      unused: none,
      entries: [
        entry("Name of the service", "Ours", "Theirs"),
        entry("Uptime target (%)", "99.125", "99.375"),
        entry("Notice for maintenance (hours)", "1", "2"),
        entry("Currency code", "EUR", "GBP"),
      ],
    }
  }
}

fn entry(field: Str, ours: Str, theirs: Str) -> Entry { Entry { field, ours, theirs } }

// Opens the form on one of the example's records in a new tab, and types another name.
pub fn begin(form: Form) -> BrowserTab {
  (tab, chosen) = (open_tab("/"), sample(form))
  tab.click(chosen.sheet)
  tab.click(chosen.opener)
  tab.type(chosen.entries[0].field, "Our work")
  tab
}
