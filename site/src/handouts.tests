// What a customer or billing is sent, in the less usual cases.
import test_tabs { open_tab }
import ./views/steps { billing_rows, fill_outage, letter_to }

with test_tabs

test "a letter lists only the worst region's outages, and only their minutes in the month" {
  tab = open_tab("/")
  expect letter_to(tab, "Tidewater Games").lines().filter(it => it.starts_with("- ")) == [
    "- 3 Dec 14:02–14:47, Bad deploy of checkout: 3.6 min, leaving out 5.4 min of overlap",
    "- 3 Dec 14:20–14:38, Database failover: 18 min",
    "- 3 Dec 14:31–15:06, Retry storm: 16.8 min, leaving out 4.2 min of overlap",
    "- 15 Dec 09:12–09:36, DNS provider outage: 8.4 min",
    "- 18 Dec 05:00–05:25, Load balancer swap: 20 min",
    "- 27 Dec 19:30–19:52, Queue backlog: 5.5 min",
  ]
  expect letter_to(tab, "Sakura Logistics")
    .contains("- 1 Dec 00:00–00:09, Expired TLS certificate: 9 min\n")
}

test "a letter's line gives both what was excused and what overlapped" {
  tab = open_tab("/")
  fill_outage(tab, "Bad config", "2026-12-10T01:59", "2026-12-10T03:04", "100")
  tab.click("Europe")
  tab.click("Save")
  expect letter_to(tab, "Maison Verte").contains(
    "Database upgrade: 10 min, leaving out 60 min of announced maintenance and 4 min of overlap\n"
  )
}

test "a letter lists maintenance even if none of it counts, and has no list in a quiet month" {
  tab = open_tab("/")
  tab.click("Outages")
  for title in ["Expired TLS certificate", "DNS provider outage", "Undersea cable fault"] {
    tab.click("Remove {title}")
  }

  tab.click("Statement")
  expect letter_to(tab, "Sakura Logistics")
    .contains("Kernel patching: 0 min, leaving out 20 min of announced maintenance\n")
  tab.click("Next month")
  expect letter_to(tab, "Sakura Logistics") == """
    Dear Sakura Logistics,

    In January 2027, Larkspur Payments API had 100.000% uptime in Asia Pacific.

    No credit is due under your Enterprise plan.
    """
}

test "an odd name can't shift a column or run as a formula, and a huge fee keeps its cents" {
  tab = open_tab("/")
  tab.click("Contracts")
  tab.click("Edit Halcyon Bank")
  tab.type("Name", `=Big, "Bank"`)
  tab.type("Monthly fee (USD)", "999999999999.93")
  tab.click("Save")
  tab.click("Statement")
  expect letter_to(tab, `=Big, "Bank"`)
    .ends_with("25% of your $999,999,999,999.93 fee. You are due $249,999,999,999.99.")
  expect billing_rows(tab)[1]
    == `"2026-12","'=Big, ""Bank""","Enterprise","US East","72.3000","99.838","999999999999.93","25.00","249999999999.99","USD"`
}

test "the CSV says that it's UTF-8, so that Excel doesn't garble an accented name" {
  tab = open_tab("/")
  tab.click("Contracts")
  tab.click("Edit Halcyon Bank")
  tab.type("Name", "Crédit Côtier")
  tab.click("Save")
  tab.click("Statement")
  expect billing_rows(tab)[1].contains("Crédit Côtier")
  expect tab.downloads()[0].body[..3] == [0xEF, 0xBB, 0xBF]
}
