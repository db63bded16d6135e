import ../rules/currencies { has_hundredths }
import ../rules/records { Terms }

// The statement's small print, so that a reader who has only the paper can check it.
pub view Method(terms: Terms, has_raised_credit: Bool, is_correction: Bool) {
  <section class="part">
    <header><h2>"How this is counted"</h2></header>
    <dl>
      <Rule name="Downtime">
        "Each minute counts at the share of requests that failed, so 10 minutes at 40% is 4. Only minutes in the month count, in UTC."
      </Rule>
      <Rule name="Overlap">
        "Where outages overlap in a region, each minute counts once, on the line of the worst. A tie goes to the one that began first."
      </Rule>
      <Rule name="Maintenance">
        "It's excused only inside its window, and only if that was announced at least {terms.notice.with_noun("hour", "hours")} before it opened. An incident at the same time still counts."
      </Rule>
      <Rule name="Credits">
        "A customer gets the largest credit that their worst region reached. Minutes are exact, uptime is rounded down, and money is rounded up."
        if not has_hundredths(terms.currency) {
          " A credit is a whole number of {terms.currency}, and is rounded down if it would otherwise be more than the fee."
        }
        if has_raised_credit {
          " A plan may have a minimum, to which a smaller credit is raised, but never above the fee."
        }
      </Rule>
      if is_correction {
        <Rule name="Corrections">
          "Only the part of a credit that this month's earlier issues didn't give is due. A credit is never taken back, or set against another customer or month."
        </Rule>
      }
    </dl>
  </section>
}

view Rule(name: Str, children: view()) {
  <div><dt>{name}</dt><dd>children()</dd></div>
}
