// What leaves the page besides the statement: a letter for a customer, and a file for billing.
import csv
import ./rules/ledgers { Item }
import ./rules/statements { Account, Statement }
import ./rules/uptime { uptime_after }
import ./words

// It gives only this customer's figures, so it can be sent as it is.
pub fn letter(statement: Statement, account: Account) -> Text {
  region = account.worst_region
  uptime = uptime_after(account.downtime, statement.days)
  aside = if account.customer.regions.size > 1 { ", the lowest of your regions" } else { "" }
  var paragraphs: List<Text> = [
    "Dear {account.customer.name},",
    "In {words.month(statement.month)}, {statement.terms.service} had {uptime}% uptime in {region.name}{aside}.",
  ]

  items = statement.regions.filter(it => it.region == region).flat_map(it => it.ledger.items)
  if not items.is_empty() {
    paragraphs.push(
      "That is {words.minutes(account.downtime)} of downtime, counting each minute once at the worst share of requests that failed. Times are in UTC."
    )
    paragraphs.push(items.map(letter_line).join("\n"))
  }

  paragraphs.push(outcome(account, statement.terms.currency))
  paragraphs.join("\n\n")
}

fn letter_line(item: Item) -> Text {
  var taken_off = List<Text>()
  if item.excused() > 0 {
    taken_off.push("{words.minutes(item.excused())} of announced maintenance")
  }

  if item.overlapped() > 0 {
    taken_off.push("{words.minutes(item.overlapped())} of overlap")
  }

  aside = if taken_off.is_empty() { "" } else { ", leaving out {taken_off.join(" and ")}" }
  "- {words.times(item.span)}, {item.outage.title}: {words.minutes(item.counted)}{aside}"
}

fn outcome(account: Account, currency: Str) -> Text {
  (entitled, due) = (entitlement(account, currency), words.money(account.due(), currency))
  if account.issued_before > 0 {
    rest = if account.due() > 0 { "are due a further {due}" } else { "nothing further is due" }
    return "{entitled} You have been credited {words.money(account.issued_before, currency)}, and {rest}."
  }

  if account.reached is none { entitled } else { "{entitled} You are due {due}." }
}

fn entitlement(account: Account, currency: Str) -> Text {
  plan = account.plan.name
  reached = account.reached else return "No credit is due under your {plan} plan."
  fee = words.money(account.customer.fee, currency)
  earned = "Uptime was below {words.percent(reached.level.below)}, so your {plan} plan credits {words.percent(account.credit)} of your {fee} fee."
  if not account.is_raised() { return earned }
  minimum = words.money(account.plan.minimum_credit(), currency)
  aside = if account.is_capped() { ", capped at your fee" } else { "" }
  "{earned} That is raised to the plan's minimum of {minimum}{aside}."
}

pub fn csv_name(statement: Statement) -> Text {
  if statement.stamp is some(stamp) and statement.is_correction() {
    return "credits-{statement.month}-issue-{stamp.number}.csv"
  }

  "credits-{statement.month}.csv"
}

pub fn credits_csv(statement: Statement) -> Text {
  var out = csv.Writer.for_people(',')
  out.write_row([
    "Month", "Customer", "Plan", "Worst region", "Downtime (min)", "Uptime (%)", "Fee",
    "Credit (%)", "Due", "Currency",
  ])
  for account in statement.accounts {
    out.write_row([
      "{statement.month}",
      account.customer.name,
      account.plan.name,
      account.worst_region.name,
      "{account.downtime}",
      "{uptime_after(account.downtime, statement.days)}",
      "{account.customer.fee}",
      "{account.credit}",
      words.plain_money(account.due(), statement.terms.currency),
      statement.terms.currency,
    ])
  }

  // Without this byte-order mark, Excel garbles names that aren't ASCII.
  "\u{feff}{out.take_text()}"
}
