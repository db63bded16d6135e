// How figures, times and reasons are written.
// Minutes are never rounded, so a printed column adds up.
import locale
import time
import ./rules/backup_reader { BadBackup }
import ./rules/books { Refusal }
import ./rules/currencies { has_hundredths }
import ./rules/outages { NoticeHours, Outage }
import ./rules/spans { Minute, Month, Span, minutes_a_day }
import ./rules/statements { Account, Statement }
import ./rules/units { Downtime, Money, Percent }

// All the decimal places that aren't zero, and at least `places` of them.
pub fn exact(downtime: Downtime, places: Size = 0) -> Text {
  require downtime >= 0

  whole = (downtime.units / 10_000).with_commas()
  fraction = fraction_of(downtime).pad_end(places, fill: '0')
  if fraction.is_empty() { whole } else { "{whole}.{fraction}" }
}

// The number of decimal places at which these figures line up.
pub fn places_for(figures: [Downtime]) -> Size {
  figures.map(it => fraction_of(it).size).max() else 0
}

fn fraction_of<D: Decimal>(number: D) -> Text {
  var digits: Text = number.text().cut('.').1 else ""
  while digits.ends_with("0") { digits.truncate(digits.size - 1) }
  digits
}

pub fn minutes(downtime: Downtime) -> Text { "{exact(downtime)} min" }

pub fn percent<D: Decimal>(number: D) -> Text {
  (whole, fraction) = (number.to_int(:down), fraction_of(number))
  if fraction.is_empty() { "{whole}%" } else { "{whole}.{fraction}%" }
}

// A length of time on the clock, such as "2 h 5 min".
pub fn length(clock_minutes: Int) -> Text {
  (hours, rest) = (clock_minutes / 60, clock_minutes % 60)
  if hours == 0 { return "{rest} min" }
  if rest == 0 { "{hours.with_commas()} h" } else { "{hours.with_commas()} h {rest} min" }
}

pub fn month(shown: Month) -> Text { "{time.month_names[shown.month - 1]} {shown.year}" }

pub fn date(shown: time.Date) -> Text {
  "{shown.day} {time.month_names[shown.month - 1]} {shown.year}"
}

pub fn day(minute: Minute) -> Text {
  date = minute.date()
  "{date.day} {time.month_names[date.month - 1].first_bytes(3)}"
}

fn moment(minute: Minute) -> Text { "{day(minute)} {minute.clock()}" }

pub fn times(span: Span) -> Text {
  if span.from.date() == span.to.date() { return "{moment(span.from)}–{span.to.clock()}" }

  // Without its years, a span that ends in the wrong one would look short.
  if span.minutes() > 31 * minutes_a_day { return "{with_year(span.from)} – {with_year(span.to)}" }
  "{moment(span.from)} – {moment(span.to)}"
}

fn with_year(minute: Minute) -> Text { "{day(minute)} {minute.date().year} {minute.clock()}" }

// The percentage is rounded away from 100, which is kept for using exactly the allowance.
pub fn balance(used: Downtime, allowed: Downtime) -> Text {
  if allowed == 0 {
    return if used == 0 { "None allowed, none used" } else { "{minutes(used)} over" }
  }

  if used > allowed {
    "{(used.units * 100).ceil_div(allowed.units).with_commas()}% used, {minutes(used - allowed)} over"
  } else {
    "{used.units * 100 / allowed.units}% used, {minutes(allowed - used)} left"
  }
}

// Says why maintenance was or wasn't excused. An incident needs no such note.
pub fn ruling(outage: Outage, notice: NoticeHours) -> Text? {
  told = try outage.announcement
  given = told.minutes_of_notice()
  if given < 0 { return "Not excused: announced after its window opened" }
  window = outage.excused_window(notice)
    else return "Not excused: {length(given)} of notice, and {notice} h is required"
  inside = window.shared_with(outage.span) else return "Not excused: it missed its window"
  outside = outage.span.minutes() - inside.minutes()
  if outside > 0 {
    return "Partly excused: {length(outside)} fell outside its window"
  }

  "Excused: inside its window, with {length(given)} of notice"
}

// Says that these regions were added after this month was closed, if there are any.
pub fn left_out(regions: [Text], closed: Month) -> Text? {
  if regions.is_empty() { return none }
  "{month(closed)} was closed without {locale.list(regions)}, where this counts for nothing."
}

// A fee is kept as it was entered, so it may have hundredths in a currency that has none.
fn needs_decimals(amount: Money, currency: Str) -> Bool {
  has_hundredths(currency) or amount.units % 100 != 0
}

pub fn money(amount: Money, currency: Str) -> Text {
  locale.money(amount, currency, decimals: if needs_decimals(amount, currency) { 2 } else { 0 })
}

// The same figure with no sign or commas, for a file or a field.
pub fn plain_money(amount: Money, currency: Str) -> Text {
  if needs_decimals(amount, currency) { "{amount}" } else { "{amount.to_int(:down)}" }
}

pub fn total_due(statement: Statement) -> Text {
  owed = statement.accounts.count(account => account.due() > 0)
  if owed == 0 { return "No credits are due." }
  total = money(statement.credits_due(), statement.terms.currency)
  "{total} is due to {owed.with_noun("customer", "customers")}."
}

pub fn still_owed(correction: Statement) -> Text {
  total = correction.credits_due()
  if total == 0 { return "Nothing is still owed." }
  "{money(total, correction.terms.currency)} is still owed."
}

// Up to a hundred, only eight, eleven, eighteen and the eighties begin with a vowel's sound.
fn a_credit_of(share: Percent) -> Text {
  article = if share.to_int(:down) is 8 | 11 | 18 | 80..=89 { "an" } else { "a" }
  "{article} {percent(share)} credit"
}

// How close a customer came to the next level of credit.
pub fn closeness(account: Account) -> Text {
  if account.plan.levels.is_empty() { return "This plan has no credits" }
  next = account.next else return "Already at the top level"
  credit = a_credit_of(next.level.credit)
  if next.distance == 0 {
    "Right on the line for {credit}"
  } else {
    "{minutes(next.distance)} short of {credit}"
  }
}

pub fn refusal(reason: Refusal) -> Text {
  match reason {
    :name_taken => "That name is already taken."
    :no_such_region => "One of those regions has been removed. Uncheck it, and save again."
    :no_such_plan => "That plan has been removed."
    :in_use(user) => "It can't be removed while “{user}” uses it."
    :in_closed_month(user) => "It can't be removed while {month(user)}, which is closed, has it."
    :not_ended(early) => "{month(early)} can't be closed until it has ended in UTC."
    :already_closed => "That month is already closed."
    :not_closed => "That month isn't closed."
    :nothing_to_correct => "No total differs from the latest issue's."
    :out_of_date => "Another tab has made changes, which are now shown. Check them, and try again."
  }
}

pub fn bad_backup(fault: BadBackup) -> Text {
  match fault {
    :unreadable => "That isn't a backup from this page, so nothing has changed."
    :repeats(records, name) =>
      "That backup has two {records} called “{name}”, so nothing has changed."
    :unknown_field(name) =>
      "That backup has an unknown field called “{name}”, so nothing has changed."
  }
}
