// Time as a statement counts it, which is in whole minutes of UTC.
import json { Json }
import time { YearMonth }

pub const minutes_a_day = 1440

// A minute, counted from the start of 1970. The calendar ends in 9999, so the last one begins that
// year.
pub type Minute = distinct Int where 0 <= it <= 4_222_846_080

// It's written as 2026-12-03T14:02, which is what a browser's date and time field holds.
pub Minute is Shown {
  fn text(self) -> Text { "{@date()}T{@clock()}" }
}

pub Minute is FromText {
  misfit = "must be a date and a time, from 1970 to 9998"

  fn read(text: Str) -> Minute? {
    moment = try time.parse("{text}:00Z")
    Minute.of(moment.ms().floor_div(60_000))
  }
}

pub fn Minute.date(self) -> time.Date { time.Date.from_day_number(Int(self) / minutes_a_day) }

// The time of day, such as 14:02.
pub fn Minute.clock(self) -> Text {
  since_midnight = Int(self) % minutes_a_day
  "{(since_midnight / 60).zero_pad(2)}:{(since_midnight % 60).zero_pad(2)}"
}

// The minutes from `from` up to `to`, which is left out. So 14:00 to 14:05 is five minutes.
pub data Span { from: Minute, to: Minute } where from < to, "The end has to come after the start."
pub Span is Json

// A `where` can't name a constant, so spans.tests checks that this is the message above.
pub const out_of_order = "The end has to come after the start."

pub fn Span.minutes(self) -> Int { Int(@to) - Int(@from) }

pub fn Span.last_minute(self) -> Minute { Minute(Int(@to) - 1) }

pub fn Span.has(self, minute: Minute) -> Bool { @from <= minute < @to }

// The minutes that are in both spans, if there are any.
pub fn Span.shared_with(self, other: Span) -> Span? {
  claim every minute: Minute {
    (result is some(shared) and shared.has(minute)) == (@has(minute) and other.has(minute))
  }

  (from, to) = (max(@from, other.from), min(@to, other.to))
  if from < to { Span { from, to } } else { none }
}

// A calendar month that starts and ends at a Minute.
pub type Month = YearMonth where 1970 <= it.year < 9999

pub fn span_of(month: Month) -> Span {
  claim result.minutes() == time.days_in_month(month.year, month.month) * minutes_a_day

  // It begins at midnight on the first.
  claim result.from.date() == month.first_day() and Int(result.from) % minutes_a_day == 0

  from = month.first_day().day_number() * minutes_a_day
  length = time.days_in_month(month.year, month.month) * minutes_a_day
  Span { from: Minute(from), to: Minute(from + length) }
}

pub fn Minute.month(self) -> Month? { Month.of(@date().year_month()) }
