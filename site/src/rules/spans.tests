import ./helpers { at, span }

expect Minute.read("1970-01-02T00:01") == Minute(1441)
expect Minute.read("0026-12-03T14:02") is none
expect Minute.read("2026-02-30T10:00") is none
expect Minute.read("9999-12-03T14:02") is none
expect Minute.read("") is none

test "a minute reads back from its text" (minute: Minute) {
  expect Minute.read("{minute}") == minute
}

test "a span has its first minute but not its last" {
  five = span("03 14:00", "03 14:05")
  expect five.minutes() == 5
  expect five.has(at("03 14:00")) and not five.has(at("03 14:05"))
  expect five.shared_with(span("03 14:05", "03 15:00")) is none
  expect five.shared_with(span("03 14:04", "03 15:00")) == span("03 14:04", "03 14:05")
}

test "a span that doesn't end after its start is refused in the words that the fields repeat" {
  end = each("14:00", "13:59")
  text = `{"from":"2026-12-03T14:00","to":"2026-12-03TEND"}`.replace("END", end)
  expect json.decode<Span>(text) fails json.Error { reason, .. } and "{reason}" == out_of_order
}

test "a month runs from midnight to midnight, and knows of leap years" {
  expect span_of(YearMonth { year: 2026, month: 12 }) == span("01 00:00", "2027-01-01 00:00")
  expect span_of(YearMonth { year: 2027, month: 2 }).minutes() == 40_320
  expect span_of(YearMonth { year: 2028, month: 2 }).minutes() == 41_760
}

test "every month has a span" (month: Month) {
  expect span_of(month).from.date() == month.first_day()
}
