import ./rules/helpers { announced, incident, span }

expect exact(1200) == "1,200"
expect exact(0.0301) == "0.0301"
expect exact(7.5, places: 2) == "7.50"
expect places_for([1, 2.25, 0.5]) == 2
expect percent(Percent(100)) == "100%" and percent(Percent.units(250)) == "2.5%"
expect length(59) == "59 min" and length(120) == "2 h" and length(125) == "2 h 5 min"
expect balance(40, 40) == "100% used, 0 min left"
expect balance(40.01, 40) == "101% used, 0.01 min over"
expect balance(39.99, 40) == "99% used, 0.01 min left"
expect balance(3, 0) == "3 min over"
expect balance(0, 0) == "None allowed, none used"
expect times(span("03 14:02", "03 14:47")) == "3 Dec 14:02–14:47"
expect times(span("2026-11-30 23:48", "01 00:09")) == "30 Nov 23:48 – 1 Dec 00:09"

test "a printed figure loses nothing" (units: u32) {
  downtime = Downtime.units(units)
  expect Downtime.read(exact(downtime).replace(",", "")) == downtime
}

fn ruling_for(from: Str, to: Str, sent: Str) -> Text? {
  ruling(announced(incident(1, from, to, 100), span("10 02:00", "10 03:00"), sent), 72)
}

test "a ruling gives its reason" {
  expect ruling(incident(1, "10 02:00", "10 03:00", 100), 72) is none
  expect ruling_for("10 02:00", "10 03:00", "07 02:00")
    == "Excused: inside its window, with 72 h of notice"
  expect ruling_for("10 01:55", "10 03:10", "07 02:00")
    == "Partly excused: 15 min fell outside its window"
  expect ruling_for("10 03:00", "10 03:10", "07 02:00") == "Not excused: it missed its window"
  expect ruling_for("10 02:00", "10 03:00", "07 02:01")
    == "Not excused: 71 h 59 min of notice, and 72 h is required"
  expect ruling_for("10 02:00", "10 03:00", "10 02:01")
    == "Not excused: announced after its window opened"
}

test "maintenance that's announced as its window opens is excused if no notice is due" {
  work =
    announced(incident(1, "10 02:00", "10 03:00", 100), span("10 02:00", "10 03:00"), "10 02:00")
  expect ruling(work, 0) == "Excused: inside its window, with 0 min of notice"
}

test "a credit has the article that it's spoken with" {
  shares: List<Percent> = [0.8, 1, 7.99, 8, 8.5, 10, 11, 11.25, 18, 28, 79.99, 80, 89.99, 90, 100]
  expect shares.map(a_credit_of) == [
    "a 0.8% credit", "a 1% credit", "a 7.99% credit", "an 8% credit", "an 8.5% credit",
    "a 10% credit", "an 11% credit", "an 11.25% credit", "an 18% credit", "a 28% credit",
    "a 79.99% credit", "an 80% credit", "an 89.99% credit", "a 90% credit", "a 100% credit",
  ]
}
