import ./helpers { announced, incident, span }

fn charged(outages: [Outage]) -> List<Text> {
  resolve(outages, span("01 00:00", "2027-01-01 00:00"), 72).map(charge => {
    "{charge.span.from.clock()}-{charge.span.to.clock()} to {outages[charge.position].id}"
  })
}

expect charged([]).is_empty()

test "a worse outage takes the middle out of a milder one, in either order" {
  mild = incident(1, "03 10:00", "03 11:00", 20)
  severe = incident(2, "03 10:20", "03 10:30", 90)
  expect charged([mild, severe]) == ["10:00-10:20 to 1", "10:20-10:30 to 2", "10:30-11:00 to 1"]
  expect charged([severe, mild]) == charged([mild, severe])
}

test "an outage that's entered twice is charged once" {
  twice = [incident(1, "03 10:00", "03 11:00", 50), incident(2, "03 10:00", "03 11:00", 50)]
  expect charged(twice) == ["10:00-11:00 to 1"]
}

test "excused maintenance doesn't hide an incident that happens during it" {
  work =
    announced(incident(1, "10 02:00", "10 03:10", 100), span("10 02:00", "10 03:00"), "01 09:00")
  expect charged([work, incident(2, "10 02:40", "10 02:50", 5)])
    == ["02:40-02:50 to 2", "03:00-03:10 to 1"]
}

test "only the minutes inside the period are charged" {
  early = incident(1, "2026-11-30 23:00", "01 00:15", 100)
  late = incident(2, "31 23:50", "9999-01-01 00:00", 100)
  expect charged([late, early]) == ["00:00-00:15 to 1", "23:50-00:00 to 2"]
}
