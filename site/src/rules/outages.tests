import ./helpers { announced, at, incident, span }

// This starts ten minutes before its window, and ends twenty minutes after.
fn upgrade(sent: Str) -> Outage {
  announced(incident(1, "10 01:50", "10 03:20", 100), span("10 02:00", "10 03:00"), sent)
}

test "maintenance counts on either side of its window" {
  work = upgrade("01 09:00")
  times: List<Text> = ["01:49", "01:50", "01:59", "02:00", "02:59", "03:00", "03:19", "03:20"]
  counted = times.filter(clock => work.counts_at(at("10 {clock}"), 72))
  expect counted == ["01:50", "01:59", "03:00", "03:19"]
}

test "exactly enough notice will do, and a minute less won't" {
  expect upgrade("07 02:00").is_excused_at(at("10 02:30"), 72)
  expect not upgrade("07 02:01").is_excused_at(at("10 02:30"), 72)
}

test "a window can't be announced once it has opened, even if no notice is due" {
  expect upgrade("10 02:00").is_excused_at(at("10 02:30"), 0)
  expect not upgrade("10 02:01").is_excused_at(at("10 02:30"), 0)
}

test "an incident is never excused" (minute: Minute, notice: NoticeHours) {
  expect not incident(1, "10 01:50", "10 03:20", 100).is_excused_at(minute, notice)
}
