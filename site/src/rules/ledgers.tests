import ./episodes { episodes_of }
import ./helpers { announced, incident, span }
import ./outages { Announcement }
import ./units { Share }

fn december(outages: [Outage]) -> Ledger {
  Ledger(outages, 1, span("01 00:00", "2027-01-01 00:00"), 72)
}

fn figures(item: Item) -> (Downtime, Downtime, Downtime, Downtime) {
  (item.reported(), item.excused(), item.overlapped(), item.counted)
}

test "each line says what was reported, excused, overlapped and counted" {
  work =
    announced(incident(1, "10 02:00", "10 03:20", 50), span("10 02:00", "10 03:00"), "01 09:00")
  ledger = december([incident(2, "10 03:14", "10 03:30", 75), work])
  expect ledger.items.map(figures) == [(40, 30, 3, 7), (12, 0, 0, 12)]
  expect ledger.total == 19
}

test "a tie goes to the outage that began first, though it was entered last" {
  ledger =
    december([incident(1, "03 10:10", "03 10:40", 100), incident(2, "03 10:00", "03 10:30", 100)])
  expect ledger.items.map(item => (item.outage.id, item.counted)) == [(2, 30), (1, 10)]
}

test "other regions and other months are left out" {
  elsewhere = Outage { ..incident(1, "03 10:00", "03 11:00", 100), regions: [2] }
  ledger = december([elsewhere, incident(2, "2026-11-30 23:00", "01 00:00", 100)])
  expect ledger.items.is_empty() and ledger.total == 0
}

test "a limit isn't passed by just reaching it" {
  ledger = december([incident(1, "03 10:00", "03 10:20", 50)])
  expect ledger.minute_past(10) is none
  expect ledger.minute_past(5)?.clock() == "10:10"
}

test "outages that touch are drawn together, and those a minute apart aren't" {
  ledger = december([
    incident(1, "03 10:00", "03 10:20", 50),
    incident(2, "03 10:20", "03 10:30", 50),
    incident(3, "03 10:31", "03 10:40", 50),
  ])
  expect episodes_of(ledger).map(it => it.span)
    == [span("03 10:00", "03 10:30"), span("03 10:31", "03 10:40")]
}

// The generated outages are crowded into a few hours, so that they overlap and tie often.
type Offset = Int where 0 <= it <= 120
type Pick = Int where 0 <= it <= 3
data Sketch { run: (Offset, Offset), share: Pick, region: Pick, told: (Offset, Offset, Offset)? }

const shares: [Share; 4] = [0.01, 33.33, 50, 100]

fn sketched_span(start: Offset, length: Offset) -> Span {
  Span { from: Minute(1000 + start), to: Minute(1001 + start + length) }
}

fn Sketch.outage(self, id: Int) -> Outage {
  Outage {
    id,
    title: "Outage",
    span: sketched_span(@run.0, @run.1),
    regions: if @region == 0 { [2] } else { [2, 1] },
    share: shares[@share],
    announcement: @told.map(((start, length, sent)) => {
      Announcement { window: sketched_span(start, length), sent: Minute(900 + sent) }
    }),
  }
}

test "every line matches a count that's made minute by minute" (sketches: List<Sketch>) {
  outages = List.filled_by(sketches.size, id => sketches[id].outage(id))
  var expected = List.filled(outages.size, (0, 0, 0))
  var running_totals = List<Int>()
  for minute in 1020..1150 {
    running =
      outages.filter(it => it.regions.has(1) and Int(it.span.from) <= minute < Int(it.span.to))
    var is_charged = false
    for outage in running.sorted_by(it => (-it.share.units, Int(it.span.from), it.id)) {
      if outage.announcement is some(told)
          and Int(told.window.from) <= minute < Int(told.window.to)
          and Int(told.sent) + 60 <= Int(told.window.from) {
        expected[outage.id].0 += outage.share.units
      } else if is_charged {
        expected[outage.id].1 += outage.share.units
      } else {
        expected[outage.id].2 += outage.share.units
        is_charged = true
      }
    }

    running_totals.push(expected.sum(it => it.2))
  }

  ledger = Ledger(outages, 1, Span { from: Minute(1020), to: Minute(1150) }, 1)
  var found = List.filled(outages.size, (0, 0, 0))
  for item in ledger.items {
    found[item.outage.id] = (item.excused().units, item.overlapped().units, item.counted.units)
  }

  expect found == expected
  expect ledger.total.units == expected.sum(it => it.2)
  expect episodes_of(ledger).sum(episode => episode.counted()) == ledger.total

  // Each running total is tried as a limit, and so is the least bit less.
  for limit in running_totals.flat_map(it => [it, max(it - 1, 0)]) {
    expect ledger.minute_past(Downtime.units(limit))
      == running_totals.find_where(it => it > limit).map(i => Minute(1020 + i))
  }
}
