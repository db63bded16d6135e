// Splits a ledger into episodes, each of which is short enough to draw minute by minute.
import ./ledgers { Item, Ledger }
import ./spans { Span }
import ./units { Downtime, Share, weigh }

// An unbroken run of minutes that's charged to the outage with this id.
pub data Run { outage: Int, span: Span, share: Share }

// Outages that overlap or touch, directly or through others.
pub data Episode { span: Span, items: List<Item>, runs: List<Run> = [] }

pub fn Episode.has(self, outage: Int?) -> Bool { @items.any(item => item.outage.id == outage) }

pub fn Episode.counted(self) -> Downtime { @runs.sum(run => weigh(run.span.minutes(), run.share)) }

pub fn Episode.taken_off(self) -> Downtime { @items.sum(item => item.reported() - item.counted) }

pub fn episodes_of(ledger: Ledger) -> List<Episode> {
  var episodes = List<Episode>()
  for item in ledger.items {
    if edit episodes.last() is some(latest) and item.span.from <= latest.span.to {
      latest.span.to = max(latest.span.to, item.span.to)
      latest.items.push(item)
    } else {
      episodes.push(Episode { span: item.span, items: [item] })
    }
  }

  for edit episode in episodes { episode.runs = runs_within(ledger, episode.span) }
  episodes
}

// A charge ends wherever any outage starts or ends, so neighbors with one outage are joined again.
fn runs_within(ledger: Ledger, span: Span) -> List<Run> {
  var runs = List<Run>()
  for charge in ledger.charges {
    if not span.has(charge.span.from) { continue }
    outage = ledger.items[charge.position].outage.id
    if edit runs.last() is some(run) and run.outage == outage and run.span.to == charge.span.from {
      run.span.to = charge.span.to
    } else {
      runs.push(Run { outage, span: charge.span, share: charge.share })
    }
  }

  runs
}
