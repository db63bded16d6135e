// Resolves overlaps, by charging each minute to the one outage that was worst at the time.
import ./outages { NoticeHours, Outage }
import ./spans { Minute, Span }
import ./units { Downtime, Share, weigh }

// A run of minutes that's charged to one outage, which is given by its position in the list.
pub data Charge { span: Span, position: Size, share: Share }

pub fn Charge.downtime(self) -> Downtime { weigh(@span.minutes(), @share) }

// The rule for one minute: the worst share of the outages that count, in hundredths of a percent.
pub spec fn worst_share(outages: [Outage], minute: Int, notice: NoticeHours) -> Int {
  decreases outages.size
  claim result >= 0
  claim every outage in outages { share_at(outage, minute, notice) <= result }
  claim result == 0 or any outage in outages { share_at(outage, minute, notice) == result }

  first = outages.first() else return 0
  max(share_at(first, minute, notice), worst_share(outages[1..], minute, notice))
}

pub spec fn share_at(outage: Outage, minute: Int, notice: NoticeHours) -> Int {
  if Minute.of(minute) is some(now) and outage.counts_at(now, notice) {
    outage.share.units
  } else {
    0
  }
}

// The rule for whose minute it is: it goes to the first of the outages that have the worst share.
pub spec fn own_share(outages: [Outage], position: Int, minute: Int, notice: NoticeHours) -> Int {
  require 0 <= position < outages.size

  share = share_at(outages[position], minute, notice)
  is_beaten = any i, other in outages {
    share_at(other, minute, notice) > share
      or (share_at(other, minute, notice) == share and i < position)
  }

  if is_beaten { 0 } else { share }
}

pub spec fn own_minutes(
  outages: [Outage],
  position: Int,
  from: Int,
  to: Int,
  notice: NoticeHours,
) -> Int {
  require 0 <= position < outages.size

  range_list(from, to).sum(minute => own_share(outages, position, minute, notice))
}

pub spec fn charged_to(charges: [Charge], position: Int) -> Int {
  charges.sum(charge => if charge.position == position { charge.downtime().units } else { 0 })
}

pub fn resolve(outages: [Outage], period: Span, notice: NoticeHours) -> List<Charge> {
  // Each minute of the period counts once, at the worst share.
  claim result.sum(charge => charge.downtime().units)
    == range_list(Int(period.from), Int(period.to))
      .sum(minute => worst_share(outages, minute, notice))

  // Each outage is charged for its own minutes.
  claim every position in 0..outages.size {
    charged_to(result, position)
      == own_minutes(outages, position, Int(period.from), Int(period.to), notice)
  }

  // No minute is charged twice.
  claim every i in 1..result.size { result[i - 1].span.to <= result[i].span.from }

  // No outage is charged for a minute when it wasn't happening, or was excused.
  claim every charge in result { is_deserved(charge, outages, notice) }

  var charges = List<Charge>()
  var from = period.from
  while from < period.to {
    invariant charges.sum(charge => charge.downtime().units)
      == range_list(Int(period.from), Int(from)).sum(minute => worst_share(outages, minute, notice))
    invariant every charge in charges {
      charge.span.to <= from and is_deserved(charge, outages, notice)
    }

    invariant every position in 0..outages.size {
      charged_to(charges, position)
        == own_minutes(outages, position, Int(period.from), Int(from), notice)
    }

    span = Span { from, to: next_change(outages, from, period.to) }
    if worst_at(outages, from, notice) is some(position) {
      charges.push(Charge { span, position, share: outages[position].share })
    }

    proof adds_up_evenly(outages, Int(period.from), Int(from), Int(span.to), notice)
    prove every position in 0..outages.size {
      own_minutes(outages, position, Int(period.from), Int(span.to), notice)
        == own_minutes(outages, position, Int(period.from), Int(from), notice)
          + span.minutes() * own_share(outages, position, Int(from), notice)
    } by {
      owns_evenly(outages, position, Int(period.from), Int(from), Int(span.to), notice)
    }

    from = span.to
  }

  charges
}

pub spec fn is_deserved(charge: Charge, outages: [Outage], notice: NoticeHours) -> Bool {
  charge.position < outages.size
    and charge.share == outages[charge.position].share
    and every minute: Minute {
      if charge.span.has(minute) { outages[charge.position].counts_at(minute, notice) }
    }
}

// The position of the worst outage that counts at this minute. A tie goes to the earlier position.
fn worst_at(outages: [Outage], minute: Minute, notice: NoticeHours) -> Size? {
  claim match result {
    some(i) => i < outages.size
      and outages[i].counts_at(minute, notice)
      and outages[i].share.units == worst_share(outages, Int(minute), notice)
    none => worst_share(outages, Int(minute), notice) == 0
  }

  claim every i in 0..outages.size {
    own_share(outages, i, Int(minute), notice)
      == if result == i { outages[i].share.units } else { 0 }
  }

  var worst: Size? = none
  for position, outage in outages {
    if not outage.counts_at(minute, notice) { continue }
    if worst is some(i) and outages[i].share >= outage.share { continue }
    worst = position
  }

  worst
}

// The first minute after `from` at which an outage or a window starts or ends, or else `limit`.
fn next_change(outages: [Outage], from: Minute, limit: Minute) -> Minute {
  require from < limit
  claim from < result <= limit
  claim every outage in outages { is_steady(outage, Int(from), Int(result)) }

  var next = limit
  for outage in outages {
    next = next_edge(outage.span, from, next)
    if outage.announcement is some(told) { next = next_edge(told.window, from, next) }
  }

  next
}

fn next_edge(span: Span, after: Minute, limit: Minute) -> Minute {
  if span.from > after {
    min(span.from, limit)
  } else if span.to > after {
    min(span.to, limit)
  } else {
    limit
  }
}

// Nothing about the outage starts or ends strictly between these two minutes.
spec fn is_steady(outage: Outage, from: Int, to: Int) -> Bool {
  has_no_edge(outage.span, from, to)
    and if outage.announcement is some(told) { has_no_edge(told.window, from, to) } else { true }
}

spec fn has_no_edge(span: Span, from: Int, to: Int) -> Bool {
  not (from < Int(span.from) < to) and not (from < Int(span.to) < to)
}

// While nothing changes, every minute adds as much as the first did.
proof fn adds_up_evenly(outages: [Outage], start: Int, from: Int, to: Int, notice: NoticeHours) {
  require 0 <= start <= from <= to and Minute.of(to) is not none
  require every outage in outages { is_steady(outage, from, to) }
  decreases to - from
  claim range_list(start, to).sum(minute => worst_share(outages, minute, notice))
    == range_list(start, from).sum(minute => worst_share(outages, minute, notice))
      + (to - from) * worst_share(outages, from, notice)

  if from < to { adds_up_evenly(outages, start, from, to - 1, notice) }
}

// While nothing changes, every minute goes to the outage that the first did.
proof fn owns_evenly(
  outages: [Outage],
  position: Int,
  start: Int,
  from: Int,
  to: Int,
  notice: NoticeHours,
) {
  require 0 <= position < outages.size
  require 0 <= start <= from <= to and Minute.of(to) is not none
  require every outage in outages { is_steady(outage, from, to) }
  decreases to - from
  claim own_minutes(outages, position, start, to, notice)
    == own_minutes(outages, position, start, from, notice)
      + (to - from) * own_share(outages, position, from, notice)

  if from < to { owns_evenly(outages, position, start, from, to - 1, notice) }
}
