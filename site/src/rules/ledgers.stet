// A region's itemized total for a period.
import ./outages { NoticeHours, Outage }
import ./overlaps { Charge, charged_to, own_minutes, resolve, worst_share }
import ./spans { Minute, Span }
import ./units { Downtime, RegionId, weigh }

// One outage's line. `span` is the part of the outage that falls in the period.
pub data Item { outage: Outage, span: Span, excused_span: Span?, counted: Downtime }

// What the outage would add if it were simply added to the others.
pub fn Item.reported(self) -> Downtime {
  claim result.units == (Int(@span.to) - Int(@span.from)) * @outage.share.units

  weigh(@span.minutes(), @outage.share)
}

pub fn Item.excused(self) -> Downtime {
  claim match @excused_span {
    some(span) => result.units == (Int(span.to) - Int(span.from)) * @outage.share.units
    none => result == 0
  }

  weigh(@excused_span?.minutes() else 0, @outage.share)
}

// What's left off this line because those minutes are charged to another outage.
pub fn Item.overlapped(self) -> Downtime {
  // A line adds up across.
  claim @counted.units + @excused().units + result.units == @reported().units

  @reported() - @excused() - @counted
}

// A charge's position is that of its item.
pub type Ledger {
  pub readonly items: List<Item>,
  pub readonly charges: List<Charge>,
  pub readonly total: Downtime,
}
  // The minutes attributed to outages add up to the region's total.
  claim @items.sum(item => item.counted.units) == @total.units
  claim @charges.sum(charge => charge.downtime().units) == @total.units
  // No line has a figure below zero, which the page couldn't write. So none counts more than is
  // left of its outage once that's been excused.
  claim every item in @items {
    item.counted >= 0
      and item.excused() >= 0
      and item.counted.units + item.excused().units <= item.reported().units
  }
  // The lines are in the order that their outages began.
  claim every i in 1..@items.size { @items[i - 1].outage.span.from <= @items[i].outage.span.from }

pub fn Ledger.new(
  outages: [Outage],
  region: RegionId,
  period: Span,
  notice: NoticeHours,
) -> Ledger {
  claim result.total.units == minute_by_minute(outages, region, period, notice)

  // However many outages pile up, a region is never down for longer than the period lasts.
  claim 0 <= result.total.units <= period.minutes() * 10_000

  // Each outage in this region and period has one line, and no other outage has any.
  claim is_permutation(
    result.items.map(item => item.outage),
    outages.filter(
      it => it.regions.has(region) and it.span.from < period.to and period.from < it.span.to
    ),
  )

  // A line reports its outage's minutes in the period, and excuses just those that the rule does.
  claim every item in result.items { has_true_spans(item, period, notice) }

  // A line counts the minutes when its outage was the worst. In a tie, the earlier line does.
  spec lined_up = result.items.map(item => item.outage)
  claim every position, item in result.items {
    item.counted.units == own_minutes(lined_up, position, Int(period.from), Int(period.to), notice)
  }

  var listed = outages.filter(outage => outage.affects(region, period))

  // A tie goes to the earlier position, so the outage that began first keeps its minutes.
  listed.sort_by(outage => outage.span.from)

  charges = resolve(listed, period, notice)
  var items = listed.map(outage => uncharged_item(outage, period, notice))
  var total: Downtime = 0
  for done, charge in charges {
    invariant total.units == charges[..done].sum(it => it.downtime().units)
    invariant every position, item in items {
      item.counted.units == charged_to(charges[..done], position)
    }

    items[charge.position].counted += charge.downtime()
    total += charge.downtime()
  }

  spec in_region = outages.filter(outage => outage.regions.has(region))
  spec minutes = range_list(Int(period.from), Int(period.to))

  // Sorting the outages, and leaving out those of other months, changes no minute of this one.
  prove every minute in minutes {
    worst_share(listed, minute, notice) == worst_share(in_region, minute, notice)
  }

  proof sum_same(
    minutes,
    minute => worst_share(listed, minute, notice),
    minute => worst_share(in_region, minute, notice),
  )
  prove every position in 0..items.size {
    items[position].overlapped() >= 0 and items[position].counted >= 0
  } by {
    owns_only_what_is_left(listed, position, items[position], period, Int(period.to), notice)
  }

  Ledger { items, charges, total }
}

// The minute during which the running total went past this limit, if it did.
pub fn Ledger.minute_past(self, limit: Downtime) -> Minute? {
  require limit >= 0

  // A region is said to have run out just when its total is over.
  claim (result is none) == (@total <= limit)

  var left = limit
  for done, charge in @charges {
    invariant left >= 0
      and left.units == limit.units - @charges[..done].sum(it => it.downtime().units)

    if charge.downtime() > left {
      return Minute(Int(charge.span.from) + left.units / charge.share.units)
    }

    left -= charge.downtime()
  }

  none
}

// The rule for a region's total: each minute counts once, at the worst share in that region.
pub spec fn minute_by_minute(
  outages: [Outage],
  region: RegionId,
  period: Span,
  notice: NoticeHours,
) -> Int {
  in_region = outages.filter(outage => outage.regions.has(region))
  range_list(Int(period.from), Int(period.to)).sum(minute => worst_share(in_region, minute, notice))
}

spec fn has_true_spans(item: Item, period: Span, notice: NoticeHours) -> Bool {
  every minute: Minute {
    item.span.has(minute) == (item.outage.span.has(minute) and period.has(minute))
      and (item.excused_span is some(excused) and excused.has(minute))
        == (item.span.has(minute) and item.outage.is_excused_at(minute, notice))
  }
}

fn uncharged_item(outage: Outage, period: Span, notice: NoticeHours) -> Item {
  span = outage.span.shared_with(period) else panic("only the period's outages are listed")
  excused_span = outage.excused_window(notice)?.shared_with(span)
  Item { outage, span, excused_span, counted: 0 }
}

spec fn minutes_before(span: Span?, end: Int) -> Int {
  whole = span else return 0
  max(0, min(end, Int(whole.to)) - Int(whole.from))
}

// Up to any minute, an outage owns no more than the part of it that isn't excused.
proof fn owns_only_what_is_left(
  outages: [Outage],
  position: Int,
  item: Item,
  period: Span,
  end: Int,
  notice: NoticeHours,
) {
  require 0 <= position < outages.size and identical(outages[position], item.outage)
  require has_true_spans(item, period, notice)
  require Int(period.from) <= end <= Int(period.to)
  decreases end
  claim 0
    <= own_minutes(outages, position, Int(period.from), end, notice)
    <= (minutes_before(item.span, end) - minutes_before(item.excused_span, end))
      * item.outage.share.units

  if end > Int(period.from) {
    owns_only_what_is_left(outages, position, item, period, end - 1, notice)
  }
}
