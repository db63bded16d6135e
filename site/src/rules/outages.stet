// An outage, and the rule for which of its minutes are excused.
import json { Json }
import ./spans { Minute, Span }
import ./units { Name, RegionId, Regions, Share }

// How long before its window maintenance has to be announced.
pub type NoticeHours = Int where 0 <= it <= 8760, "Enter whole hours, from 0 to 8,760 (a year)."

// What customers were told of some maintenance, and when.
pub data Announcement { window: Span, sent: Minute }

// A time when requests failed. It's maintenance if it was announced, and otherwise an incident.
pub data Outage {
  key id: Int,
  title: Name,
  span: Span,
  regions: Regions,
  share: Share,
  announcement: Announcement? = none,
}

pub Outage is Json

// This is negative if the window had opened by the time that it was announced.
pub fn Announcement.minutes_of_notice(self) -> Int { Int(@window.from) - Int(@sent) }

// The window in which this outage is excused, if it has one.
pub fn Outage.excused_window(self, notice: NoticeHours) -> Span? {
  announcement = try @announcement
  if announcement.minutes_of_notice() >= notice * 60 { announcement.window } else { none }
}

pub fn Outage.is_excused_at(self, minute: Minute, notice: NoticeHours) -> Bool {
  // Maintenance is excused only inside its announced window, and only with enough notice.
  claim result
    == (@announcement is some(told)
      and told.window.from <= minute < told.window.to
      and Int(told.sent) + notice * 60 <= Int(told.window.from))

  // No customer loses a minute that they weren't warned of in time.
  claim if result {
    @announcement is some(told) and Int(minute) - Int(told.sent) >= notice * 60
  }

  @excused_window(notice) is some(window) and window.has(minute)
}

// Whether this outage was failing requests at that minute, with no excuse.
pub fn Outage.counts_at(self, minute: Minute, notice: NoticeHours) -> Bool {
  claim result == (@span.from <= minute < @span.to and not @is_excused_at(minute, notice))

  @span.has(minute) and not @is_excused_at(minute, notice)
}

// The period is usually a month's.
pub fn Outage.has_minute_in(self, period: Span) -> Bool {
  claim result == (@span.from < period.to and period.from < @span.to)

  @span.shared_with(period) is not none
}

pub fn Outage.affects(self, region: RegionId, period: Span) -> Bool {
  @regions.has(region) and @has_minute_in(period)
}
