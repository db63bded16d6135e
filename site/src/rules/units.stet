// The quantities on a statement. They're all exact decimals, so no sum drifts.
import unicode

// Minutes of downtime. A hundredth of a percent of a minute needs the fourth place.
pub type Downtime = Decimal(4)

pub type Money = Decimal(2)

pub type Percent = Decimal(2)

// A part of some requests, or of a fee.
pub type Share = Percent where 0 < it <= 100, "Enter a percentage above 0, and up to 100."

pub type Name = Text where not unicode.trim(it).is_empty(), "Enter a name."

// Case, and the spaces round a name, make no difference.
pub fn is_same_name(a: Str, b: Str) -> Bool { unicode.name_key(a) == unicode.name_key(b) }

pub type RegionId = Int

pub type Regions = List<RegionId> where not it.is_empty(), "Choose at least one region."

// Ten minutes in which 40% of requests failed are four minutes of downtime.
pub fn weigh(minutes: Int, share: Percent) -> Downtime { Downtime.units(minutes * share.units) }

expect weigh(10, 40) == 4
expect weigh(7, 100) == 7
expect weigh(1, 0.01) == 0.0001
