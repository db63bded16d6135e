// The terms, regions and customers that the engineer enters, and the rules for records' ids.
import ./credits { Fee }
import ./outages { NoticeHours }
import ./units { Name, RegionId, Regions }
import ./uptime { Target }

pub type Currency = Text
  where it.size == 3 and it.bytes.all(c => c is 'A'..='Z'),
    "Enter a code of three capital letters, such as USD."

// The terms that all customers share, so that a region has one total and one allowance.
pub data Terms { service: Name, target: Target, notice: NoticeHours, currency: Currency }

pub data Region { key id: RegionId, name: Name }

pub data Customer { key id: Int, name: Name, plan: Int, fee: Fee, regions: Regions }

pub fn are_known(ids: [RegionId], regions: [Region]) -> Bool {
  // The claims of Book and Contracts call this too, so they wouldn't notice a slip in it.
  claim result == every id in ids { regions.map(it => it.id).has(id) }

  ids.all(id => regions.any(region => region.id == id))
}

pub fn are_distinct(ids: [Int]) -> Bool {
  every i in 0..ids.size {
    every j in 0..i { ids[i] != ids[j] }
  }
}
