// A plain register for one election, written from the spec. It uses none of the server's code.
// Donors and gifts are numbered from 1, as the server numbers them, and days are in January.

pub const donor_count = 4

pub data Share { gift: Int, day: Int, donor: Int, cents: Int }
pub data Repayment { gift: Int, day: Int, donor: Int, cents: Int }

// Donors 1 and 2 are married.
pub data Model {
  limit: Int = 1000,
  merged_into: Map<Int, Int> = Map(),
  shares: List<Share> = [],
  repayments: List<Repayment> = [],
}

pub fn Model.person(self, donor: Int) -> Int { @person(@merged_into.get(donor) else return donor) }

pub fn Model.are_married(self, one: Int, other: Int) -> Bool {
  [@person(one), @person(other)].sorted() == [@person(1), @person(2)].sorted()
}

pub fn Model.held(self, share: Share) -> Int {
  repaid = @repayments.filter(paid => paid.gift == share.gift and paid.donor == share.donor)
  share.cents - repaid.sum(paid => paid.cents)
}

fn Model.shares_of(self, person: Int) -> List<Share> {
  @shares.filter(share => @person(share.donor) == person)
}

// This is negative if they may give more.
pub fn Model.over_limit(self, person: Int) -> Int {
  @shares_of(person).sum(share => @held(share)) - @limit
}

// Takes each person's excess from their latest gift, then from the one before, and so on.
pub fn Model.owed(self) -> List<Share> {
  var owed = List<Share>()
  for person in 1..=donor_count {
    var left = @over_limit(person)
    for share in @shares_of(person).sorted_by(share => (share.day, share.gift)).reversed() {
      cents = min(left, @held(share))
      if cents <= 0 { continue }
      owed.push(Share { ..share, cents })
      left -= cents
    }
  }

  owed
}

// Returns the gift, the person and the cents of each line that a report on those days should have.
pub fn Model.lines(self, after: Int, through: Int) -> List<(Int, Int, Int)> {
  var given = Map<(Int, Int), Int>()
  for share in @shares.filter(share => after < share.day <= through and share.cents > 0) {
    given.get_or_insert((share.gift, @person(share.donor)), 0) += share.cents
  }

  var lines = List<(Int, Int, Int)>()
  for (gift, person), cents in given { lines.push((gift, person, cents)) }
  for paid in @repayments.filter(paid => after < paid.day <= through) {
    lines.push((paid.gift, @person(paid.donor), -paid.cents))
  }

  lines.sorted()
}
