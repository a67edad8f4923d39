// Which of a person's gifts are over a limit, and by how much.
import sql { Row }
import time { Date }
import ./values { Cents }

// One part of a gift, less what has been refunded of it.
pub data Holding is Row {
  received_on: Date,
  gift_id: Int,
  ordinal: Int,
  part_id: Int,
  cents: Cents,
}

// Gifts of the same day count in the order that they were entered, and a gift's parts as they were
// made.
fn Holding.place(self) -> (Int, Int, Int, Int) {
  (@received_on.day_number(), @gift_id, @ordinal, @part_id)
}

// The order that's promised. It doesn't call `place`, so that a slip there can't change the claim.
spec fn came_first(one: Holding, other: Holding) -> Bool {
  one.received_on.day_number() < other.received_on.day_number()
    or (one.received_on == other.received_on and one.gift_id < other.gift_id)
    or (one.received_on == other.received_on
      and one.gift_id == other.gift_id
      and (one.ordinal < other.ordinal
        or (one.ordinal == other.ordinal and one.part_id < other.part_id)))
}

spec fn total(holdings: [Holding]) -> Int { holdings.sum(holding => holding.cents) }

pub data Assessed { holding: Holding, excess: Cents }

// Takes all that the campaign holds from one person for one election, in any order.
pub fn assess(holdings: [Holding], limit: Cents) -> List<Assessed> {
  // Each holding is assessed once.
  claim is_permutation(result.map(each => each.holding), holdings)

  // What's to be refunded is exactly what's over the limit.
  claim result.sum(each => each.excess) == max(total(holdings) - limit, 0)

  // No gift is refunded more than the campaign holds of it.
  claim every each in result { each.excess <= each.holding.cents }

  // A gift is touched only if every later one is refunded in full.
  claim every earlier in result {
    every later in result {
      if earlier.excess > 0 and came_first(earlier.holding, later.holding) {
        later.excess == later.holding.cents
      }
    }
  }

  in_order = holdings.sorted_by(holding => holding.place())
  var assessed = List<Assessed>(), room: Cents = limit
  for at, holding in in_order {
    invariant assessed.map(each => each.holding) == in_order[..at]
    invariant room == max(limit - total(in_order[..at]), 0)
    invariant assessed.sum(each => each.excess) == max(total(in_order[..at]) - limit, 0)
    invariant every each in assessed { each.excess == 0 or room == 0 }

    kept = min(holding.cents, room)
    room -= kept
    assessed.push(Assessed { holding, excess: holding.cents - kept })
  }

  assessed
}

// Paying back any of a part's excess, and not only all of it, leaves exactly that much less to pay.
pub proof fn payment_lowers_excess(holdings: [Holding], limit: Cents, at: Int, paid: Cents) {
  require 0 <= at < holdings.size
  require any each in assess(holdings, limit) {
    each.holding == holdings[at] and paid <= each.excess
  }

  spec rest = Holding { ..holdings[at], cents: holdings[at].cents - paid }
  claim assess(holdings.without(at) + [rest], limit).sum(each => each.excess)
    == assess(holdings, limit).sum(each => each.excess) - paid
}

// What a person's refund tasks for one election total, when the campaign holds `held` of theirs.
pub fn excess(held: Int, limit: Cents) -> Int { max(held - limit, 0) }

// How much those tasks would rise, if two people of whom it holds that much turned out to be one.
pub fn new_excess(one: Int, other: Int, limit: Cents) -> Int {
  // No merge makes an excess go away, or puts more in excess than either of the two has given.
  claim if one >= 0 and other >= 0 { 0 <= result <= min(one, other) }

  excess(one + other, limit) - excess(one, limit) - excess(other, limit)
}

// Previews and the list of duplicates go by totals, and approval goes gift by gift. They agree.
pub proof fn totals_foretell_tasks(
  one: [Holding],
  other: [Holding],
  limit: Cents,
  one_held: Int,
  other_held: Int,
) {
  require one_held == total(one) and other_held == total(other)
  require one_held + other_held <= Int.max_value() and (one + other).size <= Size.max_items()
  claim excess(one_held, limit) == assess(one, limit).sum(each => each.excess)
  claim new_excess(one_held, other_held, limit)
    == assess(one + other, limit).sum(each => each.excess)
      - assess(one, limit).sum(each => each.excess)
      - assess(other, limit).sum(each => each.excess)
}

// How much more a person may give, when the campaign already holds `held` of theirs.
pub fn allowance(held: Int, limit: Cents) -> Int {
  claim result >= 0

  // A further gift stays within the limit exactly if it's within the allowance.
  claim every gift: Int {
    if gift > 0 { (gift <= result) == (held + gift <= limit) }
  }

  max(limit - held, 0)
}
