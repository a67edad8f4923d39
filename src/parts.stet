// How a gift is divided among donors, and how that may change.
import json { Json }
import sql { Row }
import ./ids { DonorId }
import ./values { Cents, PositiveCents }

pub data Part is Json, Row { donor_id: DonorId, cents: Cents, refunded_cents: Cents }
pub data Move { from_id: DonorId, to_id: DonorId, cents: PositiveCents }
pub type Refusal = needs_agreement | more_than_held

spec fn cents_of(parts: [Part], donor_id: DonorId) -> Int {
  parts.sum(part => if part.donor_id == donor_id { Int(part.cents) } else { 0 })
}

spec fn has_one_each(parts: [Part]) -> Bool {
  every i in 0..parts.size {
    every j in 0..i { parts[i].donor_id != parts[j].donor_id }
  }
}

// Money that has gone back to one donor can't become another's.
pub fn Part.can_give(self, move: Move) -> Bool {
  @donor_id == move.from_id and move.cents <= @cents - @refunded_cents
}

// Returns a gift's parts after the move. `agreed_by` is whoever is on record as agreeing to it.
pub fn after(parts: [Part], move: Move, agreed_by: DonorId?) -> List<Part> {
  claim succeeds
    == (agreed_by == move.to_id and any part in parts {
      part.donor_id == move.from_id and part.refunded_cents + move.cents <= part.cents
    })

  // No cent is made or lost.
  claim if succeeds {
    result.sum(part => part.cents) == parts.sum(part => part.cents)
  }

  // Just the amount that was asked for moves, and just between those two.
  claim every id: DonorId {
    if succeeds {
      cents_of(result, id)
        == cents_of(parts, id)
          + (if id == move.to_id { Int(move.cents) } else { 0 })
          - (if id == move.from_id { Int(move.cents) } else { 0 })
    }
  }

  // Nobody has more put in their name unless they agreed.
  claim every id: DonorId {
    if succeeds and cents_of(result, id) > cents_of(parts, id) { agreed_by == id }
  }

  // Each part keeps its donor and what has been refunded of it, and a new part has had no refund.
  claim if succeeds {
    result.size >= parts.size and every at, part in result {
      if at < parts.size {
        part.donor_id == parts[at].donor_id and part.refunded_cents == parts[at].refunded_cents
      } else {
        part.refunded_cents == 0
      }
    }
  }

  // Nobody is left having been refunded more than they gave.
  claim if succeeds and every part in parts { part.refunded_cents <= part.cents } {
    every part in result { part.refunded_cents <= part.cents }
  }

  // Parts are saved by donor, so a second one would overwrite the first.
  claim if succeeds and has_one_each(parts) { has_one_each(result) }

  if agreed_by != move.to_id { fail Refusal.needs_agreement }
  giver = parts.find_where(part => part.can_give(move)) else fail Refusal.more_than_held

  var moved = copy parts
  moved[giver].cents -= move.cents
  if moved.find_where(part => part.donor_id == move.to_id) is some(taker) {
    moved[taker].cents += move.cents
  } else {
    moved.push(Part { donor_id: move.to_id, cents: move.cents, refunded_cents: 0 })
  }

  moved
}
