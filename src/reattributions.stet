// Moving part of a gift from the donor who was credited with it to their spouse.
import error
import sql
import time { Date }
import server/db { Tx }
import ./donors
import ./gifts
import ./ids { DonorId, GiftId }
import ./parts { Move, Refusal }
import ./ties
import ./values { PositiveCents }

// `from_id` is the record that holds the part, as the gift's parts show it.
pub data Reattribution { gift_id: GiftId, from_id: DonorId, to_id: DonorId, cents: PositiveCents }

// The records that a saved `Reattribution` names, for `proposals.named_records`.
pub const reattribution_records: Sql = "jsonb_build_array(change->'from_id', change->'to_id')"

fn Reattribution.move(self) -> Move { Move { from_id: @from_id, to_id: @to_id, cents: @cents } }

// Returns the person who gives the part, and then the one who takes it.
pub fn Reattribution.couple(self, edit tx: Tx) -> List<DonorId> {
  [donors.find(edit tx, @from_id).person_id, donors.find(edit tx, @to_id).person_id]
}

// Tests all but the agreement, which comes after the proposal.
pub fn Reattribution.verify(self, edit tx: Tx) {
  gift = gifts.find_unvoided(edit tx, @gift_id)
  if not ties.any_among(edit tx, :marriage, @couple(edit tx)) {
    fail error.conflict("Those donors aren't recorded as married.", code: "not_married")
  }

  if not gifts.parts_of(edit tx, gift.id).any(part => part.can_give(@move())) {
    fail error_for(:more_than_held)
  }
}

const max_days_signed_ahead = 60

pub fn Reattribution.verify_signed_on(self, edit tx: Tx, signed_on: Date) {
  received_on = gifts.find(edit tx, @gift_id).received_on
  if received_on.day_number() - signed_on.day_number() > max_days_signed_ahead {
    fail error.bad_request(
      "signed_on is more than {max_days_signed_ahead} days before the gift was received.",
      code: "before_gift",
    )
  }
}

// Returns the people whom it touched.
pub fn Reattribution.apply(self, edit tx: Tx, agreed_by: DonorId?) -> List<DonorId> {
  @verify(edit tx)
  before = gifts.parts_of(edit tx, @gift_id)
  after = parts.after(before, @move(), agreed_by) catch refusal { fail error_for(refusal) }
  for part in after { gifts.set_part(edit tx, @gift_id, part.donor_id, part.cents) }

  @couple(edit tx)
}

fn error_for(refusal: Refusal) -> error.Error {
  reason: error.Sentence = match refusal {
    :needs_agreement => "The spouse's agreement hasn't been recorded."
    :more_than_held => "That's more of the gift than is held under that donor."
  }

  error.conflict(reason, code: "{refusal}")
}
