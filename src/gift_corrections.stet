// Correcting a gift's donor, when the gift was entered under the wrong record.
import error
import json { Json }
import server/db { Tx }
import server/http
import server/row
import server/verbs { Verbs }
import ./access { Login, Treasurer }
import ./donors
import ./gifts { GiftWithParts }
import ./ids { DonorId, GiftId }
import ./marriages
import ./recheck

pub fn add_routes(edit router: http.Router<Login>) {
  router.change("PUT /gifts/:id/donor", correct_gift_donor)
}

// Its parts can't say, since the money may have been moved back.
fn was_reattributed(edit tx: Tx, id: GiftId) -> Bool {
  row.required(tx.one<Bool>("""
    select exists (select 1 from proposal where gift_id = {id} and status = 'approved')
    """))
}

// Whether that person is now married to anyone with a record that the gift has ever been under.
// Each of those records still has a part of it, if only an empty one.
fn was_under_spouse(edit tx: Tx, id: GiftId, person_id: DonorId) -> Bool {
  holders = tx.all<DonorId>("""
    select donor.person_id from part join donor on donor.id = part.donor_id
    where part.gift_id = {id}
    """)
  marriages.spouses_of(edit tx, person_id).any(spouse => holders.has(spouse.person_id))
}

data Correction is Json { donor_id: DonorId }

fn correct_gift_donor(
  _: Treasurer,
  edit tx: Tx,
  id: GiftId,
  correction: Correction,
) -> GiftWithParts {
  right = donors.find(edit tx, correction.donor_id)
  gift = gifts.find_unvoided(edit tx, id)
  gifts.refuse_refunded(gifts.parts_of(edit tx, id))
  if was_reattributed(edit tx, id) {
    fail error.conflict("That gift has been reattributed.", code: "reattributed")
  }

  if right.id == gift.donor_id { return gifts.with_parts(edit tx, id) }

  wrong = donors.find(edit tx, gift.donor_id)
  if right.person_id != wrong.person_id and was_under_spouse(edit tx, id, right.person_id) {
    fail error.conflict(
      "A gift moves to a spouse only by a reattribution that they've agreed to.",
      code: "needs_agreement",
    )
  }

  // The old part is emptied and not moved, so that its refund tasks stay with the old record.
  tx.execute("update gift set donor_id = {right.id} where id = {id}")
  tx.execute("update part set cents = 0, ordinal = null where gift_id = {id} and cents > 0")
  gifts.set_part(edit tx, id, right.id, gift.cents)
  recheck.people(edit tx, [wrong.person_id, right.person_id], :corrected_donor)
  gifts.with_parts(edit tx, id)
}
