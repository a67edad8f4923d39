// Correcting a record's name and other details, and which of those a volunteer may change.
import error
import json { Json }
import server/db { Tx }
import server/http
import server/verbs { Verbs }
import ./access { Login, Worker }
import ./donors { Donor }
import ./ids { DonorId }
import ./open_tasks
import ./proposals
import ./recheck
import ./reports
import ./values { Words }

pub fn add_routes(edit router: http.Router<Login>) {
  router.change("PATCH /donors/:id", correct_details)
}

// A field that's left out stays as it is, and a null clears a detail. An `http.Patch` would also
// hold the fields that were left out to `Words`, which saved ones may not fit.
data DetailsPatch { name: Words?, address: Words??, occupation: Words??, employer: Words?? }
DetailsPatch is Json { null_is_none = false }

fn DetailsPatch.applied_to(self, donor: Donor) -> Donor {
  Donor {
    ..copy donor,
    name: @name else donor.name,
    address: @address else donor.address,
    occupation: @occupation else donor.occupation,
    employer: @employer else donor.employer,
  }
}

fn correct_details(
  worker: Worker,
  edit tx: Tx,
  id: DonorId,
  patch: http.Later<DetailsPatch>,
) -> Donor {
  donor = donors.find(edit tx, id)
  new = patch.read().applied_to(donor)
  if not worker.is_treasurer { verify_volunteer_may_change(edit tx, donor, new) }

  tx.execute("""
    update donor
    set name = {new.name}, address = {new.address}, occupation = {new.occupation},
      employer = {new.employer}
    where id = {id}
    """)
  recheck.people(edit tx, [donor.person_id], :corrected_details)
  donors.find(edit tx, id)
}

fn verify_volunteer_may_change(edit tx: Tx, donor: Donor, new: Donor) {
  Donor { person_id, name, address, .. } = donor
  if new.name != name and reports.have_line_for(edit tx, person_id) {
    fail error.forbidden("Only a treasurer may change a reported name.", code: "name_is_reported")
  }

  if (new.name != name or new.address != address) and awaits_treasurer(edit tx, person_id) {
    fail error.forbidden(
      "Only a treasurer may change a name or an address while a refund or a proposal is waiting.",
      code: "needs_treasurer",
    )
  }
}

// The treasurer is about to pay this person, or to approve a change, under the details they have.
fn awaits_treasurer(edit tx: Tx, person_id: DonorId) -> Bool {
  open_tasks.exist_for(edit tx, person_id) or proposals.is_named_in_pending(edit tx, person_id)
}
