// Promises to give. A pledge isn't money, so it never counts toward a limit.
import error
import json { Json }
import sql { Row }
import time { Date }
import server/db { Tx }
import server/http { Created }
import server/row
import server/verbs { Verbs }
import ./access { Login, Reader, Worker }
import ./calendar { Day }
import ./donors { Donor }
import ./elections
import ./ids { DonorId, ElectionId, PledgeId }
import ./values { Cents, PositiveCents }

pub fn add_routes(edit router: http.Router<Login>) {
  router.query("GET /pledges/:id", show_pledge)
  router.change("POST /pledges", add_pledge)
  router.change("POST /pledges/:id/cancel", cancel_pledge)
}

pub data Pledge is Json, Row {
  id: PledgeId,
  donor_id: DonorId,
  person_id: DonorId,
  election_id: ElectionId,
  cents: PositiveCents,
  due_on: Date?,
  is_canceled: Bool,
  outstanding_cents: Cents,
}

// A gift pays the pledge that it names, for as long as both are under the same person.
pub fn rows() -> sql.Rows<Pledge> {
  """
    select pledge.*, pledger.person_id,
      case when pledge.is_canceled then 0 else greatest(0, pledge.cents - (
        select coalesce(sum(gift.cents), 0)::bigint
        from gift join donor giver on giver.id = gift.donor_id
        where gift.pledge_id = pledge.id and gift.voided_by is null
          and giver.person_id = pledger.person_id)) end as outstanding_cents
    from pledge join donor pledger on pledger.id = pledge.donor_id
    """
}

fn find(edit tx: Tx, id: PledgeId) -> Pledge {
  tx.find<Pledge>(rows(), id) else fail error.not_found("There's no pledge {id}.")
}

pub fn verify_payable(edit tx: Tx, id: PledgeId, giver: Donor, election_id: ElectionId) {
  pledge = find(edit tx, id)
  if pledge.person_id != giver.person_id or pledge.election_id != election_id {
    fail error.conflict("That pledge is for another person or election.", code: "wrong_pledge")
  }
}

fn show_pledge(_: Reader, edit tx: Tx, id: PledgeId) -> Pledge { find(edit tx, id) }

data NewPledge is Json {
  donor_id: DonorId,
  election_id: ElectionId,
  cents: PositiveCents,
  due_on: Day?,
}

fn add_pledge(_: Worker, edit tx: Tx, new: NewPledge) -> Created<Pledge> {
  donor = donors.find(edit tx, new.donor_id)
  election = elections.find(edit tx, new.election_id)
  id = row.required(tx.execute_one<PledgeId>("""
    insert into pledge (donor_id, election_id, cents, due_on)
    values ({donor.id}, {election.id}, {new.cents}, {new.due_on}) returning id
    """))
  Created(find(edit tx, id))
}

fn cancel_pledge(_: Worker, edit tx: Tx, id: PledgeId) -> Pledge {
  tx.must_change("update pledge set is_canceled = true where id = {id}")
  find(edit tx, id)
}
