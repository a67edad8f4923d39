// All that the register knows of one person, across their records and as of one moment.
import format
import json { Json }
import sql { Row }
import time { Date }
import server/db { Tx }
import server/http
import server/verbs { Verbs }
import ./access { Login, Reader }
import ./distinctions { OtherPerson }
import ./donors { Donor, Person }
import ./elections { Election }
import ./ids { DonorId, ElectionId, GiftId }
import ./limits
import ./marriages { Spouse }
import ./open_tasks { task_on_part }
import ./pledges { Pledge }
import ./refunds { Refund }
import ./values { Cents }

pub fn add_routes(edit router: http.Router<Login>) { router.query("GET /donors/:id", show_donor) }

type Detail = address | occupation | employer
Detail is Json

fn missing_details(person: Person) -> List<Detail> {
  Detail.all.filter(detail => match detail {
    :address => person.address is none
    :occupation => person.occupation is none
    :employer => person.employer is none
  })
}

// The person's part of one gift.
data Given is Json, Row {
  gift_id: GiftId,
  election_id: ElectionId,
  received_on: Date,
  whole_gift_cents: Cents,
  donor_id: DonorId,
  cents: Cents,
  refunded_cents: Cents,
  excess_cents: Cents,
}

fn given_by(edit tx: Tx, person_id: DonorId) -> List<Given> {
  tx.all<Given>("""
    select part.*, gift.election_id, gift.received_on, gift.cents as whole_gift_cents,
      coalesce(({task_on_part}), 0) as excess_cents
    from donor
    join part on part.donor_id = donor.id
    join gift on gift.id = part.gift_id
    where donor.person_id = {person_id} and part.cents > 0 and gift.voided_by is null
    order by gift.received_on, gift.id, part.ordinal, part.id
    """)
}

data Allowance is Json {
  election_id: ElectionId,
  limit_cents: Cents,
  held_cents: Int,
  excess_cents: Int,
  remaining_cents: Int,
  pledged_cents: Int,
  pledged_over_limit_cents: Int,  // What would have to go back if every pledge were paid.
}

fn allowance_in(election: Election, gifts: [Given], pledged: [Pledge]) -> Allowance {
  given = gifts.filter(gift => gift.election_id == election.id)
  promised = pledged.filter(pledge => pledge.election_id == election.id)
  held_cents = given.sum(gift => gift.cents - gift.refunded_cents)
  remaining_cents = limits.allowance(held_cents, election.limit_cents)
  pledged_cents = promised.sum(pledge => pledge.outstanding_cents)
  Allowance {
    election_id: election.id,
    limit_cents: election.limit_cents,
    held_cents,
    excess_cents: given.sum(gift => gift.excess_cents),
    remaining_cents,
    pledged_cents,
    pledged_over_limit_cents: max(pledged_cents - remaining_cents, 0),
  }
}

data View is Json {
  person: format.Flat<Person>,
  missing_details: List<Detail>,
  allowances: List<Allowance>,
  gifts: List<Given>,
  pledges: List<Pledge>,
  refunds: List<Refund>,
  records: List<Donor>,
  spouses: List<Spouse>,
  distinct_from: List<OtherPerson>,
}

// Any of a person's records leads to the same view.
fn show_donor(_: Reader, edit tx: Tx, id: DonorId) -> View {
  person_id = donors.find(edit tx, id).person_id
  person = donors.person(edit tx, person_id)
  gifts = given_by(edit tx, person_id)
  pledged =
    tx.all<Pledge>("select * from {pledges.rows()} own where person_id = {person_id} order by id")
  all_elections = tx.all<Election>("select * from election order by id")
  View {
    person: format.Flat(person),
    missing_details: missing_details(person),
    allowances: all_elections.map(election => allowance_in(election, gifts, pledged)),
    gifts,
    pledges: pledged,
    refunds: tx.all<Refund>("""
      select * from {refunds.rows()} own
      where person_id = {person_id} and status <> 'canceled' order by id
      """),
    records: tx.all<Donor>("select * from donor where person_id = {person_id} order by id"),
    spouses: marriages.spouses_of(edit tx, person_id),
    distinct_from: distinctions.distinct_from(edit tx, person_id),
  }
}
