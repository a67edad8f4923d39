// Gifts, and the parts of each that are attributed to donors. A part stays on its record, even
// through a merge, so that a separation can give it back.
import error
import format
import json { Json }
import sql { Row }
import time { Date }
import server/db { Page, Tx }
import server/http { Created }
import server/row
import server/verbs { Verbs }
import ./access { Login, Reader, Treasurer, Worker }
import ./calendar { Day }
import ./donors
import ./elections
import ./ids { DonorId, ElectionId, GiftId, PledgeId }
import ./parts { Part }
import ./pledges
import ./recheck
import ./values { Cents, Paging, PositiveCents }

pub fn add_routes(edit router: http.Router<Login>) {
  router.read("GET /gifts", list_gifts)
  router.query("GET /gifts/:id", show_gift)
  router.change("POST /gifts", add_gift)
  router.change("POST /gifts/:id/void", void_gift)
}

pub data Gift is Json, Row {
  id: GiftId,
  donor_id: DonorId,  // The record that it was entered under, or last corrected to.
  election_id: ElectionId,
  received_on: Date,
  cents: PositiveCents,
  pledge_id: PledgeId?,
  entered_by: Int,
  voided_by: Int?,
}

pub data GiftWithParts is Json { gift: format.Flat<Gift>, parts: List<Part> }

pub fn find(edit tx: Tx, id: GiftId) -> Gift {
  tx.one<Gift>("select * from gift where id = {id}")
    else fail error.not_found("There's no gift {id}.")
}

pub fn find_unvoided(edit tx: Tx, id: GiftId) -> Gift {
  gift = find(edit tx, id)
  if gift.voided_by is not none { fail error.conflict("Gift {id} is void.", code: "void") }
  gift
}

pub fn parts_of(edit tx: Tx, id: GiftId) -> List<Part> {
  tx.all<Part>("select * from part where gift_id = {id} and cents > 0 order by ordinal, id")
}

// A part that has no ordinal yet goes after the others.
pub fn set_part(edit tx: Tx, id: GiftId, donor_id: DonorId, cents: Cents) {
  tx.execute("""
    insert into part (gift_id, donor_id, cents, ordinal)
    values ({id}, {donor_id}, {cents}, (select count(ordinal) from part where gift_id = {id}))
    on conflict (gift_id, donor_id)
    do update set cents = excluded.cents, ordinal = coalesce(part.ordinal, excluded.ordinal)
    """)
}

pub fn with_parts(edit tx: Tx, id: GiftId) -> GiftWithParts {
  GiftWithParts { gift: format.Flat(find(edit tx, id)), parts: parts_of(edit tx, id) }
}

fn list_gifts(_: Reader, paging: Paging) -> Page<Gift> {
  rows: sql.Rows<Gift> = "select * from gift"
  db.page<Gift>(rows, "received_on, id", paging.page())
}

fn show_gift(_: Reader, edit tx: Tx, id: GiftId) -> GiftWithParts { with_parts(edit tx, id) }

data NewGift is Json {
  donor_id: DonorId,
  election_id: ElectionId,
  received_on: Day,
  cents: PositiveCents,
  pledge_id: PledgeId?,
}

// A gift over the limit is entered like any other, since the money has already arrived.
fn add_gift(worker: Worker, edit tx: Tx, new: NewGift) -> Created<GiftWithParts> {
  calendar.refuse_future("received_on", new.received_on)
  donor = donors.find(edit tx, new.donor_id)
  election = elections.find(edit tx, new.election_id)
  if new.pledge_id is some(pledge) { pledges.verify_payable(edit tx, pledge, donor, election.id) }

  id = row.required(tx.execute_one<GiftId>("""
    insert into gift (donor_id, election_id, received_on, cents, pledge_id, entered_by)
    values ({donor.id}, {election.id}, {new.received_on}, {new.cents}, {new.pledge_id},
      {worker.account_id})
    returning id
    """))
  tx.execute("insert into part (gift_id, donor_id, cents) values ({id}, {donor.id}, {new.cents})")
  recheck.people(edit tx, [donor.person_id], :new_gift)
  Created(with_parts(edit tx, id))
}

pub fn refuse_refunded(attributed: [Part]) {
  if attributed.any(part => part.refunded_cents > 0) {
    fail error.conflict("Part of that gift has been refunded.", code: "refunded")
  }
}

// For a gift that was entered by mistake. It stays on record, but counts for nothing.
fn void_gift(treasurer: Treasurer, edit tx: Tx, id: GiftId) -> GiftWithParts {
  _ = find_unvoided(edit tx, id)
  attributed = parts_of(edit tx, id)
  refuse_refunded(attributed)

  tx.execute("update gift set voided_by = {treasurer.account_id} where id = {id}")
  givers = attributed.map(part => donors.find(edit tx, part.donor_id).person_id)
  recheck.people(edit tx, givers, :voided_gift)
  with_parts(edit tx, id)
}
