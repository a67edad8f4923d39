// Refund tasks. Only recheck.stet opens or cancels one.
import error
import json { Json }
import sql { Row }
import time { Date }
import server/db { Page, Tx }
import server/http
import server/row_ids
import server/verbs { Verbs }
import ./access { Login, Reader, Treasurer }
import ./calendar
import ./donors { Person }
import ./gifts
import ./ids { DonorId, ElectionId, GiftId, RefundId }
import ./open_tasks
import ./recheck
import ./values { Cents, Paging }

pub fn add_routes(edit router: http.Router<Login>) {
  router.read("GET /refunds", list_refunds)
  router.change("POST /refunds/:id/pay", pay_refund)
}

pub type Status = open | canceled | paid
pub Status is Json
pub Status is Row

// A copy of the person's details when the payment was recorded.
pub data Payee { name: Text, address: Text? }
pub Payee is Json { is_saved = true }

pub data Refund is Json, Row {
  id: RefundId,
  status: Status,
  person_id: DonorId,
  election_id: ElectionId,
  gift_id: GiftId,
  cents: Cents,
  opened_at: Moment,
  paid_on: Date?,
  paid_by: Int?,
  paid_to: json.AsText<Payee>?,
}

// The payee is part of the refund's own row, so a repeated reply needs no other id for it.
pub Refund is row_ids.Searchable { skip paid_to }

pub fn rows() -> sql.Rows<Refund> {
  """
    select refund.*, donor.person_id, gift.election_id, part.gift_id
    from refund
    join part on part.id = refund.part_id
    join donor on donor.id = part.donor_id
    join gift on gift.id = part.gift_id
    """
}

fn find(edit tx: Tx, id: RefundId) -> Refund { error.found(tx.find<Refund>(rows(), id)) }

data Filter is http.Query { status: Status? = none }

fn list_refunds(_: Reader, filter: Filter, paging: Paging) -> Page<Refund> {
  var wanted = rows()

  // The collation is that of the index `refund_list`.
  if filter.status is some(status) { wanted = wanted.where("status collate \"C\" = {status}") }
  db.page<Refund>(wanted, "id", paging.page())
}

data Payment is Json { paid_on: Date }

// Records that the money has gone back. Its check may have been sent before the task was replaced,
// so a canceled task can be paid too, as long as all of it is still owed.
fn pay_refund(treasurer: Treasurer, edit tx: Tx, id: RefundId, payment: Payment) -> Refund {
  calendar.refuse_before_any_gift("paid_on", payment.paid_on)
  refund = find(edit tx, id)
  if refund.status == :paid or refund.cents > open_tasks.owed_on_part(edit tx, id) {
    fail error.conflict("That refund is already {refund.status}.", code: "not_open")
  }

  calendar.refuse_future("paid_on", payment.paid_on)
  if payment.paid_on < gifts.find(edit tx, refund.gift_id).received_on {
    fail error.bad_request("paid_on is before the gift was received.", code: "before_gift")
  }

  Person { name, address, .. } = donors.person(edit tx, refund.person_id)
  payee = Payee { name, address }
  tx.execute("""
    update refund
    set status = 'paid', paid_on = {payment.paid_on}, paid_by = {treasurer.account_id},
      paid_to = {json.AsText(payee)}
    where id = {id}
    """)
  tx.execute("""
    update part set refunded_cents = refunded_cents + {refund.cents}
    where id = (select refund.part_id from refund where refund.id = {id})
    """)
  recheck.people(edit tx, [refund.person_id], :paid_refund)
  find(edit tx, id)
}
