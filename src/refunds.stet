// Refund tasks. Only recheck.stet opens or cancels one.
import json { Json }
import sql { Row }
import server/db { Page }
import server/http
import server/verbs { Verbs }
import ./access { Worker }
import ./ids { DonorId, ElectionId, GiftId }
import ./values { Cents, Paging }

pub fn add_routes(edit router: http.Router<Text>) { router.read("GET /refunds", list_refunds) }

pub type Status = open | canceled | paid
pub Status is Json
pub Status is Row

pub data Refund is Json, Row {
  id: Int,
  status: Status,
  person_id: DonorId,
  election_id: ElectionId,
  gift_id: GiftId,
  cents: Cents,
  opened_at: Moment,
}

pub fn rows() -> sql.Rows<Refund> {
  """
    select refund.*, donor.person_id, gift.election_id, part.gift_id
    from refund
    join part on part.id = refund.part_id
    join donor on donor.id = part.donor_id
    join gift on gift.id = part.gift_id
    """
}

data Filter is http.Query { status: Status? = none }

fn list_refunds(_: Worker, filter: Filter, paging: Paging) -> Page<Refund> {
  var wanted = rows()
  if filter.status is some(status) { wanted = wanted.where("status = {status}") }
  db.page<Refund>(wanted, "id", paging.page())
}
