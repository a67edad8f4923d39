// Who is known not to be whom. A distinction is one kind of tie (ties.stet).
import json { Json }
import sql { Row }
import server/db { Tx }
import server/http { Created }
import server/row
import server/verbs { Verbs }
import ./access { Login, Treasurer }
import ./ids { DistinctionId, DonorId }
import ./ties
import ./values { Words }

pub fn add_routes(edit router: http.Router<Login>) {
  router.change("POST /distinctions", add_distinction)
  router.change("DELETE /distinctions/:id", remove_distinction)
}

pub data OtherPerson is Json {
  distinction_id: DistinctionId,
  person_id: DonorId,
  name: Text,
  reason: Text,
}

pub fn distinct_from(edit tx: Tx, person_id: DonorId) -> List<OtherPerson> {
  ties.others(edit tx, :distinction, [person_id]).map(other => OtherPerson {
    distinction_id: DistinctionId(other.tie_id),
    person_id: other.person_id,
    name: other.name,
    reason: other.reason else panic("every distinction has a reason"),
  })
}

data NewDistinction is Json { donor_id: DonorId, other_id: DonorId, reason: Words }

data Distinction is Json, Row {
  id: DistinctionId,
  donor_id: DonorId,
  other_id: DonorId,
  reason: Text,
}

fn add_distinction(_: Treasurer, edit tx: Tx, new: NewDistinction) -> Created<Distinction> {
  ties.verify_new(edit tx, :distinction, new.donor_id, new.other_id)
  Created(row.required(tx.execute_one<Distinction>("""
    insert into distinction (donor_id, other_id, reason)
    values ({new.donor_id}, {new.other_id}, {new.reason}) returning *
    """)))
}

fn remove_distinction(_: Treasurer, edit tx: Tx, id: DistinctionId) {
  tx.must_change("delete from distinction where id = {id}")
}
