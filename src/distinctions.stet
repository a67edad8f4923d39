// Who is known not to be whom. A distinction is between two records, and holds for the people they
// belong to.
import error
import json { Json }
import sql { Row }
import server/db { Tx }
import server/http { Created }
import server/row
import server/verbs { Verbs }
import ./access { Login, Treasurer }
import ./donors
import ./ids { DistinctionId, DonorId }
import ./values { Words }

pub fn add_routes(edit router: http.Router<Login>) {
  router.change("POST /distinctions", add_distinction)
  router.change("DELETE /distinctions/:id", remove_distinction)
}

pub data OtherPerson is Json, Row {
  distinction_id: DistinctionId,
  person_id: DonorId,
  name: Text,
  reason: Text,
}

// Merges can leave two people with several distinctions, and then this has each.
pub fn distinct_from(edit tx: Tx, person_ids: [DonorId]) -> List<OtherPerson> {
  tx.all<OtherPerson>("""
    select distinction.id as distinction_id, other.person_id, kept.name, distinction.reason
    from donor own
    join distinction on distinction.donor_id = own.id or distinction.other_id = own.id
    join donor other on other.id =
      case when distinction.donor_id = own.id then distinction.other_id else distinction.donor_id end
    join donor kept on kept.id = other.person_id
    where own.person_id = any({person_ids})
    order by distinction.id
    """)
}

pub fn has_distinct_pair(edit tx: Tx, person_ids: [DonorId]) -> Bool {
  distinct_from(edit tx, person_ids).any(other => person_ids.has(other.person_id))
}

data NewDistinction is Json { donor_id: DonorId, other_id: DonorId, reason: Words }

data Distinction is Json, Row {
  id: DistinctionId,
  donor_id: DonorId,
  other_id: DonorId,
  reason: Text,
}

fn add_distinction(_: Treasurer, edit tx: Tx, new: NewDistinction) -> Created<Distinction> {
  one = donors.find(edit tx, new.donor_id).person_id
  other = donors.find(edit tx, new.other_id).person_id
  if one == other {
    fail error.conflict("Those donors are one person.", code: "same_person")
  }

  if has_distinct_pair(edit tx, [one, other]) {
    fail error.conflict("Those donors are already recorded as different.", code: "distinct")
  }

  Created(row.required(tx.execute_one<Distinction>("""
    insert into distinction (donor_id, other_id, reason)
    values ({new.donor_id}, {new.other_id}, {new.reason}) returning *
    """)))
}

fn remove_distinction(_: Treasurer, edit tx: Tx, id: DistinctionId) {
  tx.must_change("delete from distinction where id = {id}")
}
