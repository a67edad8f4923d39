// Who is married to whom. A marriage is one kind of tie (ties.stet).
import json { Json }
import sql { Row }
import server/db { Tx }
import server/http { Created }
import server/row
import server/verbs { Verbs }
import ./access { Login, Treasurer, Worker }
import ./ids { DonorId }
import ./ties

pub fn add_routes(edit router: http.Router<Login>) {
  router.change("POST /marriages", add_marriage)
  router.change("DELETE /marriages/:id", remove_marriage)
}

pub data Spouse is Json { marriage_id: Int, person_id: DonorId, name: Text }

// Someone may have several, as when their spouse has two records that aren't merged yet.
pub fn spouses_of(edit tx: Tx, person_id: DonorId) -> List<Spouse> {
  ties.others(edit tx, :marriage, [person_id]).map(other => Spouse {
    marriage_id: other.tie_id,
    person_id: other.person_id,
    name: other.name,
  })
}

data NewMarriage is Json { donor_id: DonorId, spouse_id: DonorId }
data Marriage is Json, Row { id: Int, donor_id: DonorId, spouse_id: DonorId }

fn add_marriage(_: Worker, edit tx: Tx, new: NewMarriage) -> Created<Marriage> {
  ties.verify_new(edit tx, :marriage, new.donor_id, new.spouse_id)
  Created(row.required(tx.execute_one<Marriage>("""
    insert into marriage (donor_id, spouse_id) values ({new.donor_id}, {new.spouse_id}) returning *
    """)))
}

// What was already moved between the two stays where it is.
fn remove_marriage(_: Treasurer, edit tx: Tx, id: Int) {
  tx.must_change("delete from marriage where id = {id}")
}
