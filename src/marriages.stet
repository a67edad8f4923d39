// Who is married to whom. A marriage is between two records, and holds for the people they belong
// to.
import error
import json { Json }
import sql { Row }
import server/db { Tx }
import server/http { Created }
import server/row
import server/verbs { Verbs }
import ./access { Login, Treasurer, Worker }
import ./donors
import ./ids { DonorId }

pub fn add_routes(edit router: http.Router<Login>) {
  router.change("POST /marriages", add_marriage)
  router.change("DELETE /marriages/:id", remove_marriage)
}

pub data Spouse is Json, Row { marriage_id: Int, person_id: DonorId, name: Text }

// Someone may have several, as when their spouse has two records that aren't merged yet.
pub fn spouses_of(edit tx: Tx, person_ids: [DonorId]) -> List<Spouse> {
  tx.all<Spouse>("""
    select marriage.id as marriage_id, other.person_id, kept.name
    from donor own
    join marriage on marriage.donor_id = own.id or marriage.spouse_id = own.id
    join donor other on other.id =
      case when marriage.donor_id = own.id then marriage.spouse_id else marriage.donor_id end
    join donor kept on kept.id = other.person_id
    where own.person_id = any({person_ids})
    order by marriage.id
    """)
}

pub fn has_couple(edit tx: Tx, person_ids: [DonorId]) -> Bool {
  spouses_of(edit tx, person_ids).any(spouse => person_ids.has(spouse.person_id))
}

data NewMarriage is Json { donor_id: DonorId, spouse_id: DonorId }
data Marriage is Json, Row { id: Int, donor_id: DonorId, spouse_id: DonorId }

fn add_marriage(_: Worker, edit tx: Tx, new: NewMarriage) -> Created<Marriage> {
  one = donors.find(edit tx, new.donor_id).person_id
  other = donors.find(edit tx, new.spouse_id).person_id
  if one == other {
    fail error.conflict("Those donors are one person.", code: "same_person")
  }

  if has_couple(edit tx, [one, other]) {
    fail error.conflict("That marriage is already recorded.", code: "married")
  }

  Created(row.required(tx.execute_one<Marriage>("""
    insert into marriage (donor_id, spouse_id) values ({new.donor_id}, {new.spouse_id}) returning *
    """)))
}

// What was already moved between the two stays where it is.
fn remove_marriage(_: Treasurer, edit tx: Tx, id: Int) {
  tx.must_change("delete from marriage where id = {id}")
}
