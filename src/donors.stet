// A donor is a record as a volunteer entered it. A person is all of the records that are known to
// be one supporter, and goes by the id of the record that was kept for them.
import error
import json { Json }
import sql { Row }
import server/db { Tx }
import server/http { Created }
import server/row
import server/verbs { Verbs }
import ./access { Login, Worker }
import ./ids { DonorId }
import ./values { Words }

pub fn add_routes(edit router: http.Router<Login>) { router.change("POST /donors", add_donor) }

pub data Donor is Json, Row {
  id: DonorId,
  person_id: DonorId,
  merged_into: DonorId?,
  name: Text,
  address: Text?,
  occupation: Text?,
  employer: Text?,
}

pub data Person is Json, Row {
  id: DonorId,
  name: Text,
  address: Text?,
  occupation: Text?,
  employer: Text?,
}

pub fn find(edit tx: Tx, id: DonorId) -> Donor {
  tx.one<Donor>("select * from donor where id = {id}")
    else fail error.not_found("There's no donor {id}.")
}

// A detail that the kept record lacks comes from the newest of the person's records that has it.
pub fn people() -> sql.Rows<Person> {
  """
    select kept.id, kept.name,
      coalesce(kept.address, (
        select other.address from donor other
        where other.kept_id = kept.id and other.address is not null
        order by other.id desc limit 1)) as address,
      coalesce(kept.occupation, (
        select other.occupation from donor other
        where other.kept_id = kept.id and other.occupation is not null
        order by other.id desc limit 1)) as occupation,
      coalesce(kept.employer, (
        select other.employer from donor other
        where other.kept_id = kept.id and other.employer is not null
        order by other.id desc limit 1)) as employer
    from donor kept where kept.kept_id is null
    """
}

pub fn person(edit tx: Tx, person_id: DonorId) -> Person {
  row.required(tx.find<Person>(people(), person_id))
}

data NewDonor is Json { name: Words, address: Words?, occupation: Words?, employer: Words? }

fn add_donor(_: Worker, edit tx: Tx, new: NewDonor) -> Created<Donor> {
  Created(row.required(tx.execute_one<Donor>("""
    insert into donor (name, address, occupation, employer)
    values ({new.name}, {new.address}, {new.occupation}, {new.employer}) returning *
    """)))
}
