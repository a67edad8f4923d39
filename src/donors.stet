// A donor is a record as a volunteer entered it. A person is all of the records that are known to
// be one supporter, and goes by the id of the record that was kept for them.
import error
import json { Json }
import sql { Row }
import server/db { Page, Tx }
import server/http { Created }
import server/row
import server/verbs { Verbs }
import ./access { Login, Reader, Worker }
import ./ids { DonorId }
import ./proposals
import ./recheck
import ./refunds
import ./reports
import ./values { Paging, SearchText, Words, long_computation }
import ./words { each_begins_a_word, words_of }

pub fn add_routes(edit router: http.Router<Login>) {
  router.with(long_computation, slow => slow.query("GET /donors", list_people))
  router.change("POST /donors", add_donor)
  router.change("PATCH /donors/:id", correct_donor)
}

pub data Donor is Json, Row {
  id: DonorId,
  person_id: DonorId,
  merged_into: DonorId?,
  name: Text,
  address: Text?,
  occupation: Text?,
  employer: Text?,
}

pub data Person is Json, Row {
  id: DonorId,
  name: Text,
  address: Text?,
  occupation: Text?,
  employer: Text?,
}

pub fn find(edit tx: Tx, id: DonorId) -> Donor {
  tx.one<Donor>("select * from donor where id = {id}")
    else fail error.not_found("There's no donor {id}.")
}

// A detail that the kept record lacks comes from the newest of the person's records that has it.
pub fn people() -> sql.Rows<Person> {
  """
    select kept.id, kept.name,
      coalesce(kept.address, (
        select other.address from donor other
        where other.kept_id = kept.id and other.address is not null
        order by other.id desc limit 1)) as address,
      coalesce(kept.occupation, (
        select other.occupation from donor other
        where other.kept_id = kept.id and other.occupation is not null
        order by other.id desc limit 1)) as occupation,
      coalesce(kept.employer, (
        select other.employer from donor other
        where other.kept_id = kept.id and other.employer is not null
        order by other.id desc limit 1)) as employer
    from donor kept where kept.kept_id is null
    """
}

pub fn person(edit tx: Tx, person_id: DonorId) -> Person {
  row.required(tx.find<Person>(people(), person_id))
}

data Search is http.Query { name: SearchText? = none, missing_details: Bool? = none }

data Named is Row { id: DonorId, name: Text }

// Returns the records whose names have a word that begins with each of the query's.
fn found_by_words(edit tx: Tx, request: http.Request, query: Str) -> List<DonorId> {
  wanted = Set.of(words_of(query)).keys()
  longest = wanted.max_by(word => word.size) else return []

  // Postgres's idea of a letter depends on its locale, so it only rules out names that are ASCII.
  candidates = tx.all<Named>("""
    select id, name from donor
    where octet_length(name) > length(name)
      or lower(replace(name, '''', '') collate "C") like '%' || {db.escape_like(longest)} || '%'
    """)
  request.compute(() => {
    candidates.filter(record => each_begins_a_word(wanted, record.name)).map(record => record.id)
  })
}

fn list_people(
  _: Reader,
  edit tx: Tx,
  request: http.Request,
  search: Search,
  paging: Paging,
) -> Page<Person> {
  var rows = people()
  if search.name is some(name) {
    by_words = found_by_words(edit tx, request, name)
    rows = rows.where("""
      id in (
        select named.person_id from donor named
        where named.name ilike '%' || {db.escape_like(name)} || '%'
          or named.id in (select unnest({by_words}::bigint[])))
      """)
  }

  if search.missing_details is some(is_missing) {
    rows = rows.where("(address is null or occupation is null or employer is null) = {is_missing}")
  }

  tx.page<Person>(rows, "id", paging.page())
}

data Details is Json { name: Words, address: Words?, occupation: Words?, employer: Words? }

fn add_donor(_: Worker, edit tx: Tx, new: Details) -> Created<Donor> {
  Created(row.required(tx.execute_one<Donor>("""
    insert into donor (name, address, occupation, employer)
    values ({new.name}, {new.address}, {new.occupation}, {new.employer}) returning *
    """)))
}

// The treasurer is about to pay this person, or to approve a change, under the details they have.
fn awaits_treasurer(edit tx: Tx, person_id: DonorId) -> Bool {
  refunds.has_open_task(edit tx, person_id) or proposals.is_named_in_pending(edit tx, person_id)
}

// A field that's left out stays as it is, and a null clears a detail. An `http.Patch<Details>`
// would also hold the fields that were left out to `Words`, which saved ones may not fit.
data Changes { name: Words?, address: Words??, occupation: Words??, employer: Words?? }
Changes is Json { null_is_none = false }

fn Changes.applied_to(self, donor: Donor) -> Donor {
  Donor {
    ..copy donor,
    name: @name else donor.name,
    address: @address else donor.address,
    occupation: @occupation else donor.occupation,
    employer: @employer else donor.employer,
  }
}

fn correct_donor(worker: Worker, edit tx: Tx, id: DonorId, changes: http.Later<Changes>) -> Donor {
  donor = find(edit tx, id)
  Donor { person_id, name, address, .. } = donor
  new = changes.read().applied_to(donor)
  if not worker.is_treasurer {
    if new.name != name and reports.have_line_for(edit tx, person_id) {
      fail error.forbidden("Only a treasurer may change a reported name.", code: "name_is_reported")
    }

    if (new.name != name or new.address != address) and awaits_treasurer(edit tx, person_id) {
      fail error.forbidden(
        "Only a treasurer may change a name or an address while a refund or a proposal is waiting.",
        code: "needs_treasurer",
      )
    }
  }

  tx.execute("""
    update donor
    set name = {new.name}, address = {new.address}, occupation = {new.occupation},
      employer = {new.employer}
    where id = {id}
    """)
  recheck.people(edit tx, [person_id], :corrected_details)
  find(edit tx, id)
}
