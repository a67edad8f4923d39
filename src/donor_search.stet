// The list of people, and finding them by name or by their missing details.
import sql { Row }
import server/db { Page, Tx }
import server/http
import server/verbs { Verbs }
import ./access { Login, Reader }
import ./donors { Person }
import ./ids { DonorId }
import ./values { Paging, SearchText, long_computation }
import ./words { each_begins_a_word, words_of }

pub fn add_routes(edit router: http.Router<Login>) {
  router.with(long_computation, slow => slow.query("GET /donors", list_people))
}

data Search is http.Query { name: SearchText? = none, missing_details: Bool? = none }

data Named is Row { id: DonorId, name: Text }

// Returns the records whose names have a word that begins with each of the query's.
fn found_by_words(edit tx: Tx, request: http.Request, query: Str) -> List<DonorId> {
  wanted = Set.of(words_of(query)).keys()
  longest = wanted.max_by(word => word.size) else return []

  // Postgres's idea of a letter depends on its locale, so it only rules out names that are ASCII.
  candidates = tx.all<Named>("""
    select id, name from donor
    where octet_length(name) > length(name)
      or lower(replace(name, '''', '') collate "C") like '%' || {db.escape_like(longest)} || '%'
    """)
  request.compute(() => {
    candidates.filter(record => each_begins_a_word(wanted, record.name)).map(record => record.id)
  })
}

fn list_people(
  _: Reader,
  edit tx: Tx,
  request: http.Request,
  search: Search,
  paging: Paging,
) -> Page<Person> {
  var rows = donors.people()
  if search.name is some(name) {
    by_words = found_by_words(edit tx, request, name)
    rows = rows.where("""
      id in (
        select named.person_id from donor named
        where named.name ilike '%' || {db.escape_like(name)} || '%'
          or named.id in (select unnest({by_words}::bigint[])))
      """)
  }

  if search.missing_details is some(is_missing) {
    rows = rows.where("(address is null or occupation is null or employer is null) = {is_missing}")
  }

  tx.page<Person>(rows, "id", paging.page())
}
