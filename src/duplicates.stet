// The list of people who may be one. Nothing is stored for it: each page is worked out from the
// records as they stand, so no change can leave it out of date.
import error
import json { Json }
import server/db { Page, Tx }
import server/http
import server/verbs { Verbs }
import ./access { Login, Reader }
import ./balances
import ./donors { Person }
import ./ids { DonorId }
import ./matching { Strength }
import ./pairs { Pair, Record, Register, Two }
import ./ties
import ./values { Paging, long_computation }

pub fn add_routes(edit router: http.Router<Login>) {
  router.with(long_computation, slow => slow.read("GET /duplicates", list_duplicates))
}

data Filter is http.Query { donor_id: DonorId? = none }

data Duplicate { people: List<Person>, strength: Strength, new_excess_cents: Int }
Duplicate is Json { strength as "match" }

fn list_duplicates(
  _: Reader,
  request: http.Request,
  filter: Filter,
  paging: Paging,
) -> Page<Duplicate> {
  wanted = paging.page()
  after =
    wanted.after.map(cursor => error.check_field("after", pair_at(cursor), "isn't a page's next"))

  // A `query` route's snapshot would end after 3 s of matching. Long ones also take turns, so that
  // many lists at once leave connections for other requests.
  var nothing = ()
  db.long_snapshot(edit nothing, (tx, _) => {
    only = filter.donor_id.map(id => donors.find(edit tx, id).person_id)
    register = read_register(edit tx)
    found = request.compute(() => register.pairs(only, after, wanted.limit + 1))
    shown = found.first_items(wanted.limit)
    Page {
      items: with_people(edit tx, shown),
      next: if found.size > shown.size { shown.last().map(cursor_of) } else { none },
    }
  })
}

fn read_register(edit tx: Tx) -> Register {
  Register {
    records: tx.all<Record>("select person_id, name, address from donor"),
    balances: balances.of_everyone(edit tx),
    ruled_out: ties.all_pairs(edit tx),
  }
}

fn with_people(edit tx: Tx, shown: [Pair]) -> List<Duplicate> {
  ids: List<DonorId> = shown.flat_map(pair => [pair.people.low, pair.people.high])
  found = tx.all<Person>("select * from {donors.people()} person where id = any({ids})")
  people = Map.of(found, person => (person.id, person))
  shown.map(pair => Duplicate {
    people: [people[pair.people.low], people[pair.people.high]],
    strength: pair.strength,
    new_excess_cents: pair.new_excess_cents,
  })
}

// A cursor has all that its pair is sorted by, so it still works once that pair has been merged.
fn cursor_of(pair: Pair) -> Text {
  "{pair.strength}.{pair.new_excess_cents}.{pair.people.low}.{pair.people.high}"
}

fn pair_at(cursor: Str) -> Pair? {
  [strength, cents, low, high] = cursor.split('.').list() else return none
  Pair {
    people: Two { low: DonorId(try low.to_int()), high: DonorId(try high.to_int()) },
    strength: try Strength.from_name(strength),
    new_excess_cents: try cents.to_int(),
  }
}
