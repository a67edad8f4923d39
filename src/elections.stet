// Elections, each with the most that one person may give toward it.
import error
import json { Json }
import sql { Row }
import server/db { Page, Tx }
import server/http { Created }
import server/verbs { Verbs }
import ./access { Login, Reader, Treasurer }
import ./ids { DonorId, ElectionId }
import ./recheck
import ./values { Cents, Paging, Words }

pub fn add_routes(edit router: http.Router<Login>) {
  router.read("GET /elections", list_elections)
  router.change("POST /elections", add_election)
  router.with(http.Options { time_limit: 5m }, slow => {
    slow.change("PUT /elections/:id/limit", change_limit)
  })
}

pub data Election is Json, Row { id: ElectionId, name: Text, limit_cents: Cents }

pub fn find(edit tx: Tx, id: ElectionId) -> Election {
  tx.one<Election>("select * from election where id = {id}")
    else fail error.not_found("There's no election {id}.")
}

fn list_elections(_: Reader, paging: Paging) -> Page<Election> {
  rows: sql.Rows<Election> = "select * from election"
  db.page<Election>(rows, "id", paging.page())
}

data NewElection is Json { name: Words, limit_cents: Cents }

fn add_election(_: Treasurer, edit tx: Tx, new: NewElection) -> Created<Election> {
  added = tx.execute_one<Election>("""
    insert into election (name, limit_cents) values ({new.name}, {new.limit_cents})
    on conflict (name) do nothing returning *
    """)
  Created(added else fail error.conflict("An election already has that name.", code: "name_taken"))
}

data NewLimit is Json { limit_cents: Cents }

fn change_limit(_: Treasurer, edit tx: Tx, id: ElectionId, new: NewLimit) -> Election {
  before = find(edit tx, id)
  tx.execute("update election set limit_cents = {new.limit_cents} where id = {id}")

  // Someone who is within both the old limit and the new one has no task under either.
  affected = tx.all<DonorId>("""
    select donor.person_id
    from gift
    join part on part.gift_id = gift.id
    join donor on donor.id = part.donor_id
    where gift.election_id = {id}
    group by donor.person_id
    having sum(part.cents) > {min(before.limit_cents, new.limit_cents)}
    """)
  for batch in affected.chunks(500) { recheck.refund_tasks(edit tx, batch) }

  Election { ..before, limit_cents: new.limit_cents }
}
