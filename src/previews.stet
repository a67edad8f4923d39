// What approving a proposal would do to people's excess. It's worked out from one snapshot, and not
// by making the change and rolling it back, which would have to wait for other changes.
import json { Json }
import server/db { Tx }
import server/http
import server/verbs { Verbs }
import ./access { Login, Reader }
import ./balances { Balance }
import ./donors
import ./elections
import ./gifts
import ./ids { DonorId, ProposalId }
import ./merges { Merge, Separation }
import ./proposals
import ./reattributions { Reattribution }

pub fn add_routes(edit router: http.Router<Login>) {
  router.query("GET /proposals/:id/preview", preview_proposal)
}

data Standing is Json { id: DonorId, name: Text, excess_cents: Int }
data Preview is Json { before: List<Standing>, after: List<Standing> }

fn preview_proposal(_: Reader, edit tx: Tx, id: ProposalId) -> Preview {
  change = proposals.pending_change(edit tx, id)
  change.verify(edit tx)
  match change {
    :merge(merge) => of_merge(edit tx, merge)
    :separation(separation) => of_separation(edit tx, separation)
    :reattribution(move) => of_reattribution(edit tx, move)
  }
}

fn of_merge(edit tx: Tx, merge: Merge) -> Preview {
  now = balances.of_people(edit tx, merge.everyone())
  merged = now.map(balance => Balance { ..balance, person_id: merge.keep_id })
  Preview {
    before: standings(edit tx, merge.everyone(), now),
    after: standings(edit tx, [merge.keep_id], merged),
  }
}

fn of_separation(edit tx: Tx, separation: Separation) -> Preview {
  person_id = donors.find(edit tx, separation.from_id).person_id
  leaving = Set.of(separation.followers(edit tx) + [separation.donor_id])
  by_record = balances.of_each_record(edit tx, [person_id])
  now = by_record.map(balance => Balance { ..balance, person_id })
  separated = by_record.map(balance => Balance {
    ..balance,
    person_id: if leaving.has(balance.person_id) { separation.donor_id } else { person_id },
  })

  Preview {
    before: standings(edit tx, [person_id], now),
    after: standings(edit tx, [person_id, separation.donor_id], separated),
  }
}

fn of_reattribution(edit tx: Tx, move: Reattribution) -> Preview {
  couple = move.couple(edit tx)
  election = elections.find(edit tx, gifts.find(edit tx, move.gift_id).election_id)
  now = balances.of_people(edit tx, couple)
  taken = Balance {
    person_id: couple[1],
    election_id: election.id,
    limit_cents: election.limit_cents,
    held_cents: move.cents,
  }

  given = Balance { ..taken, person_id: couple[0], held_cents: -taken.held_cents }
  Preview {
    before: standings(edit tx, couple, now),
    after: standings(edit tx, couple, now + [given, taken]),
  }
}

fn standings(edit tx: Tx, person_ids: [DonorId], held: [Balance]) -> List<Standing> {
  person_ids.sorted().map(id => Standing {
    id,
    name: donors.find(edit tx, id).name,
    excess_cents: balances.excess(held.filter(balance => balance.person_id == id)),
  })
}
