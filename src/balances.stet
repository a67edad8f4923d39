// What the campaign holds of people's gifts. Previews and the list of duplicates work from these
// totals, so that they needn't write anything or wait their turn.
import sql { Row }
import server/db { Tx }
import ./ids { DonorId, ElectionId }
import ./limits
import ./values { Cents }

// What's held under all of a person's records for one election.
pub data Balance is Row {
  person_id: DonorId,
  election_id: ElectionId,
  limit_cents: Cents,
  held_cents: Int,
}

// A record, and the person whom its gifts are to count for.
data Giver is Row { id: DonorId, person_id: DonorId }

fn add_up(edit tx: Tx, givers: sql.Rows<Giver>) -> List<Balance> {
  tx.all<Balance>("""
    select giver.person_id, election.id as election_id, election.limit_cents,
      sum(part.cents - part.refunded_cents)::bigint as held_cents
    from {givers} giver
    join part on part.donor_id = giver.id
    join gift on gift.id = part.gift_id
    join election on election.id = gift.election_id
    where gift.voided_by is null
    group by giver.person_id, election.id
    """)
}

pub fn of_everyone(edit tx: Tx) -> List<Balance> {
  add_up(edit tx, "select id, person_id from donor")
}

pub fn of_people(edit tx: Tx, person_ids: [DonorId]) -> List<Balance> {
  add_up(edit tx, "select id, person_id from donor where person_id = any({person_ids})")
}

// The balances that each of those people's records would have, as a person by itself.
pub fn of_each_record(edit tx: Tx, person_ids: [DonorId]) -> List<Balance> {
  add_up(edit tx, "select id, id as person_id from donor where person_id = any({person_ids})")
}

// What the open refund tasks would total, if these were all of one person's balances.
pub fn excess(balances: [Balance]) -> Int {
  balances
    .group_by(balance => (balance.election_id, balance.limit_cents))
    .map(((_, limit), group) => limits.excess(group.sum(balance => balance.held_cents), limit))
    .sum()
}

// Takes two people's balances, and returns how much the open refund tasks would rise if they were
// one.
pub fn new_excess(one: [Balance], other: [Balance]) -> Int {
  one.sum(own => match other.first_where(each => each.election_id == own.election_id) {
    some(theirs) => limits.new_excess(own.held_cents, theirs.held_cents, own.limit_cents)
    none => 0
  })
}
