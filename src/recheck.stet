// Brings refund tasks and amendments into line with the register. A change calls this in its own
// transaction, so nobody sees the one without the other.
import sql { Row }
import server/db { Tx }
import ./amendments { Cause }
import ./difference
import ./ids { DonorId, ElectionId }
import ./limits { Holding }
import ./open_tasks { Task }
import ./values { Cents }

// What one limit covers.
data Scope is Row { person_id: DonorId, election_id: ElectionId, limit_cents: Cents }
data Counted is Row { scope: Scope, holding: Holding }

// Takes the ids of the people whom a change has touched, as they are after it.
pub fn people(edit tx: Tx, person_ids: [DonorId], cause: Cause) {
  refund_tasks(edit tx, person_ids)
  amendments.record(edit tx, person_ids, cause)
}

// This is enough by itself after a change of limit, since no report shows one.
pub fn refund_tasks(edit tx: Tx, person_ids: [DonorId]) {
  counted = tx.all<Counted>("""
    select donor.person_id, gift.election_id, election.limit_cents, gift.received_on,
      part.gift_id, part.ordinal, part.id as part_id, part.cents - part.refunded_cents as cents
    from donor
    join part on part.donor_id = donor.id
    join gift on gift.id = part.gift_id
    join election on election.id = gift.election_id
    where donor.person_id = any({person_ids}) and gift.voided_by is null
      and part.ordinal is not null
    """)

  // A task whose amount is no longer right is replaced and not edited, so that paying a task always
  // pays the amount that the treasurer saw on it.
  changes = difference.between(open_tasks.of_people(edit tx, person_ids), tasks_due(counted))
  tx.execute("""
    update refund set status = 'canceled'
    where status = 'open' and part_id = any({changes.removed.map(task => task.part_id)})
    """)
  _ = tx.insert_all_into("refund", changes.added)
}

fn tasks_due(counted: [Counted]) -> List<Task> {
  var due = List<Task>()
  for scope, group in counted.group_by(each => each.scope) {
    for part in limits.assess(group.map(each => each.holding), scope.limit_cents) {
      if part.excess > 0 {
        due.push(Task { part_id: part.holding.part_id, cents: part.excess })
      }
    }
  }

  due
}
