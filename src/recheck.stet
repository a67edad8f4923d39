// Brings refund tasks and amendments into line with the register. A change calls this in its own
// transaction, so nobody sees the one without the other.
import sql { Row }
import server/db { Tx }
import ./amendments { Cause }
import ./difference
import ./ids { DonorId, ElectionId }
import ./limits { Holding }
import ./values { Cents }

// What one limit covers.
data Allowance is Row { person_id: DonorId, election_id: ElectionId, limit_cents: Cents }
data Counted is Row { against: Allowance, holding: Holding }
data Task is Row { part_id: Int, cents: Cents }

// The open task of the enclosing query's `part`. The limit keeps Postgres from making this a join,
// which it would begin by reading every open task, if its statistics said that there were few.
pub const task_on_part: Sql = """
  select refund.cents from refund where refund.part_id = part.id and refund.status = 'open' limit 1
  """

// Takes the ids of the people whom a change has touched, as they are after it.
pub fn people(edit tx: Tx, person_ids: [DonorId], cause: Cause) {
  refund_tasks(edit tx, person_ids)
  amendments.record(edit tx, person_ids, cause)
}

// This is enough by itself after a change of limit, since no report shows one.
pub fn refund_tasks(edit tx: Tx, person_ids: [DonorId]) {
  counted = tx.all<Counted>("""
    select donor.person_id, gift.election_id, election.limit_cents, gift.received_on,
      part.gift_id, part.ordinal, part.id as part_id, part.cents - part.refunded_cents as cents
    from donor
    join part on part.donor_id = donor.id
    join gift on gift.id = part.gift_id
    join election on election.id = gift.election_id
    where donor.person_id = any({person_ids}) and gift.voided_by is null
      and part.ordinal is not null
    """)
  open = tx.all<Task>("""
    select part.id as part_id, task.cents
    from donor
    join part on part.donor_id = donor.id
    cross join lateral ({task_on_part}) task
    where donor.person_id = any({person_ids})
    """)

  // A task whose amount is no longer right is replaced and not edited, so that paying a task always
  // pays the amount that the treasurer saw on it.
  changes = difference.between(open, tasks_due(counted))
  tx.execute("""
    update refund set status = 'canceled'
    where status = 'open' and part_id = any({changes.removed.map(task => task.part_id)})
    """)
  _ = tx.insert_all_into("refund", changes.added)
}

fn tasks_due(counted: [Counted]) -> List<Task> {
  var due = List<Task>()
  for allowance, group in counted.group_by(each => each.against) {
    for part in limits.assess(group.map(each => each.holding), allowance.limit_cents) {
      if part.excess > 0 {
        due.push(Task { part_id: part.holding.part_id, cents: part.excess })
      }
    }
  }

  due
}
