// Finding open refund tasks. Each lookup begins from a part, and goes through `task_on_part`.
import sql { Row }
import server/db { Tx }
import server/row
import ./ids { DonorId, RefundId }
import ./values { Cents }

// The open task of the enclosing query's `part`. The limit keeps Postgres from making this a join,
// which it would begin by reading every open task, if its statistics said that there were few.
pub const task_on_part: Sql = """
  select refund.cents from refund where refund.part_id = part.id and refund.status = 'open' limit 1
  """

// Narrow this by `person_id`, or it reads every part.
const by_person: Sql = """
  select donor.person_id, part.id as part_id, task.cents
  from donor
  join part on part.donor_id = donor.id
  cross join lateral ({task_on_part}) task
  """

pub data Task is Row { part_id: Int, cents: Cents }

pub fn of_people(edit tx: Tx, person_ids: [DonorId]) -> List<Task> {
  tx.all<Task>("select part_id, cents from ({by_person}) own where person_id = any({person_ids})")
}

pub fn exist_for(edit tx: Tx, person_id: DonorId) -> Bool {
  row.required(tx.one<Bool>("""
    select exists (select 1 from ({by_person}) own where person_id = {person_id})
    """))
}

// What the open task on this refund's part is for, or 0 if there's none.
pub fn owed_on_part(edit tx: Tx, id: RefundId) -> Cents {
  tx.one<Cents>("""
    select task.cents from part cross join lateral ({task_on_part}) task
    where part.id = (select refund.part_id from refund where refund.id = {id})
    """)
    else 0
}
