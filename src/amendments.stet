// Amendment entries. Each removes a line from a filed report or adds one, and reading them in order
// brings that report up to date. So a line that has changed takes two.
import json { Json }
import sql { Row }
import server/db { Page, Tx }
import server/http
import server/verbs { Verbs }
import ./access { Login, Reader }
import ./difference
import ./ids { DonorId, GiftId, ReportId }
import ./reports { Line, line_columns, line_order }
import ./values { Paging }

pub fn add_routes(edit router: http.Router<Login>) {
  router.query("GET /reports/:id/amendments", list_amendments)
}

pub type Cause =
  | merge
  | separation
  | reattribution
  | new_gift
  | voided_gift
  | paid_refund
  | corrected_details  // A record's name or other details were changed.
  | corrected_donor    // A gift was put under another record.

pub Cause is Json
pub Cause is Row

type Action = remove | add
Action is Json
Action is Row

data Amendment is Json, Row { id: Int, action: Action, cause: Cause, made_at: Moment, line: Line }

fn list_amendments(_: Reader, edit tx: Tx, id: ReportId, paging: Paging) -> Page<Amendment> {
  report = reports.find(edit tx, id)
  rows: sql.Rows<Amendment> = "select * from amendment where report_id = {report.id}"
  tx.page<Amendment>(rows, "id", paging.page())
}

data Reported is Row { report_id: ReportId, line: Line }
data NewAmendment is Row { action: Action, cause: Cause, reported: Reported }

// Amends whatever the filed reports now have wrong about these people's gifts.
pub fn record(edit tx: Tx, person_ids: [DonorId], cause: Cause) {
  gift_ids = tx.all<GiftId>("""
    select distinct part.gift_id from donor join part on part.donor_id = donor.id
    where donor.person_id = any({person_ids})
    order by part.gift_id
    """)

  // Each line has a copy of its person's details, so all of them at once might not fit in memory.
  for batch in gift_ids.chunks(500) { amend_gifts(edit tx, batch, cause) }
}

fn amend_gifts(edit tx: Tx, gift_ids: [GiftId], cause: Cause) {
  changes = difference.between(as_amended(edit tx, gift_ids), as_now(edit tx, gift_ids))
  removals = changes.removed.map(reported => NewAmendment { action: :remove, cause, reported })
  additions = changes.added.map(reported => NewAmendment { action: :add, cause, reported })
  _ = tx.insert_all_into("amendment", removals + additions)
}

// A line stands if it has been filed or added more often than it has been removed.
fn as_amended(edit tx: Tx, gift_ids: [GiftId]) -> List<Reported> {
  tx.all<Reported>("""
    select report_id, {line_columns}
    from (
      select report_id, {line_columns}, 1 as weight
      from report_line where gift_id = any({gift_ids})
      union all
      select report_id, {line_columns}, case when action = 'add' then 1 else -1 end
      from amendment where gift_id = any({gift_ids})
    ) entry
    group by report_id, {line_columns}
    having sum(weight) > 0
    order by {line_order}
    """)
}

// A line that's dated after the last report belongs to none yet, and needs no amendment.
fn as_now(edit tx: Tx, gift_ids: [GiftId]) -> List<Reported> {
  tx.all<Reported>("""
    select report.id as report_id, line.*
    from {reports.current_lines()} line
    join report on line.dated <= report.through
      and (report.starts_after is null or line.dated > report.starts_after)
    where line.gift_id = any({gift_ids})
    order by {line_order}
    """)
}
