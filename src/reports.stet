// Filed reports. Each is a copy of what the register said of a period on the day that it was filed.
import error
import json { Json }
import sql { Row }
import time { Date }
import server/db { Page, Tx }
import server/http { Created }
import server/row
import server/verbs { Verbs }
import ./access { Login, Reader, Treasurer }
import ./calendar { Day }
import ./donors
import ./ids { DonorId, ElectionId, GiftId, RefundId, ReportId }
import ./values { Paging }

pub fn add_routes(edit router: http.Router<Login>) {
  router.read("GET /reports", list_reports)
  router.query("GET /reports/:id", show_report)
  router.query("GET /reports/:id/lines", list_lines)
  router.with(http.Options { time_limit: 5m }, slow => slow.change("POST /reports", file_report))
}

// It covers the days after `starts_after`, which is where the report before it ended.
pub data Report is Json, Row {
  id: ReportId,
  starts_after: Date?,
  through: Date,
  line_count: Int,
  net_cents: Int,
  filed_by: Int,
  filed_at: Moment,
}

// What one person gave of one gift. If it has a `refund_id`, it's a paid refund, and is negative.
pub data Line is Json, Row {
  dated: Date,
  election_id: ElectionId,
  gift_id: GiftId,
  refund_id: RefundId?,
  cents: Int,
  person_id: DonorId,
  name: Text,
  address: Text?,
  occupation: Text?,
  employer: Text?,
}

pub const line_columns: Sql = """
  dated, election_id, gift_id, refund_id, cents, person_id, name, address, occupation, employer
  """

pub const line_order: Sql = "dated, gift_id, refund_id nulls first, person_id"

// The lines that reports would have if they were all filed now.
pub fn current_lines() -> sql.Rows<Line> {
  """
    select entry.*, person.name, person.address, person.occupation, person.employer
    from (
      select gift.received_on as dated, gift.election_id, gift.id as gift_id,
        null::bigint as refund_id, sum(part.cents)::bigint as cents, donor.person_id
      from gift
      join part on part.gift_id = gift.id
      join donor on donor.id = part.donor_id
      where gift.voided_by is null and part.cents > 0
      group by gift.id, donor.person_id
      union all
      select refund.paid_on, gift.election_id, gift.id, refund.id, -refund.cents, donor.person_id
      from gift
      join part on part.gift_id = gift.id
      join donor on donor.id = part.donor_id
      join refund on refund.part_id = part.id
      where refund.paid_on is not null
    ) entry
    join {donors.people()} person on person.id = entry.person_id
    """
}

// The filed reports, read with their amendments, always have just the current lines of their days.
pub fn have_line_for(edit tx: Tx, person_id: DonorId) -> Bool {
  row.required(tx.one<Bool>("""
    select exists (
      select 1 from {current_lines()} line
      where line.person_id = {person_id} and line.dated <= (select max(through) from report))
    """))
}

pub fn find(edit tx: Tx, id: ReportId) -> Report {
  error.found(tx.one<Report>("select * from report where id = {id}"))
}

fn list_reports(_: Reader, paging: Paging) -> Page<Report> {
  rows: sql.Rows<Report> = "select * from report"
  db.page<Report>(rows, "id", paging.page())
}

fn show_report(_: Reader, edit tx: Tx, id: ReportId) -> Report { find(edit tx, id) }

data FiledLine is Json, Row { number: Int, line: Line }

fn list_lines(_: Reader, edit tx: Tx, id: ReportId, paging: Paging) -> Page<FiledLine> {
  report = find(edit tx, id)
  rows: sql.Rows<FiledLine> = "select * from report_line where report_id = {report.id}"
  tx.page<FiledLine>(rows, "number", paging.page())
}

data NewReport is Json { through: Day }

fn file_report(treasurer: Treasurer, edit tx: Tx, new: NewReport) -> Created<Report> {
  calendar.refuse_future("through", new.through)
  var lines = current_lines().where("dated <= {new.through}")
  starts_after = tx.one<Date>("select through from report order by through desc limit 1")
  if starts_after is some(day) {
    if new.through <= day {
      fail error.conflict("A filed report already covers that day.", code: "already_filed")
    }

    lines = lines.where("dated > {day}")
  }

  report = row.required(tx.execute_one<Report>("""
    insert into report (starts_after, through, filed_by, line_count, net_cents)
    select {starts_after}::date, {new.through}::date, {treasurer.account_id},
      count(*), coalesce(sum(line.cents), 0)
    from {lines} line
    returning *
    """))
  tx.execute("""
    insert into report_line (report_id, number, {line_columns})
    select {report.id}, row_number() over (order by {line_order}), {line_columns}
    from {lines} line
    """)
  Created(report)
}
