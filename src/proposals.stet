// Any worker may propose to change who gave what. Nothing changes until a treasurer approves.
import error
import json { Json }
import sql { Row }
import server/db { Page, Tx }
import server/http { Created }
import server/row
import server/verbs { Verbs }
import ./access { Treasurer, Worker }
import ./ids { ProposalId }
import ./merges { Merge, Separation }
import ./recheck
import ./values { Paging }

pub fn add_routes(edit router: http.Router<Text>) {
  router.read("GET /proposals", list_proposals)
  router.query("GET /proposals/:id", show_proposal)
  router.change("POST /proposals", add_proposal)
  router.change("POST /proposals/:id/approve", approve_proposal)
  router.change("POST /proposals/:id/reject", reject_proposal)
}

type Change = merge(Merge) | separation(Separation)

Change is Json {
  tag = :member("kind")
  is_saved = true
}

type Status = pending | approved | rejected
Status is Json
Status is Row

data Proposal is Json, Row {
  id: ProposalId,
  status: Status,
  change: json.AsText<Change>,
  proposed_by: Int,
  decided_by: Int?,
  decided_at: Moment?,
}

fn find(edit tx: Tx, id: ProposalId) -> Proposal {
  error.found(tx.one<Proposal>("select * from proposal where id = {id}"))
}

fn find_pending(edit tx: Tx, id: ProposalId) -> Proposal {
  proposal = find(edit tx, id)
  if proposal.status != :pending {
    fail error.conflict("That proposal is already {proposal.status}.", code: "already_decided")
  }

  proposal
}

data Filter is http.Query { status: Status? = none }

fn list_proposals(_: Worker, filter: Filter, paging: Paging) -> Page<Proposal> {
  var rows: sql.Rows<Proposal> = "select * from proposal"
  if filter.status is some(status) { rows = rows.where("status = {status}") }
  db.page<Proposal>(rows, "id", paging.page())
}

fn show_proposal(_: Worker, edit tx: Tx, id: ProposalId) -> Proposal { find(edit tx, id) }

// The register may change while a proposal waits, so it's verified again as it's applied.
fn add_proposal(worker: Worker, edit tx: Tx, change: Change) -> Created<Proposal> {
  match change {
    :merge(merge) => merge.verify(edit tx)
    :separation(separation) => separation.verify(edit tx)
  }

  Created(row.required(tx.execute_one<Proposal>("""
    insert into proposal (change, proposed_by)
    values ({json.AsText(change)}, {access.account_id(worker.id)}) returning *
    """)))
}

fn approve_proposal(treasurer: Treasurer, edit tx: Tx, id: ProposalId) -> Proposal {
  proposal = find_pending(edit tx, id)
  touched = match proposal.change.value {
    :merge(merge) => merge.apply(edit tx)
    :separation(separation) => separation.apply(edit tx)
  }

  recheck.people(edit tx, touched)
  decide(edit tx, treasurer, id, :approved)
}

fn reject_proposal(treasurer: Treasurer, edit tx: Tx, id: ProposalId) -> Proposal {
  _ = find_pending(edit tx, id)
  decide(edit tx, treasurer, id, :rejected)
}

fn decide(edit tx: Tx, treasurer: Treasurer, id: ProposalId, status: Status) -> Proposal {
  tx.execute("""
    update proposal
    set status = {status}, decided_by = {access.account_id(treasurer.id)}, decided_at = now()
    where id = {id}
    """)
  find(edit tx, id)
}
