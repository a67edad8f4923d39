// Any worker may propose to change who gave what. Nothing changes until a treasurer approves.
import error
import json { Json }
import sql { Row }
import time { Date }
import server/db { Page, Tx }
import server/http { Created }
import server/row
import server/verbs { Verbs }
import ./access { Login, Reader, Treasurer, Worker }
import ./amendments { Cause }
import ./calendar
import ./ids { DonorId, ProposalId }
import ./merges { Merge, Separation, merge_records, separation_records }
import ./reattributions { Reattribution, reattribution_records }
import ./recheck
import ./values { Paging, Words }

pub fn add_routes(edit router: http.Router<Login>) {
  router.read("GET /proposals", list_proposals)
  router.query("GET /proposals/:id", show_proposal)
  router.change("POST /proposals", add_proposal)
  router.change("POST /proposals/:id/agreement", record_agreement)
  router.change("POST /proposals/:id/approve", approve_proposal)
  router.change("POST /proposals/:id/reject", reject_proposal)
}

pub type Change = merge(Merge) | separation(Separation) | reattribution(Reattribution)

Change is Json {
  tag = :member("kind")
  is_saved = true
}

// The donor records that the enclosing query's `change` names, as a JSON array. It's SQL, so that
// thousands of pending proposals needn't be fetched. proposals.tests compares it with the types,
// and doesn't compile while it leaves out a kind or a field.
const named_records: Sql = """
  case change->>'kind'
    when 'merge' then {merge_records}
    when 'separation' then {separation_records}
    when 'reattribution' then {reattribution_records}
  end
  """

// Fails as approval would, except for want of an agreement.
pub fn Change.verify(self, edit tx: Tx) {
  match self {
    :merge(merge) => merge.verify(edit tx)
    :separation(separation) => separation.verify(edit tx)
    :reattribution(reattribution) => reattribution.verify(edit tx)
  }
}

// A spouse's agreement to one reattribution. `document` says where to find what they signed.
data Agreement { signed_by: DonorId, signed_on: Date, document: Text, recorded_by: Int }
Agreement is Json { is_saved = true }

type Status = pending | approved | rejected
Status is Json
Status is Row

data Proposal is Json, Row {
  id: ProposalId,
  status: Status,
  change: json.AsText<Change>,
  agreement: json.AsText<Agreement>?,
  proposed_by: Int,
  decided_by: Int?,
  decided_at: Moment?,
}

fn find(edit tx: Tx, id: ProposalId) -> Proposal {
  error.found(tx.one<Proposal>("select * from proposal where id = {id}"))
}

fn find_pending(edit tx: Tx, id: ProposalId) -> Proposal {
  proposal = find(edit tx, id)
  if proposal.status != :pending {
    fail error.conflict("That proposal is already {proposal.status}.", code: "already_decided")
  }

  proposal
}

pub fn pending_change(edit tx: Tx, id: ProposalId) -> Change {
  find_pending(edit tx, id).change.value
}

// Whether a pending proposal names any of the person's records.
pub fn is_named_in_pending(edit tx: Tx, person_id: DonorId) -> Bool {
  row.required(tx.one<Bool>("""
    select exists (
      select 1 from proposal cross join jsonb_array_elements_text({named_records}) named (id)
      where status = 'pending'
        and named.id::bigint in (select id from donor where person_id = {person_id}))
    """))
}

data Filter is http.Query { status: Status? = none }

fn list_proposals(_: Reader, filter: Filter, paging: Paging) -> Page<Proposal> {
  var rows: sql.Rows<Proposal> = "select * from proposal"
  if filter.status is some(status) { rows = rows.where("status = {status}") }
  db.page<Proposal>(rows, "id", paging.page())
}

fn show_proposal(_: Reader, edit tx: Tx, id: ProposalId) -> Proposal { find(edit tx, id) }

// The register may change while a proposal waits, so it's verified again as it's applied.
fn add_proposal(worker: Worker, edit tx: Tx, change: Change) -> Created<Proposal> {
  change.verify(edit tx)
  Created(row.required(tx.execute_one<Proposal>("""
    insert into proposal (change, proposed_by)
    values ({json.AsText(change)}, {worker.account_id}) returning *
    """)))
}

data NewAgreement is Json { signed_by: DonorId, signed_on: Date, document: Words }

fn record_agreement(worker: Worker, edit tx: Tx, id: ProposalId, new: NewAgreement) -> Proposal {
  NewAgreement { signed_by, signed_on, document } = new
  calendar.refuse_before_any_gift("signed_on", signed_on)
  calendar.refuse_future("signed_on", signed_on)
  proposal = find_pending(edit tx, id)
  :reattribution(reattribution) = proposal.change.value else fail error.conflict(
    "Only a reattribution takes an agreement.",
    code: "not_a_reattribution",
  )

  if signed_by != reattribution.to_id {
    fail error.conflict("It's donor {reattribution.to_id} who has to agree.", code: "wrong_signer")
  }

  if proposal.agreement is not none {
    fail error.conflict("An agreement is already recorded.", code: "already_agreed")
  }

  reattribution.verify_signed_on(edit tx, signed_on)
  agreement = Agreement { signed_by, signed_on, document, recorded_by: worker.account_id }

  tx.execute("update proposal set agreement = {json.AsText(agreement)} where id = {id}")
  find(edit tx, id)
}

fn approve_proposal(treasurer: Treasurer, edit tx: Tx, id: ProposalId) -> Proposal {
  proposal = find_pending(edit tx, id)
  agreed_by = proposal.agreement.map(agreement => agreement.value.signed_by)
  (touched, cause) = match proposal.change.value {
    :merge(merge) => (merge.apply(edit tx), Cause.merge)
    :separation(separation) => (separation.apply(edit tx), Cause.separation)
    :reattribution(move) => (move.apply(edit tx, agreed_by), Cause.reattribution)
  }

  recheck.people(edit tx, touched, cause)
  decide(edit tx, treasurer, id, :approved)
}

fn reject_proposal(treasurer: Treasurer, edit tx: Tx, id: ProposalId) -> Proposal {
  _ = find_pending(edit tx, id)
  decide(edit tx, treasurer, id, :rejected)
}

fn decide(edit tx: Tx, treasurer: Treasurer, id: ProposalId, status: Status) -> Proposal {
  tx.execute("""
    update proposal
    set status = {status}, decided_by = {treasurer.account_id}, decided_at = now()
    where id = {id}
    """)
  find(edit tx, id)
}
