// The rules about rows that the database keeps today, whichever route or program writes to it. Each
// is a migration that has run, so don't edit one. To replace one, add the new rule and a
// `db_rules.drop` to the steps in database.stet, and move the old one to retired_rules.stet.
import server/db_rules

// Gifts and their parts

pub const parts_total_gift = db_rules.always(
  "parts_total_gift",
  "gift",
  "cents = (select sum(part.cents) from part where part.gift_id = gift.id)",
)

// A part is what was entered under its donor, with what approved reattributions have moved. Each of
// those has an agreement, by the constraint reattribution_is_agreed.
pub const part_follows_agreements = db_rules.always(
  "part_follows_agreements",
  "part",
  """
    cents = (
      select case when gift.donor_id = part.donor_id then gift.cents else 0 end
      from gift where gift.id = part.gift_id
    ) + (
      select coalesce(sum((change->>'cents')::bigint * case part.donor_id
        when (change->>'to_id')::bigint then 1
        when (change->>'from_id')::bigint then -1
        else 0 end), 0)
      from proposal
      where proposal.gift_id = part.gift_id and status = 'approved'
        and change->>'kind' = 'reattribution')
    """,
)

// A refund names only its part. These two keep it about the same donor and the same gift.
pub const part_stays_put = db_rules.on_update(
  "part_stays_put",
  "part",
  "new.id = old.id and new.gift_id = old.gift_id and new.donor_id = old.donor_id",
)

pub const part_is_kept = db_rules.on_delete("part_is_kept", "part", "false")

// A gift can only be voided or put under another record, and a void one can't change at all.
pub const gift_keeps_its_terms = db_rules.on_update(
  "gift_keeps_its_terms",
  "gift",
  """
    old.voided_by is null and new.id = old.id and new.cents = old.cents
    and new.election_id = old.election_id and new.received_on = old.received_on
    and new.pledge_id is not distinct from old.pledge_id and new.entered_by = old.entered_by
    """,
)

pub const void_gift_has_no_refund = db_rules.always(
  "void_gift_has_no_refund",
  "gift",
  """
    voided_by is null
    or not exists (select 1 from part where part.gift_id = gift.id and part.refunded_cents > 0)
    """,
)

// A gift that has had a reattribution approved can't be corrected. So by part_follows_agreements,
// all of a corrected gift is in its new donor's part, and by refunds_fit_part, none of it was
// refunded under the old one.
pub const reattributed_gift_keeps_donor = db_rules.on_update(
  "reattributed_gift_keeps_donor",
  "gift",
  """
    new.donor_id = old.donor_id
    or not exists (select 1 from proposal where gift_id = new.id and status = 'approved')
    """,
)

// A correction can't move a gift to the spouse of anyone who has had it, since that would need
// their agreement. A gift keeps a part for each record that it has ever been under.
pub const gift_never_reaches_spouse = db_rules.on_update(
  "gift_never_reaches_spouse",
  "gift",
  """
    new.donor_id = old.donor_id
    or (select person_id from donor where id = new.donor_id)
      = (select person_id from donor where id = old.donor_id)
    or not exists (
      select 1 from part
      join donor holder on holder.id = part.donor_id
      join donor own on own.person_id = holder.person_id
      join marriage on marriage.donor_id = own.id or marriage.spouse_id = own.id
      join donor other on other.id in (marriage.donor_id, marriage.spouse_id)
      where part.gift_id = new.id and other.id <> own.id
        and other.person_id = (select person_id from donor where id = new.donor_id))
    """,
)

// A foreign key lets one statement delete a row and add it again, which no update's check sees.
// These two refuse that.
pub const gift_is_kept = db_rules.on_delete("gift_is_kept", "gift", "false")

pub const election_is_kept = db_rules.on_delete("election_is_kept", "election", "false")

// Refunds

pub const refund_begins_open =
  db_rules.on_insert("refund_begins_open", "refund", "new.status = 'open'")

// An open task can be canceled or paid, and a canceled one can only be paid.
pub const refund_only_advances = db_rules.on_update(
  "refund_only_advances",
  "refund",
  """
    (old.status = 'open' or (old.status = 'canceled' and new.status = 'paid'))
    and new.id = old.id and new.cents = old.cents and new.part_id = old.part_id
    """,
)

pub const refund_is_kept = db_rules.on_delete("refund_is_kept", "refund", "false")

// A part's refunded_cents is the total of its paid refunds, and its open task fits in the rest.
pub const refunds_fit_part = db_rules.always(
  "refunds_fit_part",
  "part",
  """
    refunded_cents = (
      select coalesce(sum(refund.cents), 0) from refund
      where refund.part_id = part.id and refund.status = 'paid')
    and cents - refunded_cents >= (
      select coalesce(sum(refund.cents), 0) from refund
      where refund.part_id = part.id and refund.status = 'open')
    """,
)

// A payment is for no more than was owed on its part. An excess falls on the latest gifts first, so
// that's true exactly if the part and the person's earlier ones still reach the limit afterward.
pub const payment_was_owed_in_order = db_rules.on_update(
  "payment_was_owed_in_order",
  "part",
  """
    new.refunded_cents = old.refunded_cents or (
      select sum(part.cents - part.refunded_cents) >= min(election.limit_cents)
      from donor
      join part on part.donor_id = donor.id
      join gift on gift.id = part.gift_id and gift.voided_by is null
      join election on election.id = gift.election_id
      where donor.person_id = (select person_id from donor where id = new.donor_id)
        and election.id = (select election_id from gift where id = new.gift_id)
        and (gift.received_on, gift.id, part.ordinal, part.id) <= (
          (select received_on from gift where id = new.gift_id),
          new.gift_id, new.ordinal, new.id))
    """,
)

// Proposals

pub const proposal_begins_pending =
  db_rules.on_insert("proposal_begins_pending", "proposal", "new.status = 'pending'")

pub const proposal_is_decided_once =
  db_rules.on_update("proposal_is_decided_once", "proposal", "old.status = 'pending'")

// An agreement can be added, but never changed or removed.
pub const proposal_keeps_its_terms = db_rules.on_update(
  "proposal_keeps_its_terms",
  "proposal",
  "new.change = old.change and (old.agreement is null or new.agreement = old.agreement)",
)

pub const treasurer_decides = db_rules.on_update(
  "treasurer_decides",
  "proposal",
  """
    new.status = 'pending'
    or exists (select 1 from account where id = new.decided_by and role = 'treasurer')
    """,
)

pub const proposal_is_kept = db_rules.on_delete("proposal_is_kept", "proposal", "false")

// Records and people

pub const donor_begins_unmerged =
  db_rules.on_insert("donor_begins_unmerged", "donor", "new.merged_into is null")

pub const donor_is_kept = db_rules.on_delete("donor_is_kept", "donor", "false")

// Every link of a chain has the same person, so that's its end, as long as it has one.
pub const kept_record_ends_chain = db_rules.always(
  "kept_record_ends_chain",
  "donor",
  """
    kept_id is null
    or kept_id = (select target.person_id from donor target where target.id = donor.merged_into)
    """,
)

pub const merges_have_no_loop = db_rules.on_update(
  "merges_have_no_loop",
  "donor",
  """
    new.merged_into is not distinct from old.merged_into or exists (
      with recursive chain as (
        select merged_into from donor where id = new.id
        union
        select donor.merged_into from donor join chain on donor.id = chain.merged_into)
      select 1 from chain where chain.merged_into is null)
    """,
)

// A link stands exactly if it has one more approved merge than it has approved separations.
pub const links_follow_approvals = db_rules.on_update(
  "links_follow_approvals",
  "donor",
  """
    new.merged_into is not distinct from old.merged_into or not exists (
      select 1 from donor target
      where target.id in (old.merged_into, new.merged_into)
        and case when target.id = new.merged_into then 1 else 0 end <> (
          select count(*) from proposal
          where status = 'approved' and change @> jsonb_build_object(
            'kind', 'merge', 'keep_id', target.id, 'duplicate_ids', jsonb_build_array(new.id))
        ) - (
          select count(*) from proposal
          where status = 'approved' and change @> jsonb_build_object(
            'kind', 'separation', 'from_id', target.id, 'donor_id', new.id)))
    """,
)

// Merging a couple would put one's gifts in the other's name, with no agreement.
pub const spouses_are_two_people = db_rules.always(
  "spouses_are_two_people",
  "marriage",
  """
    (select person_id from donor where donor.id = marriage.donor_id)
      <> (select person_id from donor where donor.id = marriage.spouse_id)
    """,
)

pub const distinct_records_are_two_people = db_rules.always(
  "distinct_records_are_two_people",
  "distinction",
  """
    (select person_id from donor where donor.id = distinction.donor_id)
      <> (select person_id from donor where donor.id = distinction.other_id)
    """,
)

// Reports and amendments

pub const report_is_final = db_rules.on_update("report_is_final", "report", "false")
pub const report_is_kept = db_rules.on_delete("report_is_kept", "report", "false")
pub const report_line_is_final = db_rules.on_update("report_line_is_final", "report_line", "false")
pub const report_line_is_kept = db_rules.on_delete("report_line_is_kept", "report_line", "false")
pub const amendment_is_final = db_rules.on_update("amendment_is_final", "amendment", "false")
pub const amendment_is_kept = db_rules.on_delete("amendment_is_kept", "amendment", "false")

// Filing uses every number up to line_count, so this leaves no room for another line.
pub const report_line_was_filed = db_rules.on_insert(
  "report_line_was_filed",
  "report_line",
  "new.number <= (select line_count from report where id = new.report_id)",
)

// So no day is in two reports, and none is skipped.
pub const report_follows_the_last = db_rules.on_insert(
  "report_follows_the_last",
  "report",
  """
    new.starts_after is not distinct from (select max(through) from report where id <> new.id)
    """,
)
