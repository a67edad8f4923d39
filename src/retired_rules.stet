// History: nothing here is in force. Each of these was dropped or replaced by a later migration,
// and row_rules.stet and commit_checks.stet have what holds today. They stay because every database
// runs the same steps, so don't edit or remove one.
import server/db
import server/db_rules

// Replaced by refund_only_advances, which also lets a canceled task be paid.
pub const refund_is_closed_once = db_rules.on_update(
  "refund_is_closed_once",
  "refund",
  "old.status = 'open' and new.cents = old.cents and new.part_id = old.part_id",
)

// Replaced by payment_was_owed, below, which also asked which part the excess was on.
pub const only_excess_is_paid = db_rules.on_update(
  "only_excess_is_paid",
  "part",
  """
    new.refunded_cents = old.refunded_cents or (
      select sum(part.cents - part.refunded_cents) >= min(election.limit_cents)
      from donor
      join part on part.donor_id = donor.id
      join gift on gift.id = part.gift_id and gift.voided_by is null
      join election on election.id = gift.election_id
      where donor.person_id = (select person_id from donor where id = new.donor_id)
        and election.id = (select election_id from gift where id = new.gift_id))
    """,
)

// Replaced by gift_keeps_its_terms, which lets a gift's donor be corrected.
pub const gift_is_only_voided = db_rules.on_update(
  "gift_is_only_voided",
  "gift",
  """
    old.voided_by is null and new.donor_id = old.donor_id and new.cents = old.cents
    and new.election_id = old.election_id and new.received_on = old.received_on
    and new.pledge_id is not distinct from old.pledge_id and new.entered_by = old.entered_by
    """,
)

// Replaced by payment_was_owed_in_order, which puts a gift's parts in order of ordinal.
pub const payment_was_owed = db_rules.on_update(
  "payment_was_owed",
  "part",
  """
    new.refunded_cents = old.refunded_cents or (
      select sum(part.cents - part.refunded_cents) >= min(election.limit_cents)
      from donor
      join part on part.donor_id = donor.id
      join gift on gift.id = part.gift_id and gift.voided_by is null
      join election on election.id = gift.election_id
      where donor.person_id = (select person_id from donor where id = new.donor_id)
        and election.id = (select election_id from gift where id = new.gift_id)
        and (gift.received_on, gift.id, part.id)
          <= ((select received_on from gift where id = new.gift_id), new.gift_id, new.id))
    """,
)

// Replaced by gift_never_reaches_spouse, which counts everyone who has had the gift.
pub const gift_is_not_corrected_to_spouse = db_rules.on_update(
  "gift_is_not_corrected_to_spouse",
  "gift",
  """
    new.donor_id = old.donor_id or not exists (
      select 1 from donor own
      join marriage on marriage.donor_id = own.id or marriage.spouse_id = own.id
      join donor other on other.id in (marriage.donor_id, marriage.spouse_id)
      where own.person_id = (select person_id from donor where id = old.donor_id)
        and other.person_id = (select person_id from donor where id = new.donor_id)
        and other.id <> own.id)
    """,
)

// The second wrong_task, which began to put a gift's parts in order of ordinal. Replaced by
// commit_checks.check_tasks_part_by_part, which has the same rule without a slow join.
pub const check_tasks_by_ordinal = db.step(
  "check_tasks_by_ordinal",
  """
    create or replace view wrong_task as
    select person_id, election_id, part_id
    from (
      select donor.person_id, gift.election_id, part.id as part_id, held,
        coalesce(refund.cents, 0) as tasked,
        sum(held) over allowance - election.limit_cents as excess,
        sum(held) over (
          allowance order by gift.received_on desc, gift.id desc, part.ordinal desc, part.id desc
        ) - held as held_of_later
      from donor
      join part on part.donor_id = donor.id
      join gift on gift.id = part.gift_id
      join election on election.id = gift.election_id
      left join refund on refund.part_id = part.id and refund.status = 'open'
      cross join lateral (
        select case when gift.voided_by is null then part.cents - part.refunded_cents else 0 end
      ) holding (held)
      window allowance as (partition by donor.person_id, gift.election_id)
    ) counted
    where tasked <> least(held, greatest(excess - held_of_later, 0))
    """,
)
