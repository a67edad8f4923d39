// The tables, and the rules that the database keeps whichever route writes to it. Those about
// refund tasks and amendments are in commit_checks.stet, and past ones in retired_rules.stet.
import server/db
import server/db_rules
import server/idempotency_sql
import server/tables
import ./commit_checks
import ./retired_rules

pub type Migrations {}

// At startup the server runs any of these steps that it hasn't run before. To change a table, add a
// step at the end, and never edit one that has run.
pub Migrations is db.Schema {
  plain = tables.plain([
    "election", "donor", "gift", "part", "refund", "proposal", "marriage", "pledge", "report",
    "report_line", "amendment", "writing_turn", "distinction",
  ])

  steps = [
    db.app_id("b5badab713154ebb"),
    idempotency_sql.create_table,
    db.step(
      "create_account",
      """
        create table account (
          id bigserial primary key,
          name text not null,
          role text not null check (role in ('volunteer', 'treasurer')),
          token_hash bytea unique);
        insert into account (name, role) values ('treasurer', 'treasurer')
        """,
    ),
    db.step(
      "create_election",
      """
        create table election (
          id bigserial primary key,
          name text not null unique,
          limit_cents bigint not null check (limit_cents >= 0))
        """,
    ),
    // kept_id is the record that stands for this one's person, if that's another.
    db.step(
      "create_donor",
      """
        create table donor (
          id bigserial primary key,
          kept_id bigint references donor check (kept_id <> id),
          person_id bigint not null generated always as (coalesce(kept_id, id)) stored,
          name text not null,
          address text,
          occupation text,
          employer text);
        create index on donor (kept_id, id);
        create index on donor (person_id)
        """,
    ),
    db.step(
      "create_gift",
      """
        create table gift (
          id bigserial primary key,
          donor_id bigint not null references donor,
          election_id bigint not null references election,
          received_on date not null,
          cents bigint not null check (cents > 0),
          entered_by bigint not null references account);
        create index on gift (received_on, id);
        create table part (
          id bigserial primary key,
          gift_id bigint not null references gift,
          donor_id bigint not null references donor,
          cents bigint not null check (cents >= 0),
          unique (gift_id, donor_id));
        create index on part (donor_id)
        """,
    ),
    db_rules.always(
      "parts_total_gift",
      "gift",
      "cents = (select sum(part.cents) from part where part.gift_id = gift.id)",
    ),
    db.step(
      "create_refund",
      """
        create table refund (
          id bigserial primary key,
          part_id bigint not null references part,
          cents bigint not null check (cents > 0),
          status text not null default 'open' check (status in ('open', 'canceled', 'paid')),
          opened_at timestamptz not null default now());
        create unique index one_open_refund on refund (part_id) where status = 'open';
        create index on refund (part_id);
        create index on refund (status, id)
        """,
    ),
    db.step(
      "pay_refunds",
      """
        alter table refund
          add paid_on date,
          add paid_by bigint references account,
          add constraint paid_refund_has_day check ((status = 'paid') = (paid_on is not null));
        alter table part add refunded_cents bigint not null default 0
        """,
    ),
    retired_rules.refund_is_closed_once,
    db_rules.always(
      "refunds_fit_part",
      "part",
      """
        refunded_cents = (
          select coalesce(sum(refund.cents), 0) from refund
          where refund.part_id = part.id and refund.status = 'paid')
        and cents - refunded_cents >= (
          select coalesce(sum(refund.cents), 0) from refund
          where refund.part_id = part.id and refund.status = 'open')
        """,
    ),
    // merged_into is one link of a chain of merges, and kept_id is the end of that chain.
    db.step(
      "create_proposal",
      """
        alter table donor
          add merged_into bigint references donor,
          add constraint merged_donor_is_kept check ((merged_into is null) = (kept_id is null));
        create index on donor (merged_into);
        create table proposal (
          id bigserial primary key,
          change jsonb not null,
          status text not null default 'pending'
            check (status in ('pending', 'approved', 'rejected')),
          proposed_by bigint not null references account,
          decided_by bigint references account,
          decided_at timestamptz);
        create index on proposal (status, id)
        """,
    ),
    db.step(
      "create_marriage",
      """
        create table marriage (
          id bigserial primary key,
          donor_id bigint not null references donor,
          spouse_id bigint not null references donor check (spouse_id <> donor_id));
        create index on marriage (donor_id);
        create index on marriage (spouse_id)
        """,
    ),
    db.step(
      "record_agreements",
      """
        alter table proposal
          add agreement jsonb,
          add constraint reattribution_is_agreed check (
            status <> 'approved' or change->>'kind' <> 'reattribution'
            or (agreement->'signed_by' = change->'to_id') is true)
        """,
    ),
    db.step("void_gifts", "alter table gift add voided_by bigint references account"),
    db.step(
      "create_pledge",
      """
        create table pledge (
          id bigserial primary key,
          donor_id bigint not null references donor,
          election_id bigint not null references election,
          cents bigint not null check (cents > 0),
          due_on date,
          is_canceled boolean not null default false);
        create index on pledge (donor_id);
        alter table gift add pledge_id bigint references pledge;
        create index on gift (pledge_id) where pledge_id is not null
        """,
    ),
    db.step(
      "create_report",
      """
        create table report (
          id bigserial primary key,
          starts_after date unique,
          through date not null unique check (through > starts_after),
          line_count bigint not null,
          net_cents bigint not null,
          filed_by bigint not null references account,
          filed_at timestamptz not null default now());
        create table report_line (
          report_id bigint not null references report,
          number bigint not null check (number >= 1),
          dated date not null,
          election_id bigint not null,
          gift_id bigint not null,
          refund_id bigint,
          cents bigint not null,
          person_id bigint not null,
          name text not null,
          address text,
          occupation text,
          employer text,
          primary key (report_id, number));
        create index on report_line (gift_id)
        """,
    ),
    db_rules.on_update("report_is_final", "report", "false"),
    db_rules.on_delete("report_is_kept", "report", "false"),
    db_rules.on_update("report_line_is_final", "report_line", "false"),
    db_rules.on_delete("report_line_is_kept", "report_line", "false"),
    // Filing uses every number up to line_count, so this leaves no room for another line.
    db_rules.on_insert(
      "report_line_was_filed",
      "report_line",
      "new.number <= (select line_count from report where id = new.report_id)",
    ),
    db.step(
      "create_amendment",
      """
        create table amendment (
          id bigserial primary key,
          report_id bigint not null references report,
          action text not null check (action in ('remove', 'add')),
          cause text not null,
          made_at timestamptz not null default now(),
          dated date not null,
          election_id bigint not null,
          gift_id bigint not null,
          refund_id bigint,
          cents bigint not null,
          person_id bigint not null,
          name text not null,
          address text,
          occupation text,
          employer text);
        create index on amendment (report_id, id);
        create index on amendment (gift_id)
        """,
    ),
    db_rules.on_update("amendment_is_final", "amendment", "false"),
    db_rules.on_delete("amendment_is_kept", "amendment", "false"),
    // Every change begins by locking this one row.
    db.step(
      "create_writing_turn",
      """
        create table writing_turn (id bigint primary key check (id = 1));
        insert into writing_turn values (1)
        """,
    ),
    db_rules.on_delete("refund_is_kept", "refund", "false"),
    db_rules.on_insert("refund_begins_open", "refund", "new.status = 'open'"),
    retired_rules.only_excess_is_paid,
    // A refund names only its part. These keep it about the same donor and the same gift.
    db_rules.on_update(
      "part_stays_put",
      "part",
      "new.id = old.id and new.gift_id = old.gift_id and new.donor_id = old.donor_id",
    ),
    db_rules.on_delete("part_is_kept", "part", "false"),
    retired_rules.gift_is_only_voided,
    db_rules.always(
      "void_gift_has_no_refund",
      "gift",
      """
        voided_by is null
        or not exists (select 1 from part where part.gift_id = gift.id and part.refunded_cents > 0)
        """,
    ),
    // The next rule needs a column to find a gift's proposals by, or each would check every part.
    // A rewrite can't lose a write here, since changes run at read committed.
    db.step(
      "find_proposals_by_gift",
      """
        alter table proposal add gift_id bigint references gift
          generated always as ((change->>'gift_id')::bigint) stored;
        create index on proposal (gift_id)
        """,
    ).rewrite_while_serving(),
    // A part is what was entered under its donor, with what approved reattributions have moved.
    // Each of those has an agreement, by reattribution_is_agreed.
    db_rules.always(
      "part_follows_agreements",
      "part",
      """
        cents = (
          select case when gift.donor_id = part.donor_id then gift.cents else 0 end
          from gift where gift.id = part.gift_id
        ) + (
          select coalesce(sum((change->>'cents')::bigint * case part.donor_id
            when (change->>'to_id')::bigint then 1
            when (change->>'from_id')::bigint then -1
            else 0 end), 0)
          from proposal
          where proposal.gift_id = part.gift_id and status = 'approved'
            and change->>'kind' = 'reattribution')
        """,
    ),
    db_rules.on_insert("proposal_begins_pending", "proposal", "new.status = 'pending'"),
    db_rules.on_update("proposal_is_decided_once", "proposal", "old.status = 'pending'"),
    db_rules.on_update(
      "proposal_keeps_its_terms",
      "proposal",
      "new.change = old.change and (old.agreement is null or new.agreement = old.agreement)",
    ),
    db_rules.on_update(
      "treasurer_decides",
      "proposal",
      """
        new.status = 'pending'
        or exists (select 1 from account where id = new.decided_by and role = 'treasurer')
        """,
    ),
    db_rules.on_delete("proposal_is_kept", "proposal", "false"),
    // Every link of a chain has the same person, so that's its end, as long as it has one.
    db_rules.always(
      "kept_record_ends_chain",
      "donor",
      """
        kept_id is null
        or kept_id = (select target.person_id from donor target where target.id = donor.merged_into)
        """,
    ),
    db_rules.on_insert("donor_begins_unmerged", "donor", "new.merged_into is null"),
    db_rules.on_update(
      "merges_have_no_loop",
      "donor",
      """
        new.merged_into is not distinct from old.merged_into or exists (
          with recursive chain as (
            select merged_into from donor where id = new.id
            union
            select donor.merged_into from donor join chain on donor.id = chain.merged_into)
          select 1 from chain where chain.merged_into is null)
        """,
    ),
    db_rules.on_delete("donor_is_kept", "donor", "false"),
    // Merging a couple would put one's gifts in the other's name, with no agreement.
    db_rules.always(
      "spouses_are_two_people",
      "marriage",
      """
        (select person_id from donor where donor.id = marriage.donor_id)
          <> (select person_id from donor where donor.id = marriage.spouse_id)
        """,
    ),
    db.step(
      "index_approved_changes",
      "create index on proposal using gin (change jsonb_path_ops) where status = 'approved'",
    ),
    // A link stands exactly if it has one more approved merge than it has approved separations.
    db_rules.on_update(
      "links_follow_approvals",
      "donor",
      """
        new.merged_into is not distinct from old.merged_into or not exists (
          select 1 from donor target
          where target.id in (old.merged_into, new.merged_into)
            and case when target.id = new.merged_into then 1 else 0 end <> (
              select count(*) from proposal
              where status = 'approved' and change @> jsonb_build_object(
                'kind', 'merge', 'keep_id', target.id, 'duplicate_ids', jsonb_build_array(new.id))
            ) - (
              select count(*) from proposal
              where status = 'approved' and change @> jsonb_build_object(
                'kind', 'separation', 'from_id', target.id, 'donor_id', new.id)))
        """,
    ),
    commit_checks.make_writers_take_turns,
    commit_checks.check_refund_tasks,
    commit_checks.check_amendments,
    // So no day is in two reports, and none is skipped.
    db_rules.on_insert(
      "report_follows_the_last",
      "report",
      """
        new.starts_after is not distinct from (select max(through) from report where id <> new.id)
        """,
    ),
    // A foreign key lets one statement delete a row and add it again, which no update's check sees.
    db_rules.on_delete("gift_is_kept", "gift", "false"),
    db_rules.on_delete("election_is_kept", "election", "false"),
    // A stored token would still let its holder in after ADMIN_TOKEN was changed.
    db.step(
      "admin_has_no_stored_token",
      """
        update account set token_hash = null where id = 1;
        alter table account
          add constraint admin_has_no_stored_token check (id <> 1 or token_hash is null)
        """,
    ),
    // A negative move would go to `from_id`, who hasn't agreed to it.
    db.step(
      "reattribution_is_positive",
      """
        alter table proposal add constraint reattribution_is_positive check (
          change->>'kind' <> 'reattribution' or ((change->>'cents')::bigint > 0) is true)
        """,
    ),
    retired_rules.payment_was_owed,
    db_rules.drop("only_excess_is_paid"),
    // An open task can be canceled or paid, and a canceled one can only be paid.
    db_rules.on_update(
      "refund_only_advances",
      "refund",
      """
        (old.status = 'open' or (old.status = 'canceled' and new.status = 'paid'))
        and new.id = old.id and new.cents = old.cents and new.part_id = old.part_id
        """,
    ),
    db_rules.drop("refund_is_closed_once"),
    // Earlier payments have none, since nothing kept the details that they were sent to.
    db.step(
      "record_payees",
      """
        alter table refund
          add paid_to jsonb,
          add constraint only_paid_refund_has_payee check (status = 'paid' or paid_to is null)
        """,
    ),
    db.step(
      "create_distinction",
      """
        create table distinction (
          id bigserial primary key,
          donor_id bigint not null references donor,
          other_id bigint not null references donor check (other_id <> donor_id),
          reason text not null);
        create index on distinction (donor_id);
        create index on distinction (other_id)
        """,
    ),
    db_rules.always(
      "distinct_records_are_two_people",
      "distinction",
      """
        (select person_id from donor where donor.id = distinction.donor_id)
          <> (select person_id from donor where donor.id = distinction.other_id)
        """,
    ),
    db_rules.on_update(
      "gift_keeps_its_terms",
      "gift",
      """
        old.voided_by is null and new.id = old.id and new.cents = old.cents
        and new.election_id = old.election_id and new.received_on = old.received_on
        and new.pledge_id is not distinct from old.pledge_id and new.entered_by = old.entered_by
        """,
    ),
    // So by part_follows_agreements, all of a corrected gift is in its new donor's part, and by
    // refunds_fit_part, none of it was refunded under the old one.
    db_rules.on_update(
      "reattributed_gift_keeps_donor",
      "gift",
      """
        new.donor_id = old.donor_id
        or not exists (select 1 from proposal where gift_id = new.id and status = 'approved')
        """,
    ),
    retired_rules.gift_is_not_corrected_to_spouse,
    db_rules.drop("gift_is_only_voided"),
    // A gift's parts are in order of ordinal, and then of id, since earlier releases' all have 0.
    // One that a correction has emptied has none, so it's the newest if it's filled again.
    db.step(
      "add_part_ordinal",
      """
        alter table part
          add ordinal bigint default 0,
          add constraint filled_part_has_ordinal check (ordinal is not null or cents = 0)
        """,
    ),
    retired_rules.check_tasks_by_ordinal,
    db_rules.on_update(
      "payment_was_owed_in_order",
      "part",
      """
        new.refunded_cents = old.refunded_cents or (
          select sum(part.cents - part.refunded_cents) >= min(election.limit_cents)
          from donor
          join part on part.donor_id = donor.id
          join gift on gift.id = part.gift_id and gift.voided_by is null
          join election on election.id = gift.election_id
          where donor.person_id = (select person_id from donor where id = new.donor_id)
            and election.id = (select election_id from gift where id = new.gift_id)
            and (gift.received_on, gift.id, part.ordinal, part.id) <= (
              (select received_on from gift where id = new.gift_id),
              new.gift_id, new.ordinal, new.id))
        """,
    ),
    db_rules.drop("payment_was_owed"),
    // A gift keeps a part for each record that it has ever been under.
    db_rules.on_update(
      "gift_never_reaches_spouse",
      "gift",
      """
        new.donor_id = old.donor_id
        or (select person_id from donor where id = new.donor_id)
          = (select person_id from donor where id = old.donor_id)
        or not exists (
          select 1 from part
          join donor holder on holder.id = part.donor_id
          join donor own on own.person_id = holder.person_id
          join marriage on marriage.donor_id = own.id or marriage.spouse_id = own.id
          join donor other on other.id in (marriage.donor_id, marriage.spouse_id)
          where part.gift_id = new.id and other.id <> own.id
            and other.person_id = (select person_id from donor where id = new.donor_id))
        """,
    ),
    db_rules.drop("gift_is_not_corrected_to_spouse"),
    // One change can open thousands of tasks while the statistics still say that none is open.
    // Postgres would then look for each part's task among all the open ones, if an index let it.
    // So this one is in a collation that only the list of tasks asks for.
    db.step(
      "index_refunds_for_list",
      `create index concurrently if not exists refund_list on refund (status collate "C", id)`,
    ),
    db.step("unindex_refunds_by_status", "drop index concurrently if exists refund_status_id_idx"),
    // So that refunds_fit_part needn't read a part's canceled tasks, which pile up.
    db.step(
      "index_paid_refunds",
      "create index concurrently if not exists paid_refund on refund (part_id) where status = 'paid'",
    ),
    commit_checks.check_tasks_part_by_part,
  ]
}
