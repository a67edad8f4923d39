// The database's migrations, in the order that they run. What holds today is in three places:
// - The tables and their constraints are written out here. No constraint has been dropped.
// - row_rules.stet has the rules that a constraint can't state.
// - commit_checks.stet has the checks of refund tasks and amendments.
//
// The steps from retired_rules.stet are history, and a later step drops or replaces each of them.
import server/db
import server/db_rules
import server/idempotency_sql
import server/tables
import ./commit_checks
import ./retired_rules
import ./row_rules

pub type Migrations {}

// At startup the server runs any of these steps that it hasn't run before. To change a table, add a
// step at the end, and never edit one that has run.
pub Migrations is db.Schema {
  plain = tables.plain([
    "election", "donor", "gift", "part", "refund", "proposal", "marriage", "pledge", "report",
    "report_line", "amendment", "writing_turn", "distinction",
  ])

  steps = [
    db.app_id("b5badab713154ebb"),
    idempotency_sql.create_table,
    db.step(
      "create_account",
      """
        create table account (
          id bigserial primary key,
          name text not null,
          role text not null check (role in ('volunteer', 'treasurer')),
          token_hash bytea unique);
        insert into account (name, role) values ('treasurer', 'treasurer')
        """,
    ),
    db.step(
      "create_election",
      """
        create table election (
          id bigserial primary key,
          name text not null unique,
          limit_cents bigint not null check (limit_cents >= 0))
        """,
    ),
    // kept_id is the record that stands for this one's person, if that's another.
    db.step(
      "create_donor",
      """
        create table donor (
          id bigserial primary key,
          kept_id bigint references donor check (kept_id <> id),
          person_id bigint not null generated always as (coalesce(kept_id, id)) stored,
          name text not null,
          address text,
          occupation text,
          employer text);
        create index on donor (kept_id, id);
        create index on donor (person_id)
        """,
    ),
    db.step(
      "create_gift",
      """
        create table gift (
          id bigserial primary key,
          donor_id bigint not null references donor,
          election_id bigint not null references election,
          received_on date not null,
          cents bigint not null check (cents > 0),
          entered_by bigint not null references account);
        create index on gift (received_on, id);
        create table part (
          id bigserial primary key,
          gift_id bigint not null references gift,
          donor_id bigint not null references donor,
          cents bigint not null check (cents >= 0),
          unique (gift_id, donor_id));
        create index on part (donor_id)
        """,
    ),
    row_rules.parts_total_gift,
    // unindex_refunds_by_status, below, drops the last of these indexes.
    db.step(
      "create_refund",
      """
        create table refund (
          id bigserial primary key,
          part_id bigint not null references part,
          cents bigint not null check (cents > 0),
          status text not null default 'open' check (status in ('open', 'canceled', 'paid')),
          opened_at timestamptz not null default now());
        create unique index one_open_refund on refund (part_id) where status = 'open';
        create index on refund (part_id);
        create index on refund (status, id)
        """,
    ),
    db.step(
      "pay_refunds",
      """
        alter table refund
          add paid_on date,
          add paid_by bigint references account,
          add constraint paid_refund_has_day check ((status = 'paid') = (paid_on is not null));
        alter table part add refunded_cents bigint not null default 0
        """,
    ),
    retired_rules.refund_is_closed_once,
    row_rules.refunds_fit_part,
    // merged_into is one link of a chain of merges, and kept_id is the end of that chain.
    db.step(
      "create_proposal",
      """
        alter table donor
          add merged_into bigint references donor,
          add constraint merged_donor_is_kept check ((merged_into is null) = (kept_id is null));
        create index on donor (merged_into);
        create table proposal (
          id bigserial primary key,
          change jsonb not null,
          status text not null default 'pending'
            check (status in ('pending', 'approved', 'rejected')),
          proposed_by bigint not null references account,
          decided_by bigint references account,
          decided_at timestamptz);
        create index on proposal (status, id)
        """,
    ),
    db.step(
      "create_marriage",
      """
        create table marriage (
          id bigserial primary key,
          donor_id bigint not null references donor,
          spouse_id bigint not null references donor check (spouse_id <> donor_id));
        create index on marriage (donor_id);
        create index on marriage (spouse_id)
        """,
    ),
    db.step(
      "record_agreements",
      """
        alter table proposal
          add agreement jsonb,
          add constraint reattribution_is_agreed check (
            status <> 'approved' or change->>'kind' <> 'reattribution'
            or (agreement->'signed_by' = change->'to_id') is true)
        """,
    ),
    db.step("void_gifts", "alter table gift add voided_by bigint references account"),
    db.step(
      "create_pledge",
      """
        create table pledge (
          id bigserial primary key,
          donor_id bigint not null references donor,
          election_id bigint not null references election,
          cents bigint not null check (cents > 0),
          due_on date,
          is_canceled boolean not null default false);
        create index on pledge (donor_id);
        alter table gift add pledge_id bigint references pledge;
        create index on gift (pledge_id) where pledge_id is not null
        """,
    ),
    db.step(
      "create_report",
      """
        create table report (
          id bigserial primary key,
          starts_after date unique,
          through date not null unique check (through > starts_after),
          line_count bigint not null,
          net_cents bigint not null,
          filed_by bigint not null references account,
          filed_at timestamptz not null default now());
        create table report_line (
          report_id bigint not null references report,
          number bigint not null check (number >= 1),
          dated date not null,
          election_id bigint not null,
          gift_id bigint not null,
          refund_id bigint,
          cents bigint not null,
          person_id bigint not null,
          name text not null,
          address text,
          occupation text,
          employer text,
          primary key (report_id, number));
        create index on report_line (gift_id)
        """,
    ),
    row_rules.report_is_final,
    row_rules.report_is_kept,
    row_rules.report_line_is_final,
    row_rules.report_line_is_kept,
    row_rules.report_line_was_filed,
    db.step(
      "create_amendment",
      """
        create table amendment (
          id bigserial primary key,
          report_id bigint not null references report,
          action text not null check (action in ('remove', 'add')),
          cause text not null,
          made_at timestamptz not null default now(),
          dated date not null,
          election_id bigint not null,
          gift_id bigint not null,
          refund_id bigint,
          cents bigint not null,
          person_id bigint not null,
          name text not null,
          address text,
          occupation text,
          employer text);
        create index on amendment (report_id, id);
        create index on amendment (gift_id)
        """,
    ),
    row_rules.amendment_is_final,
    row_rules.amendment_is_kept,
    // Every change begins by locking this one row.
    db.step(
      "create_writing_turn",
      """
        create table writing_turn (id bigint primary key check (id = 1));
        insert into writing_turn values (1)
        """,
    ),
    row_rules.refund_is_kept,
    row_rules.refund_begins_open,
    retired_rules.only_excess_is_paid,
    row_rules.part_stays_put,
    row_rules.part_is_kept,
    retired_rules.gift_is_only_voided,
    row_rules.void_gift_has_no_refund,
    // The next rule needs a column to find a gift's proposals by, or each would check every part.
    // A rewrite can't lose a write here, since changes run at read committed.
    db.step(
      "find_proposals_by_gift",
      """
        alter table proposal add gift_id bigint references gift
          generated always as ((change->>'gift_id')::bigint) stored;
        create index on proposal (gift_id)
        """,
    ).rewrite_while_serving(),
    row_rules.part_follows_agreements,
    row_rules.proposal_begins_pending,
    row_rules.proposal_is_decided_once,
    row_rules.proposal_keeps_its_terms,
    row_rules.treasurer_decides,
    row_rules.proposal_is_kept,
    row_rules.kept_record_ends_chain,
    row_rules.donor_begins_unmerged,
    row_rules.merges_have_no_loop,
    row_rules.donor_is_kept,
    row_rules.spouses_are_two_people,
    db.step(
      "index_approved_changes",
      "create index on proposal using gin (change jsonb_path_ops) where status = 'approved'",
    ),
    row_rules.links_follow_approvals,
    commit_checks.make_writers_take_turns,
    commit_checks.check_refund_tasks,
    commit_checks.check_amendments,
    row_rules.report_follows_the_last,
    row_rules.gift_is_kept,
    row_rules.election_is_kept,
    // A stored token would still let its holder in after ADMIN_TOKEN was changed.
    db.step(
      "admin_has_no_stored_token",
      """
        update account set token_hash = null where id = 1;
        alter table account
          add constraint admin_has_no_stored_token check (id <> 1 or token_hash is null)
        """,
    ),
    // A negative move would go to `from_id`, who hasn't agreed to it.
    db.step(
      "reattribution_is_positive",
      """
        alter table proposal add constraint reattribution_is_positive check (
          change->>'kind' <> 'reattribution' or ((change->>'cents')::bigint > 0) is true)
        """,
    ),
    retired_rules.payment_was_owed,
    db_rules.drop("only_excess_is_paid"),
    row_rules.refund_only_advances,
    db_rules.drop("refund_is_closed_once"),
    // Earlier payments have none, since nothing kept the details that they were sent to.
    db.step(
      "record_payees",
      """
        alter table refund
          add paid_to jsonb,
          add constraint only_paid_refund_has_payee check (status = 'paid' or paid_to is null)
        """,
    ),
    db.step(
      "create_distinction",
      """
        create table distinction (
          id bigserial primary key,
          donor_id bigint not null references donor,
          other_id bigint not null references donor check (other_id <> donor_id),
          reason text not null);
        create index on distinction (donor_id);
        create index on distinction (other_id)
        """,
    ),
    row_rules.distinct_records_are_two_people,
    row_rules.gift_keeps_its_terms,
    row_rules.reattributed_gift_keeps_donor,
    retired_rules.gift_is_not_corrected_to_spouse,
    db_rules.drop("gift_is_only_voided"),
    // A gift's parts are in order of ordinal, and then of id, since earlier releases' all have 0.
    // One that a correction has emptied has none, so it's the newest if it's filled again.
    db.step(
      "add_part_ordinal",
      """
        alter table part
          add ordinal bigint default 0,
          add constraint filled_part_has_ordinal check (ordinal is not null or cents = 0)
        """,
    ),
    retired_rules.check_tasks_by_ordinal,
    row_rules.payment_was_owed_in_order,
    db_rules.drop("payment_was_owed"),
    row_rules.gift_never_reaches_spouse,
    db_rules.drop("gift_is_not_corrected_to_spouse"),
    // One change can open thousands of tasks while the statistics still say that none is open.
    // Postgres would then look for each part's task among all the open ones, if an index let it.
    // So this one is in a collation that only the list of tasks asks for.
    db.step(
      "index_refunds_for_list",
      `create index concurrently if not exists refund_list on refund (status collate "C", id)`,
    ),
    db.step("unindex_refunds_by_status", "drop index concurrently if exists refund_status_id_idx"),
    // So that refunds_fit_part needn't read a part's canceled tasks, which pile up.
    db.step(
      "index_paid_refunds",
      "create index concurrently if not exists paid_refund on refund (part_id) where status = 'paid'",
    ),
    commit_checks.check_tasks_part_by_part,
  ]
}
