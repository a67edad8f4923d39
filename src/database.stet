// The tables, and the rules that the database keeps whichever route writes to it.
import server/db
import server/idempotency_sql
import server/tables

pub type Migrations {}

// At startup the server runs any of these steps that it hasn't run before. To change a table, add a
// step at the end, and never edit one that has run.
pub Migrations is db.Schema {
  plain = tables.plain(["election", "donor"])

  steps = [
    db.app_id("b5badab713154ebb"),
    idempotency_sql.create_table,
    db.step(
      "create_account",
      """
        create table account (
          id bigserial primary key,
          name text not null,
          role text not null check (role in ('volunteer', 'treasurer')),
          token_hash bytea unique);
        insert into account (name, role) values ('treasurer', 'treasurer')
        """,
    ),
    db.step(
      "create_election",
      """
        create table election (
          id bigserial primary key,
          name text not null unique,
          limit_cents bigint not null check (limit_cents >= 0))
        """,
    ),
    // kept_id is the record that stands for this one's person, if that's another.
    db.step(
      "create_donor",
      """
        create table donor (
          id bigserial primary key,
          kept_id bigint references donor check (kept_id <> id),
          person_id bigint not null generated always as (coalesce(kept_id, id)) stored,
          name text not null,
          address text,
          occupation text,
          employer text);
        create index on donor (kept_id, id);
        create index on donor (person_id)
        """,
    ),
  ]
}
