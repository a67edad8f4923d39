// Migrations that have the database check refund tasks and amendments before each commit. They
// state what's due in their own words, so a slip in recheck.stet or its queries is refused too.
//
// These aren't db_rules, which check a rule again for each row that's written. That would read all
// of a person's gifts for each of their tasks, and make filing several times as slow. Here a write
// only notes whom it touched, and each of those is checked once.
//
// So each table that a view here reads needs a trigger, unless its rows can't change.
import server/db

// A check has to see every change before its own. Routes have their turn already, and this makes
// any other writer wait for one. At a stricter level it would still see an old snapshot afterward.
pub const make_writers_take_turns = db.step(
  "make_writers_take_turns",
  """
    create function take_turn() returns trigger language plpgsql set search_path from current as $$
    begin
      if current_setting('transaction_isolation') <> 'read committed' then
        raise check_violation using constraint = 'writers_take_turns',
          message = 'the register can only be changed at read committed';
      end if;
      perform from writing_turn for update;
      return null;
    end $$;
    create trigger take_turn before insert or update on election execute function take_turn();
    create trigger take_turn before insert or update on donor execute function take_turn();
    create trigger take_turn before insert or update on gift execute function take_turn();
    create trigger take_turn before insert or update on part execute function take_turn();
    create trigger take_turn before insert or update on refund execute function take_turn();
    create trigger take_turn before insert on report execute function take_turn();
    create trigger take_turn before insert on amendment execute function take_turn()
    """,
)

// A part's open task is for as much of the person's excess as their later gifts don't cover.
pub const check_refund_tasks = db.step(
  "check_refund_tasks",
  """
    create view wrong_task as
    select person_id, election_id, part_id
    from (
      select donor.person_id, gift.election_id, part.id as part_id, held,
        coalesce(refund.cents, 0) as tasked,
        sum(held) over allowance - election.limit_cents as excess,
        sum(held) over (allowance order by gift.received_on desc, gift.id desc, part.id desc) - held
          as held_of_later
      from donor
      join part on part.donor_id = donor.id
      join gift on gift.id = part.gift_id
      join election on election.id = gift.election_id
      left join refund on refund.part_id = part.id and refund.status = 'open'
      cross join lateral (
        select case when gift.voided_by is null then part.cents - part.refunded_cents else 0 end
      ) holding (held)
      window allowance as (partition by donor.person_id, gift.election_id)
    ) counted
    where tasked <> least(held, greatest(excess - held_of_later, 0));

    do $$ begin
      if exists (select from wrong_task) then raise 'a stored refund task is wrong or missing'; end if;
    end $$;

    create unlogged table unchecked_person (id bigint primary key);

    create function note_people() returns trigger language plpgsql
    set search_path from current set enable_seqscan = off set jit = off as $$
    declare
      people bigint[];
    begin
      case tg_table_name
        when 'donor' then people := array[old.person_id, new.person_id];
        when 'part' then people := array(select person_id from donor where id = new.donor_id);
        when 'gift' then people := array(
          select person_id from part join donor on donor.id = part.donor_id
          where part.gift_id = new.id);
        when 'refund' then people := array(
          select person_id from part join donor on donor.id = part.donor_id
          where part.id = new.part_id);
      end case;
      insert into unchecked_person select unnest(people) on conflict do nothing;
      return null;
    end $$;
    create trigger note_people after update on donor for each row execute function note_people();
    create trigger note_people after update on gift for each row execute function note_people();
    create trigger note_people after insert or update on part
      for each row execute function note_people();
    create trigger note_people after insert or update on refund
      for each row execute function note_people();

    create function check_tasks() returns trigger language plpgsql
    set search_path from current set enable_seqscan = off set jit = off
    set plan_cache_mode = force_generic_plan as $$
    declare
      wrong bigint;
    begin
      if tg_table_name = 'election' then
        wrong := (select min(part_id) from wrong_task where election_id = new.id);
      else
        wrong := (select min(part_id) from wrong_task where person_id = new.id);
        delete from unchecked_person where id = new.id;
      end if;
      if wrong is not null then
        raise check_violation using constraint = 'tasks_match_excess',
          message = format('the refund task for part %s would be wrong or missing', wrong);
      end if;
      return null;
    end $$;
    create constraint trigger tasks_match_excess after insert on unchecked_person
      initially deferred for each row execute function check_tasks();
    create constraint trigger tasks_match_excess after update on election
      initially deferred for each row execute function check_tasks()
    """,
)
