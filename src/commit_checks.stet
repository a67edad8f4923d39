// How the database checks refund tasks and amendments before each commit. The views here state
// what's due in their own words, so a slip in recheck.stet or its queries is refused too. Each
// constant is a migration that has run, and database.stet has their order.
//
// These aren't db_rules, which check a rule again for each row that's written. That would read all
// of a person's gifts for each of their tasks, and make filing several times as slow. Here a write
// only notes whom it touched, and each of those is checked once.
//
// So each table that a view here reads needs a trigger, unless its rows can't change.
import server/db

// A check has to see every change before its own. Routes have their turn already, and this makes
// any other writer wait for one. At a stricter level it would still see an old snapshot afterward.
pub const make_writers_take_turns = db.step(
  "make_writers_take_turns",
  """
    create function take_turn() returns trigger language plpgsql set search_path from current as $$
    begin
      if current_setting('transaction_isolation') <> 'read committed' then
        raise check_violation using constraint = 'writers_take_turns',
          message = 'the register can only be changed at read committed';
      end if;
      perform from writing_turn for update;
      return null;
    end $$;
    create trigger take_turn before insert or update on election execute function take_turn();
    create trigger take_turn before insert or update on donor execute function take_turn();
    create trigger take_turn before insert or update on gift execute function take_turn();
    create trigger take_turn before insert or update on part execute function take_turn();
    create trigger take_turn before insert or update on refund execute function take_turn();
    create trigger take_turn before insert on report execute function take_turn();
    create trigger take_turn before insert on amendment execute function take_turn()
    """,
)

// The view wrong_task, as it is today. A part's open task has to be for as much of its person's
// excess as their later parts don't cover, and the view lists each part where it isn't. A task is
// looked up by its part and not by a join, so that stale statistics can't make this slow.
pub const check_tasks_part_by_part = db.step(
  "check_tasks_part_by_part",
  """
    create or replace view wrong_task as
    select person_id, election_id, part_id
    from (
      select donor.person_id, gift.election_id, part.id as part_id, held,
        coalesce((select cents from refund where part_id = part.id and status = 'open'), 0)
          as tasked,
        sum(held) over allowance - election.limit_cents as excess,
        sum(held) over (
          allowance order by gift.received_on desc, gift.id desc, part.ordinal desc, part.id desc
        ) - held as held_of_later
      from donor
      join part on part.donor_id = donor.id
      join gift on gift.id = part.gift_id
      join election on election.id = gift.election_id
      cross join lateral (
        select case when gift.voided_by is null then part.cents - part.refunded_cents else 0 end
      ) holding (held)
      window allowance as (partition by donor.person_id, gift.election_id)
    ) counted
    where tasked <> least(held, greatest(excess - held_of_later, 0))
    """,
)

// The triggers that refuse a commit if wrong_task has a row for a person or an election that the
// commit touched.
//
// This step's first statement is history. It's the first wrong_task, which the one above has
// replaced, and it's only here because a step that has run can't be split.
pub const check_refund_tasks = db.step(
  "check_refund_tasks",
  """
    create view wrong_task as
    select person_id, election_id, part_id
    from (
      select donor.person_id, gift.election_id, part.id as part_id, held,
        coalesce(refund.cents, 0) as tasked,
        sum(held) over allowance - election.limit_cents as excess,
        sum(held) over (allowance order by gift.received_on desc, gift.id desc, part.id desc) - held
          as held_of_later
      from donor
      join part on part.donor_id = donor.id
      join gift on gift.id = part.gift_id
      join election on election.id = gift.election_id
      left join refund on refund.part_id = part.id and refund.status = 'open'
      cross join lateral (
        select case when gift.voided_by is null then part.cents - part.refunded_cents else 0 end
      ) holding (held)
      window allowance as (partition by donor.person_id, gift.election_id)
    ) counted
    where tasked <> least(held, greatest(excess - held_of_later, 0));

    do $$ begin
      if exists (select from wrong_task) then raise 'a stored refund task is wrong or missing'; end if;
    end $$;

    create unlogged table unchecked_person (id bigint primary key);

    create function note_people() returns trigger language plpgsql
    set search_path from current set enable_seqscan = off set jit = off as $$
    declare
      people bigint[];
    begin
      case tg_table_name
        when 'donor' then people := array[old.person_id, new.person_id];
        when 'part' then people := array(select person_id from donor where id = new.donor_id);
        when 'gift' then people := array(
          select person_id from part join donor on donor.id = part.donor_id
          where part.gift_id = new.id);
        when 'refund' then people := array(
          select person_id from part join donor on donor.id = part.donor_id
          where part.id = new.part_id);
      end case;
      insert into unchecked_person select unnest(people) on conflict do nothing;
      return null;
    end $$;
    create trigger note_people after update on donor for each row execute function note_people();
    create trigger note_people after update on gift for each row execute function note_people();
    create trigger note_people after insert or update on part
      for each row execute function note_people();
    create trigger note_people after insert or update on refund
      for each row execute function note_people();

    create function check_tasks() returns trigger language plpgsql
    set search_path from current set enable_seqscan = off set jit = off
    set plan_cache_mode = force_generic_plan as $$
    declare
      wrong bigint;
    begin
      if tg_table_name = 'election' then
        wrong := (select min(part_id) from wrong_task where election_id = new.id);
      else
        wrong := (select min(part_id) from wrong_task where person_id = new.id);
        delete from unchecked_person where id = new.id;
      end if;
      if wrong is not null then
        raise check_violation using constraint = 'tasks_match_excess',
          message = format('the refund task for part %s would be wrong or missing', wrong);
      end if;
      return null;
    end $$;
    create constraint trigger tasks_match_excess after insert on unchecked_person
      initially deferred for each row execute function check_tasks();
    create constraint trigger tasks_match_excess after update on election
      initially deferred for each row execute function check_tasks()
    """,
)

// Each line that's due has been filed or added once more than it has been removed, and any other
// line just as often. A new report also has to have every line that it counts, so none can follow.
pub const check_amendments = db.step(
  "check_amendments",
  """
    create view due_line as
    select report.id as report_id, entry.*, person.*
    from (
      select gift.id as gift_id, gift.received_on as dated, gift.election_id,
        null::bigint as refund_id, sum(part.cents)::bigint as cents, donor.person_id
      from gift
      join part on part.gift_id = gift.id
      join donor on donor.id = part.donor_id
      where gift.voided_by is null
      group by gift.id, donor.person_id
      having sum(part.cents) > 0
      union all
      select gift.id, refund.paid_on, gift.election_id, refund.id, -refund.cents, donor.person_id
      from gift
      join part on part.gift_id = gift.id
      join donor on donor.id = part.donor_id
      join refund on refund.part_id = part.id and refund.paid_on is not null
    ) entry
    join report on entry.dated > coalesce(report.starts_after, '-infinity')
      and entry.dated <= report.through
    cross join lateral (
      select (array_agg(name))[1] as name,
        (array_remove(array_agg(address), null))[1] as address,
        (array_remove(array_agg(occupation), null))[1] as occupation,
        (array_remove(array_agg(employer), null))[1] as employer
      from (
        select * from donor where donor.person_id = entry.person_id
        order by kept_id nulls first, id desc
      ) kept_then_newest
    ) person;

    create view wrong_line as
    select report_id, gift_id
    from (
      select *, -1 as weight from due_line
      union all
      select report_id, gift_id, dated, election_id, refund_id, cents,
        person_id, name, address, occupation, employer, 1
      from report_line
      union all
      select report_id, gift_id, dated, election_id, refund_id, cents,
        person_id, name, address, occupation, employer, case action when 'add' then 1 else -1 end
      from amendment
    ) line
    group by report_id, gift_id, dated, election_id, refund_id, cents,
      person_id, name, address, occupation, employer
    having sum(weight) <> 0;

    do $$ begin
      if (select count(*) from wrong_line) > 0 then raise 'a stored report is out of date'; end if;
    end $$;

    create unlogged table unchecked_gift (id bigint primary key);

    create function note_gifts() returns trigger language plpgsql
    set search_path from current set enable_seqscan = off set jit = off as $$
    declare
      gifts bigint[];
    begin
      case tg_table_name
        when 'gift' then gifts := array[new.id];
        when 'part', 'amendment' then gifts := array[new.gift_id];
        when 'refund' then gifts := array(select gift_id from part where id = new.part_id);
        when 'donor' then gifts := array(
          select gift_id from donor join part on part.donor_id = donor.id
          where donor.person_id = any(array(
            select person_id from old_donors union select person_id from new_donors)));
      end case;
      insert into unchecked_gift select unnest(gifts) on conflict do nothing;
      return null;
    end $$;
    create trigger note_gifts after update on gift for each row execute function note_gifts();
    create trigger note_gifts after insert or update on part
      for each row execute function note_gifts();
    create trigger note_gifts after insert on amendment for each row execute function note_gifts();
    create trigger note_gifts after update on refund
      for each row when (new.status = 'paid') execute function note_gifts();
    create trigger note_gifts after update on donor
      referencing old table as old_donors new table as new_donors execute function note_gifts();

    create function check_lines() returns trigger language plpgsql
    set search_path from current set enable_seqscan = off set jit = off
    set plan_cache_mode = force_generic_plan as $$
    declare
      wrong bigint;
    begin
      if tg_table_name = 'report' then
        wrong := (select min(gift_id) from wrong_line where report_id = new.id);
        if (new.line_count, new.net_cents)
          <> (select count(*), coalesce(sum(cents), 0) from report_line where report_id = new.id)
        then
          raise check_violation using constraint = 'report_totals_its_lines',
            message = 'the report would disagree with its lines';
        end if;
      else
        wrong := (select min(gift_id) from wrong_line where gift_id = new.id);
        delete from unchecked_gift where id = new.id;
      end if;
      if wrong is not null then
        raise check_violation using constraint = 'reports_match_register',
          message = format('a report and its amendments would be wrong about gift %s', wrong);
      end if;
      return null;
    end $$;
    create constraint trigger reports_match_register after insert on unchecked_gift
      initially deferred for each row execute function check_lines();
    create constraint trigger reports_match_register after insert on report
      initially deferred for each row execute function check_lines()
    """,
)
