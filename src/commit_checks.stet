// Migrations that have the database check refund tasks and amendments before each commit. They
// state what's due in their own words, so a slip in recheck.stet or its queries is refused too.
//
// These aren't db_rules, which check a rule again for each row that's written. That would read all
// of a person's gifts for each of their tasks, and make filing several times as slow. Here a write
// only notes whom it touched, and each of those is checked once.
//
// So each table that a view here reads needs a trigger, unless its rows can't change.
import server/db

// A check has to see every change before its own. Routes have their turn already, and this makes
// any other writer wait for one. At a stricter level it would still see an old snapshot afterward.
pub const make_writers_take_turns = db.step(
  "make_writers_take_turns",
  """
    create function take_turn() returns trigger language plpgsql set search_path from current as $$
    begin
      if current_setting('transaction_isolation') <> 'read committed' then
        raise check_violation using constraint = 'writers_take_turns',
          message = 'the register can only be changed at read committed';
      end if;
      perform from writing_turn for update;
      return null;
    end $$;
    create trigger take_turn before insert or update on election execute function take_turn();
    create trigger take_turn before insert or update on donor execute function take_turn();
    create trigger take_turn before insert or update on gift execute function take_turn();
    create trigger take_turn before insert or update on part execute function take_turn();
    create trigger take_turn before insert or update on refund execute function take_turn();
    create trigger take_turn before insert on report execute function take_turn();
    create trigger take_turn before insert on amendment execute function take_turn()
    """,
)
