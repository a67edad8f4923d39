#!/usr/bin/env python3
"""Opens and cancels many refund tasks at once, after each kind of history.

The database plans by its last statistics, and one change can put those far out of date. Whatever they say,
a change has to read only a few rows for each gift. This counts rows, since seconds depend on the machine.
"""
import os
import time

from harness import call, load_donors, load_gifts, serving, sql

DONORS = 2000
EARLIER_TASKS = 1000
MOST_ROWS_READ = 800  # For each donor, in all. One change that read every task for each gift would add 2,000.

# What had become of the earlier tasks when the statistics were gathered.
HISTORIES = {
    "none": None,
    "open": "select",
    "canceled": "update election set limit_cents = 1000 where id = 2; update refund set status = 'canceled'",
    "paid": """
        update refund set status = 'paid', paid_on = '2024-01-20', paid_by = 1;
        update part set refunded_cents = refund.cents from refund where refund.part_id = part.id
        """,
}


def enter_gifts(donors, election, cents):
    load_gifts((donor, election, cents) for donor in donors)
    sql("analyze gift, part")


def set_limit(election, cents):
    call(f"/elections/{election}/limit", {"limit_cents": cents}, method="PUT", timeout=120)


def enact(**change):
    call(f"/proposals/{call('/proposals', change)['id']}/approve", method="POST")


def open_tasks(election):
    return int(sql(f"""
        select count(*) from part
        where (select election_id from gift where id = gift_id) = {election}
          and (select bool_or(status = 'open') from refund where part_id = part.id)
        """))


def run_campaign(history):
    sql("alter table refund set (autovacuum_enabled = off)")
    load_donors([("Donor", "")] * DONORS)
    sql("analyze donor")
    for name, limit in [("Primary", 1000), ("Earlier", 1000), ("Runoff", DONORS)]:
        call("/elections", {"name": name, "limit_cents": limit})
    enter_gifts(range(1, DONORS + 1), election=1, cents=500)
    enter_gifts(range(1, EARLIER_TASKS + 1), election=2, cents=1000)
    enter_gifts([2], election=3, cents=DONORS)
    enter_gifts([1] * DONORS, election=3, cents=1)  # Merging 1 and 2 gives each of these a task.
    if history is not None:
        set_limit(2, 900)
        sql(history)
    sql("vacuum analyze refund, unchecked_person")

    for _ in range(30):  # Enough for the database to keep the plans that it makes for small changes.
        gift = call("/gifts", {"donor_id": 3, "election_id": 3, "received_on": "2024-01-10", "cents": DONORS + 1})
        call(f"/gifts/{gift['id']}/void", method="POST")

    for limit, tasks in [(400, DONORS), (300, DONORS), (1000, 0)]:
        set_limit(1, limit)
        assert open_tasks(1) == tasks

    enact(kind="merge", keep_id=1, duplicate_ids=[2])
    assert call("/donors/1")["allowances"][2]["excess_cents"] == DONORS
    enact(kind="separation", donor_id=2, from_id=1)
    assert open_tasks(3) == 0


def rows_read():
    # A connection reports its counts as it closes.
    others = """
        select count(*) from pg_stat_activity
        where datname = current_database() and backend_type = 'client backend' and pid <> pg_backend_pid()
        """
    while int(sql(others)) > 0:
        time.sleep(0.1)
    return int(sql("""
        select (select sum(seq_tup_read) from pg_stat_user_tables where schemaname = current_schema())
          + (select sum(idx_tup_read) from pg_stat_user_indexes where schemaname = current_schema())
        """))


def rows_per_donor(name, history):
    """Each history has a new register, in a schema of its own."""
    sql(f"create schema after_{name}")
    url = os.environ["DATABASE_URL"]
    url += f"{'&' if '?' in url else '?'}schema=after_{name}"
    os.environ["PGOPTIONS"] = f"-c search_path=after_{name}"
    with serving(DATABASE_URL=url):
        run_campaign(history)
    return rows_read() // DONORS


counts = {name: rows_per_donor(name, history) for name, history in HISTORIES.items()}
print(f"rows read for each donor: {counts}")
assert max(counts.values()) <= MOST_ROWS_READ
