#!/usr/bin/env python3
"""Makes each kind of amendment for a person with very many gifts and the longest details."""
import json
import os
import subprocess
import time
import urllib.request

TOKEN = "the-treasurers-token-for-this-test"
GIFTS = 10_000
LONGEST = {field: "𠮷" * 300 for field in ["name", "address", "occupation", "employer"]}


def call(path, body=None, method=None):
    request = urllib.request.Request(
        os.environ["URL"] + path,
        data=None if body is None else json.dumps(body).encode(),
        headers={"Authorization": f"Bearer {TOKEN}", "Content-Type": "application/json"},
        method=method,
    )
    with urllib.request.urlopen(request, timeout=60) as reply:
        return json.load(reply)


def sql(statement):
    return subprocess.check_output(["psql", "-XAtc", statement, os.environ["DATABASE_URL"]], text=True)


def entries_made(path, body=None, method=None):
    before = int(sql("select count(*) from amendment"))
    call(path, body, method)
    return int(sql("select count(*) from amendment")) - before


def propose(**change):
    return f"/proposals/{call('/proposals', change)['id']}"


def wait_until_up():
    for _ in range(300):
        try:
            return call("/elections")
        except OSError:
            time.sleep(0.1)
    raise SystemExit("the server didn't start")


def run_campaign():
    election = call("/elections", {"name": "Primary", "limit_cents": GIFTS})["id"]
    heavy, other = (call("/donors", LONGEST)["id"] for _ in range(2))

    # Entering these one by one would take many minutes.
    sql(f"""
        with entered as (
          insert into gift (donor_id, election_id, received_on, cents, entered_by)
          select {heavy}, {election}, '2024-01-10', 1, 1 from generate_series(1, {GIFTS})
          returning *)
        insert into part (gift_id, donor_id, cents) select id, donor_id, cents from entered
        """)
    call("/reports", {"through": "2024-01-31"})

    merge = propose(kind="merge", keep_id=other, duplicate_ids=[heavy])
    assert [pair["match"] for pair in call("/duplicates")["items"]] == ["strong"]
    assert [person["id"] for person in call(f"{merge}/preview")["after"]] == [other]
    assert entries_made(f"{merge}/approve", method="POST") == 2 * GIFTS
    separation = propose(kind="separation", donor_id=heavy, from_id=other)
    assert entries_made(f"{separation}/approve", method="POST") == 2 * GIFTS
    assert entries_made(f"/donors/{heavy}", {"name": "𠮟" * 300}, method="PATCH") == 2 * GIFTS

    late = {"donor_id": heavy, "election_id": election, "received_on": "2024-01-20", "cents": 1}
    assert entries_made("/gifts", late) == 1
    [task] = call(f"/donors/{heavy}")["refunds"]
    for limit in [GIFTS + 1, GIFTS]:  # This cancels the task, and opens another like it.
        call(f"/elections/{election}/limit", {"limit_cents": limit}, method="PUT")
    assert entries_made(f"/refunds/{task['id']}/pay", {"paid_on": "2024-01-21"}) == 1
    [paid] = call(f"/donors/{heavy}")["refunds"]
    assert paid["id"] == task["id"]
    assert paid["paid_to"] == {"name": "𠮟" * 300, "address": LONGEST["address"]}
    assert entries_made("/gifts/1/void", method="POST") == 1
    for donor in [other, heavy]:
        assert entries_made("/gifts/2/donor", {"donor_id": donor}, method="PUT") == 2

    call("/marriages", {"donor_id": heavy, "spouse_id": other})
    move = propose(kind="reattribution", gift_id=GIFTS, from_id=heavy, to_id=other, cents=1)
    call(f"{move}/agreement", {"signed_by": other, "signed_on": "2024-02-01", "document": "Letter"})
    assert entries_made(f"{move}/approve", method="POST") == 2


server = subprocess.Popen([os.environ["PROGRAM"]], env={**os.environ, "ADMIN_TOKEN": TOKEN})
try:
    wait_until_up()
    run_campaign()
finally:
    server.terminate()
    server.wait()
