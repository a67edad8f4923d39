#!/usr/bin/env python3
"""Changes a person who has very many reported gifts, and the longest details that are allowed."""
import json
import os
import subprocess
import time
import urllib.request

TOKEN = "the-treasurers-token-for-this-test"
GIFTS = 10_000
LONGEST = {field: "𠮷" * 300 for field in ["name", "address", "occupation", "employer"]}


def call(path, body=None, method=None):
    request = urllib.request.Request(
        os.environ["URL"] + path,
        data=None if body is None else json.dumps(body).encode(),
        headers={"Authorization": f"Bearer {TOKEN}", "Content-Type": "application/json"},
        method=method,
    )
    with urllib.request.urlopen(request, timeout=60) as reply:
        return json.load(reply)


def sql(statement):
    return subprocess.check_output(["psql", "-XAtc", statement, os.environ["DATABASE_URL"]], text=True)


def amendment_count():
    return int(sql("select count(*) from amendment"))


def wait_until_up():
    for _ in range(300):
        try:
            return call("/elections")
        except OSError:
            time.sleep(0.1)
    raise SystemExit("the server didn't start")


def run_campaign():
    election = call("/elections", {"name": "Primary", "limit_cents": GIFTS})["id"]
    heavy = call("/donors", LONGEST)["id"]

    # Entering these one by one would take many minutes.
    sql(f"""
        with entered as (
          insert into gift (donor_id, election_id, received_on, cents, entered_by)
          select {heavy}, {election}, '2024-01-10', 1, 1 from generate_series(1, {GIFTS})
          returning *)
        insert into part (gift_id, donor_id, cents) select id, donor_id, cents from entered
        """)
    call("/reports", {"through": "2024-01-31"})

    call(f"/donors/{heavy}", {"name": "Ann"}, method="PATCH")
    assert amendment_count() == 2 * GIFTS


server = subprocess.Popen([os.environ["PROGRAM"]], env={**os.environ, "ADMIN_TOKEN": TOKEN})
try:
    wait_until_up()
    run_campaign()
finally:
    server.terminate()
    server.wait()
