#!/usr/bin/env python3
"""Lowers the limit for 30,000 donors, after a mistyped one has left as many canceled tasks.

An idle database gathers statistics within minutes. This has it do so at once, unless IDLE_SECONDS is set.
"""
import json
import os
import subprocess
import time
import urllib.request
from concurrent.futures import ThreadPoolExecutor

TOKEN = "the-treasurers-token-for-this-test"
DONORS = 30_000


def call(path, body=None, method=None):
    request = urllib.request.Request(
        os.environ["URL"] + path,
        data=None if body is None else json.dumps(body).encode(),
        headers={"Authorization": f"Bearer {TOKEN}", "Content-Type": "application/json"},
        method=method,
    )
    with urllib.request.urlopen(request, timeout=120) as reply:
        return json.load(reply)


def sql(statement):
    return subprocess.check_output(["psql", "-XAtc", statement, os.environ["DATABASE_URL"]], text=True)


def wait_until_up():
    for _ in range(300):
        try:
            return call("/elections")
        except OSError:
            time.sleep(0.1)
    raise SystemExit("the server didn't start")


def seconds_to_set_limit(cents):
    started = time.monotonic()
    call("/elections/1/limit", {"limit_cents": cents}, method="PUT")
    seconds = time.monotonic() - started
    print(f"{seconds:.1f} s for a limit of {cents}")
    return seconds


def run_campaign():
    call("/elections", {"name": "Primary", "limit_cents": 100_000})

    # Entering these one by one would take minutes.
    sql(f"""
        insert into donor (name) select 'Donor ' || n from generate_series(1, {DONORS}) n;
        analyze donor;
        insert into gift (donor_id, election_id, received_on, cents, entered_by)
          select id, 1, '2026-05-01', 50000, 1 from donor;
        insert into part (gift_id, donor_id, cents) select id, donor_id, cents from gift;
        analyze gift, part
        """)
    first = seconds_to_set_limit(1000)
    seconds_to_set_limit(100_000)
    if "IDLE_SECONDS" in os.environ:
        time.sleep(int(os.environ["IDLE_SECONDS"]))
    else:
        sql("vacuum analyze refund, unchecked_person")

    with ThreadPoolExecutor(1) as treasurer:
        lowering = treasurer.submit(seconds_to_set_limit, 40_000)
        time.sleep(min(first / 2, 5))
        call("/donors", {"name": "Ann Lee"})
        assert lowering.result() < 3 * first

    tasks = sql("select count(*), cents from refund where status = 'open' group by cents")
    assert tasks == f"{DONORS}|10000\n"


server = subprocess.Popen([os.environ["PROGRAM"]], env={**os.environ, "ADMIN_TOKEN": TOKEN})
try:
    wait_until_up()
    run_campaign()
finally:
    server.terminate()
    server.wait()
