#!/usr/bin/env python3
"""Lowers the limit for 30,000 donors, after a mistyped one has left as many canceled tasks.

An idle database gathers statistics within minutes. This has it do so at once, unless IDLE_SECONDS is set.
"""
import os
import time
from concurrent.futures import ThreadPoolExecutor

from harness import call, load_donors, load_gifts, serving, sql

DONORS = 30_000


def seconds_to_set_limit(cents):
    started = time.monotonic()
    call("/elections/1/limit", {"limit_cents": cents}, method="PUT", timeout=120)
    seconds = time.monotonic() - started
    print(f"{seconds:.1f} s for a limit of {cents}")
    return seconds


def run_campaign():
    call("/elections", {"name": "Primary", "limit_cents": 100_000})
    donors = range(1, DONORS + 1)
    load_donors((f"Donor {donor}", "") for donor in donors)
    sql("analyze donor")
    load_gifts((donor, 1, 50_000) for donor in donors)
    sql("analyze gift, part")

    first = seconds_to_set_limit(1000)
    seconds_to_set_limit(100_000)
    if "IDLE_SECONDS" in os.environ:
        time.sleep(int(os.environ["IDLE_SECONDS"]))
    else:
        sql("vacuum analyze refund, unchecked_person")

    with ThreadPoolExecutor(1) as treasurer:
        lowering = treasurer.submit(seconds_to_set_limit, 40_000)
        time.sleep(min(first / 2, 5))
        call("/donors", {"name": "Ann Lee"})
        assert lowering.result() < 3 * first

    tasks = sql("select count(*), cents from refund where status = 'open' group by cents")
    assert tasks == f"{DONORS}|10000\n"


with serving():
    run_campaign()
