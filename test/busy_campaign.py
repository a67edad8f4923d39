#!/usr/bin/env python3
"""Has many volunteers work at once through two copies of the built server, on one database."""
from concurrent.futures import ThreadPoolExecutor
from itertools import cycle

import harness

PORTS = [harness.PORT, harness.PORT + 1]
DONORS = 101  # As many as one merge can join.
GIFTS = 2020
CENTS = 100_000_000_000  # The largest gift, and the largest limit.
ports = cycle(PORTS)


def call(path, body=None, method=None):
    """Requests go to the two copies in turn."""
    return harness.call(path, body, method, port=next(ports))


def all_pages(path, query=""):
    items, after = [], ""
    while after is not None:
        page = call(f"{path}?after={after}&{query}")
        items += page["items"]
        after = page.get("next")
    return items


def add_donor(number):
    details = {field: "é" * 300 for field in ["address", "occupation", "employer"]}
    return call("/donors", {"name": f"Donor {number}", **details})["id"]


def run_campaign(volunteers):
    election = call("/elections", {"name": "Primary", "limit_cents": CENTS})["id"]
    donors = list(volunteers.map(add_donor, range(DONORS)))

    # Neighboring numbers have the same donor, so that volunteers contend for one allowance.
    def give(number):
        return call("/gifts", {
            "donor_id": donors[number * DONORS // GIFTS],
            "election_id": election,
            "received_on": f"2024-01-{number * 11 % 28 + 1:02}",
            "cents": CENTS,
        })

    entering = volunteers.map(give, range(GIFTS))
    gifts = [next(entering) for _ in range(GIFTS // 2)]
    report = call("/reports", {"through": "2024-01-31"})["id"]  # The rest are still arriving.
    as_filed = all_pages(f"/reports/{report}/lines")
    gifts += entering
    late = all_pages(f"/reports/{report}/amendments")
    assert sorted(item["line"]["gift_id"] for item in as_filed + late) == sorted(g["id"] for g in gifts)
    assert len(all_pages("/refunds", "status=open")) == GIFTS - DONORS

    merge = call("/proposals", {"kind": "merge", "keep_id": donors[0], "duplicate_ids": donors[1:]})
    preview = call(f"/proposals/{merge['id']}/preview")
    assert sum(person["excess_cents"] for person in preview["before"]) == (GIFTS - DONORS) * CENTS
    assert [person["excess_cents"] for person in preview["after"]] == [(GIFTS - 1) * CENTS]
    call(f"/proposals/{merge['id']}/approve", method="POST")
    call(f"/gifts/{gifts[0]['id']}/donor", {"donor_id": donors[-1]}, method="PUT")  # Within one person.
    in_order = [gift["id"] for gift in sorted(gifts, key=lambda g: (g["received_on"], g["id"]))]
    tasks = all_pages("/refunds", "status=open")
    assert sorted(task["gift_id"] for task in tasks) == sorted(in_order[1:])
    assert call(f"/donors/{donors[-1]}")["allowances"][0]["excess_cents"] == (GIFTS - 1) * CENTS
    assert all_pages(f"/reports/{report}/lines") == as_filed
    moved = GIFTS - GIFTS // DONORS
    assert len(all_pages(f"/reports/{report}/amendments")) == len(late) + 2 * moved

    call(f"/elections/{election}/limit", {"limit_cents": 0}, method="PUT")
    assert len(all_pages("/refunds", "status=open")) == GIFTS


with harness.serving(PORTS), ThreadPoolExecutor(24) as pool:
    run_campaign(pool)
