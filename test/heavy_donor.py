#!/usr/bin/env python3
"""Makes each kind of amendment for a person with very many gifts and the longest details."""
from harness import call, load_gifts, serving, sql

GIFTS = 10_000
LONGEST = {field: "𠮷" * 300 for field in ["name", "address", "occupation", "employer"]}


def entries_made(path, body=None, method=None):
    before = int(sql("select count(*) from amendment"))
    call(path, body, method)
    return int(sql("select count(*) from amendment")) - before


def propose(**change):
    return f"/proposals/{call('/proposals', change)['id']}"


def run_campaign():
    election = call("/elections", {"name": "Primary", "limit_cents": GIFTS})["id"]
    heavy, other = (call("/donors", LONGEST)["id"] for _ in range(2))
    load_gifts([(heavy, election, 1)] * GIFTS)
    call("/reports", {"through": "2024-01-31"})

    merge = propose(kind="merge", keep_id=other, duplicate_ids=[heavy])
    assert [pair["match"] for pair in call("/duplicates")["items"]] == ["strong"]
    assert [person["id"] for person in call(f"{merge}/preview")["after"]] == [other]
    assert entries_made(f"{merge}/approve", method="POST") == 2 * GIFTS
    separation = propose(kind="separation", donor_id=heavy, from_id=other)
    assert entries_made(f"{separation}/approve", method="POST") == 2 * GIFTS
    assert entries_made(f"/donors/{heavy}", {"name": "𠮟" * 300}, method="PATCH") == 2 * GIFTS

    late = {"donor_id": heavy, "election_id": election, "received_on": "2024-01-20", "cents": 1}
    assert entries_made("/gifts", late) == 1
    [task] = call(f"/donors/{heavy}")["refunds"]
    for limit in [GIFTS + 1, GIFTS]:  # This cancels the task, and opens another like it.
        call(f"/elections/{election}/limit", {"limit_cents": limit}, method="PUT")
    assert entries_made(f"/refunds/{task['id']}/pay", {"paid_on": "2024-01-21"}) == 1
    [paid] = call(f"/donors/{heavy}")["refunds"]
    assert paid["id"] == task["id"]
    assert paid["paid_to"] == {"name": "𠮟" * 300, "address": LONGEST["address"]}
    assert entries_made("/gifts/1/void", method="POST") == 1
    for donor in [other, heavy]:
        assert entries_made("/gifts/2/donor", {"donor_id": donor}, method="PUT") == 2

    call("/marriages", {"donor_id": heavy, "spouse_id": other})
    move = propose(kind="reattribution", gift_id=GIFTS, from_id=heavy, to_id=other, cents=1)
    call(f"{move}/agreement", {"signed_by": other, "signed_on": "2024-02-01", "document": "Letter"})
    assert entries_made(f"{move}/approve", method="POST") == 2


with serving():
    run_campaign()
