#!/usr/bin/env python3
"""Lists and searches 20,000 records, and compares the answers with a plain version's."""
import json
import os
import random
import subprocess
import time
import urllib.request
from collections import defaultdict
from concurrent.futures import ThreadPoolExecutor
from itertools import combinations

TOKEN = "the-treasurers-token-for-this-test"
RECORDS = 20_000
LIMIT = 1000
FIRST = "A Ann Anna Annie Bo Bob Cy Di Eve J Jo Joan John José Lu Mary Max Pat Sam Zoé".split()
LAST = [start + end for start in "Ab Bel Cor Dun Él Fair Gar Hol Kin Lan".split()
        for end in "by den ford ham ley man more son ton well".split()]


def call(path, body=None):
    request = urllib.request.Request(
        os.environ["URL"] + path,
        data=None if body is None else json.dumps(body).encode(),
        headers={"Authorization": f"Bearer {TOKEN}", "Content-Type": "application/json"},
    )
    with urllib.request.urlopen(request, timeout=60) as reply:
        return json.load(reply)


def timed(path):
    started = time.monotonic()
    page = call(path)
    seconds = time.monotonic() - started
    print(f"{seconds:.2f} s for {path}")
    assert seconds < 2
    return page


def wait_until_up():
    for _ in range(300):
        try:
            return call("/elections")
        except OSError:
            time.sleep(0.1)
    raise SystemExit("the server didn't start")


def enter(records):
    """Each record has one gift. Entering them one by one would take minutes."""
    rows = "".join(f"{number}\t{first} {last}\t{address}\t{cents}\n"
                   for number, first, last, address, cents in records)
    script = f"""
        create temp table entry (id bigint, name text, address text, cents bigint);
        copy entry from stdin (null '');\n{rows}\\.
        insert into donor (id, name, address) select id, name, address from entry;
        analyze donor;
        insert into gift (id, donor_id, election_id, received_on, cents, entered_by)
          select id, id, 1, '2024-01-10', cents, 1 from entry;
        insert into part (gift_id, donor_id, cents) select id, id, cents from entry;
        analyze gift, part
        """
    subprocess.run(["psql", "-Xq1f-", "-vON_ERROR_STOP=1", os.environ["DATABASE_URL"]],
                   input=script.encode(), env={**os.environ, "PGCLIENTENCODING": "utf8"}, check=True)


def plain_pairs(records):
    families, pairs = defaultdict(list), []
    for number, first, last, address, cents in records:
        families[last].append((number, first.replace("é", "e"), address, cents))
    for family in families.values():
        for (low, a, a_home, a_cents), (high, b, b_home, b_cents) in combinations(family, 2):
            is_strong = a_home == b_home != ""
            if (a.startswith(b) or b.startswith(a)) and (is_strong or a == b or "" in (a_home, b_home)):
                pairs.append(("strong" if is_strong else "weak", max(a_cents + b_cents - LIMIT, 0), low, high))
    return sorted(pairs, key=lambda pair: (pair[0], -pair[1], *pair[2:]))


def pairs_on(page):
    return [(item["match"], item["new_excess_cents"], *(person["id"] for person in item["people"]))
            for item in page["items"]]


def run_campaign():
    call("/elections", {"name": "Primary", "limit_cents": LIMIT})
    rng = random.Random(1)
    homes = [""] * 50 + [f"{number} Elm St" for number in range(150)]
    records = [(number, rng.choice(FIRST), rng.choice(LAST), rng.choice(homes), rng.randint(1, LIMIT))
               for number in range(1, RECORDS + 1)]
    enter(records)
    expected = plain_pairs(records)
    print(f"{len(expected)} pairs")

    after = ""
    for start in range(0, 2000, 500):
        page = timed(f"/duplicates?after={after}")
        assert pairs_on(page) == expected[start:start + 500]
        after = page["next"]
    assert pairs_on(timed("/duplicates?donor_id=7")) == [pair for pair in expected if 7 in pair[2:]]

    found = [person["id"] for person in timed("/donors?name=elton+zoe")["items"]]
    assert found == [record[0] for record in records if record[1:3] == ("Zoé", "Élton")]

    with ThreadPoolExecutor(24) as readers:
        for page in readers.map(call, ["/duplicates"] * 24):
            assert pairs_on(page) == expected[:500]

    # These make 18 million pairs, so each list takes more than a request's usual CPU time.
    enter((RECORDS + number, "Ann", "Lee", "1 Oak St", LIMIT) for number in range(1, 6001))
    with ThreadPoolExecutor(12) as readers:
        for page in readers.map(call, ["/duplicates?limit=1"] * 12):
            assert pairs_on(page) == [("strong", LIMIT, RECORDS + 1, RECORDS + 2)]


server = subprocess.Popen([os.environ["PROGRAM"]], env={**os.environ, "ADMIN_TOKEN": TOKEN})
try:
    wait_until_up()
    run_campaign()
finally:
    server.terminate()
    server.wait()
