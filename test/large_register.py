#!/usr/bin/env python3
"""Lists and searches 20,000 records, and compares the answers with a plain version's."""
import random
import time
from collections import defaultdict
from concurrent.futures import ThreadPoolExecutor
from itertools import combinations

from harness import call, load_donors, load_gifts, serving, sql

RECORDS = 20_000
LIMIT = 1000
FIRST = "A Ann Anna Annie Bo Bob Cy Di Eve J Jo Joan John José Lu Mary Max Pat Sam Zoé".split()
LAST = [start + end for start in "Ab Bel Cor Dun Él Fair Gar Hol Kin Lan".split()
        for end in "by den ford ham ley man more son ton well".split()]


def timed(path):
    started = time.monotonic()
    page = call(path)
    seconds = time.monotonic() - started
    print(f"{seconds:.2f} s for {path}")
    assert seconds < 2
    return page


def enter(records):
    """Each record has one gift, and its number is the id that it gets."""
    load_donors((f"{first} {last}", address) for _, first, last, address, _ in records)
    sql("analyze donor")
    load_gifts((number, 1, cents) for number, *_, cents in records)
    sql("analyze gift, part")


def plain_pairs(records):
    families, pairs = defaultdict(list), []
    for number, first, last, address, cents in records:
        families[last].append((number, first.replace("é", "e"), address, cents))
    for family in families.values():
        for (low, a, a_home, a_cents), (high, b, b_home, b_cents) in combinations(family, 2):
            is_strong = a_home == b_home != ""
            if (a.startswith(b) or b.startswith(a)) and (is_strong or a == b or "" in (a_home, b_home)):
                pairs.append(("strong" if is_strong else "weak", max(a_cents + b_cents - LIMIT, 0), low, high))
    return sorted(pairs, key=lambda pair: (pair[0], -pair[1], *pair[2:]))


def pairs_on(page):
    return [(item["match"], item["new_excess_cents"], *(person["id"] for person in item["people"]))
            for item in page["items"]]


def run_campaign():
    call("/elections", {"name": "Primary", "limit_cents": LIMIT})
    rng = random.Random(1)
    homes = [""] * 50 + [f"{number} Elm St" for number in range(150)]
    records = [(number, rng.choice(FIRST), rng.choice(LAST), rng.choice(homes), rng.randint(1, LIMIT))
               for number in range(1, RECORDS + 1)]
    enter(records)
    expected = plain_pairs(records)
    print(f"{len(expected)} pairs")

    after = ""
    for start in range(0, 2000, 500):
        page = timed(f"/duplicates?after={after}")
        assert pairs_on(page) == expected[start:start + 500]
        after = page["next"]
    assert pairs_on(timed("/duplicates?donor_id=7")) == [pair for pair in expected if 7 in pair[2:]]

    found = [person["id"] for person in timed("/donors?name=elton+zoe")["items"]]
    assert found == [record[0] for record in records if record[1:3] == ("Zoé", "Élton")]

    with ThreadPoolExecutor(24) as readers:
        for page in readers.map(call, ["/duplicates"] * 24):
            assert pairs_on(page) == expected[:500]

    # 3,000 namesakes make each list take more than a request's usual CPU time, and 6,000, with 18 million
    # pairs, make it outlast a usual snapshot. Twelve of those at once would need half of their 30 s even
    # with every core, and other scripts run beside this one.
    for first, at_once in [(RECORDS + 1, 12), (RECORDS + 3001, 4)]:
        enter([(number, "Ann", "Lee", "1 Oak St", LIMIT) for number in range(first, first + 3000)])
        with ThreadPoolExecutor(at_once) as readers:
            for page in readers.map(call, ["/duplicates?limit=1"] * at_once):
                assert pairs_on(page) == [("strong", LIMIT, RECORDS + 1, RECORDS + 2)]


with serving():
    run_campaign()
