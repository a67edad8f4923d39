"""What the scripts here share: running the built server, calling it, and reaching its database.

It has no #! line, so it isn't run as a script itself.
"""
import csv
import io
import json
import os
import subprocess
import time
import urllib.request
from contextlib import contextmanager

TOKEN = "the-treasurers-token-for-this-test"
PORT = int(os.environ["PORT"])


def call(path, body=None, method=None, port=PORT, timeout=60):
    """Sends a request as the treasurer, and returns the reply's JSON. An error's status raises."""
    request = urllib.request.Request(
        f"http://127.0.0.1:{port}{path}",
        data=None if body is None else json.dumps(body).encode(),
        headers={"Authorization": f"Bearer {TOKEN}", "Content-Type": "application/json"},
        method=method,
    )
    with urllib.request.urlopen(request, timeout=timeout) as reply:
        return json.load(reply)


@contextmanager
def serving(ports=(PORT,), **settings):
    """Starts a copy of the server on each port at once, and stops them all when the block ends."""
    env = {**os.environ, "ADMIN_TOKEN": TOKEN, **settings}
    servers = [subprocess.Popen([env["PROGRAM"]], env={**env, "PORT": str(port)}) for port in ports]
    try:
        for port in ports:
            wait_until_up(port)
        yield
    finally:
        for server in servers:
            server.terminate()
            server.wait()


def wait_until_up(port):
    for _ in range(300):
        try:
            return call("/elections", port=port)
        except OSError:
            time.sleep(0.1)
    raise SystemExit("the server didn't start")


def sql(statements, rows=()):
    """Runs the statements in one transaction. `rows` are for a `copy … from stdin csv` among them."""
    data = io.StringIO()
    csv.writer(data).writerows(rows)
    return subprocess.check_output(
        ["psql", "-XAtc", statements, os.environ["DATABASE_URL"]],
        input=data.getvalue(),
        encoding="utf8",
        env={**os.environ, "PGCLIENTENCODING": "utf8"},
    )


# These two go around the server, since entering thousands one by one would take minutes. Ids follow
# the order of the rows. Neither gathers statistics, so that each script can choose when to.

def load_donors(donors):
    """Each is a name and an address, which may be empty."""
    sql("copy donor (name, address) from stdin csv", donors)


def load_gifts(gifts):
    """Each is a donor's id, an election's id and cents. They have to leave everyone within the limit."""
    sql("""
        create temp table entry (number serial, donor_id bigint, election_id bigint, cents bigint);
        copy entry (donor_id, election_id, cents) from stdin csv;
        with entered as (
          insert into gift (donor_id, election_id, received_on, cents, entered_by)
          select donor_id, election_id, '2024-01-10', cents, 1 from entry order by number
          returning *)
        insert into part (gift_id, donor_id, cents) select id, donor_id, cents from entered
        """, gifts)
