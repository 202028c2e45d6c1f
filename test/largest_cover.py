#!/usr/bin/env python3
# Publishes the largest cover on the built server, and checks its charges against exact fractions.
import json
import os
import random
import subprocess
import tempfile
import urllib.request
from fractions import Fraction

EVENTS, BRANCHES, CUTOFF = 100, 30, 40
PRICE, MAX_LOSS = 100_000_000_000, 999_999_999_999
LOGIN = {"email": "chief@example.com", "password": "a-long-password"}

browser = urllib.request.build_opener(
    urllib.request.ProxyHandler({}), urllib.request.HTTPCookieProcessor()
)


def call(export, **arguments):
    request = urllib.request.Request(
        f"{os.environ['URL']}/_calls/{export}",
        json.dumps(arguments).encode(),
        {"content-type": "application/json"},
    )
    with browser.open(request, timeout=60) as reply:
        return json.loads(reply.read() or "null", parse_float=Fraction)


# The event after the cutoff is tied with the one at it, so it counts too.
def make_losses():
    draw = random.Random(1906)
    rows = [[draw.randint(0, MAX_LOSS) for _ in range(BRANCHES)] for _ in range(EVENTS)]
    rows.sort(key=sum, reverse=True)
    rows[CUTOFF] = rows[CUTOFF - 1][::-1]
    worst = rows[: CUTOFF + 1]
    draw.shuffle(rows)
    return rows, worst


def publish(rows):
    branch_ids = [call("branches/add", details={"name": f"Branch {n}"}) for n in range(BRANCHES)]
    terms = {"name": "Largest", "currency": "usd", "price": PRICE, "worst_count": CUTOFF}
    cover_id = call("covers/add", plan={"terms": terms, "branch_ids": branch_ids})
    edits = []
    for n, row in enumerate(rows):
        event_id = call("events/add", cover_id=cover_id, details={"name": f"Event {n}"})
        for branch_id, loss in zip(branch_ids, row):
            edits.append({"event_id": event_id, "branch_id": branch_id, "typed": loss})

    call("events/set_losses", cover_id=cover_id, edits=edits)
    sheet = call("covers/open", id=cover_id)["sheet"]
    sheet["terms"] = terms
    seen = {"sheet": sheet, "left_out": []}
    version = call("publishing/publish", cover_id=cover_id, seen=seen, note="")
    return [
        call("charges/open", cover_id=cover_id, version=version, branch_id=branch_id)["statement"]
        for branch_id in branch_ids
    ]


def check(statements, worst):
    whole = sum(map(sum, worst))
    assert sum(Fraction(statement["charge"]) for statement in statements) == PRICE
    for column, statement in enumerate(statements):
        charge = Fraction(statement["charge"])
        exact = Fraction(PRICE * sum(row[column] for row in worst), whole)
        assert abs(charge - exact) < Fraction(1, 100), (column, charge, exact)
        assert sum(line["is_worst"] for line in statement["events"]) == len(worst)
        assert sum(Fraction(line["amount"]) for line in statement["events"]) == charge


with tempfile.TemporaryDirectory() as folder:
    settings = {
        "DATA": f"{folder}/data",
        "ADMIN_EMAIL": LOGIN["email"],
        "ADMIN_PASSWORD": LOGIN["password"],
    }
    with subprocess.Popen(
        [os.environ["PROGRAM"]], env=os.environ | settings, stdout=subprocess.PIPE
    ) as server:
        try:
            assert server.stdout.readline().startswith(b"ready")
            call("account/sign_in", **LOGIN)
            rows, worst = make_losses()
            check(publish(rows), worst)
        finally:
            server.terminate()
