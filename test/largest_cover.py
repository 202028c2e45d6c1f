#!/usr/bin/env python3
# Publishes the largest cover on the built server, under plain terms and then under all the others,
# and checks its charges against exact fractions. The second is started from the first.
import json
import os
import random
import subprocess
import tempfile
import urllib.request
from fractions import Fraction

EVENTS, BRANCHES, CUTOFF = 100, 30, 40
PRICE, MAX_LOSS = 100_000_000_000, 999_999_999_999
PLAIN = {"name": "Plain", "currency": "usd", "price": PRICE, "worst_count": CUTOFF}
LAYERED = PLAIN | {
    "name": "Layered",
    "worst_count": EVENTS,
    "retention": MAX_LOSS,
    "limit": MAX_LOSS,
    "weighs_by_likelihood": True,
}
LOGIN = {"email": "chief@example.com", "password": "a-long-password"}

browser = urllib.request.build_opener(
    urllib.request.ProxyHandler({}), urllib.request.HTTPCookieProcessor()
)


def call(export, **arguments):
    request = urllib.request.Request(
        f"{os.environ['URL']}/_calls/{export}",
        json.dumps(arguments, default=float).encode(),  # No charge has more than 14 digits.
        {"content-type": "application/json"},
    )
    with browser.open(request, timeout=60) as reply:
        return json.loads(reply.read() or "null", parse_float=Fraction)


# Each is its losses and its return period. The event after the cutoff is tied with the one at it,
# so it counts too. The first is as large and rare as can be, and the last is paid less than the limit.
def make_events():
    draw = random.Random(1906)
    rows = [[draw.randint(0, MAX_LOSS) for _ in range(BRANCHES)] for _ in range(EVENTS)]
    rows.sort(key=sum, reverse=True)
    rows[0] = [MAX_LOSS] * BRANCHES
    rows[CUTOFF] = rows[CUTOFF - 1][::-1]
    rows[-1] = [loss // 8 for loss in rows[-1]]
    events = list(zip(rows, [100_000] + draw.sample(range(1, 100_000), EVENTS - 1)))
    draw.shuffle(events)
    return events


def start(terms, branch_ids, earlier_id):
    plan = {"terms": terms, "branch_ids": branch_ids}
    if earlier_id:
        return call("covers/follow", earlier_id=earlier_id, plan=plan)
    cover_id = call("covers/add", plan=plan)
    for n in range(EVENTS):
        call("events/add", cover_id=cover_id, details={"name": f"Event {n}"})
    return cover_id


def publish(cover_id, terms, branch_ids, events):
    losses, periods = [], []
    for saved, (row, period) in zip(call("covers/open", id=cover_id)["sheet"]["events"], events):
        event_id = saved["id"]
        periods.append({"event_id": event_id, "typed": period})
        for branch_id, loss in zip(branch_ids, row):
            losses.append({"event_id": event_id, "branch_id": branch_id, "typed": loss})

    call("events/set_losses", cover_id=cover_id, edits=losses)
    call("events/set_periods", cover_id=cover_id, edits=periods)
    cover = call("covers/open", id=cover_id)
    sheet = cover["sheet"] | {"terms": terms}
    earlier = None if cover["origin"] == "from_scratch" else cover["origin"]["from_published"]
    seen = {"sheet": sheet, "left_out": [], "earlier": earlier}
    version = call("publishing/publish", cover_id=cover_id, seen=seen, note="")
    return [
        call("charges/open", cover_id=cover_id, version=version, branch_id=branch_id)
        for branch_id in branch_ids
    ]


# What an event adds to the part of the branch in this column.
def added(terms, row, period, column):
    payout = min(max(sum(row) - terms.get("retention", 0), 0), terms.get("limit", sum(row)))
    credit = Fraction(payout * row[column], sum(row))
    return credit / period if terms.get("weighs_by_likelihood") else credit


def split(amount, weights):
    whole = sum(weights)
    exact = [100 * amount * weight / whole for weight in weights]
    cents = [int(share) for share in exact]
    most_lost_first = sorted(range(len(cents)), key=lambda i: cents[i] - exact[i])
    for i in most_lost_first[: int(100 * amount) - sum(cents)]:
        cents[i] += 1
    return [Fraction(share, 100) for share in cents]


def check(statements, terms, events):
    ranked = sorted(events, key=lambda event: -sum(event[0]))
    worst = [event for event in ranked if sum(event[0]) >= sum(ranked[terms["worst_count"] - 1][0])]
    lines = [[added(terms, *event, column) for event in worst] for column in range(BRANCHES)]
    charges = split(PRICE, [sum(line) for line in lines])
    assert [Fraction(statement["charge"]) for statement in statements] == charges
    for column, statement in enumerate(statements):
        assert sum(line["is_worst"] for line in statement["events"]) == len(worst)
        assert Fraction(int(statement["part"]), int(statement["scale"])) == sum(lines[column])
        amounts = split(charges[column], lines[column]) + [0] * (EVENTS - len(worst))
        assert [Fraction(line["amount"]) for line in statement["events"]] == amounts


def check_comparison(earlier, later):
    before, after = (Fraction(opened["statement"]["charge"]) for opened in (earlier, later))
    assert earlier.get("comparison") is None and later["comparison"]["cover_name"] == PLAIN["name"]
    assert later["comparison"]["version"] == 1
    amount, difference = map(Fraction, later["comparison"]["charge"]["same_currency"])
    assert (amount, difference) == (before, after - before)


with tempfile.TemporaryDirectory() as folder:
    settings = {
        "DATA": f"{folder}/data",
        "ADMIN_EMAIL": LOGIN["email"],
        "ADMIN_PASSWORD": LOGIN["password"],
    }
    with subprocess.Popen(
        [os.environ["PROGRAM"]], env=os.environ | settings, stdout=subprocess.PIPE
    ) as server:
        try:
            assert server.stdout.readline().startswith(b"ready")
            call("account/sign_in", **LOGIN)
            events = make_events()
            names = [f"Branch {n}" for n in range(BRANCHES)]
            branch_ids = [call("branches/add", details={"name": name}) for name in names]
            cover_id, published = None, []
            for terms in [PLAIN, LAYERED]:
                cover_id = start(terms, branch_ids, cover_id)
                published.append(publish(cover_id, terms, branch_ids, events))
                check([opened["statement"] for opened in published[-1]], terms, events)
            for earlier, later in zip(*published):
                check_comparison(earlier, later)
        finally:
            server.terminate()
