#!/usr/bin/env python3
"""Writes off a year's worth of pending lines in one call, with the largest amounts and note."""
from datetime import datetime, timedelta, timezone

from harness import MAX_LINES, add_car, call, servers, timed

YEAR = 20_000
KNOWN_CARS = 6
START = datetime(2024, 1, 1, tzinfo=timezone.utc)
NOTE = "Closing".ljust(1000, "\U0001F697")


# No car has been rented, so every line is held.
def line(reference, n, amount, **more):
    return {
        "reference": f"{reference} {n}",
        "kind": "toll",
        "identifier": f"plate:{n % 60}",
        "place": "Bridge",
        "starts_at": (START + timedelta(minutes=25 * n)).isoformat(),
        "amount": amount,
        **more,
    }


def load(lines, issuer="Bridges"):
    for at in range(0, len(lines), MAX_LINES):
        call("POST", "/statements", {"issuer": issuer, "statement": "2024", "lines": lines[at : at + MAX_LINES]})


def write_off():
    limits = {"before": "2025-01-01T00:00:00Z", "up_to": 1_000_000, "issuer": "Bridges"}
    return call("POST", "/write-offs", {**limits, "note": NOTE})


def holds(issuer):
    return [(group.get("hold"), group["lines"]) for group in call("GET", f"/unrecovered?issuer={issuer}")["groups"]]


def check():
    for number in range(KNOWN_CARS):
        add_car(number)

    refunds = YEAR // 10
    charges = YEAR - refunds
    load([line("charge", n, 1_000_000) for n in range(charges)])
    load([line("refund", n, -1, refund_of=f"charge {n}") for n in range(refunds)])
    load([line("stray", n, -2, refund_of=f"mistyped {n}") for n in range(refunds)])
    # These keep their places until the plates' lines are written off.
    tags = [line("charge", n, 3, identifier=f"tag:{n % 60}") for n in range(charges) if n % 60 < KNOWN_CARS]
    load(tags, "Tags")
    assert holds("Tags") == [("no_rental", len(tags))]

    amount = 1_000_000 * charges - refunds
    with timed("wrote off"):
        assert write_off() == {"lines": YEAR, "amount": amount}
    assert holds("Tags") == [("duplicate", len(tags))]

    for line_id in [1, charges + 1, YEAR]:
        decisions = call("GET", f"/lines/{line_id}/evidence")["decisions"]
        assert [(each["action"], each["note"]) for each in decisions] == [("absorb", NOTE)]
    totals = call("GET", "/unrecovered?issuer=Bridges")["totals"]
    strays = -2 * refunds
    assert (totals["paid"], totals["absorbed"], totals["pending"]) == (amount + strays, amount, strays), totals
    assert write_off() == {"lines": 0, "amount": 0}


with servers():
    check()
