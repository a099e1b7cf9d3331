#!/usr/bin/env python3
"""Sends statements of the largest size through two copies of the built server at once.

One has the plates' lines and the other has the tags' lines for the same crossings.
"""
import itertools
from concurrent.futures import ThreadPoolExecutor
from datetime import datetime, timedelta, timezone

from harness import MAX_LINES, add_car, add_driver, call, rent_out, servers, timed

CARS = 20
PICKUP = datetime(2024, 1, 1, tzinfo=timezone.utc)
RETURN = PICKUP + timedelta(days=30)


def line(kind, n, amount):
    # The texts are as long as they may be, in characters that are long in JSON.
    return {
        "reference": f"{kind} {amount} {n}".ljust(100, "\U0001F697"),
        "kind": "toll",
        "identifier": f"{kind}:{n % CARS}",
        "place": "Bridge".ljust(100, "\U0001F309"),
        "starts_at": (PICKUP + timedelta(hours=1 + n // CARS)).isoformat(),
        "amount": amount,
    }


def load(lines, copy=0, expect=(201,)):
    body = {"issuer": "Bridges", "statement": "January", "lines": lines}
    with timed(f"{len(lines)} lines"):
        return call("POST", "/statements", body, copy=copy, expect=expect)


def check():
    driver, token = add_driver("Ann")
    rentals = [rent_out(add_car(number), driver, token, PICKUP, RETURN) for number in range(CARS)]

    def billed():
        bills = call("GET", "/bills", token=token)["items"]
        whole = [call("GET", f"/drivers/{driver}/bills/{bill['week']}", token=token) for bill in bills]
        return sum(entry["billed"] for bill in whole for entry in bill["entries"])

    load([line("plate", n, 4) for n in range(MAX_LINES + 1)], expect=(400,))
    statements = [[line(kind, n, 4) for n in range(MAX_LINES)] for kind in ["plate", "tag"]]
    with ThreadPoolExecutor(2) as pool:
        loads = [pool.submit(load, lines, copy) for copy, lines in enumerate(statements)]
        # Handovers go on meanwhile, and neither they nor the statements may be turned away.
        for number in itertools.count(CARS):
            rent_out(add_car(number), driver, token, PICKUP, RETURN)
            if all(each.done() for each in loads):
                break
    replies = [each.result() for each in loads]
    assert sum(reply["passed_on"] for reply in replies) == MAX_LINES
    assert billed() == 4 * MAX_LINES
    assert load(statements[0])["already_loaded"] == MAX_LINES

    # The issuer refunds every plate's line, which leaves the driver with the tags'.
    load([{**line("plate", n, -4), "refund_of": statements[0][n]["reference"]} for n in range(MAX_LINES)])
    assert billed() == 4 * MAX_LINES
    totals = call("GET", "/unrecovered")["totals"]
    assert (totals["paid"], totals["unrecovered"]) == (4 * MAX_LINES, 0), totals

    call("POST", f"/rentals/{rentals[0]}/cancel")
    assert billed() == 4 * (MAX_LINES - MAX_LINES // CARS)


with servers(copies=2):
    check()
