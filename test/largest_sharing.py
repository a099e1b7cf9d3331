#!/usr/bin/env python3
"""Lists, shares and refunds a statement of the largest size, all of it sessions across handovers."""
from datetime import datetime, timedelta, timezone

from harness import MAX_LINES, add_car, add_driver, call, rent_out, servers, timed

CARS = 50
HANDOVER = datetime(2024, 1, 1, 18, tzinfo=timezone.utc)
SHIFT = timedelta(hours=12)


# A quarter of each session follows the handover.
def session(n):
    quarter = timedelta(minutes=3 + n // CARS * 4)
    return {
        "reference": f"charge {n}",
        "kind": "charging",
        "identifier": f"tag:{n % CARS}",
        "place": "Depot",
        "starts_at": (HANDOVER - 3 * quarter).isoformat(),
        "ends_at": (HANDOVER + quarter).isoformat(),
        "amount": 20,
    }


def refund(n):
    return {**session(n), "reference": f"refund {n}", "refund_of": f"charge {n}", "amount": -4}


def load(lines):
    call("POST", "/statements", {"issuer": "Volts", "statement": "January", "lines": lines})


def shareable():
    pages = [call("GET", "/shareable")]
    while "next" in pages[-1]:
        pages.append(call("GET", f"/shareable?after={pages[-1]['next']}"))
    return [item for page in pages for item in page["items"]]


def check():
    drivers = [add_driver("Ann"), add_driver("Bo")]
    for number in range(CARS):
        car = add_car(number, kinds=["tag"])
        rent_out(car, *drivers[0], HANDOVER - SHIFT, HANDOVER, signs_return=False)
        night = rent_out(car, *drivers[1], HANDOVER, HANDOVER + SHIFT, signs_return=False)

    def owed():
        bills = [call("GET", "/bills", token=token)["items"] for _, token in drivers]
        return [sum(bill["total"] for bill in theirs) for theirs in bills]

    load([session(n) for n in range(MAX_LINES)])
    with timed("listed"):
        items = shareable()
    assert [[share["amount"] for share in item["shares"]] for item in items] == [[15, 5]] * MAX_LINES
    with timed("shared"):
        for item in items:
            call("POST", f"/lines/{item['line']['id']}/share", {"note": "It was plugged in"})
    assert owed() == [15 * MAX_LINES, 5 * MAX_LINES] and shareable() == []

    with timed("refunded"):
        load([refund(n) for n in range(MAX_LINES)])
    assert owed() == [12 * MAX_LINES, 4 * MAX_LINES]

    call("POST", f"/rentals/{night}/cancel", {})
    left = MAX_LINES - MAX_LINES // CARS
    assert owed() == [12 * left, 4 * left]
    assert call("GET", "/unrecovered")["totals"]["passed_on"] == 16 * left


with servers():
    check()
