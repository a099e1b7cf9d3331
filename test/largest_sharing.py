#!/usr/bin/env python3
"""Lists, shares and refunds a statement of the largest size, all of it sessions across handovers."""
import json
import os
import subprocess
import time
import urllib.request
from contextlib import contextmanager
from datetime import datetime, timedelta, timezone
from decimal import Decimal

MAX_LINES = 2000
CARS = 50
ADMIN = "a token that is only for this test"
HANDOVER = datetime(2024, 1, 1, 18, tzinfo=timezone.utc)
SHIFT = timedelta(hours=12)


def call(path, body=None, token=ADMIN):
    request = urllib.request.Request(
        f"http://127.0.0.1:{os.environ['PORT']}{path}",
        data=None if body is None else json.dumps(body).encode(),
        headers={"Authorization": f"Bearer {token}", "Content-Type": "application/json"},
    )
    return json.load(urllib.request.urlopen(request, timeout=150), parse_float=Decimal)


def wait_for_server():
    for _ in range(300):
        try:
            return call("/accounts")
        except OSError:
            time.sleep(0.1)
    raise AssertionError("the server didn't start")


@contextmanager
def timed(what):
    began = time.monotonic()
    yield
    print(f"{what} in {time.monotonic() - began:.1f} s")


def add_driver(name):
    driver = call("/accounts", {"name": name, "role": "driver"})["id"]
    return driver, call(f"/accounts/{driver}/token", {})["token"]


def rent_out(car, driver, token, since):
    times = {"picked_up_at": since.isoformat(), "returned_at": (since + SHIFT).isoformat()}
    rental = call("/rentals", {"car_id": car, "driver_id": driver, **times})["id"]
    call(f"/rentals/{rental}/pickup/signature", {"at": since.isoformat()}, token)
    return rental


# A quarter of each session follows the handover.
def session(n):
    quarter = timedelta(minutes=3 + n // CARS * 4)
    return {
        "reference": f"charge {n}",
        "kind": "charging",
        "identifier": f"tag:{n % CARS}",
        "place": "Depot",
        "starts_at": (HANDOVER - 3 * quarter).isoformat(),
        "ends_at": (HANDOVER + quarter).isoformat(),
        "amount": 20,
    }


def refund(n):
    return {**session(n), "reference": f"refund {n}", "refund_of": f"charge {n}", "amount": -4}


def load(lines):
    call("/statements", {"issuer": "Volts", "statement": "January", "lines": lines})


def shareable():
    pages = [call("/shareable")]
    while "next" in pages[-1]:
        pages.append(call(f"/shareable?after={pages[-1]['next']}"))
    return [item for page in pages for item in page["items"]]


def check():
    drivers = [add_driver("Ann"), add_driver("Bo")]
    for number in range(CARS):
        car = call("/cars", {"name": f"car {number}"})["id"]
        call("/fittings", {"car_id": car, "identifier": f"tag:{number}", "fitted_at": "2020-01-01T00:00:00Z"})
        rent_out(car, *drivers[0], HANDOVER - SHIFT)
        night = rent_out(car, *drivers[1], HANDOVER)

    def owed():
        return [sum(bill["total"] for bill in call("/bills", token=token)["items"]) for _, token in drivers]

    load([session(n) for n in range(MAX_LINES)])
    with timed("listed"):
        items = shareable()
    assert [[share["amount"] for share in item["shares"]] for item in items] == [[15, 5]] * MAX_LINES
    with timed("shared"):
        for item in items:
            call(f"/lines/{item['line']['id']}/share", {"note": "It was plugged in"})
    assert owed() == [15 * MAX_LINES, 5 * MAX_LINES] and shareable() == []

    with timed("refunded"):
        load([refund(n) for n in range(MAX_LINES)])
    assert owed() == [12 * MAX_LINES, 4 * MAX_LINES]

    call(f"/rentals/{night}/cancel", {})
    left = MAX_LINES - MAX_LINES // CARS
    assert owed() == [12 * left, 4 * left]
    assert call("/unrecovered")["totals"]["passed_on"] == 16 * left


server = subprocess.Popen([os.environ["PROGRAM"]], env={**os.environ, "ADMIN_TOKEN": ADMIN})
try:
    wait_for_server()
    check()
finally:
    server.terminate()
    server.wait()
