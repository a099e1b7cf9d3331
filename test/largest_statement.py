#!/usr/bin/env python3
"""Sends statements of the largest size through two copies of the built server at once.

One has the plates' lines and the other has the tags' lines for the same crossings.
"""
import itertools
import json
import os
import subprocess
import time
import urllib.error
import urllib.request
from concurrent.futures import ThreadPoolExecutor
from datetime import datetime, timedelta, timezone

MAX_LINES = 2000
CARS = 20
ADMIN = "a token that is only for this test"
PORTS = [int(os.environ["PORT"]), int(os.environ["PORT"]) + 1]
PICKUP = datetime(2024, 1, 1, tzinfo=timezone.utc)
RETURN = PICKUP + timedelta(days=30)


def call(method, path, body=None, token=ADMIN, copy=0, expect=(200, 201)):
    request = urllib.request.Request(
        f"http://127.0.0.1:{PORTS[copy]}{path}",
        method=method,
        data=None if body is None else json.dumps(body).encode(),
        headers={"Authorization": f"Bearer {token}", "Content-Type": "application/json"},
    )
    try:
        reply = urllib.request.urlopen(request, timeout=150)
    except urllib.error.HTTPError as refusal:
        reply = refusal
    text = reply.read()
    assert reply.status in expect, (method, path, reply.status, text[:500])
    return json.loads(text)


def wait_for(copy):
    for _ in range(300):
        try:
            return call("GET", "/accounts", copy=copy)
        except OSError:
            time.sleep(0.1)
    raise AssertionError("the server didn't start")


def rent_out(number, driver, token):
    car = call("POST", "/cars", {"name": f"car {number}"})["id"]
    for kind in ["plate", "tag"]:
        fitting = {"car_id": car, "identifier": f"{kind}:{number}", "fitted_at": "2020-01-01T00:00:00Z"}
        call("POST", "/fittings", fitting)
    times = {"picked_up_at": PICKUP.isoformat(), "returned_at": RETURN.isoformat()}
    rental = call("POST", "/rentals", {"car_id": car, "driver_id": driver, **times})["id"]
    for sheet, at in [("pickup", PICKUP), ("return", RETURN)]:
        call("POST", f"/rentals/{rental}/{sheet}/signature", {"at": at.isoformat()}, token)
    return rental


def line(kind, n, amount):
    # The texts are as long as they may be, in characters that are long in JSON.
    return {
        "reference": f"{kind} {amount} {n}".ljust(100, "\U0001F697"),
        "kind": "toll",
        "identifier": f"{kind}:{n % CARS}",
        "place": "Bridge".ljust(100, "\U0001F309"),
        "starts_at": (PICKUP + timedelta(hours=1 + n // CARS)).isoformat(),
        "amount": amount,
    }


def load(lines, copy=0, expect=(201,)):
    began = time.monotonic()
    body = {"issuer": "Bridges", "statement": "January", "lines": lines}
    reply = call("POST", "/statements", body, copy=copy, expect=expect)
    print(f"{len(lines)} lines in {time.monotonic() - began:.1f} s: {reply}")
    return reply


def check():
    driver = call("POST", "/accounts", {"name": "Ann", "role": "driver"})["id"]
    token = call("POST", f"/accounts/{driver}/token")["token"]
    rentals = [rent_out(number, driver, token) for number in range(CARS)]

    def billed():
        bills = call("GET", "/bills", token=token)["items"]
        whole = [call("GET", f"/drivers/{driver}/bills/{bill['week']}", token=token) for bill in bills]
        return sum(entry["billed"] for bill in whole for entry in bill["entries"])

    load([line("plate", n, 4) for n in range(MAX_LINES + 1)], expect=(400,))
    statements = [[line(kind, n, 4) for n in range(MAX_LINES)] for kind in ["plate", "tag"]]
    with ThreadPoolExecutor(2) as pool:
        loads = [pool.submit(load, lines, copy) for copy, lines in enumerate(statements)]
        # Handovers go on meanwhile, and neither they nor the statements may be turned away.
        for number in itertools.count(CARS):
            rent_out(number, driver, token)
            if all(each.done() for each in loads):
                break
    replies = [each.result() for each in loads]
    assert sum(reply["passed_on"] for reply in replies) == MAX_LINES
    assert billed() == 4 * MAX_LINES
    assert load(statements[0])["already_loaded"] == MAX_LINES

    # The issuer refunds every plate's line, which leaves the driver with the tags'.
    load([{**line("plate", n, -4), "refund_of": statements[0][n]["reference"]} for n in range(MAX_LINES)])
    assert billed() == 4 * MAX_LINES
    totals = call("GET", "/unrecovered")["totals"]
    assert (totals["paid"], totals["unrecovered"]) == (4 * MAX_LINES, 0), totals

    call("POST", f"/rentals/{rentals[0]}/cancel")
    assert billed() == 4 * (MAX_LINES - MAX_LINES // CARS)


servers = [
    subprocess.Popen([os.environ["PROGRAM"]], env={**os.environ, "PORT": str(port), "ADMIN_TOKEN": ADMIN})
    for port in PORTS
]
try:
    wait_for(0)
    wait_for(1)
    check()
finally:
    for server in servers:
        server.terminate()
        server.wait()
