"""What the scripts in this folder share: starting the built server, and calling it."""
import json
import os
import subprocess
import time
import urllib.error
import urllib.request
from contextlib import contextmanager
from decimal import Decimal

MAX_LINES = 2000
ADMIN = "a token that is only for this test"


def port_of(copy):
    return int(os.environ["PORT"]) + copy


def call(method, path, body=None, token=ADMIN, copy=0, expect=(200, 201)):
    request = urllib.request.Request(
        f"http://127.0.0.1:{port_of(copy)}{path}",
        method=method,
        data=None if body is None else json.dumps(body).encode(),
        headers={"Authorization": f"Bearer {token}", "Content-Type": "application/json"},
    )
    try:
        reply = urllib.request.urlopen(request, timeout=150)
    except urllib.error.HTTPError as refusal:
        reply = refusal
    text = reply.read()
    assert reply.status in expect, (method, path, reply.status, text[:500])
    return json.loads(text, parse_float=Decimal)


def wait_for(copy):
    for _ in range(300):
        try:
            return call("GET", "/accounts", copy=copy)
        except OSError:
            time.sleep(0.1)
    raise AssertionError("the server didn't start")


@contextmanager
def servers(copies=1):
    """Runs copies of the server on one database, for as long as the block does."""
    env = {**os.environ, "ADMIN_TOKEN": ADMIN}
    started = [subprocess.Popen([env["PROGRAM"]], env={**env, "PORT": str(port_of(n))}) for n in range(copies)]
    try:
        for copy in range(copies):
            wait_for(copy)
        yield
    finally:
        for server in started:
            server.terminate()
            server.wait()


@contextmanager
def timed(what):
    began = time.monotonic()
    yield
    print(f"{what} in {time.monotonic() - began:.1f} s")


def add_driver(name):
    """Returns the new driver's id and token."""
    driver = call("POST", "/accounts", {"name": name, "role": "driver"})["id"]
    return driver, call("POST", f"/accounts/{driver}/token")["token"]


def add_car(number, kinds=("plate", "tag")):
    """Returns the id of a new car, whose plate or tag has that number as its code."""
    car = call("POST", "/cars", {"name": f"car {number}"})["id"]
    for kind in kinds:
        fitting = {"car_id": car, "identifier": f"{kind}:{number}", "fitted_at": "2020-01-01T00:00:00Z"}
        call("POST", "/fittings", fitting)
    return car


def rent_out(car, driver, token, since, until, signs_return=True):
    times = {"picked_up_at": since.isoformat(), "returned_at": until.isoformat()}
    rental = call("POST", "/rentals", {"car_id": car, "driver_id": driver, **times})["id"]
    call("POST", f"/rentals/{rental}/pickup/signature", {"at": since.isoformat()}, token)
    if signs_return:
        call("POST", f"/rentals/{rental}/return/signature", {"at": until.isoformat()}, token)
    return rental
