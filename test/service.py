"""Runs two copies of the built server on one database, for the scripts beside this file."""
import json
import os
import random
import subprocess
import time
import urllib.error
import urllib.request
from contextlib import contextmanager
from datetime import datetime, timezone

ADMIN = "an admin token for this script"
PORTS = [int(os.environ["PORT"]), int(os.environ["PORT"]) + 1]
MAX_NOTES = 10**12


def call(token, path, body=None, method=None):
    request = urllib.request.Request(
        f"http://127.0.0.1:{random.choice(PORTS)}{path}",
        data=None if body is None else json.dumps(body, default=str).encode(),
        headers={"Authorization": f"Bearer {token}", "Content-Type": "application/json"},
        method=method,
    )
    try:
        with urllib.request.urlopen(request, timeout=60) as reply:
            return None if reply.status == 204 else json.load(reply)
    except urllib.error.HTTPError as refusal:
        raise AssertionError(f"{path} {body}: {refusal.code} {refusal.read()}") from None


def post(token, path, **body):
    return call(token, path, body)["id"]


def expect_equal(found, wanted):
    assert found == wanted, f"found {found}, wanted {wanted}"


def wait_until_up(port):
    for _ in range(600):
        try:
            return urllib.request.urlopen(f"http://127.0.0.1:{port}/healthz", timeout=5).close()
        except OSError:
            time.sleep(0.1)
    raise AssertionError("the server didn't start")


def utc_today():
    return datetime.now(timezone.utc).date()


def avoid_midnight():
    """If this is a day's last minute, waits for the next day."""
    if (until_midnight := -time.time() % 86_400) < 60:
        time.sleep(until_midnight)


def add_cashier(number, branch):
    """Returns a new cashier's token."""
    account = post(ADMIN, "/accounts", name=f"Cashier {number}", role="cashier", branch_id=branch)
    return call(ADMIN, f"/accounts/{account}/token", {})["token"]


def add_branch(number):
    """Returns a new branch's id, and its cashier's token."""
    branch = post(ADMIN, "/branches", name=f"Branch {number}")
    return branch, add_cashier(number, branch)


@contextmanager
def running():
    servers = [
        subprocess.Popen(
            [os.environ["PROGRAM"]],
            env={**os.environ, "PORT": str(port), "ADMIN_TOKEN": ADMIN},
            stderr=open(f"{port}.log", "w"),
        )
        for port in PORTS
    ]
    try:
        for port in PORTS:
            wait_until_up(port)
        yield
    finally:
        for server in servers:
            server.terminate()
        for server in servers:
            server.wait()
