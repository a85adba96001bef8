#!/usr/bin/env python3
"""Runs a large plan through the built server, and compares it with a plain model of the rules.

It has 200 releases on 25 phone systems, and a year of monthly counts with every pair filled in.
Then a raise waits for nearly every release, and they're all put off.
"""
import contextlib
import datetime
import json
import os
import random
import re
import subprocess
import time
import urllib.error
import urllib.request
from pathlib import Path

URL = os.environ["URL"].rstrip("/")
PASSWORD = "a long enough password"
LOG = Path("server.log")

random.seed(1)
RELEASES = {(1 + n // 20, n % 20): 1 + n // 10 + random.randrange(3) for n in range(200)}
SYSTEMS = range(1, 26)


def text(version):
    return f"{version[0]}.{version[1]}"


class Client:
    def __init__(self):
        self.cookie = ""

    def call(self, export, **arguments):
        headers = {"content-type": "application/json", "origin": URL, "cookie": self.cookie}
        request = urllib.request.Request(f"{URL}/_calls/{export}", json.dumps(arguments).encode(), headers)
        try:
            with urllib.request.urlopen(request, timeout=30) as reply:
                cookies = reply.headers.get_all("set-cookie") or []
                self.cookie = "; ".join(cookie.split(";")[0] for cookie in cookies) or self.cookie
                return json.loads(reply.read() or "null")
        except urllib.error.HTTPError as error:
            raise RuntimeError(f"{export}: {error.code} {error.read().decode()}") from None


def wait_for(find):
    for _ in range(300):
        if found := find():
            return found
        time.sleep(0.1)
    raise TimeoutError(LOG.read_text())


def is_serving():
    try:
        return urllib.request.urlopen(f"{URL}/healthz", timeout=5).status == 200
    except OSError:
        return False


def signed_in(name):
    client = Client()
    client.call("account/sign_in", email=f"{name}@example.com", password=PASSWORD)
    return client


def invited(admin, role):
    """With SMTP=log, the server prints each invitation."""
    already_read = len(LOG.read_text())
    admin.call("people/invite", name=role, email=f"{role}@example.com", role=role)
    link = wait_for(lambda: re.search(r"/reset#([\w.-]+)", LOG.read_text()[already_read:]))
    Client().call("reset/set_password", code=link[1], password=PASSWORD)
    return signed_in(role)


def expected_split(counts, minimum):
    served = {
        system
        for system in SYSTEMS
        if any(version >= minimum and oldest <= system for version, oldest in RELEASES.items())
    }
    split = {"unaffected": 0, "can_update": 0, "stranded": 0}
    for (version, system), customers in counts.items():
        if version >= minimum:
            split["unaffected"] += customers
        else:
            split["can_update" if system in served else "stranded"] += customers
    return split


def enter_data(developer, analyst):
    """Returns the latest counts."""
    for version, oldest in RELEASES.items():
        details = {"oldest_system": str(oldest), "released_on": "2020-01-01"}
        developer.call("releases/add", platform="android", version=text(version), details=details)

    for month in range(1, 13):
        counts = {(v, s): random.randint(1, 10**9) for v in RELEASES for s in SYSTEMS}
        lines = [{"release": text(v), "system": str(s), "customers": n} for (v, s), n in counts.items()]
        analyst.call("counts/add", platform="android", date=f"2021-{month:02}-01", lines=lines)
    return counts


def check_plan(manager, counts):
    limit = 10**9
    manager.call("limits/set", platform="android", limit={"was": None, "now": limit})
    started = time.monotonic()
    plan = manager.call("plan/explore", platform="android", minimum=None)["plan"]
    print(f"The plan took {time.monotonic() - started:.2f} s.")

    expected = {version: expected_split(counts, version) for version in RELEASES}
    shown = {choice["minimum"]: choice["split"] for choice in plan["choices"]}
    assert shown == {text(version): split for version, split in expected.items()}
    assert plan["highest"] == text(max(v for v in RELEASES if expected[v]["stranded"] <= limit))

    manager.call("approvals/approve", platform="android", minimum=plan["highest"], seen=plan["basis"])
    assert manager.call("plan/overview")[0]["minimum"]["version"] == plan["highest"]


def plan_of(manager):
    return manager.call("plan/explore", platform="android", minimum=None)["plan"]


def approve(manager, version):
    manager.call("approvals/approve", platform="android", minimum=text(version), seen=plan_of(manager)["basis"])


def schedule_every_release(analyst, manager):
    """Returns the counts, which let every raise start."""
    today = datetime.date.fromisoformat(manager.call("dates/today"))
    counts = {(v, s): random.randint(1, 1000) for v in RELEASES for s in SYSTEMS}
    lines = [{"release": text(v), "system": str(s), "customers": n} for (v, s), n in counts.items()]
    analyst.call("counts/add", platform="android", date=str(today), lines=lines)
    lowest, *rest = RELEASES
    if plan_of(manager)["minimum"]["version"] != text(lowest):
        approve(manager, lowest)

    basis = plan_of(manager)["basis"]
    started = time.monotonic()
    for ahead, version in enumerate(rest, 1):
        day = str(today + datetime.timedelta(ahead))
        manager.call("raises/schedule", platform="android", minimum=text(version), day=day, seen=basis)
        basis["schedule_changes"] += 1
    print(f"Scheduling {len(rest)} raises took {time.monotonic() - started:.2f} s.")
    return counts


def put_off_all(manager, plan):
    """Returns the raises, with their new days."""
    for days in (None, 0, -1, 1.5, 91):
        try:
            manager.call("raises/put_off_all", platform="android", days=days, seen=plan["basis"])
        except RuntimeError as error:
            assert "put_off_all: 400" in str(error), error
        assert plan_of(manager) == plan

    started = time.monotonic()
    manager.call("raises/put_off_all", platform="android", days=90, seen=plan["basis"])
    print(f"Putting off {len(plan['raises'])} raises took {time.monotonic() - started:.2f} s.")
    later = plan_of(manager)
    assert later["minimum"] == plan["minimum"]
    assert [(it["minimum"], it["day"]) for it in later["raises"]] == [
        (it["minimum"], str(datetime.date.fromisoformat(it["day"]) + datetime.timedelta(90))) for it in plan["raises"]
    ]
    return later["raises"]


def check_raises(manager, counts):
    versions = list(RELEASES)
    plan = plan_of(manager)
    assert plan["minimum"]["version"] == text(versions[1])
    assert [(it["minimum"], it["stranded_when_approved"]) for it in plan["raises"]] == [
        (text(version), expected_split(counts, version)["stranded"]) for version in versions[2:]
    ]

    last = put_off_all(manager, plan)[-1]
    manager.call("raises/call_off", platform="android", minimum=last["minimum"], day=last["day"], reason="No")
    started = time.monotonic()
    approve(manager, versions[0])
    print(f"Calling off the rest took {time.monotonic() - started:.2f} s.")
    assert plan_of(manager)["raises"] == []


@contextlib.contextmanager
def serving(zone):
    settings = {"ADMIN_EMAIL": "admin@example.com", "ADMIN_PASSWORD": PASSWORD, "SMTP": "log", "TIME_ZONE": zone}
    with LOG.open("w") as log:
        server = subprocess.Popen([os.environ["PROGRAM"]], env=os.environ | settings, stdout=log, stderr=log)
    try:
        wait_for(is_serving)
        yield
    finally:
        server.terminate()
        server.wait()


def main():
    # The second zone is 24 hours ahead of the first, and the next midnight is over an hour off.
    hours_behind = 10 if datetime.datetime.now(datetime.timezone.utc).hour in (10, 11) else 12
    with serving(f"Etc/GMT+{hours_behind}"):
        admin = signed_in("admin")
        analyst, manager = invited(admin, "analyst"), invited(admin, "manager")
        check_plan(manager, enter_data(invited(admin, "developer"), analyst))
        counts = schedule_every_release(analyst, manager)

    with serving(f"Etc/GMT-{24 - hours_behind}"):
        check_raises(manager, counts)


main()
