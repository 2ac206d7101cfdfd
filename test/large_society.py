#!/usr/bin/env python3
"""Runs the built server with far more listings than a society has, and checks its suggestions.
Then one member lists all that they can, and is disabled."""
import datetime
import http.cookiejar
import json
import os
import pathlib
import re
import subprocess
import tempfile
import time
import urllib.error
import urllib.request
import uuid

LOTS, PLANTS = 2000, 200
PASSWORD = "a-long-password"


class Member:
    def __init__(self):
        cookies = urllib.request.HTTPCookieProcessor(http.cookiejar.CookieJar())
        self.opener = urllib.request.build_opener(cookies, urllib.request.ProxyHandler({}))

    def call(self, export, **arguments):
        url = os.environ["URL"]
        headers = {
            "Content-Type": "application/json",
            "Idempotency-Key": str(uuid.uuid4()),
            "Origin": url,
        }
        request = urllib.request.Request(
            f"{url}/_calls/{export}", json.dumps(arguments).encode(), headers
        )
        with self.opener.open(request, timeout=30) as reply:
            return json.loads(reply.read() or "null")


def wait_for(pattern, log, since=0):
    for _ in range(300):
        if found := re.search(pattern, log.read_text()[since:]):
            return found
        time.sleep(0.1)
    raise SystemExit(f"The server never logged {pattern}:\n{log.read_text()}")


def joined(name, log):
    """With SMTP=log, the server logs the code that it would have mailed."""
    member, since = Member(), len(log.read_text())
    details = {"name": name, "email": f"{name}@example.com", "password": PASSWORD}
    member.call("account/join", **details)
    member.call("account/join", code=wait_for(r"mail: +(\w+-\w+-\w+)", log, since)[1], **details)
    return member


def in_days(count):
    return str(datetime.date.today() + datetime.timedelta(days=count))


def check_suggestions(donor, grower):
    donor.call("kinds/add_favorites")
    kinds = [kind["id"] for kind in donor.call("kinds/list")]
    flower = {"opens": in_days(100), "closes": in_days(120), "wanted": kinds[:5]}
    plants = [grower.call("plants/add", kind_id=kinds[0], details=flower) for _ in range(PLANTS)]

    suitable = []
    for i in range(LOTS):
        kind, use_by = kinds[i % len(kinds)], in_days(2 + i * 37 % 365)
        lot = donor.call("pollen/add", kind_id=kind, details={"use_by": use_by, "notes": "x" * 600})
        if kind in flower["wanted"] and use_by >= flower["opens"]:
            suitable.append((use_by, i, lot))

    began = time.monotonic()
    suggested = grower.call("suggestions/for_plant", plant_id=plants[0])
    assert [it["pollen"]["id"] for it in suggested] == [lot for _, _, lot in sorted(suitable)]
    assert grower.call("suggestions/counts") == {plant: len(suitable) for plant in plants}
    assert len(grower.call("society/pollen_bank")) == LOTS
    print(f"{len(suggested)} suggestions, and three queries in {time.monotonic() - began:.2f} s")


def is_saved(member, export, **arguments):
    try:
        member.call(export, **arguments)
    except urllib.error.HTTPError as refusal:
        assert refusal.code == 400, refusal
        return False
    return True


def check_flood(admin, flooder):
    kinds = [admin.call("kinds/add", details={"name": f"Hybrid {i}"}) for i in range(101)]
    longest = {"label": "🌸" * 60, "notes": "🌸" * 600}
    lot = longest | {"use_by": "9999-12-31"}
    plant = longest | {"opens": in_days(1), "closes": "9999-12-31", "wanted": kinds[:100]}
    for export, details in ("pollen/add", lot), ("plants/add", plant):
        saved = sum(is_saved(flooder, export, kind_id=kinds[0], details=details) for _ in range(2005))
        assert saved == 2000, (export, saved)
    assert not is_saved(admin, "plants/add", kind_id=kinds[0], details=plant | {"wanted": kinds})
    assert len(admin.call("society/flowering")) == PLANTS + 2000

    eve = next(it for it in admin.call("people/list") if it["name"] == "eve")
    admin.call("people/set_disabled", id=eve["id"], is_disabled=True)
    assert len(admin.call("society/flowering")) == PLANTS
    assert len(admin.call("society/pollen_bank")) == LOTS


with tempfile.TemporaryDirectory() as folder:
    log = pathlib.Path(folder, "log")
    settings = {"ADMIN_EMAIL": "admin@example.com", "ADMIN_PASSWORD": PASSWORD, "SMTP": "log"}
    with log.open("w") as output:
        server = subprocess.Popen(
            [os.environ["PROGRAM"]], cwd=folder, env=os.environ | settings, stdout=output, stderr=output
        )
    try:
        wait_for("listening", log)
        admin = Member()
        admin.call("account/sign_in", email="admin@example.com", password=PASSWORD)
        check_suggestions(donor=admin, grower=joined("ann", log))
        check_flood(admin, flooder=joined("eve", log))
    finally:
        server.terminate()
        server.wait()
