#!/usr/bin/env python3
"""Runs the built server with far more listings than a society has, and checks its suggestions."""
import datetime
import http.cookiejar
import json
import os
import pathlib
import re
import subprocess
import tempfile
import time
import urllib.request
import uuid

LOTS, PLANTS = 2000, 200
PASSWORD = "a-long-password"


class Member:
    def __init__(self):
        cookies = urllib.request.HTTPCookieProcessor(http.cookiejar.CookieJar())
        self.opener = urllib.request.build_opener(cookies, urllib.request.ProxyHandler({}))

    def call(self, export, **arguments):
        url = os.environ["URL"]
        headers = {
            "Content-Type": "application/json",
            "Idempotency-Key": str(uuid.uuid4()),
            "Origin": url,
        }
        request = urllib.request.Request(
            f"{url}/_calls/{export}", json.dumps(arguments).encode(), headers
        )
        with self.opener.open(request, timeout=30) as reply:
            return json.loads(reply.read() or "null")


def wait_for(pattern, log):
    for _ in range(300):
        if found := re.search(pattern, log.read_text()):
            return found
        time.sleep(0.1)
    raise SystemExit(f"The server never logged {pattern}:\n{log.read_text()}")


def joined(log):
    """With SMTP=log, the server logs the code that it would have mailed."""
    member, details = Member(), {"name": "Ann", "email": "ann@example.com", "password": PASSWORD}
    member.call("account/join", **details)
    member.call("account/join", code=wait_for(r"mail: +(\w+-\w+-\w+)", log)[1], **details)
    return member


def in_days(count):
    return str(datetime.date.today() + datetime.timedelta(days=count))


def check_suggestions(donor, grower):
    donor.call("kinds/add_favorites")
    kinds = [kind["id"] for kind in donor.call("kinds/list")]
    flower = {"opens": in_days(100), "closes": in_days(120), "wanted": kinds[:5]}
    plants = [grower.call("plants/add", kind_id=kinds[0], details=flower) for _ in range(PLANTS)]

    suitable = []
    for i in range(LOTS):
        kind, use_by = kinds[i % len(kinds)], in_days(2 + i * 37 % 365)
        lot = donor.call("pollen/add", kind_id=kind, details={"use_by": use_by, "notes": "x" * 600})
        if kind in flower["wanted"] and use_by >= flower["opens"]:
            suitable.append((use_by, i, lot))

    began = time.monotonic()
    suggested = grower.call("suggestions/for_plant", plant_id=plants[0])
    assert [it["pollen"]["id"] for it in suggested] == [lot for _, _, lot in sorted(suitable)]
    assert grower.call("suggestions/counts") == {plant: len(suitable) for plant in plants}
    assert len(grower.call("society/pollen_bank")) == LOTS
    print(f"{len(suggested)} suggestions, and three queries in {time.monotonic() - began:.2f} s")


with tempfile.TemporaryDirectory() as folder:
    log = pathlib.Path(folder, "log")
    settings = {"ADMIN_EMAIL": "admin@example.com", "ADMIN_PASSWORD": PASSWORD, "SMTP": "log"}
    with log.open("w") as output:
        server = subprocess.Popen(
            [os.environ["PROGRAM"]], cwd=folder, env=os.environ | settings, stdout=output, stderr=output
        )
    try:
        wait_for("listening", log)
        admin = Member()
        admin.call("account/sign_in", email="admin@example.com", password=PASSWORD)
        check_suggestions(donor=admin, grower=joined(log))
    finally:
        server.terminate()
        server.wait()
