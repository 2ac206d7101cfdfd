"""What the scripts share: starting the built server, and calling it as a member."""
import contextlib
import http.cookiejar
import json
import os
import pathlib
import re
import shutil
import subprocess
import time
import urllib.error
import urllib.request
import uuid

PASSWORD = "a-long-password"


class Member:
    def __init__(self):
        cookies = urllib.request.HTTPCookieProcessor(http.cookiejar.CookieJar())
        self.opener = urllib.request.build_opener(cookies, urllib.request.ProxyHandler({}))

    def call(self, export, **arguments):
        url = os.environ["URL"]
        headers = {
            "Content-Type": "application/json",
            "Idempotency-Key": str(uuid.uuid4()),
            "Origin": url,
        }
        request = urllib.request.Request(
            f"{url}/_calls/{export}", json.dumps(arguments).encode(), headers
        )
        with self.opener.open(request, timeout=30) as reply:
            return json.loads(reply.read() or "null")

    def move(self, cross_id, move):
        """Returns whether the move was saved."""
        terms = self.call("crosses/one", id=cross_id)["terms"]
        return is_saved(self, "moves/make", seen=terms, move=move)

    def move_all_flowerings(self, opens, closes):
        for plant in self.call("plants/mine"):
            moved = plant["details"] | {"opens": opens, "closes": closes}
            self.call("plants/update", id=plant["id"], change={"was": plant["details"], "now": moved})


def wait_for(pattern, log, since=0):
    for _ in range(300):
        if found := re.search(pattern, log.read_text()[since:]):
            return found
        time.sleep(0.1)
    raise SystemExit(f"The server never logged {pattern}:\n{log.read_text()}")


def joined(name, log):
    """With SMTP=log, the server logs the code that it would have mailed."""
    member, since = Member(), len(log.read_text())
    details = {"name": name, "email": f"{name}@example.com", "password": PASSWORD}
    member.call("account/join", **details)
    member.call("account/join", code=wait_for(r"mail: +(\w+-\w+-\w+)", log, since)[1], **details)
    return member


def signed_in(name):
    member = Member()
    member.call("account/sign_in", email=f"{name}@example.com", password=PASSWORD)
    return member


def is_saved(member, export, **arguments):
    try:
        member.call(export, **arguments)
    except urllib.error.HTTPError as refusal:
        assert refusal.code == 400, refusal
        return False
    return True


def copy_sample(name, folder):
    """Fills the folder with data that an earlier release saved."""
    shutil.copytree(pathlib.Path(__file__).parent.parent / "samples" / name, folder, dirs_exist_ok=True)


@contextlib.contextmanager
def running(folder):
    """Runs the server in that folder, and gives the path of its log."""
    log = pathlib.Path(folder, "log")
    settings = {"ADMIN_EMAIL": "admin@example.com", "ADMIN_PASSWORD": PASSWORD, "SMTP": "log"}
    with log.open("w") as output:
        server = subprocess.Popen(
            [os.environ["PROGRAM"]], cwd=folder, env=os.environ | settings, stdout=output, stderr=output
        )
    try:
        wait_for("listening", log)
        yield log
    finally:
        server.terminate()
        server.wait()
