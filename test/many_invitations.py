#!/usr/bin/env python3
"""An admin who has sent more invitations than one change can withdraw is still demoted and disabled.
To try another number of them, pass that."""
import concurrent.futures
import sys
import tempfile
import time
import urllib.error

from built_server import joined, running, signed_in

INVITATIONS = int(sys.argv[1]) if len(sys.argv) > 1 else 5_500


def flood(sender):
    def invite(number):
        sender.call("people/invite", name=f"Guest {number}", email=f"{number}@example.com", role="member")

    with concurrent.futures.ThreadPoolExecutor(16) as pool:
        list(pool.map(invite, range(INVITATIONS)))


def is_forbidden(member, export, **arguments):
    try:
        member.call(export, **arguments)
    except urllib.error.HTTPError as refusal:
        return refusal.code == 403
    return False


for export, removal in ("set_role", {"role": "secretary"}), ("set_disabled", {"is_disabled": True}):
    with tempfile.TemporaryDirectory() as folder, running(folder) as log:
        admin, cy, secretary = signed_in("admin"), joined("cy", log), joined("sec", log)
        ids = {it["name"]: it["id"] for it in admin.call("people/list")}
        admin.call("people/set_role", id=ids["cy"], role="admin")
        admin.call("people/set_role", id=ids["sec"], role="secretary")
        flood(cy)

        # None of these removes him, so none withdraws anything.
        assert is_forbidden(secretary, f"people/{export}", id=ids["cy"], **removal)
        admin.call("people/set_role", id=ids["cy"], role="admin")
        admin.call("people/set_disabled", id=ids["cy"], is_disabled=False)
        assert len(admin.call("people/list")) == 3 + INVITATIONS

        began = time.monotonic()
        admin.call(f"people/{export}", id=ids["cy"], **removal)
        print(f"{export} withdrew {INVITATIONS} invitations in {time.monotonic() - began:.2f} s")
        assert [it["name"] for it in admin.call("people/list")] == ["Admin", "cy", "sec"]
