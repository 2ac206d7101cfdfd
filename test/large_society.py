#!/usr/bin/env python3
"""Runs the built server with far more listings than a society has, and checks its suggestions.
Then one member lists all that they can, and is disabled, and a cross has all the batches that it may."""
import datetime
import tempfile
import time

from built_server import is_saved, joined, running, signed_in

LOTS, PLANTS = 2000, 200


def in_days(count):
    return str(datetime.date.today() + datetime.timedelta(days=count))


def check_suggestions(donor, grower):
    donor.call("kinds/add_favorites")
    kinds = [kind["id"] for kind in donor.call("kinds/list")]
    flower = {"opens": in_days(100), "closes": in_days(120), "wanted": kinds[:5]}
    plants = [grower.call("plants/add", kind_id=kinds[0], details=flower) for _ in range(PLANTS)]

    suitable = []
    for i in range(LOTS):
        kind, use_by = kinds[i % len(kinds)], in_days(2 + i * 37 % 365)
        lot = donor.call("pollen/add", kind_id=kind, details={"use_by": use_by, "notes": "x" * 600})
        if kind in flower["wanted"] and use_by >= flower["opens"]:
            suitable.append((use_by, i, lot))

    began = time.monotonic()
    suggested = grower.call("suggestions/for_plant", plant_id=plants[0])
    assert [it["pollen"]["id"] for it in suggested] == [lot for _, _, lot in sorted(suitable)]
    assert grower.call("suggestions/counts") == {plant: len(suitable) for plant in plants}
    assert len(grower.call("society/pollen_bank")) == LOTS
    print(f"{len(suggested)} suggestions, and three queries in {time.monotonic() - began:.2f} s")


def check_batches(donor, grower):
    plant = grower.call("plants/mine")[0]["id"]
    pairing = grower.call("suggestions/for_plant", plant_id=plant)[0]["pairing"]
    cross = grower.call("moves/propose", seen=pairing, donor_percent=33)
    assert donor.move(cross, "agree") and donor.move(cross, "hand_over")
    assert grower.move(cross, {"pollinate": grower.call("society/today")})

    began = time.monotonic()
    added = [grower.move(cross, {"add_batch": [number, 1_000_000, True]}) for number in range(1, 102)]
    assert added == [True] * 100 + [False]
    assert grower.move(cross, {"correct_batch": [1, 999_999]})
    assert grower.move(cross, {"correct_pollination": grower.call("society/today")})
    assert all(donor.move(cross, {"confirm_batch": number}) for number in range(1, 101))
    [shown] = donor.call("crosses/mine")
    assert shown["division"] == {"donor": 32_999_999, "grower": 67_000_000, "has_odd_one": True}
    assert sum(it["donor"] for it in shown["batches"]) == 32_999_999 and shown["is_finished"]
    print(f"100 batches recorded and confirmed in {time.monotonic() - began:.2f} s")


def check_flood(admin, flooder):
    kinds = [admin.call("kinds/add", details={"name": f"Hybrid {i}"}) for i in range(101)]
    longest = {"label": "🌸" * 60, "notes": "🌸" * 600}
    lot = longest | {"use_by": "9999-12-31"}
    plant = longest | {"opens": in_days(1), "closes": "9999-12-31", "wanted": kinds[:100]}
    for export, details in ("pollen/add", lot), ("plants/add", plant):
        saved = sum(is_saved(flooder, export, kind_id=kinds[0], details=details) for _ in range(2005))
        assert saved == 2000, (export, saved)
    assert not is_saved(admin, "plants/add", kind_id=kinds[0], details=plant | {"wanted": kinds})
    assert len(admin.call("society/flowering")) == PLANTS + 2000

    eve = next(it for it in admin.call("people/list") if it["name"] == "eve")
    admin.call("people/set_disabled", id=eve["id"], is_disabled=True)
    assert len(admin.call("society/flowering")) == PLANTS
    assert len(admin.call("society/pollen_bank")) == LOTS


with tempfile.TemporaryDirectory() as folder, running(folder) as log:
    admin, ann = signed_in("admin"), joined("ann", log)
    check_suggestions(donor=admin, grower=ann)
    check_flood(admin, flooder=joined("eve", log))
    check_batches(donor=admin, grower=ann)
