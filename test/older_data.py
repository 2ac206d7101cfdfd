#!/usr/bin/env python3
"""Starts the built server on samples/older_data, which the build of commit 2a52b11 saved.

Ann has five plants, each with one cross and named after its stage: "offered", "declined", "handed
over" and "shared" with Bo, and "agreed" with Cy. The donors offered 40% for January 2097, and Ann
recorded the hand-overs herself. She then moved every flowering to February. Cy has been disabled,
and Di has renamed herself "Bo"."""
import tempfile

from built_server import copy_sample, is_saved, running, signed_in


def crosses_of(member):
    return {it["mother"]["label"]: it | it["terms"] for it in member.call("crosses/mine")}


def check_stages(ann):
    assert {label: it["stage"] for label, it in crosses_of(ann).items()} == {
        "offered": {"offered": "donor"},
        "declined": "dropped",
        "handed over": "handed_over",
        "shared": {"counted": {"counts": [7], "confirmed_through": 1, "are_more_coming": False}},
        "agreed": "agreed",
    }


def check_dates(ann):
    assert {label: it["opens"] for label, it in crosses_of(ann).items()} == {
        "offered": "2097-07-20",
        "declined": "2097-02-20",
        "handed over": "2097-07-20",
        "shared": "2097-02-20",
        "agreed": "2097-07-20",
    }


def check_offer(ann):
    offer = crosses_of(ann)["offered"]
    assert not ann.move(offer["id"], "agree")
    ann.move_all_flowerings("2097-02-20", "2097-02-27")
    assert ann.move(offer["id"], "agree")


def check_disabled_partner(ann):
    assert [label for label, it in crosses_of(ann).items() if it["has_lost_partner"]] == ["agreed"]


def check_names(ann, di):
    assert di.call("account/my_name") == "Bo"
    assert is_saved(di, "account/rename", name={"was": "Bo", "now": "BO"})
    assert not is_saved(ann, "account/rename", name={"was": "ann", "now": "Bo"})


with tempfile.TemporaryDirectory() as folder:
    copy_sample("older_data", folder)
    with running(folder):
        signed_in("ann").move_all_flowerings("2097-07-20", "2097-07-27")

    # Only the first start is the upgrade.
    with running(folder):
        ann = signed_in("ann")
        check_stages(ann)
        check_dates(ann)
        check_offer(ann)
        check_disabled_partner(ann)
        check_names(ann, signed_in("di"))
