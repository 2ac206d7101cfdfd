#!/usr/bin/env python3
"""Starts the built server on samples/older_counts, which the build of commit f4b7d72 saved.

Ann has four crosses with Bo, at 40% for him, and each plant is named after what became of it.
"confirmed" had a count of 40, which she corrected to 37 before he confirmed it. "unconfirmed" has a
count of 7. "none came" had a count of 2, which she took back. "pollinated" has had no count."""
import tempfile

from built_server import copy_sample, running, signed_in


def crosses_of(member):
    return {it["mother"]["label"]: it for it in member.call("crosses/mine")}


def summary(member):
    """Whether each cross is finished, and each batch's number, Bo's part, Ann's part and status."""
    return {
        label: (
            cross["is_finished"],
            [(it["number"], it["donor"], it["grower"], it["status"]) for it in cross["batches"]],
        )
        for label, cross in crosses_of(member).items()
    }


def check_as_opened(member):
    assert summary(member) == {
        "confirmed": (True, [(1, 14, 23, "confirmed")]),
        "unconfirmed": (False, [(1, 2, 5, "waiting")]),
        "none came": (True, []),
        "pollinated": (False, []),
    }


def check_history(member):
    def after_pollination(cross):
        entries = member.call("history/list", cross_id=cross["terms"]["id"])
        return [it["what"]["moved"] for it in entries[4:]]

    assert {label: after_pollination(cross) for label, cross in crosses_of(member).items()} == {
        "confirmed": [{"count": 40}, {"count": 37}, "settle"],
        "unconfirmed": [{"count": 7}],
        "none came": [{"count": 2}, "give_up"],
        "pollinated": [],
    }


def add_batch(number, seedlings):
    return {"add_batch": [number, seedlings, False]}


def carry_on(ann, bo):
    ids = {label: it["terms"]["id"] for label, it in crosses_of(ann).items()}
    assert not ann.move(ids["confirmed"], {"remove_batch": 1})
    assert ann.move(ids["confirmed"], add_batch(2, 3))
    assert not bo.move(ids["unconfirmed"], "settle")
    assert bo.move(ids["unconfirmed"], {"confirm_batch": 1})
    assert ann.move(ids["none came"], add_batch(1, 1))
    assert bo.move(ids["none came"], {"confirm_batch": 1})


def correct_pollinations(ann):
    """Returns the crosses that could be corrected."""
    move = {"correct_pollination": ann.call("society/today")}
    return {label for label, it in crosses_of(ann).items() if ann.move(it["terms"]["id"], move)}


def check_correction(member):
    terms = crosses_of(member)["pollinated"]["terms"]
    first, last = [it["what"]["moved"] for it in member.call("history/list", cross_id=terms["id"])[3:]]
    assert "pollinate" in first and last == {"correct_pollination": terms["pollinated_on"]}


def check_as_left(member):
    assert summary(member) == {
        "confirmed": (False, [(1, 14, 23, "confirmed"), (2, 2, 1, "waiting")]),
        "unconfirmed": (True, [(1, 2, 5, "confirmed")]),
        "none came": (False, [(1, 0, 1, "confirmed")]),
        "pollinated": (False, []),
    }


with tempfile.TemporaryDirectory() as folder:
    copy_sample("older_counts", folder)
    with running(folder):
        ann, bo = signed_in("ann"), signed_in("bo")
        for member in ann, bo:
            check_as_opened(member)
            check_history(member)
        assert correct_pollinations(ann) == {"unconfirmed", "pollinated"}
        carry_on(ann, bo)

    with running(folder):
        bo = signed_in("bo")
        check_as_left(bo)
        check_correction(bo)
