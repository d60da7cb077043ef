#!/usr/bin/env python3
"""Reports an edit that puts 900 parts in doubt, and then the longest, while the built server's memory is full."""
import os
import sys
from concurrent.futures import ThreadPoolExecutor

sys.path.insert(0, os.path.join(os.path.dirname(os.path.abspath(__file__)), "lib"))
from shop import (
    Filler, account, change, check_in, check_in_and_cut, cut, cut_batch, decide, list_all, part, program, release,
    server,
)

APPROVED = program("BRKT-7", "10", "A")
EDITED = program("BRKT-7", "10", "A", "faster")
OTHER_EDITED = program("BRKT-7", "20", "A", "faster")
FLAGGED = [(serial, ["unapproved_edit"], 1) for serial in range(2, 902)]


def doubtful(inspector):
    parts = list_all(inspector, "/doubtful-parts", limit=100)  # A full service has no room for more.
    return sorted((each["part"]["serial"], each["doubts"], each["edit_number"]) for each in parts)


def is_stopped(reply):
    return (reply["action"], reply["reason"]) == ("stop", "unapproved_edit")


def play(folder, edited, is_refused):
    with server(DATA=folder, STET_MEMORY="64M"), ThreadPoolExecutor(4) as pool:
        eve, ida, mill = account("eve", "engineer"), account("ida", "inspector"), account("mill-1", "machine")
        change(eve, APPROVED, 1)
        for serials in [[1], range(2, 902)]:
            check_in_and_cut(pool, mill, ida, APPROVED, serials)
        Filler(eve, ida).fill_memory()

        if is_refused:
            check_in(mill, [edited], next_part=5, status=400)
        else:
            assert is_stopped(check_in(mill, [edited]))
        assert is_stopped(check_in(mill, [APPROVED]))
        assert [each["programs"] for each in list_all(ida, "/edits")] == [[edited]]

        if doubtful(ida) != FLAGGED:
            assert release(ida, "mill-1", 1, 409)["error"] == "flags_pending"
        assert cut(mill, APPROVED, 902, 409)["error"] == "unapproved_edit"

    with server(DATA=folder, STET_MEMORY="2G"):
        assert doubtful(ida) == FLAGGED
        release(ida, "mill-1", 1)
        assert cut(mill, APPROVED, 902)["is_trial"]


def play_longest():
    """An edit to 200 programs with the longest labels, each with a part that reports have left out."""
    labels = [f"{n:0100}" for n in range(200)]
    programs = [program(label, label, label) for label in labels]
    with server(DATA="longest", STET_MEMORY="64M"), ThreadPoolExecutor(1) as pool:
        eve, ida, mill = account("eve", "engineer"), account("ida", "inspector"), account("m" * 64, "machine")
        for each in programs:
            change(eve, each, 1)
            check_in_and_cut(pool, mill, ida, each, [1])
        check_in(mill, [])
        Filler(eve, ida).fill_memory()
        assert is_stopped(check_in(mill, [{**each, "sha256": "0" * 64} for each in programs], labels))

    with server(DATA="longest", STET_MEMORY="2G"):
        assert doubtful(ida) == [(1, ["unapproved_edit"], 1)] * 200


def play_hold():
    """The parts are held from their next operation whether or not their flags have been saved."""
    second = program("BRKT-7", "20", "A")
    with server(DATA="hold", STET_MEMORY="64M"), ThreadPoolExecutor(4) as pool:
        eve, ida = account("eve", "engineer"), account("ida", "inspector")
        mill, next_mill = account("mill-1", "machine"), account("mill-3", "machine")
        for machine, using in [(mill, APPROVED), (next_mill, second)]:
            change(eve, using, 1)
            check_in_and_cut(pool, machine, ida, using, [1])
            check_in(machine, [using])
        cut_batch(pool, mill, ida, APPROVED, range(2, 902))
        Filler(eve, ida).fill_memory()

        assert is_stopped(check_in(mill, [EDITED]))
        told = check_in(next_mill, [second], next_part=part(second, 901))
        assert (told["action"], told["reason"]) == ("stop", "part_on_hold")
        assert cut(next_mill, second, 901, 409)["error"] == "part_on_hold"

    with server(DATA="hold", STET_MEMORY="2G"):
        decide(ida, "use_as_is", [{"part": part(APPROVED, serial), "times_flagged": 1} for serial in range(2, 902)])
        assert list_all(ida, "/doubtful-parts", open="true") == []
        assert len(list_all(ida, "/doubtful-parts", open="false")) == 900
        cut(next_mill, second, 901)


play("plain", EDITED, is_refused=False)
play("refused", EDITED, is_refused=True)
play("other-operation", OTHER_EDITED, is_refused=False)
play_longest()
play_hold()
