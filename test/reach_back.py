#!/usr/bin/env python3
"""Has changes and withdrawals reach back over many made parts. The scripts in slow/ go much further."""
import os
import shutil
import sys
from concurrent.futures import ThreadPoolExecutor

sys.path.insert(0, os.path.join(os.path.dirname(os.path.abspath(__file__)), "lib"))
from shop import account, call, change, check_in_and_cut, list_all, program, server, timed, withdraw

A, B = program("BRKT-7", "10", "A"), program("BRKT-7", "10", "B")

# A change once couldn't cover more than 10,000 parts, so one that was withdrawn over more couldn't
# be entered again. This is the fewest that would show if that limit came back.
SERIALS = range(1, 10_002)


def are_all_open(inspector, times_flagged):
    parts = list_all(inspector, "/doubtful-parts")
    listed = sorted((each["part"]["serial"], each["is_open"], each["times_flagged"]) for each in parts)
    return listed == [(serial, True, times_flagged) for serial in SERIALS]


with server(DATA="withdrawn"), ThreadPoolExecutor(16) as pool:
    eve, ida, mill = account("eve", "engineer"), account("ida", "inspector"), account("mill-1", "machine")
    change(eve, A, 1)
    check_in_and_cut(pool, mill, ida, A, SERIALS, ["F"])
shutil.copytree("withdrawn", "superseded")

# Their change is withdrawn, entered again, and then superseded.
with server(DATA="withdrawn"):
    assert withdraw(eve, A, 1, 409)["error"] == "covers_made_parts"
    assert list_all(eve, "/schedules")[0]["changes"][0]["withdrawal"] is None
    assert list_all(ida, "/doubtful-parts") == []
    withdraw(eve, A, 1, flag_made_parts=True)
    assert are_all_open(ida, times_flagged=1)

    assert change(eve, A, 1)["number"] == 2
    assert call(eve, "GET", "/program?part_number=BRKT-7&operation=10&serial=1") == A
    assert are_all_open(ida, times_flagged=1)

    assert change(eve, B, 1, 409)["error"] == "covers_made_parts"
    change(eve, B, 1, flag_made_parts=True)
    assert are_all_open(ida, times_flagged=2)

with server(DATA="withdrawn"):
    assert are_all_open(ida, times_flagged=2)

# All but the first are superseded, and then both changes are withdrawn.
with server(DATA="superseded"), timed("a change that flags 10,000 parts"):
    change(eve, B, 2, flag_made_parts=True)

with server(DATA="superseded"):
    assert len(list_all(ida, "/doubtful-parts", machine="mill-1")) == 10_000
    assert [each["part"]["serial"] for each in list_all(ida, "/parts", part_number="BRKT-7")] == list(SERIALS)
    assert list_all(ida, "/machines", held="true") == []

    withdraw(eve, B, 2)
    with timed("a withdrawal that flags 10,001 parts"):
        withdraw(eve, A, 1, flag_made_parts=True)
    assert [each["times_flagged"] for each in list_all(ida, "/parts", part_number="BRKT-7")] == [1] + [2] * 10_000
