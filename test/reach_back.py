#!/usr/bin/env python3
"""Withdraws the change that 10,001 parts were cut under, enters it again, and then supersedes it."""
import os
import sys
from concurrent.futures import ThreadPoolExecutor

sys.path.insert(0, os.path.join(os.path.dirname(os.path.abspath(__file__)), "lib"))
from shop import account, call, change, check_in_and_cut, list_all, program, server, withdraw

A, B = program("BRKT-7", "10", "A"), program("BRKT-7", "10", "B")
SERIALS = range(1, 10_002)


def are_all_open(inspector, times_flagged):
    parts = list_all(inspector, "/doubtful-parts")
    listed = sorted((each["part"]["serial"], each["is_open"], each["times_flagged"]) for each in parts)
    return listed == [(serial, True, times_flagged) for serial in SERIALS]


with server(), ThreadPoolExecutor(16) as pool:
    eve, ida, mill = account("eve", "engineer"), account("ida", "inspector"), account("mill-1", "machine")
    change(eve, A, 1)
    check_in_and_cut(pool, mill, ida, A, SERIALS, ["F"])

    assert withdraw(eve, A, 1, 409)["error"] == "covers_made_parts"
    assert list_all(eve, "/schedules")[0]["changes"][0]["withdrawal"] is None
    assert list_all(ida, "/doubtful-parts") == []
    withdraw(eve, A, 1, flag_made_parts=True)
    assert are_all_open(ida, times_flagged=1)

    assert change(eve, A, 1)["number"] == 2
    assert call(eve, "GET", "/program?part_number=BRKT-7&operation=10&serial=1") == A
    assert are_all_open(ida, times_flagged=1)

    assert change(eve, B, 1, 409)["error"] == "covers_made_parts"
    change(eve, B, 1, flag_made_parts=True)
    assert are_all_open(ida, times_flagged=2)

with server():
    assert are_all_open(ida, times_flagged=2)
