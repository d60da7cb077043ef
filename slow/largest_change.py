#!/usr/bin/env python3
"""Enters changes over 600,000 made parts, and then one whose flags would pass 64 MiB.

Run it in an empty folder, with the built server's path in PROGRAM and a free port in PORT.
"""
import os
import sys
from concurrent.futures import ThreadPoolExecutor

sys.path.insert(0, os.path.join(os.path.dirname(os.path.abspath(__file__)), "..", "test", "lib"))
from shop import account, change, check_in_and_cut, list_all, print_peak_memory, program, server, timed

PARTS, FLAGGED = 1_000_000, 600_000
USED, NEW = program("shaft", "10", "A"), program("shaft", "10", "B")

with server() as process, ThreadPoolExecutor(16) as pool:
    eve, ida, mill = account("eve", "engineer"), account("ida", "inspector"), account("m" * 64, "machine")
    change(eve, USED, 0)
    with timed("1,000,000 parts"):
        check_in_and_cut(pool, mill, ida, USED, range(PARTS))

    with timed("a change that covers them all and flags none"):
        change(eve, USED, 0)
    with timed("997 changes that cover no part"):
        for n in range(997):
            change(eve, program("shaft", "10", f"{n:0100}"), PARTS + n)

    with timed("a change that's too large"):
        change(eve, NEW, 0, 413, flag_made_parts=True, cancel_later_changes=True)
    assert list_all(ida, "/doubtful-parts") == []

    with timed("a change that flags 600,000 parts"):
        entered = change(eve, NEW, PARTS - FLAGGED, flag_made_parts=True, cancel_later_changes=True)
    assert entered["number"] == 1000
    print_peak_memory(process)

with timed("restarting and reading it all back"), server():
    assert len(list_all(ida, "/doubtful-parts")) == FLAGGED
