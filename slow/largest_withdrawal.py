#!/usr/bin/env python3
"""Withdraws 999 changes with the longest notes, and then one that 600,000 parts were cut under.

Run it in an empty folder, with the built server's path in PROGRAM and a free port in PORT.
"""
import os
import sys
from concurrent.futures import ThreadPoolExecutor

sys.path.insert(0, os.path.join(os.path.dirname(os.path.abspath(__file__)), "..", "test", "lib"))
from shop import account, change, check_in_and_cut, list_all, print_peak_memory, program, server, timed, withdraw

PARTS, NOTE = 600_000, "\x01" * 2000
USED = program("shaft", "10", "A")

with server() as process, ThreadPoolExecutor(16) as pool:
    eve, ida, mill = account("eve", "engineer"), account("ida", "inspector"), account("mill", "machine")
    change(eve, USED, 0)
    for n in range(999):
        change(eve, program("shaft", "10", f"{n:0100}"), PARTS + n)
    with timed("998 withdrawals"):
        for number in range(3, 1001):
            withdraw(eve, USED, number, note=NOTE)

    with timed("600,000 parts"):
        check_in_and_cut(pool, mill, ida, USED, range(PARTS))

    with timed("a withdrawal that flags no part"):
        withdraw(eve, USED, 2, note=NOTE)
    assert list_all(ida, "/doubtful-parts") == []

    with timed("a withdrawal that flags every part"):
        withdraw(eve, USED, 1, note=NOTE, flag_made_parts=True)
    print_peak_memory(process)

with timed("restarting and reading it all back"), server():
    assert [each["withdrawal"]["note"] for each in list_all(ida, "/schedules")[0]["changes"]] == [NOTE] * 1000
    assert len(list_all(ida, "/doubtful-parts")) == PARTS
