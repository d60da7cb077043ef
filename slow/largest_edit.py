#!/usr/bin/env python3
"""One report flags 200 jobs, each with three revisions of 1,000 parts that the next report left out.

Run it in an empty folder, with the built server's path in PROGRAM and a free port in PORT.
"""
import os
import sys
from concurrent.futures import ThreadPoolExecutor

sys.path.insert(0, os.path.join(os.path.dirname(os.path.abspath(__file__)), "..", "test", "lib"))
from shop import account, change, check_in, check_in_and_cut, list_all, print_peak_memory, program, server, timed

with server() as process, ThreadPoolExecutor(16) as pool:
    eve, ida, mill = account("eve", "engineer"), account("ida", "inspector"), account("mill", "machine")
    with timed("600,000 parts"):
        for revision, first in [("A", 0), ("B", 1000), ("C", 2000)]:
            programs = [program(f"part-{n}", "10", revision) for n in range(200)]
            for each in programs:
                change(eve, each, first)
                check_in_and_cut(pool, mill, ida, each, range(first, first + 1000))

    with timed("an edit to all of their programs"):
        assert check_in(mill, [{**each, "sha256": "0" * 64} for each in programs])["action"] == "stop"
    with timed("a matching report of them all"):
        check_in(mill, programs)
    print_peak_memory(process)

with timed("restarting and listing the doubtful parts"), server():
    assert len(list_all(ida, "/doubtful-parts")) == 600_000
    with timed("a filter that leaves them all out"):
        assert list_all(ida, "/doubtful-parts", open="false") == []
