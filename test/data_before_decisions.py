#!/usr/bin/env python3
"""Starts the built server on data that was saved before there were attempts or decisions.

lib/before_decisions.tar.gz is the journal of that version. BRKT-7 has revision A for operations 10
and 20, and mill-1 and mill-2 have each had serial 1 accepted. mill-1 then changed its fixtures, had
serial 2 rejected as its trial, and reported an edit.
"""
import os
import sys

sys.path.insert(0, os.path.join(os.path.dirname(os.path.abspath(__file__)), "lib"))
from shop import ADMIN_TOKEN, call, check_in, cut, decide, list_all, part, program, server, unpack

FIRST, SECOND = program("BRKT-7", "10", "A"), program("BRKT-7", "20", "A")

unpack("before_decisions.tar.gz", "data")
with server(DATA="data"):
    ida, mill = (call(ADMIN_TOKEN, "POST", f"/accounts/{name}/key")["key"] for name in ["ida", "mill-2"])
    [record] = list_all(ida, "/doubtful-parts")
    assert (record["part"], record["doubts"]) == (part(FIRST, 2), ["rejected_trial", "unapproved_edit"])
    assert [record[field] for field in ["attempt", "times_flagged", "decisions", "is_open"]] == [1, 2, [], True]
    assert cut(mill, SECOND, 2, 409)["error"] == "part_on_hold"
    assert cut(mill, SECOND, 1, 409)["error"] == "already_made"

    decide(ida, "rework", [{"part": part(FIRST, 2), "times_flagged": 2}])
    check_in(mill, [FIRST])
    cut(mill, FIRST, 2)

with server(DATA="data"):
    assert [each["attempt"] for each in list_all(ida, "/parts", part_number="BRKT-7", serial=2)] == [1, 2]
