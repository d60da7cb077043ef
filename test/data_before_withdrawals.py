#!/usr/bin/env python3
"""Starts the built server on data that was saved before changes had numbers or withdrawals.

lib/before_withdrawals.tar.gz is the journal of that version. Operation 10 of BRKT-7 has revision A
from serial 1, and B from 100.
"""
import os
import sys

sys.path.insert(0, os.path.join(os.path.dirname(os.path.abspath(__file__)), "lib"))
from shop import ADMIN_TOKEN, call, list_all, program, server, unpack, withdraw

A, B = program("BRKT-7", "10", "A"), program("BRKT-7", "10", "B")

unpack("before_withdrawals.tar.gz", "data")
with server(DATA="data"):
    eve = call(ADMIN_TOKEN, "POST", "/accounts/eve/key")["key"]
    changes = list_all(eve, "/schedules")[0]["changes"]
    assert [(each["number"], each["revision"], each["withdrawal"]) for each in changes] == [(1, "A", None), (2, "B", None)]
    withdrawn = withdraw(eve, B, 2)
    assert call(eve, "GET", "/program?part_number=BRKT-7&operation=10&serial=100") == A

with server(DATA="data"):
    assert list_all(eve, "/schedules")[0]["changes"] == [changes[0], withdrawn]
