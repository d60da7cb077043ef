#!/usr/bin/env python3
"""Starts the built server on data that was saved before changes had numbers or withdrawals.

lib/before_withdrawals.tar.gz is the journal of that version. Operation 10 of BRKT-7 has revision A
from serial 1, and B from 100.
"""
import os
import sys
import tarfile

LIB = os.path.join(os.path.dirname(os.path.abspath(__file__)), "lib")
sys.path.insert(0, LIB)
from shop import ADMIN_TOKEN, call, list_all, program, server, withdraw

A, B = program("BRKT-7", "10", "A"), program("BRKT-7", "10", "B")

os.mkdir("data", 0o700)
with tarfile.open(os.path.join(LIB, "before_withdrawals.tar.gz")) as saved:
    saved.extractall("data")

with server(DATA="data"):
    eve = call(ADMIN_TOKEN, "POST", "/accounts/eve/key")["key"]
    changes = list_all(eve, "/schedules")[0]["changes"]
    assert [(each["number"], each["revision"], each["withdrawal"]) for each in changes] == [(1, "A", None), (2, "B", None)]
    withdrawn = withdraw(eve, B, 2)
    assert call(eve, "GET", "/program?part_number=BRKT-7&operation=10&serial=100") == A

with server(DATA="data"):
    assert list_all(eve, "/schedules")[0]["changes"] == [changes[0], withdrawn]
