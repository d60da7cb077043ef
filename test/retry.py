#!/usr/bin/env python3
"""A machine with 200 fixtures retries its parts while the built server's memory is half full."""
import os
import sys

sys.path.insert(0, os.path.join(os.path.dirname(os.path.abspath(__file__)), "lib"))
from shop import Filler, accept, account, change, check_in, list_all, part, program, send, server

APPROVED = program("BRKT-7", "10", "A")
FIXTURES = [f"F-{n:04}" for n in range(1, 201)]


def ask(machine, serial):
    return send(machine, "POST", "/parts", {"part": part(APPROVED, serial), "revision": "A"}, f"part-{serial}")


with server(STET_MEMORY="64M"):
    eve, ida, mill = account("eve", "engineer"), account("ida", "inspector"), account("mill-1", "machine")
    change(eve, APPROVED, 1)
    check_in(mill, [APPROVED], FIXTURES)
    Filler(eve, ida).fill_half()

    for serial, is_trial in [(1, True), (2, False)]:
        first, retry = ask(mill, serial), ask(mill, serial)
        assert retry == first, retry
        [record] = list_all(ida, "/parts", part_number="BRKT-7", serial=serial)
        assert first == (201, record)
        assert (record["is_trial"], record["fixtures"]) == (is_trial, FIXTURES)
        if is_trial:
            accept(ida, APPROVED, serial)

    check_in(mill, [APPROVED], FIXTURES)
    status, refusal = ask(mill, 2)
    assert (status, refusal["error"]) == (409, "already_made")
