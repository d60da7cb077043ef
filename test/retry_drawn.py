#!/usr/bin/env python3
"""Draws machines of every size, and has them retry while the built server is empty, half full and full.

However long its name, labels and fixtures are, and however full the service is or was, a machine's
retry gets its first reply until it has checked in again, and then `already_made`. A retried check-in
gets its instruction. Set SEED to draw other cases.
"""
import os
import random
import sys

sys.path.insert(0, os.path.join(os.path.dirname(os.path.abspath(__file__)), "lib"))
from shop import Filler, accept, account, change, check_in, list_all, part, program, send, server

draw = random.Random(int(os.environ.get("SEED", 1)))

# The width of a label, what pads it, and the number of fixtures. JSON takes six bytes for \x01.
EXTREMES = [(1, "x", 0), (100, "\x01", 0), (100, "x", 200), (100, "\x01", 200)]


def shapes():
    return EXTREMES + [(draw.randint(1, 100), draw.choice('x"\x01'), draw.randint(0, 200)) for _ in range(6)]


class Machine:
    """One machine with a job of its own, which has just been allowed a part."""

    def __init__(self, index, width, padding, fixture_count, is_trial):
        # The index makes the part number differ, and takes one byte of it.
        label = padding * width
        self.program = program(chr(index + 1) + label[1:], label, label)
        self.fixtures = [f"{n}".ljust(width, padding) for n in range(fixture_count)]
        self.key = account(f"{index}".ljust(min(width, 64), "m"), "machine")
        self.serial = 999_999_999_999_998
        change(eve, self.program, 0)

        self.check_in_twice("make_trial")
        self.ask_twice()
        self.check_in_twice("stop")
        if is_trial:
            self.fixtures = self.fixtures[1:] + ["another"]
        accept(ida, self.program, self.serial)

        self.serial += 1
        self.check_in_twice("make_trial" if is_trial else "run")
        self.ask_twice()

    def check_in_twice(self, action):
        body = {"programs": [self.program], "fixtures": self.fixtures, "next": part(self.program, self.serial)}
        first, retry = (send(self.key, "POST", "/check-ins", body, f"{action}-{self.serial}") for _ in range(2))
        assert (first[0], first[1]["action"]) == (200, action) and retry == first, retry

    def ask(self):
        body = {"part": part(self.program, self.serial), "revision": self.program["revision"]}
        return send(self.key, "POST", "/parts", body, f"part-{self.serial}")

    def ask_twice(self):
        self.first = self.ask()
        self.check_retry()
        [record] = list_all(ida, "/parts", part_number=self.program["part_number"], serial=self.serial)
        assert self.first == (201, record) and record["fixtures"] == self.fixtures

    def check_retry(self):
        retry = self.ask()
        assert retry == self.first, str(retry)[:300]

    def check_late_retry(self):
        check_in(self.key, [self.program])
        status, refusal = self.ask()
        reason = "trial_pending" if self.first[1]["is_trial"] else "already_made"
        assert (status, refusal["error"]) == (409, reason), refusal


machines = []


def add_machines():
    for shape in shapes():
        machines.append(Machine(len(machines), *shape, is_trial=draw.random() < 0.5))


with server(STET_MEMORY="64M"):
    eve, ida = account("eve", "engineer"), account("ida", "inspector")
    filler = Filler(eve, ida)
    add_machines()
    filler.fill_half()
    add_machines()
    filler.fill_memory()
    filler.spend_some_reserve()
    for machine in machines:
        machine.check_retry()

with server(STET_MEMORY="64M"):
    for machine in machines:
        machine.check_retry()
        machine.check_late_retry()
