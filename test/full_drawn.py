#!/usr/bin/env python3
"""Draws many machines' histories, and has each report edits while the built server is full.

Whatever the size of a report, or of the doubt that it casts, the machine has to be stopped and the
edit listed. After a restart, just the parts that a plain model names have to be flagged, each with
its first edit. Set SEED to draw other cases.
"""
import os
import random
import sys
from concurrent.futures import ThreadPoolExecutor

sys.path.insert(0, os.path.join(os.path.dirname(os.path.abspath(__file__)), "lib"))
from shop import Filler, account, change, check_in, check_in_and_cut, cut, list_all, program, release, send, server

draw = random.Random(int(os.environ.get("SEED", 1)))


def job_of(of):
    return of["part_number"], of["operation"]


class Machine:
    """One machine, with jobs of its own, and what NOTES.md says should come of its reports."""

    def __init__(self, engineer, index, job_count, is_wordy):
        self.name = f"{index}".ljust(64 if is_wordy else 1, "m")
        self.key = account(self.name, "machine")
        width = 100 if is_wordy else 1
        self.programs = [
            program(f"{index}".ljust(width, "p"), f"{job}".ljust(width, "o"), "A" * width) for job in range(job_count)
        ]
        for each in self.programs:
            change(engineer, each, 0)
        self.parts = []  # the program that cut each
        self.since_match, self.unconfirmed = set(), set()
        self.edits = 0
        self.flagged = {}  # the first edit that put each part in doubt

    def note_match(self, programs):
        self.since_match = set()
        self.unconfirmed = {number for number in self.unconfirmed if self.parts[number - 1] not in programs}

    def cut_parts(self, pool, inspector, using, count):
        self.note_match([using])
        numbers = range(len(self.parts) + 1, len(self.parts) + count + 1)
        check_in_and_cut(pool, self.key, inspector, using, numbers)
        self.parts += [using] * count
        self.since_match.update(numbers)
        self.unconfirmed.update(numbers)

    def report_match(self, programs):
        status, reply = send(self.key, "POST", "/check-ins", {"programs": programs, "fixtures": []})
        if status == 507:  # There's no room to list them all, so it vouches for nothing.
            return
        assert (status, reply["reason"]) == (200, "unapproved_edit" if self.edits else None), reply
        self.note_match(programs)

    def report_edit(self, programs, fixture_count, is_flawed):
        self.edits += 1
        edited = [{**each, "sha256": f"{self.edits:064}"} for each in programs]
        fixtures = [f"{n:099}" for n in range(fixture_count)]
        if is_flawed or len(edited) > 200:
            check_in(self.key, edited, fixtures, next_part=5 if is_flawed else None, status=400)
        else:
            assert check_in(self.key, edited, fixtures)["reason"] == "unapproved_edit"

        jobs = {job_of(each) for each in edited}
        left_out = {number for number in self.unconfirmed if job_of(self.parts[number - 1]) in jobs}
        for number in self.since_match | left_out:
            self.flagged.setdefault(number, self.edits)

    def some_programs(self):
        return draw.sample(self.programs, draw.choice([1, draw.randint(1, min(len(self.programs), 200))]))

    def listed_flags(self, inspector):
        # A full service has no room for a larger page.
        parts = list_all(inspector, "/doubtful-parts", limit=100, machine=self.name)
        assert all(each["doubts"] == ["unapproved_edit"] for each in parts)
        return {each["part"]["serial"]: each["edit_number"] for each in parts}

    def check_held(self, inspector):
        assert len(list_all(inspector, "/edits", machine=self.name)) == self.edits
        assert cut(self.key, self.programs[0], 10**6, 409)["error"] == "unapproved_edit"
        if self.listed_flags(inspector) != self.flagged:
            assert release(inspector, self.name, self.edits, 409)["error"] == "flags_pending"


with server(STET_MEMORY="64M"), ThreadPoolExecutor(4) as pool:
    eve, ida = account("eve", "engineer"), account("ida", "inspector")
    shapes = [(210, False), (200, False), (60, True), (1, True)]
    shapes += [(draw.choice([1, 2, 3, 12]), draw.random() < 0.3) for _ in range(24)]
    machines = [Machine(eve, index, *shape) for index, shape in enumerate(shapes)]
    for machine in machines:
        for each in machine.programs:
            sizes = [1, 5, 60, 400, 1000] if len(machine.programs) <= 3 else [1, 1, 2, 8, 9]
            machine.cut_parts(pool, ida, each, draw.choice(sizes))
        if draw.random() < 0.3:
            machine.report_match([])

    filler = Filler(eve, ida)
    filler.fill_memory()
    filler.spend_some_reserve()
    for index, machine in enumerate(machines):
        filler.fill_memory()
        first_edit = machine.programs if index < 4 else machine.some_programs()
        machine.report_edit(first_edit, draw.choice([0, 200]), draw.random() < 0.3)
        for _ in range(draw.randint(0, 4)):
            if draw.random() < 0.6:
                machine.report_match(machine.some_programs())
            else:
                machine.report_edit(machine.some_programs(), draw.choice([0, 200]), draw.random() < 0.3)
        machine.check_held(ida)

# A start with no more room than before loses nothing either.
with server(STET_MEMORY="64M"):
    for machine in machines:
        machine.check_held(ida)

with server(STET_MEMORY="2G"):
    for machine in machines:
        assert machine.listed_flags(ida) == machine.flagged, machine.name
        check_in(machine.key, machine.programs[:1])
        release(ida, machine.name, machine.edits)
