#!/usr/bin/env python3
"""Takes the built server to each of its limits, and then kills it and reads everything back."""
import os
import sys
from concurrent.futures import ThreadPoolExecutor

sys.path.insert(0, os.path.join(os.path.dirname(os.path.abspath(__file__)), "lib"))
from shop import (
    account, call, change, check_in, check_in_and_cut, cut, cut_batch, decide, list_all, part, program, server, timed,
)

MAX_SERIAL = 999_999_999_999_999


def longest(number):
    """A label of 100 bytes, most of which JSON has to escape."""
    return f"{number:04}".ljust(100, "\x01")


with server(), ThreadPoolExecutor(16) as pool:
    eve, ida = account("eve", "engineer"), account("ida", "inspector")
    mill = account("mill", "machine")

    with timed("1,000 changes to one operation"):
        revisions = [program(longest(0), longest(0), longest(n)) for n in range(1000)]
        for serial, revision in enumerate(revisions):
            change(eve, revision, serial)
        assert change(eve, revisions[0], 1000, 409)["error"] == "too_many_changes"
    assert len(list_all(ida, "/schedules")[0]["in_force"]) == 1000

    loaded, fixtures = revisions[-200:], [longest(n) for n in range(200)]
    with timed("the largest check-in"):
        assert check_in(mill, loaded, fixtures, part(loaded[0], MAX_SERIAL))["action"] == "make_trial"
    check_in(mill, revisions[-201:], fixtures, status=400)

    with timed("1,000 parts between reports"):
        cut_batch(pool, mill, ida, loaded[-1], range(MAX_SERIAL - 999, MAX_SERIAL + 1))
    assert cut(mill, loaded[-1], 5000, 409)["error"] == "check_in_due"

    with timed("the largest edit"):
        edited = [{**each, "sha256": "0" * 64} for each in loaded]
        assert check_in(mill, edited, fixtures)["reason"] == "unapproved_edit"

    entries = [
        {"part": part(loaded[-1], serial), "attempt": 1, "times_flagged": 1}
        for serial in range(MAX_SERIAL - 999, MAX_SERIAL + 1)
    ]
    decide(ida, "scrap", entries + [{**entries[0], "attempt": 2}], status=400)
    with timed("the largest decision"):
        decided = decide(ida, "use_as_is", entries, note="\x01" * 2000)["items"]
    assert [each["part"] for each in decided] == [each["part"] for each in entries]

    with timed("1,000 operations on one serial"):
        operations = [program("casing", f"{n}", "A") for n in range(1000)]
        drill = account("drill", "machine")
        for each in operations:
            change(eve, each, 0)
            check_in_and_cut(pool, drill, ida, each, [7])
        for each in operations:
            change(eve, program("casing", each["operation"], "B"), 0, flag_made_parts=True)
    with timed("a decision on all of them"):
        decided = decide(ida, "use_as_is", [{"part": part(each, 7), "times_flagged": 1} for each in operations])
    assert {each["standing"] for each in decided["items"]} == {"free"}
    with timed("listing them"):
        assert len(list_all(ida, "/parts", part_number="casing")) == 1000

with timed("restarting and reading it all back"), server():
    assert len(list_all(ida, "/doubtful-parts", machine="mill", open="false")) == 1000
    assert len(list_all(ida, "/doubtful-parts", machine="drill")) == 1000
    assert [each["name"] for each in list_all(ida, "/machines", held="true")] == ["mill"]
    assert list_all(ida, "/edits")[0]["programs"] == edited

with server(DATA="refused"), ThreadPoolExecutor(1) as pool:
    eve, ida, mill = account("eve", "engineer"), account("ida", "inspector"), account("mill", "machine")
    for n in range(201):
        left_out = program(f"{n}", "29999", "A")
        change(eve, left_out, 0)
        check_in_and_cut(pool, mill, ida, left_out, [1])
    check_in(mill, [])

    with timed("a refused check-in that repeats its fixtures"):
        call(mill, "POST", "/check-ins", "{" + ",".join(['"fixtures":[]'] * 37_000) + "}", 400)
    assert list_all(ida, "/edits") == []
    with timed("one with 260,000 programs"):
        call(mill, "POST", "/check-ins", '{"programs":[' + ",".join(["0"] * 260_000) + "]}", 400)
    assert len(list_all(ida, "/edits")) == 1 and list_all(ida, "/doubtful-parts") == []

    with timed("one whose program names 200 part numbers and 27,000 operations"):
        fields = [f'"part_number":{n}' for n in range(200)] + [f'"operation":{n}' for n in range(3000, 30_000)]
        call(mill, "POST", "/check-ins", '{"programs":[{' + ",".join(fields) + "}]}", 400)
    assert len(list_all(ida, "/doubtful-parts")) == 200
