"""Starts the built server and calls it. PROGRAM is its path, and PORT is a free port."""
import contextlib
import hashlib
import http.client
import json
import os
import subprocess
import time
import urllib.parse

PORT = int(os.environ["PORT"])
ADMIN_TOKEN = "the-admin-token-for-scripts"


@contextlib.contextmanager
def server(**settings):
    """Runs the server for the length of a block, and then kills it without warning."""
    env = {**os.environ, "ADMIN_TOKEN": ADMIN_TOKEN, **settings}
    with open("server.log", "a") as log:
        process = subprocess.Popen([os.environ["PROGRAM"]], env=env, stdout=subprocess.PIPE, stderr=log)
    try:
        assert process.stdout.readline(), "the server didn't start"
        yield process
    finally:
        process.kill()
        process.wait()


@contextlib.contextmanager
def timed(what):
    began = time.monotonic()
    yield
    print(f"{what}: {time.monotonic() - began:.2f} s", flush=True)


def send(key, method, path, body=None):
    """Returns the status and the JSON of a reply."""
    headers = {"Content-Type": "application/json", "Authorization": f"Bearer {key}"}
    with contextlib.closing(http.client.HTTPConnection("127.0.0.1", PORT, timeout=60)) as connection:
        connection.request(method, path, None if body is None else json.dumps(body), headers)
        response = connection.getresponse()
        return response.status, json.loads(response.read())


def call(key, method, path, body=None, status=200):
    """Returns the JSON of a reply, which has to have this status."""
    got, reply = send(key, method, path, body)
    assert got == status, (method, path, got, str(reply)[:300])
    return reply


def list_all(key, path, **query):
    items, cursor = [], ""
    while cursor is not None:
        wanted = urllib.parse.urlencode({**query, "limit": 1000, "from": cursor})
        page = call(key, "GET", f"{path}?{wanted}")
        items += page["items"]
        cursor = page["next"]
    return items


def account(name, role):
    return call(ADMIN_TOKEN, "POST", "/accounts", {"name": name, "role": role}, 201)["key"]


def program(part_number, operation, revision, text=""):
    sha256 = hashlib.sha256(f"{revision}:{text}".encode()).hexdigest()
    return {"part_number": part_number, "operation": operation, "revision": revision, "sha256": sha256}


def part(of, serial):
    return {"part_number": of["part_number"], "operation": of["operation"], "serial": serial}


def change(engineer, to, from_serial, status=201, **more):
    return call(engineer, "POST", "/changes", {**to, "from_serial": from_serial, **more}, status)


def check_in(machine, programs, fixtures=(), next_part=None, status=200):
    body = {"programs": programs, "fixtures": fixtures, "next": next_part}
    return call(machine, "POST", "/check-ins", body, status)


def cut(machine, using, serial, status=201):
    return call(machine, "POST", "/parts", {"part": part(using, serial), "revision": using["revision"]}, status)


def cut_batch(pool, machine, inspector, using, serials):
    """Cuts the first serial alone, accepts it if it's a trial, and cuts the rest side by side."""
    if cut(machine, using, serials[0])["is_trial"]:
        call(inspector, "POST", "/verdicts", {"part": part(using, serials[0]), "outcome": "accepted"}, 201)
    list(pool.map(lambda serial: cut(machine, using, serial), serials[1:]))


def release(inspector, machine_name, edit_number, status=201):
    return call(inspector, "POST", "/releases", {"machine": machine_name, "edit_number": edit_number}, status)


def fill_memory(engineer, inspector):
    """Has mill-2 cut parts of 20 KB each until there's no room for another."""
    mill, filler = account("mill-2", "machine"), program("filler", "10", "A")
    change(engineer, filler, 0)
    for serial in range(3000):
        if serial % 500 == 0:
            check_in(mill, [filler], [f"{n:099}" for n in range(200)])
        status, _ = send(mill, "POST", "/parts", {"part": part(filler, serial), "revision": "A"})
        if status == 507:
            return
        assert status == 201, status
        if serial == 0:
            call(inspector, "POST", "/verdicts", {"part": part(filler, 0), "outcome": "accepted"}, 201)
    raise AssertionError("the service never filled up")
