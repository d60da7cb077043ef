"""Starts the built server and calls it. PROGRAM is its path, and PORT is a free port."""
import contextlib
import hashlib
import http.client
import json
import os
import subprocess
import tarfile
import time
import urllib.parse

PORT = int(os.environ["PORT"])
ADMIN_TOKEN = "the-admin-token-for-scripts"


@contextlib.contextmanager
def server(**settings):
    """Runs the server for the length of a block, and then kills it without warning."""
    env = {**os.environ, "ADMIN_TOKEN": ADMIN_TOKEN, **settings}
    with open("server.log", "a") as log:
        process = subprocess.Popen([os.environ["PROGRAM"]], env=env, stdout=subprocess.PIPE, stderr=log)
    try:
        assert process.stdout.readline(), "the server didn't start"
        yield process
    finally:
        process.kill()
        process.wait()


@contextlib.contextmanager
def timed(what):
    began = time.monotonic()
    yield
    print(f"{what}: {time.monotonic() - began:.2f} s", flush=True)


def print_peak_memory(process):
    with open(f"/proc/{process.pid}/status") as status:
        print(next(line for line in status if line.startswith("VmHWM")), end="")


def unpack(archive, folder):
    """Makes a data folder from an earlier version's journal, which is kept beside this file."""
    os.mkdir(folder, 0o700)
    with tarfile.open(os.path.join(os.path.dirname(os.path.abspath(__file__)), archive)) as saved:
        saved.extractall(folder)


def send(key, method, path, body=None, idempotency_key=None):
    """Returns the status and the JSON of a reply. A body that's a string is sent as it is."""
    headers = {"Content-Type": "application/json", "Authorization": f"Bearer {key}"}
    if idempotency_key:
        headers["Idempotency-Key"] = idempotency_key
    with contextlib.closing(http.client.HTTPConnection("127.0.0.1", PORT, timeout=60)) as connection:
        connection.request(method, path, body if body is None or isinstance(body, str) else json.dumps(body), headers)
        response = connection.getresponse()
        return response.status, json.loads(response.read())


def call(key, method, path, body=None, status=200):
    """Returns the JSON of a reply, which has to have this status."""
    got, reply = send(key, method, path, body)
    assert got == status, (method, path, got, str(reply)[:300])
    return reply


def list_all(key, path, limit=1000, **query):
    items, cursor = [], ""
    while cursor is not None:
        wanted = urllib.parse.urlencode({**query, "limit": limit, "from": cursor})
        page = call(key, "GET", f"{path}?{wanted}")
        items += page["items"]
        cursor = page["next"]
    return items


def account(name, role):
    return call(ADMIN_TOKEN, "POST", "/accounts", {"name": name, "role": role}, 201)["key"]


def program(part_number, operation, revision, text=""):
    sha256 = hashlib.sha256(f"{revision}:{text}".encode()).hexdigest()
    return {"part_number": part_number, "operation": operation, "revision": revision, "sha256": sha256}


def part(of, serial):
    return {"part_number": of["part_number"], "operation": of["operation"], "serial": serial}


def change(engineer, to, from_serial, status=201, **more):
    return call(engineer, "POST", "/changes", {**to, "from_serial": from_serial, **more}, status)


def withdraw(engineer, of, number, status=201, **more):
    body = {"part_number": of["part_number"], "operation": of["operation"], "change_number": number, **more}
    return call(engineer, "POST", "/withdrawals", body, status)


def check_in(machine, programs, fixtures=(), next_part=None, status=200):
    body = {"programs": programs, "fixtures": fixtures, "next": next_part}
    return call(machine, "POST", "/check-ins", body, status)


def cut(machine, using, serial, status=201):
    return call(machine, "POST", "/parts", {"part": part(using, serial), "revision": using["revision"]}, status)


def accept(inspector, using, serial):
    return call(inspector, "POST", "/verdicts", {"part": part(using, serial), "outcome": "accepted"}, 201)


def cut_batch(pool, machine, inspector, using, serials):
    """Cuts the first serial alone, accepts it if it's a trial, and cuts the rest side by side."""
    if cut(machine, using, serials[0])["is_trial"]:
        accept(inspector, using, serials[0])
    list(pool.map(lambda serial: cut(machine, using, serial), serials[1:]))


def check_in_and_cut(pool, machine, inspector, using, serials, fixtures=()):
    """Cuts any number of serials, and checks in ahead of each 1,000, as a machine has to."""
    for at in range(0, len(serials), 1000):
        check_in(machine, [using], fixtures)
        cut_batch(pool, machine, inspector, using, serials[at : at + 1000])


def release(inspector, machine_name, edit_number, status=201):
    return call(inspector, "POST", "/releases", {"machine": machine_name, "edit_number": edit_number}, status)


def decide(inspector, decision, entries, note="measured", status=201):
    return call(inspector, "POST", "/decisions", {"decision": decision, "note": note, "parts": entries}, status)


class Filler:
    """mill-2, whose parts take 20 KB each."""

    def __init__(self, engineer, inspector):
        self.key, self.program = account("mill-2", "machine"), program("filler", "10", "A")
        self.lathe = account("lathe", "machine")
        change(engineer, self.program, 0)
        self.report()
        cut(self.key, self.program, 0)
        accept(inspector, self.program, 0)
        self.serial = 1

    def report(self):
        check_in(self.key, [self.program], [f"{n:099}" for n in range(200)])

    def fill_half(self):
        """Takes a service with 64M past half full, where writes are still taken."""
        for _ in range(1200):
            if self.serial % 1000 == 0:
                self.report()
            cut(self.key, self.program, self.serial)
            self.serial += 1

    def fill_memory(self):
        """Cuts until there's no room. A little may come free after a refusal, so it takes several."""
        refusals = 0
        while refusals < 5:
            assert self.serial < 3000, "the service never filled up"
            body = {"part": part(self.program, self.serial), "revision": "A"}
            status, reply = send(self.key, "POST", "/parts", body)
            if status == 201:
                self.serial, refusals = self.serial + 1, 0
            elif reply["error"] == "check_in_due":
                self.report()
            else:
                assert status == 507, reply
                refusals += 1

    def spend_some_reserve(self):
        """Leaves no doubt that the service is full, by reporting edits until 200 KB more is used."""
        for n in range(600):
            check_in(self.lathe, [program(f"{n:099}", "1" * 50, "A")])
