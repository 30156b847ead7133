#!/usr/bin/env python3
# Drives the built server over real sockets: a fleet that reports all at once, the largest reports
# that are allowed, a machine with a long history, a crash, a pile of duplicates, late check-ins, and
# benches of PCs merged by one stick. Set FLEET, REINSTALLS, CHECK_INS or BENCH for more.
import http.client
import json
import os
import socket
import subprocess
import threading
import time
import uuid
from concurrent.futures import ThreadPoolExecutor
from contextlib import contextmanager

PORT = int(os.environ["PORT"])
FLEET = int(os.environ.get("FLEET", 500))
REINSTALLS = int(os.environ.get("REINSTALLS", 100))
CHECK_INS = int(os.environ.get("CHECK_INS", 200))
BENCH = int(os.environ.get("BENCH", 2000))
AGENT, TECHNICIAN = "agent-token-for-tests", "technician-token-for-tests"
local = threading.local()


def start():
    """Starts the server, and waits until it's listening."""
    settings = {
        "AGENT_TOKENS": f"fleet:{AGENT}",
        "TECHNICIAN_TOKENS": f"tess:{TECHNICIAN}",
        "REINSTALL_TIME": "0s",
    }
    server = subprocess.Popen([os.environ["PROGRAM"]], env={**os.environ, **settings}, stderr=open("server.log", "a"))
    while server.poll() is None:
        try:
            socket.create_connection(("127.0.0.1", PORT)).close()
            return server
        except ConnectionRefusedError:
            time.sleep(0.05)
    raise AssertionError(open("server.log").read())


def call(token, method, path, body=None, status=200):
    if getattr(local, "server", None) is not server:
        local.server, local.connection = server, http.client.HTTPConnection("127.0.0.1", PORT, timeout=60)
    headers = {"Content-Type": "application/json", "Authorization": f"Bearer {token}"}
    local.connection.request(method, path, None if body is None else json.dumps(body), headers)
    response = local.connection.getresponse()
    reply = json.loads(response.read())
    assert response.status == status, (path, response.status, reply)
    return reply


def listed(path):
    items, cursor = [], ""
    while cursor is not None:
        page = call(TECHNICIAN, "GET", f"{path}?limit=200&cursor={cursor}")
        items, cursor = items + page["items"], page["next"]
    return items


def enroll(hardware, status=200):
    report = {"record": str(uuid.uuid4()), "nonce": str(uuid.uuid4()), "hardware": hardware}
    return call(AGENT, "POST", "/enrollments", report, status)


def check_in(identity, counter, hardware):
    report = {"counter": counter, "nonce": str(uuid.uuid4()), "hardware": hardware}
    return call(AGENT, "POST", "/check-ins", {"record": identity["record"], "machine": identity["machine"], **report})


@contextmanager
def timed(what):
    began = time.monotonic()
    yield
    print(f"{time.monotonic() - began:7.3f} s  {what}", flush=True)


def live_a_life(number):
    """Enrolls a docked laptop, reinstalls it, and returns its machine."""
    hardware = {"serials": [f"S{number}"], "disks": [f"D{number}"], "addresses": [f"dock-{number % 10}"]}
    first = enroll(hardware)
    assert first["finding"] == "new", first
    assert check_in(first, 1, hardware)["action"] == "keep"
    second = enroll(hardware)
    assert (second["action"], second["machine"]) == ("resume", first["machine"]), second
    assert check_in(second, 1, hardware)["action"] == "keep"
    return first["machine"]


def check_in_late(hardware):
    """Fills the last ten gaps below the highest counter there is, after a long history."""
    laptop, highest = enroll(hardware), 2**53 - 1
    for counter in [*range(1, CHECK_INS + 1), highest]:
        check_in(laptop, counter, hardware)
    with timed(f"ten late check-ins after {CHECK_INS} others, with the most and the longest clues"):
        findings = [check_in(laptop, highest - behind, hardware)["finding"] for behind in range(1, 11)]
    assert findings == ["late"] * 10, findings
    assert check_in(laptop, highest - 1, hardware)["action"] == "replace"


def separate_a_bench(name, is_noticed):
    """Marks the stick that merged a bench's PCs, and separates them within the ten seconds allowed."""
    stick = f"{name}-stick"
    with timed(f"{BENCH} PCs enroll with one stick and dock"):
        pcs = [enroll({"disks": [f"{name}-{i}", stick], "addresses": [f"{name}-dock"]}) for i in range(BENCH)]
    assert {pc["machine"] for pc in pcs} == {pcs[0]["record"]}
    if is_noticed:
        with timed("the first checks in, and questions them all"):
            check_in(pcs[0], 1, {})

    began = time.monotonic()
    with timed("marking the stick"):
        mark = call(TECHNICIAN, "POST", "/marks", {"kind": "disk", "value": stick}, status=201)
    with timed("listing the marks"):
        assert listed("/marks")[0] == mark
    with timed("separating them"):
        separated = call(TECHNICIAN, "POST", f"/marks/{mark['id']}/separate")
    assert time.monotonic() - began < 10
    assert (mark["open_cases"], separated["open_cases"]) == (BENCH - 1, 0)
    sizes = {machine["id"]: machine["records"] for machine in listed("/machines")}
    assert all(sizes[pc["record"]] == 1 for pc in pcs)


def undo_in_a_bulky_machine():
    """Undoes a resume in a machine whose records come to more than the 64 MiB that one change may write."""
    # Three machines whose ids sort first share the long clues, so that matching is quick to drop them.
    padding = {kind: [f"{i}".ljust(256, "y") for i in range(63)] for kind in largest}
    for name in ["-a", "-b", "-c"]:
        check_in(call(AGENT, "POST", "/enrollments", {"record": name, "nonce": "n", "hardware": {}}), 1, padding)
    bulky = {kind: ["own"] + values for kind, values in padding.items()}
    with timed("1400 installations of a machine with large reports"):
        first, *_, last = [enroll(bulky) for _ in range(1400)]
    [resume] = call(TECHNICIAN, "GET", "/merges?limit=1")["items"]
    with timed("undoing its last resume"):
        call(TECHNICIAN, "POST", f"/merges/{resume['id']}/undo")
    counts = [call(TECHNICIAN, "GET", f"/machines/{one['record']}")["records"] for one in [first, last]]
    assert counts == [1399, 1], counts


server = start()
try:
    with timed(f"{FLEET} laptops report four times each"), ThreadPoolExecutor(16) as pool:
        fleet = list(pool.map(live_a_life, range(FLEET)))

    largest = {kind: [f"{i}".ljust(256, "x") for i in range(64)] for kind in ["serials", "disks", "addresses"]}
    enroll({"serials": ["x" * 257]}, status=400)
    enroll({"disks": [f"d{i}" for i in range(65)]}, status=400)
    machine = enroll(largest)["machine"]
    for _ in range(REINSTALLS - 1):
        assert enroll(largest)["machine"] == machine
    with timed(f"reinstall number {REINSTALLS} of a machine with the most and the longest clues"):
        last = enroll(largest)
    assert check_in(last, 2**53 - 1, largest)["action"] == "keep"

    history = listed(f"/machines/{machine}/check-ins")
    assert len(history) == len(listed(f"/machines/{machine}/records")) + 1 == REINSTALLS + 2
    with timed("merging it"):
        merge = call(TECHNICIAN, "POST", "/merges", {"from": machine, "into": fleet[0]}, status=201)

    server.kill()
    server.wait()
    with timed("restarting after a crash"):
        server = start()

    assert len(listed(f"/machines/{fleet[0]}/check-ins")) == len(history) + 4
    with timed("undoing the merge"):
        call(TECHNICIAN, "POST", f"/merges/{merge['id']}/undo")
    assert listed(f"/machines/{machine}/check-ins") == history
    assert [row["id"] for row in listed("/machines")] == sorted(fleet + [machine])
    assert len(listed("/merges")) == FLEET + REINSTALLS + 1 and listed("/cases") == []

    with timed("questioning all of its resumes"):
        check_in({"record": machine, "machine": machine}, 1, largest)
    assert len(listed("/cases")) == REINSTALLS
    with timed("enrolling while it's in question"):
        held = enroll(largest)
    [candidate] = call(TECHNICIAN, "GET", f"/cases/{held['record']}")["candidates"]
    assert (held["action"], candidate["machine"], candidate["objections"]) == ("keep", machine, ["in_question"])

    snapshot = {kind: [value.replace("x", "z") for value in values] for kind, values in largest.items()}
    vm = enroll(snapshot)
    for _ in range(REINSTALLS):
        check_in(vm, 1, snapshot)
    with timed(f"duplicate number {REINSTALLS} of a machine with the most and the longest clues"):
        duplicate = check_in(vm, 1, snapshot)
    [candidate] = call(TECHNICIAN, "GET", f"/cases/{duplicate['record']}")["candidates"]
    assert (candidate["record"], candidate["score"], candidate["objections"]) == (vm["record"], 0, ["copied"])

    check_in_late({kind: [value.replace("x", "w") for value in values] for kind, values in largest.items()})
    separate_a_bench("quiet", is_noticed=False)
    separate_a_bench("noticed", is_noticed=True)

    if os.environ.get("SLOW"):
        undo_in_a_bulky_machine()
finally:
    server.kill()
    server.wait()
