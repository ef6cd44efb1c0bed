#!/usr/bin/env python3
# Runs the built program, $PROGRAM, against the demo's servers over real sockets.
import datetime
import json
import os
import pathlib
import resource
import subprocess
import sys
import threading

sys.dont_write_bytecode = True
sys.path.insert(0, str(pathlib.Path(__file__).resolve().parent.parent / "demo"))
import servers

pharmacies = list(servers.PHARMACIES)
changes = list(servers.CHANGES)
confirmations = []
server = servers.serve(int(os.environ["PORT"]), pharmacies, changes, confirmations)
url = f"http://127.0.0.1:{server.server_port}"


def call(service, *options, changes_url=url, stdout=subprocess.PIPE, stderr=None):
    place_and_time = ["--lat", "53.7997", "--lon", "-1.5492", "--at", "2027-03-05T22:00:00Z"]
    return subprocess.run(
        [os.environ["PROGRAM"], "--service", service, *place_and_time, *options],
        env={**os.environ, "DIRECTORY_URL": url, "CHANGES_URL": changes_url},
        stdout=stdout,
        stderr=stderr,
        text=True,
        timeout=120,
    )


def ask(service, *options, changes_url=url):
    run = call(service, "--json", *options, changes_url=changes_url)
    return run.returncode, json.loads(run.stdout)


def expect(result, exit_code, suggestions, later=()):
    actual = (result[0], [(each["id"], each["status"]) for each in result[1]["suggestions"]])
    assert actual == (exit_code, suggestions), result
    assert [(each["id"], each["status"]) for each in result[1].get("later", [])] == list(later), result


expect(ask("prescriptions"), 0, [("p3", "confirmed"), ("p4", "confirmed")])

# A long visit runs into p3's pharmacist's absence, which matters only to a service that needs one.
expect(ask("prescriptions", "--visit", "2h"), 0, [("p4", "confirmed")])
expect(ask("self-care", "--visit", "2h"), 0, [("p3", "confirmed"), ("p4", "confirmed")])

morning = [("p1", "confirmed"), ("p2", "confirmed")]
expect(ask("prescriptions", "--wait", "12h"), 0, [("p3", "confirmed"), ("p4", "confirmed")], later=morning)

without_feed = ask("prescriptions", changes_url=url + "/missing")
expect(without_feed, 0, [("p2", "unconfirmed"), ("p3", "unconfirmed"), ("p4", "unconfirmed")])

# A short answer and its warnings each get through, even if nobody reads the other.
unread, broken_pipe = os.pipe()
os.close(unread)
short = ["prescriptions", "--short", "--count", "1"]
run = call(*short, changes_url=url + "/missing", stderr=broken_pipe)
line = "1. Station Pharmacy, 1 City Square: 534 m, until Sat 6 Mar 02:00 GMT. UNCONFIRMED.\n"
assert (run.returncode, run.stdout) == (0, line), run
run = call(*short, changes_url=url + "/missing", stdout=broken_pipe, stderr=subprocess.PIPE)
assert run.returncode == 4 and run.stderr.startswith("The changes feed couldn't be read"), run

# A feed that refuses connections for 2 seconds is still heard, and nothing is logged.
late_port = server.server_port + 1
threading.Timer(2, servers.serve, [late_port]).start()
run = call(*short, changes_url=f"http://127.0.0.1:{late_port}", stderr=subprocess.PIPE)
line = "1. Late Night Pharmacy, 40 Otley Road: 3.0 km, until Fri 5 Mar 23:30 GMT.\n"
assert (run.returncode, run.stdout, run.stderr) == (0, line, ""), run

# A large country's worth of pharmacies, all closed but the furthest, so that every one is checked.
pharmacies[:] = [
    servers.listing(f"n{i}", "Pharmacy", "Street", 53.7997 + i / 10_000, -1.5492, weekly=servers.daily("00:00", "24:00"))
    for i in range(20_000)
]
changes[:] = [{"pharmacy_id": each["id"], "type": "closure", "from": "2027-01-01T00:00:00Z"} for each in pharmacies[:-1]]
expect(ask("prescriptions", "--within", "300"), 0, [("n19999", "confirmed")])

# The same, but shut for the night too, so that every one is checked as a later choice.
for each in pharmacies[1:]:
    each["hours"]["weekly"] = servers.daily("09:00", "18:00")
expect(ask("prescriptions", "--within", "300", "--wait", "168h"), 1, [], later=[("n19999", "confirmed")])


def cpu_seconds():
    usage = resource.getrusage(resource.RUSAGE_CHILDREN)
    return usage.ru_utime + usage.ru_stime


def moment(seconds):
    return f"{datetime.datetime.fromtimestamp(seconds, datetime.timezone.utc):%FT%TZ}"


def cost_with(items, more):
    size = len(items)
    items.extend(more)
    before = cpu_seconds()
    expect(ask("prescriptions", "--count", "1"), 0, [("n0", "confirmed")])
    del items[size:]
    return cpu_seconds() - before


# A list that's 16 times as long should cost about 16 times as much, and nowhere near 256. The short
# one takes only milliseconds, so a second is allowed for noise.
del pharmacies[1:], changes[:]
hours = pharmacies[0]["hours"]
for name, items, make in [
    ("changes", changes, lambda i: {"pharmacy_id": "n0", "type": "closure", "from": moment(i), "until": moment(i + 1)}),
    ("confirmations", confirmations, lambda i: {"pharmacy_id": "n0", "at": moment(i)}),
    ("services", pharmacies[0]["services"], lambda i: {"name": f"service {i}"}),
    ("holidays", hours.setdefault("holidays", []), lambda i: {"date": moment((30_000 + i) * 86_400)[:10]}),
]:
    many = [make(i) for i in range(128_000)]
    short, long = cost_with(items, many[:8_000]), cost_with(items, many)
    assert long < 48 * short + 1, (name, short, long)
