#!/usr/bin/env python3
# Runs the built program against slow servers, over real sockets and on the real clock. It takes just
# over a minute, so the gate leaves it out. Run it as: PROGRAM=tmp/main slow/time_limits.py
import concurrent.futures
import http.server
import json
import os
import pathlib
import subprocess
import sys
import threading
import time
import urllib.parse

sys.dont_write_bytecode = True
sys.path.insert(0, str(pathlib.Path(__file__).resolve().parent.parent / "demo"))
import servers

FEED_RAN_OUT = "The changes feed couldn't be read, so call before you go (time ran out)."


def pharmacy(id, lat, start="00:00", end="24:00"):
    listing = servers.listing(id, "Pharmacy", "Street", lat, -1.55, weekly=servers.daily(start, end))
    return {**listing, "confirmed_at": "2020-01-01T00:00:00Z"}


def ask(pharmacies, *options, closed=(), page_size=1_000, page_seconds=0, feed_seconds=lambda ids: 0):
    """Returns each suggestion's id and status, the warnings, and the seconds that they took."""

    class Handler(http.server.BaseHTTPRequestHandler):
        def do_GET(self):
            query = dict(urllib.parse.parse_qsl(urllib.parse.urlsplit(self.path).query))
            radius = float(query["radius_m"])
            inside = [each for each in pharmacies if servers.meters_between(53.8, -1.55, each["location"]) <= radius]
            start = int(query.get("cursor", 0))
            end = start + page_size
            self.reply(page_seconds, pharmacies=inside[start:end], next_cursor=str(end) if end < len(inside) else None)

        def do_POST(self):
            ids = json.loads(self.rfile.read(int(self.headers["Content-Length"])))["pharmacy_ids"]
            closure = {"type": "closure", "from": "2027-01-01T00:00:00Z"}
            self.reply(feed_seconds(ids), changes=[{"pharmacy_id": id, **closure} for id in ids if id in closed])

        def reply(self, seconds, **value):
            time.sleep(seconds)
            try:
                self.send_response(200)
                self.end_headers()
                self.wfile.write(json.dumps(value).encode())
            except ConnectionError:
                pass  # The program gave up on this call.

        def log_message(self, *_):
            pass

    server = http.server.ThreadingHTTPServer(("127.0.0.1", 0), Handler)
    threading.Thread(target=server.serve_forever, daemon=True).start()
    url = f"http://127.0.0.1:{server.server_port}"
    started = time.monotonic()
    run = subprocess.run(
        [os.environ["PROGRAM"], "--json", "--lat", "53.8", "--lon", "-1.55", "--service", "prescriptions", *options],
        env={**os.environ, "DIRECTORY_URL": url, "CHANGES_URL": url},
        capture_output=True,
        timeout=120,
    )
    seconds = time.monotonic() - started
    assert run.returncode == 0, run
    answer = json.loads(run.stdout)
    return [(each["id"], each["status"]) for each in answer["suggestions"]], answer["warnings"], seconds


def feed_recovers():
    town = [pharmacy("A", 53.801), pharmacy("B", 53.812)]
    found, _, seconds = ask(town, closed=["B"], feed_seconds=lambda ids: 30 if "A" in ids else 2.8)
    assert found == [("A", "unconfirmed")] and seconds < 10, (found, seconds)
    return seconds


def slow_directory():
    town = [pharmacy("A", 53.801)] + [pharmacy(str(i), 53.8005, "09:00", "18:00") for i in range(4)]
    found, warnings, seconds = ask(town, "--at", "2027-03-05T22:00:00Z", page_size=1, page_seconds=4)
    assert found == [("A", "confirmed")] and 45 <= seconds < 46, (found, seconds)
    assert warnings == ["The directory couldn't be searched beyond 2.0 km (time ran out)."], warnings
    return seconds


def slow_feed(count, seconds_to_compute):
    town = [pharmacy(f"{i:05}", 53.801) for i in range(count)]
    found, warnings, seconds = ask(town, "--count", str(count), closed=["00000"], feed_seconds=lambda ids: 2.5)
    assert found == [(each["id"], "unconfirmed") for each in town[1:]], len(found)
    assert warnings[0] == FEED_RAN_OUT and 60 <= seconds < 60 + seconds_to_compute, (warnings, seconds)
    return seconds


with concurrent.futures.ThreadPoolExecutor(4) as pool:
    runs = {
        "a feed that recovers": pool.submit(feed_recovers),
        "a slow directory": pool.submit(slow_directory),
        "a slow feed, and 1,000 pharmacies": pool.submit(slow_feed, 1_000, 1),
        "a slow feed, and 20,000 pharmacies": pool.submit(slow_feed, 20_000, 5),
    }
    for name, run in runs.items():
        print(f"{name}: {run.result():.1f} s")
