"""Stands in for both the directory and the changes feed, with a few made-up pharmacies in Leeds.

    python3 demo/servers.py [PORT]

It listens on the loopback address, and stops after ten minutes.
"""
import datetime
import http.server
import json
import math
import sys
import threading
import time
import urllib.parse

WEEK = ["mon", "tue", "wed", "thu", "fri", "sat", "sun"]
PAGE_SIZE = 500


def daily(start, end):
    return [{"days": WEEK, "from": start, "to": end}]


def listing(id, name, address, lat, lon, **hours):
    return {
        "id": id,
        "name": name,
        "address": address,
        "location": {"lat": lat, "lon": lon},
        "time_zone": "Europe/London",
        "services": [{"name": "prescriptions"}, {"name": "self-care", "needs_pharmacist": False}],
        "hours": hours,
    }


PHARMACIES = [
    listing("p1", "Corner Chemist", "2 Park Row", 53.7985, -1.5470,
            weekly=daily("09:00", "18:00"), breaks=daily("13:00", "14:00")),
    listing("p2", "Station Pharmacy", "1 City Square", 53.7950, -1.5475, weekly=daily("07:00", "02:00")),
    listing("p3", "Late Night Pharmacy", "40 Otley Road", 53.8210, -1.5780,
            weekly=daily("08:00", "01:00"), holidays=[{"date": "2027-12-25"}]),
    listing("p4", "Ring Road Pharmacy", "9 Ring Road", 53.8480, -1.5330, weekly=daily("00:00", "24:00")),
]
CHANGES = [
    {"pharmacy_id": "p2", "type": "closure", "from": "2027-03-05T21:00:00Z", "until": "2027-03-06T07:00:00Z"},
    {"pharmacy_id": "p3", "type": "pharmacist_absence",
     "from": "2027-03-05T23:30:00Z", "until": "2027-03-06T08:00:00Z"},
]


def meters_between(lat, lon, location):
    """Treats the ground as flat, which is close enough across one town."""
    east = (location["lon"] - lon) * math.cos(math.radians(lat))
    return math.hypot(location["lat"] - lat, east) * 111_195


def serve(port, pharmacies=PHARMACIES, changes=CHANGES, more_confirmations=()):
    """Starts the server in the background, and returns it."""

    class Handler(http.server.BaseHTTPRequestHandler):
        def do_GET(self):
            url = urllib.parse.urlsplit(self.path)
            if url.path != "/pharmacies":
                return self.send_error(404)
            query = dict(urllib.parse.parse_qsl(url.query))
            lat, lon, radius = (float(query[name]) for name in ("lat", "lon", "radius_m"))
            inside = [each for each in pharmacies if meters_between(lat, lon, each["location"]) <= radius]
            start = int(query.get("cursor", 0))
            end = start + PAGE_SIZE
            self.reply({"pharmacies": inside[start:end], "next_cursor": str(end) if end < len(inside) else None})

        def do_POST(self):
            ids = set(json.loads(self.rfile.read(int(self.headers["Content-Length"])))["pharmacy_ids"])
            if self.path != "/changes/search":
                return self.send_error(404)
            confirmed = datetime.datetime.now(datetime.timezone.utc) - datetime.timedelta(minutes=12)
            self.reply({
                "changes": [change for change in changes if change["pharmacy_id"] in ids],
                "confirmations": [{"pharmacy_id": id, "at": confirmed.isoformat()} for id in ids]
                + list(more_confirmations),
            })

        def reply(self, value):
            body = json.dumps(value).encode()
            self.send_response(200)
            self.send_header("Content-Type", "application/json")
            self.send_header("Content-Length", str(len(body)))
            self.end_headers()
            self.wfile.write(body)

        def log_message(self, *_):
            pass

    server = http.server.ThreadingHTTPServer(("127.0.0.1", port), Handler)
    threading.Thread(target=server.serve_forever, daemon=True).start()
    return server


if __name__ == "__main__":
    serve(int(sys.argv[1]) if len(sys.argv) > 1 else 8080)
    time.sleep(600)
