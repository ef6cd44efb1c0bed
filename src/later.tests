import json
import time
import ./availability { Change, Disruption }
import ./fakes
import ./travel { Place }

fn march(day_and_time: Str) -> Moment {
  time.parse("2027-03-{day_and_time}Z") else panic("not a time")
}

fn change(take disruption: Disruption, from: Str, until: Str) -> Change {
  Change { disruption, span: Span { start: march(from), end: march(until) } }
}

// The pharmacy is 5 minutes away, and opens from 09:00 to 18:00. Returns the arrival for someone
// who could leave at 22:00 on the 5th, when it then closes, and when the service ends.
fn visit(wait: trip.Wait, take changes: List<Change> = []) -> (Moment, Moment, Moment)? {
  listing = """
    \{"id": "a", "name": "Quay", "address": "1 Quay Street", "location": \{"lat": 0, "lon": 0\},
     "time_zone": "UTC", "services": [\{"name": "flu"\}],
     "hours": {fakes.daily("09:00", "18:00")}\}
    """
  query = Query {
    place: Place { lat: 0.0, lon: 0.0 },
    departure: march("05T22:00:00"),
    service: "flu",
    visit_length: 15m,
    mode: :drive,
    max_distance: 1_000,
    count: 1,
    wait,
  }

  reported = Report { changes: Map.of_pairs([("a", changes)]) }
  choice =
    try first_visit(pharmacy.from_listing(json.decode<json.RawJson>(listing)), reported, query)
  (choice.arrival, choice.opening.closes, choice.opening.service_ends)
}

test "the wait puts off the departure, and may be used to the full" {
  expect visit(10h + 55m) == (march("06T09:00:00"), march("06T18:00:00"), march("06T18:00:00"))
  expect visit(10h + 55m - 1s) is none
}

test "a change is waited out to the next whole minute, and a short opening is skipped" {
  changes = [
    change(:suspension("flu"), "06T09:35:00", "06T10:00:01"),
    change(:closure, "06T08:00:00", "06T09:20:30"),
    change(:suspension("other"), "06T00:00:00", "07T00:00:00"),
    change(:pharmacist_absence, "06T10:16:00", "06T11:00:00"),
  ]
  expect visit(24h, changes) == (march("06T10:01:00"), march("06T18:00:00"), march("06T10:16:00"))
}
