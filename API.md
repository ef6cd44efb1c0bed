# The servers' APIs, and the JSON output
Times are RFC 3339. Unknown fields are ignored. Each path is added to the server's URL. An id is a
string that isn't blank, and both servers have to write it in exactly the same way.

Any reply must be JSON in UTF-8, and at most 16 MiB. One that isn't is lost whole, and counts as a failed
call, even if a single listing or change is to blame.

## The directory, at DIRECTORY_URL
`GET /pharmacies?lat=53.799700&lon=-1.549200&radius_m=1010` lists at least every pharmacy in that
circle, in any order. While `next_cursor` has a value, the call is made again with `&cursor=` and it.
A cursor must be a string, and mustn't repeat within a circle, or that circle fails.

Each circle is read afresh, so a directory that ignores the radius is read again in full for each one.
One that pages forever can take gigabytes of memory before its 45 seconds run out.

```json
{
  "pharmacies": [{
    "id": "p1", "name": "Corner Chemist", "address": "2 Park Row", "phone": "0113 496 0000",
    "location": {"lat": 53.7985, "lon": -1.547},
    "time_zone": "Europe/London",
    "services": [{"name": "prescriptions"}, {"name": "self-care", "needs_pharmacist": false}],
    "hours": {
      "weekly": [{"days": ["mon", "tue", "wed", "thu", "fri"], "from": "09:00", "to": "02:00"}],
      "breaks": [{"days": ["mon", "fri"], "from": "13:00", "to": "14:00"}],
      "holidays": [
        {"date": "2027-12-24", "hours": [{"from": "09:00", "to": "12:00"}]},
        {"date": "2027-12-25"}
      ]
    },
    "confirmed_at": "2027-01-04T09:00:00Z"
  }],
  "next_cursor": null
}
```
- `phone`, `breaks`, `holidays` and `confirmed_at` are optional. `needs_pharmacist` is true by default.
  Null counts as absent for each of them, and so does a `phone` or `confirmed_at` that's blank or can't be read.
- Hours are local. A `to` that's before its `from` is on the next day. All day is `00:00` to `24:00`,
  and equal times aren't allowed.
- `days` are those on which a period begins, so a 01:00 break in Friday night's shift is on `sat`.
- An `id` may be listed again, but only with the same `location`, `time_zone`, `services` and `hours`.
- A holiday replaces that date's weekly hours, and is closed if it has none. List each date once.
  Only one that has none cuts the weekly hours of the night before at midnight.
- `holidays` belongs inside `hours`. Anywhere else it's an unknown field, and is ignored.

## The changes feed, at CHANGES_URL
`POST /changes/search` with `{"pharmacy_ids": ["p1", "p2"], "since": "2027-03-05T22:00:00.000Z"}` lists,
in one reply, all of those pharmacies' changes that haven't ended by `since`, including future ones.
A reply is taken as whole, even if it has the status 206 or a `next_cursor`.

```json
{
  "changes": [
    {"pharmacy_id": "p1", "type": "closure", "from": "2027-03-05T21:00:00Z", "until": "2027-03-06T07:00:00Z"},
    {"pharmacy_id": "p2", "type": "pharmacist_absence", "from": "2027-03-05T23:30:00Z"},
    {"pharmacy_id": "p2", "type": "suspension", "service": "self-care", "from": "2027-03-01T00:00:00Z"}
  ],
  "confirmations": [{"pharmacy_id": "p1", "at": "2027-01-08T01:48:00Z"}]
}
```
`changes` is required, even if it's empty. A change with no `until` lasts until further notice, and an
`until` has to be after its `from`. `confirmations` is optional, and says when each pharmacy last
confirmed its hours.

## What `--json` prints
| Field | Meaning |
|-|-|
| `outcome` | `found` if there's a suggestion, `none_available`, or `unknown` if none was found but some may have been missed |
| `suggestions` | the choices, nearest first |
| `later` | only with `--wait`: the later choices, nearest first, which may be none |
| `searched_m` | the radius of the widest circle that was read and counted |
| `warnings` | sentences about what couldn't be read, or a service that nobody lists |

A suggestion has its listing's `id`, `name`, `address`, `phone`, `location` and `time_zone`, and:

| Field | Meaning |
|-|-|
| `distance_m`, `travel_minutes`, `arrives_at` | the straight-line distance, and the estimated journey |
| `closes_at` | when the doors next close, even for a break, or null if not within 7 days of arrival |
| `service_until` | the same for the service, which may stop sooner |
| `status` | `confirmed` or `unconfirmed` |
| `last_confirmed_at` | the latest confirmation from either server, or null |

A later choice has a suggestion's fields, and `leaves_at`, which is when to set off. Its `travel_minutes`
is the journey alone, and its 7 days count from its own `arrives_at`.

These times are in UTC, so show them in `time_zone`.
