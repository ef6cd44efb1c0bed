# Open When You Arrive
Finds the nearest pharmacies that will be open, and offering the service that you need, for the whole
of your visit. It searches a directory in widening circles, adds travel time, and checks weekly hours,
holidays and breaks, and then a separate feed of closures and pharmacist absences.

## Running it
Build it with `stet build`, and try it against the demo's made-up pharmacies:

    python3 demo/servers.py 8080 &
    sleep 1
    export DIRECTORY_URL=http://127.0.0.1:8080 CHANGES_URL=http://127.0.0.1:8080
    tmp/main --lat 53.7997 --lon -1.5492 --service prescriptions --at 2027-03-05T22:00:00Z

```
1. Late Night Pharmacy, 40 Otley Road
   3.0 km, about 13 min by car. Arrive Fri 5 Mar 22:13 GMT.
   Closes Sat 6 Mar 01:00 GMT, but this service stops Fri 5 Mar 23:30 GMT.
   Confirmed 12 minutes ago.

2. Ring Road Pharmacy, 9 Ring Road
   5.5 km, about 20 min by car. Arrive Fri 5 Mar 22:20 GMT.
   Open for at least 7 days.
   Confirmed 12 minutes ago.
```

| Option | Meaning | Default |
|-|-|-|
| `--at` | when you leave, with an offset from UTC | now |
| `--by` | `walk`, `bike` or `drive` | `drive` |
| `--visit` | how long you need there, from `1m` to `24h` | `15m` |
| `--within` | how far to search, in km in a straight line | 5 on foot, 15 by bike, 50 by car |
| `--count` | how many to suggest | 3 |
| `--json` | print JSON, as [API.md](API.md) describes | |

It exits with 0 if it has suggestions, 1 if no pharmacy will do, 2 for a wrong option or setting, 3 if
it found none but may have missed some, and 4 if its output was lost. [API.md](API.md) also says what
the two servers have to speak, and [NOTES.md](NOTES.md) has the finer rules.

## What's proved, and what's tested
Proved, for every input:
- Given a pharmacy's opening spans and its changes, a visit is accepted exactly when the service is
  available at every moment of it. It never overlaps a closure, or the absence of a pharmacist whom it
  needs. The times found for the doors closing and the service stopping are exact for those spans.
- The search remembers any failed call to the feed or the directory. An answer made from a search with
  a feed problem marks every suggestion unconfirmed. One made from a search with a directory problem
  never has the outcome that nothing is available.
- Suggestions are in order of distance, and there are no more than you asked for.

Only tested: turning local hours, holidays and clock changes into spans; reading the servers' replies,
noticing damage in them, and giving each pharmacy its own changes; matching service names; distances
and travel times; that no nearer pharmacy is missed and none is repeated; confirmation times; and
printing. The whole command is compared with a minute-by-minute model on generated towns, run under
simulated network faults, and run over real sockets on 20,000 pharmacies.
