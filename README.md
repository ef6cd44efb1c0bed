# Open When You Arrive
This command tells you where to find a pharmacy tonight. You give it a place, a time and the service that
you need, and it lists the nearest pharmacies that will be open, and offering that service, for the whole
of your visit. It's meant for a health service's app to run, and it can print for a person, for a program
or for a text message.

It asks two servers. A directory lists the pharmacies, with their weekly hours, holidays and breaks, and
a separate feed reports changes at short notice, such as closures and pharmacists' absences. The command
searches the directory in widening circles, adds your travel time, and checks each candidate with the feed.

## Running it
`DIRECTORY_URL` and `CHANGES_URL` say where the two servers are. To try it, run these lines in the
project's folder. They build the command, start a demo that plays both servers for ten minutes, with
made-up pharmacies in Leeds, and ask where to take a prescription at 22:00 on a Friday.

    stet build
    python3 demo/servers.py 8080 &
    sleep 1
    export DIRECTORY_URL=http://127.0.0.1:8080 CHANGES_URL=http://127.0.0.1:8080
    tmp/main --lat 53.7997 --lon -1.5492 --service prescriptions --at 2027-03-05T22:00:00Z

It prints the two that will do. Of the two that are nearer, one is shut by then, and the feed has closed
the other.

```
1. Late Night Pharmacy, 40 Otley Road
   3.0 km, about 13 min by car. Arrive Fri 5 Mar 22:13 GMT.
   Closes Sat 6 Mar 01:00 GMT, but this service stops Fri 5 Mar 23:30 GMT.
   Confirmed 12 minutes ago.

2. Ring Road Pharmacy, 9 Ring Road
   5.5 km, about 20 min by car. Arrive Fri 5 Mar 22:20 GMT.
   Open for at least 7 days.
   Confirmed 12 minutes ago.
```

| Option | Meaning | Default |
|-|-|-|
| `--lat` | where you are, in degrees north | required |
| `--lon` | where you are, in degrees east | required |
| `--service` | what you need, as the directory names it | required |
| `--at` | when you leave, with an offset from UTC | as soon as the answer comes |
| `--by` | `walk`, `bike` or `drive` | `drive` |
| `--visit` | how long you need there, from `1m` to `24h` | `15m` |
| `--within` | how far to search, in km in a straight line | 5 on foot, 15 by bike, 50 by car |
| `--count` | how many to suggest | 3 |
| `--wait` | how long you could put off leaving, from `1m` to `168h` | no later choices |
| `--json` | print JSON, as [API.md](API.md) describes | |
| `--short` | print one line for each pharmacy; not with `--json` | |

It exits with 0 if it has suggestions, 1 if no pharmacy will do, 2 for a wrong option or setting, 3 if
it found none but may have missed some, and 4 if its output was lost. [API.md](API.md) also says what
the two servers have to speak, and [NOTES.md](NOTES.md) has the finer rules.

## If you can wait
With `--wait`, the suggestions are followed by the pharmacies that are worth leaving later for:

    tmp/main --lat 53.7997 --lon -1.5492 --service prescriptions --at 2027-03-05T22:00:00Z \
      --count 1 --wait 12h

```
1. Late Night Pharmacy, 40 Otley Road
   3.0 km, about 13 min by car. Arrive Fri 5 Mar 22:13 GMT.
   Closes Sat 6 Mar 01:00 GMT, but this service stops Fri 5 Mar 23:30 GMT.
   Confirmed 12 minutes ago.

If you can wait:

2. Corner Chemist, 2 Park Row
   197 m, about 6 min by car. Leave Sat 6 Mar 08:54 GMT, and arrive Sat 6 Mar 09:00 GMT.
   Closes Sat 6 Mar 13:00 GMT.
   Confirmed 12 minutes ago.

3. Station Pharmacy, 1 City Square
   534 m, about 7 min by car. Leave Sat 6 Mar 06:53 GMT, and arrive Sat 6 Mar 07:00 GMT.
   Closes Sun 7 Mar 02:00 GMT.
   Confirmed 12 minutes ago.
```

These are called later choices. Each is at the first whole minute that works for your whole visit, and
they come nearest first. One is dropped if a suggestion or another later choice is as near and as soon,
so each is further and sooner than the one before. They aren't suggestions, so `--count` doesn't limit
them, and they never make the exit 0.

## For a text message
With `--short`, each pharmacy takes one line, which says how long the service lasts:

    tmp/main --lat 53.7997 --lon -1.5492 --service prescriptions --at 2027-03-05T22:00:00Z \
      --wait 12h --short

```
1. Late Night Pharmacy, 40 Otley Road: 3.0 km, until Fri 5 Mar 23:30 GMT.
2. Ring Road Pharmacy, 9 Ring Road: 5.5 km, for at least 7 days.
If you can wait:
3. Corner Chemist, 2 Park Row: 197 m, leave Sat 6 Mar 08:54 GMT, until Sat 6 Mar 13:00 GMT.
4. Station Pharmacy, 1 City Square: 534 m, leave Sat 6 Mar 06:53 GMT, until Sun 7 Mar 02:00 GMT.
```

The pharmacies, their order and the exit are those of the full answer. If the changes feed can't be read,
each pharmacy's line ends with `UNCONFIRMED.` Warnings go to standard error, one on each line.

## Holidays
A holiday's hours replace the weekly hours that begin on its date. Weekly hours that run past midnight
into a holiday are cut at midnight only if that holiday has no hours. If it has any, the night runs to
its usual end. Breaks and reported changes still apply. So a pharmacy that closes early the evening
before a holiday has to list that date too.

## Limits
Some limits come from slow or failing servers:
- The directory gets until 45 seconds after the search begins, and the feed until 60. You then get what
  was found so far, with a warning that time ran out.
- A server that refuses connections, or replies 429, 500, 502, 503 or 504, for up to 2 seconds is waited
  for. A longer outage may give a warning, as may one that a time limit cuts into.
- A feed that needs over 3 seconds to reply isn't heard, so a pharmacy that it would have closed can be
  suggested, as unconfirmed.
- Three calls that fail on every try can use up the feed's patience. It isn't asked again, so closures
  that later calls would have reported are missed, and the whole answer is unconfirmed.

Others come from taking you and the servers at your word:
- Ids match exactly. If the directory lists `p1` and the feed closes `P1`, then `p1` is still suggested,
  and may be shown as confirmed.
- Service names match if they're the same apart from case, accents, spaces and punctuation, so `dose 1.5`
  and `dose 15` are one service. Other wording, such as `flu vaccine` for `flu jab`, is another service,
  so suspending it leaves the pharmacy suggested.
- A change of an unknown type, even one such as `extended_hours`, closes its pharmacy, with no warning.
- Hours from `00:00` to `23:59` shut for a minute each night, so no visit can span midnight.
- An `--at` in the past gets no warning. A confirmation of any age counts, even one from the year 1.

Two come from the printing:
- With `--short`, only standard error says that nobody lists the service, so the text for a misspelled
  service reads as if everything were shut.
- Except in JSON, a line break in a name or an address prints as the replacement character, U+FFFD.

[API.md](API.md) gives the limits on what the servers may send.

## What's proved
`stet prove` proves these rules of the answer, before it's printed, for every search that ends without a
crash:
- **You're never sent into a reported closure.** No closure that was read from the feed falls between
  your arrival and the closing time that you're given, or in the next 7 days if there's none.
- **The service lasts for your visit,** which starts after the journey. Each suggestion comes from the
  directory, and its closing times follow exactly from its own hours and reported changes.
- **If the feed can't be read, every suggestion and later choice is unconfirmed.** That covers a failed
  call, and a reply with a damaged change or confirmation. The reply's other changes still count.
- **You get the nearest usable pharmacies,** nearest first, none twice, and no more than you asked for.
  The search widens until it has enough, reaches its limit, or the directory fails or runs out of time.
- **A pharmacy is never left out because of another's listing.** It's only left out if one of its own
  listings is damaged, or two of them disagree.
- **You're shown the latest confirmation that the search kept** from the feed, or a later one, unless it's
  from the future.
- **You're never told that nothing is available** if either server couldn't be read in time, or a
  listing was left out.
- **A later choice works if you leave when it says.** The service lasts for your visit, and no reported
  closure comes before the closing time that you're given. The feed was asked about it, or else it's
  unconfirmed.
- **You're never told to wait longer than you allowed, or than you need to.** A later choice won't do at
  once, and its arrival is the first whole minute that works. It's nearer than every suggestion, and no
  other later choice is as near and as soon.
- **Nothing that's worth waiting for is missed.** A pharmacy that would do within the wait is only passed
  over for a suggestion that's as near, or a later choice that's as near and as soon.
- **The servers are only called during the one search,** which is where the time limit is set.

A little of the printing is proved too. Short and full answers are built from one list, which has each
pharmacy once and in order. A pharmacy's short line has no line feed or carriage return inside it, and
ends with `UNCONFIRMED.` if the feed can't be read.

The rules cover only what was read. A reply that's lost whole, as API.md describes, counts as a failed
call, so none of its pharmacies or closures are used. "Nearest" and "nothing is missed" are about the
pharmacies within the distance searched that weren't left out. With `--wait` and no `--at`, wider circles
may have been read and not counted.

A few assumptions are checked as it runs, and it would crash if one were false. It checks that a zone
exists, that a distance fits on Earth, that a date is in the calendar, that the feed is only asked about
listed pharmacies, and that the circles are read in order, and no further than the last.

## What's only tested
The proofs rely on some of these, so a mistake here could still give a wrong answer.
- **Reading the options and the servers' JSON is only tested.** That includes what counts as damage, which
  pharmacy a damaged part names, what each kind of change means, and that a phone or a confirmation time
  that can't be read isn't damage.
- **Gathering the listings is only tested.** Tests check that the directory is asked for the right place
  and radius, that its pages are followed, whether two listings disagree, and that a damaged listing
  always leaves its pharmacy out. If the directory fails partway, they check that the distance searched
  takes in every circle that was read.
- **Working out hours and journeys is only tested.** That covers turning local hours, holidays, breaks and
  clock changes into spans of time. It also covers distances, how far `--within` reaches, travel times,
  and that with no `--at` the journey begins just as the answer is ready.
- **Which service names match is only tested,** and so is how a tie is broken.
- **Finding the confirmations is only tested.** Tests check that the search keeps those of every reply,
  and that the time you're shown is exactly the latest from either server.
- **The time limits are only tested,** and so is that a brief outage changes nothing.
- **That asking to wait costs you nothing is only tested.** Tests check that `--wait` changes no suggestion,
  whatever the wider circles say, that it takes none of the suggestions' time, and that it makes few calls.
- **The exit code and the rest of the printing are only tested,** with or without `--short`. That includes
  the warnings, the distance searched and Unicode's other line breaks.

`stet test --scripts` runs the tests. Those of the whole command are in src/command_tests/, which has a
file for each subject. They compare it with a minute-by-minute model, on generated towns in five zones
around their clock changes, by each way of travel, with and without a wait. They also run it against slow
servers and under simulated network faults, and test/over_http.py runs it over real sockets on 20,000
pharmacies. slow/time_limits.py tries the time limits on the real clock, and is run by hand since it takes
a minute.
