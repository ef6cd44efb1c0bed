# Notes

## Open questions
None.

## Rules that must always hold
1. I'm never sent to a pharmacy during a closure that the feed has reported, whatever its regular
   hours say, even when they run past midnight or into a holiday.
2. The service that I need is available from the moment I arrive until my visit is over.
3. If the changes feed can't be read, every suggestion and later choice tells me that it's unconfirmed.
4. I get the nearest usable pharmacies, nearest first, and none of them twice.
5. The closing time that I'm given is never later than the hours and the reported changes allow.
6. I'm never told that nothing is open when the truth is that the directory couldn't be searched, or
   that the search was cut short.
7. I never wait on the servers for more than a minute.
8. A pharmacy is never left out because of another's listing.
9. If I leave when a later choice tells me to, the service is available for my whole visit, and I never
   meet a reported closure.
10. I'm never told to wait longer than I allowed or than I need to, or when a pharmacy that's as near
    would serve me as soon.
11. While the servers say the same, asking to wait never changes which pharmacies are suggested for a
    given departure.
12. The short answer gives me the same pharmacies, in the same order, and with the same exit, as the
    full one.
13. In the short answer, each pharmacy takes exactly one line, whatever its listing holds.
14. A suspension stops the service that it names, whatever the name's case, accents, spaces or punctuation.
15. One outage of up to 2 seconds never changes my answer for a given departure, while time remains.
16. An open pharmacy is never left out over its phone number or its confirmation time.

## Other rules
- The servers speak the APIs in API.md. The spec's "time" is the departure, and travel time is added to it.
- Circles begin at 1 km and double, until there are enough choices or `--within` is reached.
- The distance searched is a whole number of meters, and every sentence gives it exactly, as in 500 m,
  1.26 km or 50.0 km. A pharmacy's own distance is rounded to 0.1 km, from 1 km up.
- Nearest means in a straight line. A tie goes by id.
- A journey is taken to be 30% longer than that line, at 4.5, 15 or 30 km/h, plus 2 minutes for a bike
  or 5 for a car, rounded up to a minute. With no `--at`, it begins when the answer is ready.
- A visit may end just as the pharmacy closes. Nobody is sent to wait outside one.
- A holiday's own hours run past midnight, even into a holiday that has none.
- A break closes the whole pharmacy, on holidays too. The feed can only take hours away, and never adds any.
- Where the clocks repeat an hour, opening and closing times take the reading that's open for less
  time. A time that the clocks skip comes as they jump. Zones come from a database built into the program.
- Service names are matched whole, ignoring case, accents, spaces, punctuation and invisible characters.
  Turkish dotted and dotless i are one letter. A name that has nothing else is blank, which `--service`
  refuses. The service is never sent to either server.
- A stroke, as in ł, and the optional vowels of Arabic and Hebrew are accents. The marks that spell Hindi,
  Thai or Japanese aren't, й isn't и, and a symbol such as + isn't punctuation.
- A change or a confirmation counts whichever of a search's replies it came in.
- A change of an unknown type counts as a closure, and so does a suspension that names no service.
- If any call to the feed fails, or any part of a reply is damaged, the feed "can't be read". The changes
  and confirmations that could be read still apply, and a pharmacy that a damaged change names is left out.
- Ids match exactly, in case and spaces too.
- An id that's repeated in one object, or written as a number, is damage, but still names its pharmacy.
- A pharmacy with no confirmation on record is unconfirmed, even if the feed was read. A confirmation
  of any age counts, and its age is shown. One that's more than 5 minutes in the future is ignored.
- A pharmacy is left out, with a warning, if any of its listings in the circles that count is damaged,
  or if two disagree on its place, zone, services or hours, even over two names for one zone. If they
  differ only in other details, those come from the first circle that lists it, and there from the
  listing with the oldest confirmation, or none.
- A listing's `phone` or `confirmed_at` that's blank, repeated or can't be read counts as absent, with no
  warning. So does a null `needs_pharmacist`, which is then true. Any other fault is damage.
- A page that isn't JSON in UTF-8 fails its circle, even if the fault is in just one listing.
- If the directory fails at a wider circle, the choices found so far are given, with a warning. None of
  that circle's pages count.
- A call is tried up to five times, within 6 seconds for the feed or 15 for the directory. One try gets
  3 seconds or 5, so a feed that needs over 3 isn't heard.
- It's tried again if it gets no reply, or a 429, 500, 502, 503 or 504. The waits are 150, 300, 600 and
  1,200 ms, or longer if the server asks. If it asks for more time than the call has, the call fails.
  A try that fails isn't logged.
- The directory gets until 45 seconds after the search begins. A circle that's needed and unfinished
  then has failed, even one that wasn't begun, and the warning says that time ran out.
- The feed gets until 60 seconds, even if that cuts a try short. If a call that's needed is unanswered
  or unmade by then, the feed can't be read. The changes that it has already reported still count.
- Calls to the feed that fail get 6.5 seconds between them in one search, with their waits. After that
  it isn't asked again. A call that begins while some of that is left gets at least one full try, so a
  dead feed may cost up to 10 seconds. Calls that it answers don't count, however many there are.
- `--wait` is from 1 minute to 168 hours of elapsed time. A pharmacy within the distance searched may be
  a later choice if it won't do on leaving at once, but would on leaving up to that much later.
- A later choice's arrival is the earliest whole minute that works, and I leave the usual journey before
  it. Its 7 days count from that arrival.
- A later choice is dropped if a suggestion or another later choice is as near and as soon. A tie on both
  goes by id. They come nearest first, and `--count` doesn't limit them.
- A later choice isn't a suggestion, so it never makes the outcome `found`.
- The feed is asked about every later choice that's given, once the suggestions are settled. Those calls
  count like any other, within the same time limits. If the feed's time or patience runs out first, the
  unmade call counts as a failed one, so the later choice is still given, unconfirmed.
- If the directory fails, later choices come from the circles that were read. A pharmacy that's left out
  is in neither list.
- With `--wait` and no `--at`, the wait counts from when the answer is ready. If the search has taken a
  second and has later choices still to ask about, it first finds a stand-in for any suggestion with
  under a minute to spare. That may take a wider circle.
- With `--wait` and no `--at`, only the circles that the final departure needs count. Any wider one that
  was read adds no pharmacy, leaves none out, gives no warning, and isn't part of the distance searched.
  What the feed said about its pharmacies still counts, and so does a call to the feed that failed.
- A short line says when the service stops, even if the doors stay open, or "for at least 7 days" if
  that isn't within 7 days of the arrival. It has no journey, arrival or confirmation time.
- If the feed can't be read, and only then, each pharmacy's short line ends with ` UNCONFIRMED.` If it was
  read, one with no confirmation on record gets no label, though the full answer gives it one.
- A short answer has no blank lines. Its warnings go to standard error, one on each line, in the full
  answer's words. They're written even if the answer is lost, and losing them doesn't change the exit.
