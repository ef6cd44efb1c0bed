# Notes

## Open questions
None.

## Rules that must always hold
1. I'm never sent to a pharmacy during a closure that the feed has reported, whatever its regular
   hours say, even when they run past midnight or into a holiday. That goes for later choices too.
2. If I leave when I'm told to, for a suggestion or a later choice, the service that I need is available
   from the moment I arrive until my visit is over.
3. If the changes feed can't be read, every suggestion and later choice tells me that it's unconfirmed.
4. I get the nearest usable pharmacies, nearest first, and none of them twice.
5. The closing time that I'm given is never later than the hours and the reported changes allow.
6. I'm never told that nothing is open when the truth is that the directory couldn't be searched, or
   that the search was cut short.
7. I never wait on the servers for more than a minute.
8. An open pharmacy is never left out because of another's listing, or over its own phone number or
   confirmation time.
9. I'm never told to wait longer than I allowed or than I need to, or when a pharmacy that's as near
   would serve me as soon.
10. While the servers say the same, asking to wait never changes which pharmacies are suggested for a
    given departure.
11. The short answer gives me the same pharmacies, in the same order, and with the same exit, as the
    full one. Each takes exactly one line, whatever its listing holds.
12. A suspension stops the service that it names, whatever the name's case, accents, spaces or punctuation.
13. One outage of up to 2 seconds never changes my answer for a given departure, while time remains.

## Other rules
### Distance and travel
- Circles begin at 1 km and double, until there are enough choices or `--within` is reached.
- Nearest means in a straight line. A tie goes by id, as does a tie between later choices on both
  distance and arrival.
- The distance searched is a whole number of meters, and every sentence gives it exactly, as in 500 m,
  1.26 km or 50.0 km. A pharmacy's own distance is rounded to 0.1 km, from 1 km up.
- A journey is taken to be 30% longer than the straight line, at 4.5, 15 or 30 km/h, plus 2 minutes for
  a bike or 5 for a car, rounded up to a minute.

### Hours
- A visit may end just as the pharmacy closes. Nobody is sent to wait outside one.
- A holiday's own hours run past midnight, even into a holiday that has none.
- A break closes the whole pharmacy. The feed can only take hours away, and never adds any.
- Where the clocks repeat an hour, opening and closing times take the reading that's open for less
  time. A time that the clocks skip comes as they jump. Zones come from a database built into the program.

### Service names
- Invisible characters don't count in a name, and Turkish dotted and dotless i are one letter. A stroke,
  as in ł, and the optional vowels of Arabic and Hebrew are accents. The marks that spell Hindi, Thai or
  Japanese aren't, й isn't и, and a symbol such as + isn't punctuation.
- A name is blank if nothing in it counts. `--service` refuses one, and a suspension whose service is
  blank or missing counts as a closure.
- The service is never sent to either server.

### What the servers say
- A pharmacy is left out of both lists, with a warning, if any of its listings in the circles that count
  is damaged, or if two disagree on its place, zone, services or hours, even over two names for one zone.
  If they differ only in other details, those come from the first circle that lists it, and there from
  the listing with the oldest confirmation, or none.
- A listing's `phone` or `confirmed_at` that's blank, repeated or can't be read counts as absent, with no
  warning. So does a null `needs_pharmacist`, which is then true. Any other fault is damage.
- An id that's repeated in one object, or written as a number, is damage, but still names its pharmacy.
- A change or a confirmation that could be read counts, whichever of a search's replies it came in, and
  even if the feed otherwise can't be read. A pharmacy that a damaged change names is left out.
- A pharmacy with no confirmation on record is unconfirmed, even if the feed was read. A confirmation
  of any age counts, but one that's more than 5 minutes in the future is ignored.

### Slow and failing servers
- A call is tried up to five times, if it gets no reply or a 429, 500, 502, 503 or 504. The waits are 150,
  300, 600 and 1,200 ms, or longer if the server asks. If it asks for more time than the call has, the
  call fails. A try that fails isn't logged.
- A call to the directory gets 15 seconds, and each try 5. A circle fails if one of its calls does, or if
  it's needed and unfinished when the directory's time runs out, even if it wasn't begun. None of its
  pages count, and both lists come from the circles before it, with a warning.
- A call to the feed gets 6 seconds. Calls that fail share the feed's patience, which is 6.5 seconds with
  their waits, and calls that it answers use none. A call that begins while some is left gets at least
  one full try, so a dead feed may cost up to 10 seconds. Only the end of the search's minute cuts a try
  short. Once that minute or the patience is over, a call that's needed isn't made, and counts as failed.

### Waiting
- `--wait` is elapsed time. A pharmacy within the distance searched may be a later choice if it won't do
  on leaving at once, but would on leaving up to that much later. I leave the usual journey before its
  arrival, and its 7 days count from that arrival.
- The feed is asked about every later choice that's given, once the suggestions are settled. Those calls
  count like any other, so if one fails, the later choice is still given, unconfirmed.
- With no `--at`, the wait counts from when the answer is ready. If the search has taken a second and has
  later choices still to ask about, it first finds a stand-in for any suggestion with under a minute to
  spare, which may take a wider circle. Only the circles that the final departure needs count. Any wider
  one adds no pharmacy, leaves none out, gives no warning, and isn't part of the distance searched. What
  the feed said about its pharmacies still counts, and so does a call to the feed that failed.

### The short answer
- It has no blank lines, and no journey, arrival or confirmation time. A line says when the service
  stops, even if the doors stay open, or "for at least 7 days" if that isn't within 7 days of the arrival.
  It only ends with ` UNCONFIRMED.` if the feed can't be read, and not for want of a confirmation on
  record. The warnings are in the full answer's words. They're written even if the answer is lost, and
  losing them doesn't change the exit.
