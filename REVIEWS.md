# Reviews

## 8 January 2027, at 639cc0e
I ran the built program against my own servers, over loopback. I found two bugs, both narrow.

### What I tried
- 4,000 generated towns against a model that I wrote from NOTES.md: 14 zones around their clock changes,
  the date line and the pole, holidays, breaks, ties, paging, and visits and waits up to their limits.
  They agreed, except for Havana in March 2027, where the model's older zone database has other rules.
- Odd JSON (half a surrogate pair, deep nesting, repeated names, nulls), times from year 0 to 9999, odd
  cursors, URLs, names and options. Nothing panicked, and no name forged a line.
- Servers that fail, stall, drip, redirect, compress, cut a reply short or page forever. A failed feed
  always gave the label, and the limits of 45 and 60 seconds held.
- 20,000 pharmacies, all shut or all closed by the feed, with `--wait`: at most 10 seconds.

### Bugs
Each runs with `--lat 53.8 --lon -1.55 --at 2027-03-05T22:00:00Z`. Pharmacy `a` is at latitude 53.801 and
`b` at 53.812. Both are at longitude -1.55, in Europe/London, and always open.

1. **A suspension is missed if its Turkish name is in another case.** There's only `a`, which has a
   `confirmed_at` and lists `aşı` (vaccination). Run with `--service aşı`. The feed has
   `{"pharmacy_id": "a", "type": "suspension", "service": "AŞI", "from": "2027-03-05T21:00:00Z"}`.
   - Right: no pharmacy, and exit 1, as when the feed writes `Aşı`. NOTES.md says that names match
     ignoring case, and SPEC.md that the service must be available for the visit.
   - Seen: `a` is suggested, "Open for at least 7 days. Confirmed 4 days ago.", with exit 0 and no warning.
   - `İlaç` and `ilaç` do the same. And with no suspension, `--service AŞI` finds nothing and exits with 1.
2. **A confirmation is lost if it comes in a later reply.** `a` and `b` list `rx`, and `a` has no
   `confirmed_at`. Run with `--service rx --json`. Asked about `a`, the feed replies `{"changes": []}`.
   Asked next about `b`, it replies
   `{"changes": [], "confirmations": [{"pharmacy_id": "a", "at": "2027-01-08T09:00:00Z"}]}`.
   - Right: `a` is `confirmed` at that time. API.md promises "the latest confirmation from either server".
   - Seen: `a` is `unconfirmed`, and `last_confirmed_at` is null. Without `--at`, the same replies give the
     right answer. It's lost too if the first call gets a 500, though NOTES.md says that confirmations
     that could be read still apply.
   - This errs on the safe side, and takes a feed that says more than it was asked.

### For the owner to decide
I saw each of these. They may be as you want, but each could hurt someone.

These send someone to a pharmacy that may not serve them, with no label or warning:
- **A suspension that names none of the pharmacy's services is ignored.** Suspending `flu jab` with a
  no-break space or two spaces in it, or `self-care` with a no-break hyphen, leaves it confirmed.
- **`--short` gives no label to a pharmacy that was never confirmed,** though the full answer does. This is
  the open question in NOTES.md.
- **Three gaps that you've already accepted** behave as written: a closure of `P1` leaves `p1` confirmed,
  a confirmation from 2019 counts, and a holiday's own hours run until 02:00 on a closed Christmas Day.

These suggest a pharmacy that the feed would have closed, labeled unconfirmed:
- **One byte that isn't UTF-8 loses every closure in the feed's reply,** such as a Latin-1 `café` in an
  unknown field of another pharmacy's change. NOTES.md has this rule only for the directory.
- **A 500 isn't tried again,** though a 502 or a 503 is. So one passing 500 loses that call's closures.
- **A feed that takes 3.3 seconds isn't heard,** as README.md says.

These miss an open pharmacy:
- **A page over 16 MiB fails its circle,** with a warning, and API.md gives no such limit. A directory that
  listed 12,000 pharmacies with 21 services each in one page (19 MB) gave no suggestions, and exit 3.
- **`"needs_pharmacist": null` leaves a pharmacy out,** with a warning, though null is accepted for a
  listing's other optional fields. So does `"confirmed_at": ""`.
- **With `--short`, a misspelled service reads as if everything were shut.** The text says "No pharmacy within
  50.0 km has that service for the whole visit.", and only the logs say that nobody lists it.

Lastly, `"phone": ""` prints a bare `tel.`, and a line break in an address prints as `�`.

## 8 January 2027, a second review, at bf14903
I ran the built program against my own servers, where the first review hadn't looked. I found no new
bug. The code hasn't changed, so the two above are still open.

### What I tried
- 600 generated towns on the real clock, with no `--at`, slow servers, and pharmacies that open or close
  during the search, with and without `--wait`. All agreed with a model, for leaving when the answer came.
- Closing times around each clock change of 2027, 2040 and 9000, in 201 zones. They agreed with a model,
  except in 15 zone names, such as Vancouver, Casablanca and Chisinau. I put that down to the model's older
  zone database, since the program's clocks there don't change when the model's do.
- 20,000 pharmacies with 21 services and 14 holidays each, on the real clock, with `--wait 168h` or
  `--count 20000`: at most 11 seconds.
- HTTPS with a good, an untrusted and a misnamed certificate, a key in the URL (it wasn't printed), both
  APIs on one host, 429s, byte order marks, and many ways to write a time, a date, a zone or an option.
- Closed, full and non-blocking output streams, and the ticket's six cases.

### For the owner to decide
I saw each of these. They may be as you want, but each could hurt someone. They run with the first
review's place, time and pharmacies, and `--service rx`, unless they say otherwise.

These send someone to a pharmacy that may not serve them, with no label or warning:
- **A suspension in Greek capitals is missed,** much as in bug 1 above. Greek drops its accents in
  capitals, so suspending `ΕΜΒΟΛΙΟ` leaves `εμβόλιο` suggested. So does `women’s health`, with a curly
  apostrophe, for `women's health`.
- **A feed that says its reply is partial is taken as fully read.** With status 206 or a `next_cursor`, and
  `"changes": []`, `a` is confirmed. API.md rules such a feed out, but nothing would notice one.
- **A misplaced holiday is ignored,** as an unknown field. With `holidays` beside `hours` and not inside
  it, `a` is "Open for at least 7 days" on its closed day.

This suggests a pharmacy that the feed would have closed, labeled unconfirmed:
- **A call's three tries are used up in a third of a second,** though it's allowed 6 or 15 seconds. If the
  feed replies 503 for half a second and is then well, it isn't asked about `a` again, and `a`'s closure is
  missed. The same half second at the directory gives no suggestions, and exit 3.

These miss an open pharmacy, and the reader isn't told:
- **A change of an unknown type closes the pharmacy silently.** `"type": "extended_hours"` for `a` gives
  "No pharmacy within 50.0 km has that service", exit 1, and no warning, even in the logs.
- **A fault in a detail leaves the pharmacy out.** If `a`'s `phone` is a number, `--short` sends the reader
  33 km to the next one, and only the logs say that one was left out.
- **All day written as `00:00` to `23:59` shuts for a minute each night.** Leaving at 23:40 finds nothing,
  with exit 1.

These give no suggestions, and exit 3, from a directory that API.md allows:
- **A cursor that's a number, or that stays the same from page to page,** as a scroll id may. `"next_cursor": 2`
  fails the circle, and so does `"scroll1"` twice, though the third page is the last.
- **A directory that ignores the radius is read again in full for each circle.** With 12,000 listings, 100
  to a page at 150 ms, time ran out beyond 2 km. An open pharmacy at 3.3 km had been listed three times.

Lastly:
- **A directory that pages forever took 6.5 GiB of memory** before its 45 seconds ran out. It sent the same
  500 listings with a new cursor each time. That could take down a machine that runs several searches.
- **A mistyped year isn't noticed.** `--at 2026-03-05T22:00:00Z` is answered for last March with no warning,
  and the text gives no year.
- **`0001-01-01T00:00:00Z`, which some servers write for "never", counts as a confirmation.** The status
  is `confirmed`, "739988 days ago".
