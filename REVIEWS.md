# Reviews

## 8 January 2027, at 639cc0e
I ran the built program against my own servers, over loopback. I found two bugs, both narrow.

### What I tried
- 4,000 generated towns against a model that I wrote from NOTES.md: 14 zones around their clock changes,
  the date line and the pole, holidays, breaks, ties, paging, and visits and waits up to their limits.
  They agreed, except for Havana in March 2027, where the model's older zone database has other rules.
- Odd JSON (half a surrogate pair, deep nesting, repeated names, nulls), times from year 0 to 9999, odd
  cursors, URLs, names and options. Nothing panicked, and no name forged a line.
- Servers that fail, stall, drip, redirect, compress, cut a reply short or page forever. A failed feed
  always gave the label, and the limits of 45 and 60 seconds held.
- 20,000 pharmacies, all shut or all closed by the feed, with `--wait`: at most 10 seconds.

### Bugs
Each runs with `--lat 53.8 --lon -1.55 --at 2027-03-05T22:00:00Z`. Pharmacy `a` is at latitude 53.801 and
`b` at 53.812. Both are at longitude -1.55, in Europe/London, and always open.

1. **A suspension is missed if its Turkish name is in another case.** There's only `a`, which has a
   `confirmed_at` and lists `aşı` (vaccination). Run with `--service aşı`. The feed has
   `{"pharmacy_id": "a", "type": "suspension", "service": "AŞI", "from": "2027-03-05T21:00:00Z"}`.
   - Right: no pharmacy, and exit 1, as when the feed writes `Aşı`. NOTES.md says that names match
     ignoring case, and SPEC.md that the service must be available for the visit.
   - Seen: `a` is suggested, "Open for at least 7 days. Confirmed 4 days ago.", with exit 0 and no warning.
   - `İlaç` and `ilaç` do the same. And with no suspension, `--service AŞI` finds nothing and exits with 1.
2. **A confirmation is lost if it comes in a later reply.** `a` and `b` list `rx`, and `a` has no
   `confirmed_at`. Run with `--service rx --json`. Asked about `a`, the feed replies `{"changes": []}`.
   Asked next about `b`, it replies
   `{"changes": [], "confirmations": [{"pharmacy_id": "a", "at": "2027-01-08T09:00:00Z"}]}`.
   - Right: `a` is `confirmed` at that time. API.md promises "the latest confirmation from either server".
   - Seen: `a` is `unconfirmed`, and `last_confirmed_at` is null. Without `--at`, the same replies give the
     right answer. It's lost too if the first call gets a 500, though NOTES.md says that confirmations
     that could be read still apply.
   - This errs on the safe side, and takes a feed that says more than it was asked.

### For the owner to decide
I saw each of these. They may be as you want, but each could hurt someone.

These send someone to a pharmacy that may not serve them, with no label or warning:
- **A suspension that names none of the pharmacy's services is ignored.** Suspending `flu jab` with a
  no-break space or two spaces in it, or `self-care` with a no-break hyphen, leaves it confirmed.
- **`--short` gives no label to a pharmacy that was never confirmed,** though the full answer does. This is
  the open question in NOTES.md.
- **Three gaps that you've already accepted** behave as written: a closure of `P1` leaves `p1` confirmed,
  a confirmation from 2019 counts, and a holiday's own hours run until 02:00 on a closed Christmas Day.

These suggest a pharmacy that the feed would have closed, labeled unconfirmed:
- **One byte that isn't UTF-8 loses every closure in the feed's reply,** such as a Latin-1 `café` in an
  unknown field of another pharmacy's change. NOTES.md has this rule only for the directory.
- **A 500 isn't tried again,** though a 502 or a 503 is. So one passing 500 loses that call's closures.
- **A feed that takes 3.3 seconds isn't heard,** as README.md says.

These miss an open pharmacy:
- **A page over 16 MiB fails its circle,** with a warning, and API.md gives no such limit. A directory that
  listed 12,000 pharmacies with 21 services each in one page (19 MB) gave no suggestions, and exit 3.
- **`"needs_pharmacist": null` leaves a pharmacy out,** with a warning, though null is accepted for a
  listing's other optional fields. So does `"confirmed_at": ""`.
- **With `--short`, a misspelled service reads as if everything were shut.** The text says "No pharmacy within
  50.0 km has that service for the whole visit.", and only the logs say that nobody lists it.

Lastly, `"phone": ""` prints a bare `tel.`, and a line break in an address prints as `�`.
