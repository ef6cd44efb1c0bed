// Later choices: pharmacies that won't do for someone who leaves at once, but are worth waiting
// for.
import ./availability
import ./feed { Report }
import ./pharmacy { Pharmacy }
import ./shortlist { Shortlist }
import ./timeline { Span, Timeline }
import ./travel { Meters }
import ./trip { Choice, Query }

// Returns the hours for every arrival that the wait allows, and the lookahead from the last of
// them.
fn regular_hours(pharmacy: Pharmacy, earliest: Moment, wait: Duration) -> Timeline {
  window = Span { start: earliest, end: earliest + wait + trip.lookahead }
  pharmacy.hours.timeline(pharmacy.local_zone(), window)
}

// Returns the first visit that begins on a whole minute and works, if the wait allows one.
fn choice_at(pharmacy: Pharmacy, reported: Report, query: Query) -> Choice? {
  wait = try query.wait
  service = try pharmacy.service_named(query.service)
  distance = query.distance_to(pharmacy)
  earliest = query.departure + query.mode.time_for(distance)
  regular = regular_hours(pharmacy, earliest, wait)
  changes = reported.changes_to(pharmacy.id)
  serving = availability.service_hours(regular, changes, service)
  arrival = try serving.first_fit(earliest, earliest + wait, query.visit_length)
  visit = Span { start: arrival, end: arrival + query.visit_length }
  Choice {
    pharmacy,
    distance,
    arrival,
    opening: try availability.opening_for(regular, changes, service, visit),
    feed_confirmations: reported.confirmations_of(pharmacy.id),
  }
}

// Returns the pharmacies in this circle that would only do later, as far as the feed has said.
pub fn ranked_within(known: Shortlist, radius: Meters) -> List<Choice> {
  // A suggestion that's as near is also as soon, since its journey is no longer.
  suggested = known.usable.map((_, choice) => choice.distance).min()
  var choices = List<Choice>()
  for id, pharmacy in known.listed.pharmacies {
    if not known.ruled_out.has(id) { continue }
    distance = known.query.distance_to(pharmacy)
    if distance > radius or (suggested is some(nearest) and nearest <= distance) { continue }
    if choice_at(pharmacy, known.reported, known.query) is some(choice) { choices.push(choice) }
  }

  rank(edit choices)
  choices
}

// Works out again just those that the latest reply has changes for.
pub fn update(edit ranked: List<Choice>, known: Shortlist, latest: Report) {
  changed = ranked.filter(choice => latest.changes.has(choice.pharmacy.id))
  ranked.retain(choice => not latest.changes.has(choice.pharmacy.id))
  ranked.append(
    changed.filter_map(choice => choice_at(choice.pharmacy, known.reported, known.query))
  )
  rank(edit ranked)
}

fn rank(edit choices: List<Choice>) {
  choices.sort_by(choice => (choice.distance, choice.arrival, choice.pharmacy.id[..]))
}

// Drops each choice that one ahead of it is as soon as.
pub fn worthwhile(ranked: [Choice]) -> List<Choice> {
  var kept = List<Choice>()
  for choice in ranked {
    if kept.last() is some(last) and last.arrival <= choice.arrival { continue }
    kept.push(choice)
  }

  kept
}

// Returns the pharmacies to ask the feed about next. It can only put an arrival off, so there are
// none once it has been asked about all that are worthwhile.
pub fn next_batch(ranked: [Choice], known: Shortlist) -> List<Text> {
  var ids = worthwhile(ranked).map(choice => Text(choice.pharmacy.id))
  ids.retain(id => not known.asked.has(id))
  ids.truncate(feed.batch_size)

  // A feed that reports changes may put these off, and those behind them, which would take a call
  // each.
  if not ids.is_empty() and not known.reported.changes.is_empty() {
    add_runners_up(edit ids, ranked, known.asked)
  }

  ids
}

// Fills a batch with the nearest that could yet become worthwhile.
fn add_runners_up(edit ids: List<Text>, ranked: [Choice], asked: Set<Text>) {
  var to_beat: Moment? = none
  for choice in ranked {
    if ids.size == feed.batch_size { return }
    if to_beat is some(arrival) and arrival <= choice.arrival { continue }
    if asked.has(choice.pharmacy.id) {
      to_beat = choice.arrival
    } else {
      ids.push_unique(choice.pharmacy.id)
    }
  }
}
