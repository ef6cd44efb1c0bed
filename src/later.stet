// Later choices: pharmacies that won't do for someone who leaves at once, but are worth waiting
// for.
import ./availability
import ./feed { Report }
import ./pharmacy { Pharmacy }
import ./shortlist { Shortlist }
import ./timeline { Span, Timeline }
import ./travel { Meters }
import ./trip { Choice, Query }

// Returns the hours for every arrival that the wait allows, and the lookahead from the last of
// them.
fn regular_hours(pharmacy: Pharmacy, earliest: Moment, wait: Duration) -> Timeline {
  window = Span { start: earliest, end: earliest + wait + trip.lookahead }
  pharmacy.hours.timeline(pharmacy.local_zone(), window)
}

// Returns the first visit that begins on a whole minute and works, if the wait allows one.
fn choice_at(pharmacy: Pharmacy, reported: Report, query: Query) -> Choice? {
  wait = try query.wait
  service = try pharmacy.service_named(query.service)
  distance = query.distance_to(pharmacy)
  earliest = query.departure + query.mode.time_for(distance)
  regular = regular_hours(pharmacy, earliest, wait)
  changes = reported.changes_to(pharmacy.id)
  serving = availability.service_hours(regular, changes, service)
  arrival = try serving.first_fit(earliest, earliest + wait, query.visit_length)
  visit = Span { start: arrival, end: arrival + query.visit_length }
  Choice {
    pharmacy,
    distance,
    arrival,
    opening: try availability.opening_for(regular, changes, service, visit),
    feed_confirmations: reported.confirmations_of(pharmacy.id),
  }
}

// Returns the pharmacies in this circle that would only do later, as far as the feed has said.
pub fn ranked_within(known: Shortlist, radius: Meters) -> List<Choice> {
  // A suggestion that's as near is also as soon, since its journey is no longer.
  suggested = known.usable.map((_, choice) => choice.distance).min()
  var choices = List<Choice>()
  for id, pharmacy in known.listed.pharmacies {
    if not known.ruled_out.has(id) { continue }
    distance = known.query.distance_to(pharmacy)
    if distance > radius or (suggested is some(nearest) and nearest <= distance) { continue }
    if choice_at(pharmacy, known.reported, known.query) is some(choice) { choices.push(choice) }
  }

  rank(edit choices)
  choices
}

fn rank(edit choices: List<Choice>) {
  choices.sort_by(choice => (choice.distance, choice.arrival, choice.pharmacy.id[..]))
}

// Drops each choice that one ahead of it is as soon as.
pub fn worthwhile(ranked: [Choice]) -> List<Choice> {
  var kept = List<Choice>()
  for choice in ranked {
    if kept.last() is some(last) and last.arrival <= choice.arrival { continue }
    kept.push(choice)
  }

  kept
}

// Returns the pharmacies to ask the feed about next. It can only put an arrival off, so it needn't
// be asked about one that isn't worthwhile even now.
pub fn next_batch(ranked: [Choice], asked: Set<Text>) -> List<Text> {
  ids = worthwhile(ranked).map(choice => Text(choice.pharmacy.id))
  ids.filter(id => not asked.has(id)).first_items(feed.batch_size)
}
