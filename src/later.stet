// Later choices: pharmacies that won't do for someone who leaves at once, but are worth waiting
// for.
import ./availability
import ./feed { Report }
import ./pharmacy { Pharmacy }
import ./timeline { Span, Timeline }
import ./trip { Choice, Query }

// Returns the hours for every arrival that the wait allows, and the lookahead from the last of
// them.
fn regular_hours(pharmacy: Pharmacy, earliest: Moment, wait: Duration) -> Timeline {
  window = Span { start: earliest, end: earliest + wait + trip.lookahead }
  pharmacy.hours.timeline(pharmacy.local_zone(), window)
}

// Returns the first visit that begins on a whole minute and works, if the wait allows one.
pub fn choice_at(pharmacy: Pharmacy, reported: Report, query: Query) -> Choice? {
  wait = try query.wait
  service = try pharmacy.service_named(query.service)
  distance = query.distance_to(pharmacy)
  earliest = query.departure + query.mode.time_for(distance)
  regular = regular_hours(pharmacy, earliest, wait)
  changes = reported.changes_to(pharmacy.id)
  serving = availability.service_hours(regular, changes, service)
  arrival = try serving.first_fit(earliest, earliest + wait, query.visit_length)
  visit = Span { start: arrival, end: arrival + query.visit_length }
  Choice {
    pharmacy,
    distance,
    arrival,
    opening: try availability.opening_for(regular, changes, service, visit),
    feed_confirmations: reported.confirmations_of(pharmacy.id),
  }
}
