// What someone asks for, and whether a trip to one pharmacy would give it to them.
import ./availability { Change, Opening }
import ./feed { Report }
import ./pharmacy { Pharmacy, zone_named }
import ./timeline { Span, Timeline }
import ./travel { Meters, Mode, Place }

// Hours are worked out this far past an arrival, since some pharmacies never close.
pub const lookahead: Duration = 168h

pub type VisitLength = Duration where 1m <= it <= 24h, "must be from 1m to 24h"
pub type Wait = Duration where 1m <= it <= 168h, "must be from 1m to 168h"
pub type Count = Int where it >= 1

pub data Query {
  place: Place,
  departure: Moment,
  leaves_now: Bool = false,  // if so, the departure moves on while they wait for the answer
  service: Text,
  visit_length: VisitLength,
  mode: Mode,
  max_distance: Meters,
  count: Count,
  wait: Wait? = none,  // how long they could put off leaving
}

// It's the same request, except that someone who leaves now may have been kept waiting.
pub spec fn Query.follows(self, earlier: Query) -> Bool {
  identical(self, Query { ..earlier, departure: @departure })
    and (@departure == earlier.departure or (@leaves_now and @departure > earlier.departure))
}

pub data Choice { pharmacy: Pharmacy, distance: Meters, arrival: Moment, opening: Opening }

pub fn Query.distance_to(self, pharmacy: Pharmacy) -> Meters { @place.meters_to(pharmacy.location) }

// Returns the hours for each arrival from `earliest` until `wait` after it, and for the lookahead
// from the last of them.
pub fn regular_hours(pharmacy: Pharmacy, earliest: Moment, wait: Duration = 0s) -> Timeline {
  window = Span { start: earliest, end: earliest + wait + lookahead }
  pharmacy.hours.timeline(zone_named(pharmacy.time_zone), window)
}

// ## What makes a choice right

pub spec fn Query.arrival_at(self, pharmacy: Pharmacy) -> Moment {
  @departure + @mode.time_for(@distance_to(pharmacy))
}

// The service is available at every moment of a visit that begins on arrival.
pub spec fn is_usable(pharmacy: Pharmacy, changes: [Change], query: Query) -> Bool {
  opaque
  service = pharmacy.service_named(query.service) else return false
  arrival = query.arrival_at(pharmacy)
  regular = regular_hours(pharmacy, arrival)
  every moment: Moment {
    if arrival <= moment < arrival + query.visit_length {
      availability.is_served(regular, changes, service, moment)
    }
  }
}

pub proof fn changes_only_take_time_away(
  pharmacy: Pharmacy,
  fewer: [Change],
  more: [Change],
  query: Query,
) {
  require every change in fewer { more.has(change) }
  claim if is_usable(pharmacy, more, query) { is_usable(pharmacy, fewer, query) }
}

// The visit follows the journey and fits, and both closing times are exact.
pub spec fn Choice.is_right(self, changes: [Change], query: Query) -> Bool {
  opaque
  service = @pharmacy.service_named(query.service) else return false
  @distance == query.distance_to(@pharmacy)
    and @arrival == query.arrival_at(@pharmacy)
    and @arrival + query.visit_length <= @opening.service_ends <= @opening.closes
    and @opening.is_exact(regular_hours(@pharmacy, @arrival), changes, service, @arrival)
}

pub spec fn Choice.avoids_closures(self, changes: [Change]) -> Bool {
  every change in changes {
    if change.disruption is :closure {
      min(change.span.end, @opening.closes) <= max(change.span.start, @arrival)
    }
  }
}

pub proof fn right_choice_avoids_closures(choice: Choice, changes: [Change], query: Query) {
  require choice.is_right(changes, query)
  claim choice.avoids_closures(changes)
}

// ## Making a choice

// Returns none unless the pharmacy offers the service for the whole of a visit that follows the
// journey there.
pub fn choice_at(pharmacy: Pharmacy, reported: Report, query: Query) -> Choice? {
  claim if result is some(choice) {
    identical(choice.pharmacy, pharmacy)
      and choice.is_right(reported.changes_to(pharmacy.id), query)
  }

  claim (result is not none) == is_usable(pharmacy, reported.changes_to(pharmacy.id), query)

  service = try pharmacy.service_named(query.service)
  distance = query.distance_to(pharmacy)
  arrival = query.departure + query.mode.time_for(distance)
  visit = Span { start: arrival, end: arrival + query.visit_length }
  changes = reported.changes_to(pharmacy.id)
  opening = try availability.opening_for(regular_hours(pharmacy, arrival), changes, service, visit)
  Choice { pharmacy, distance, arrival, opening }
}
