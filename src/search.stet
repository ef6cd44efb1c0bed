// Searches the directory in widening circles, and checks the candidates against the changes feed.
import ./availability { Change, Opening }
import ./catalog { Catalog }
import ./directory { Directory }
import ./feed { Feed }
import ./pharmacy { Pharmacy }
import ./timeline { Span }
import ./travel { Meters, Mode, Place }

// Hours are worked out this far past an arrival, since some pharmacies never close.
pub const lookahead: Duration = 168h

pub type VisitLength = Duration where 1m <= it <= 24h, "must be from 1m to 24h"
pub type Count = Int where it >= 1

pub data Query {
  place: Place,
  departure: Moment,
  service: Text,
  visit_length: VisitLength,
  mode: Mode,
  max_distance: Meters,
  count: Count,
}

pub data Choice {
  pharmacy: Pharmacy,
  distance: Meters,
  arrival: Moment,
  opening: Opening,
  feed_confirmations: List<Moment> = [],
}

pub data Findings {
  choices: List<Choice> = [],
  searched: Meters = 0,             // the radius of the widest circle that was read in full
  service_is_listed: Bool = false,  // whether any pharmacy in it offers the service at all
  listed: Catalog = Catalog(),
  directory_problem: Text? = none,
  feed_problem: Text? = none,
}

const first_radius = 1_000

// Each circle is twice as wide as the last, and the final one is the limit.
fn radii(limit: Meters) -> List<Meters> {
  var all = List<Meters>(), radius = first_radius
  while radius < limit {
    all.push(radius)
    radius *= 2
  }

  all.push(limit)
  all
}

pub fn find(listings: Directory, take changes: Feed, query: Query) -> Findings {
  claim result.choices.size <= query.count
  claim every i in 1..result.choices.size {
    result.choices[i - 1].distance <= result.choices[i].distance
  }

  // No failure is forgotten, even if later calls succeed.
  claim every Feed.report(_, _, _) returned report {
    if report.problem is not none { result.feed_problem is not none }
  }

  claim if Directory.circle failed _ { result.directory_problem is not none }

  var findings = Findings {}, seen = Set<Text>()
  for radius in radii(query.max_distance) {
    // The directory may measure a little differently, so ask for 1% more than we use.
    circle = listings.circle(query.place, radius + radius.ceil_div(100)) catch e {
      findings.directory_problem = e.operator_message()
      break
    }

    findings.searched = radius
    findings.listed.add_circle(circle)
    findings.choices.retain(choice => findings.listed.pharmacies.has(choice.pharmacy.id))

    var candidates = List<Choice>()
    for _, pharmacy in findings.listed.pharmacies {
      // One that's outside this circle has to wait, since a nearer one may not be listed yet.
      distance = query.place.meters_to(pharmacy.location)
      if distance > radius or not seen.add(pharmacy.id) { continue }

      // Changes only take time away, so the feed needn't be asked about one that's shut anyway.
      if choice_at(pharmacy, distance, [], query) is some(candidate) { candidates.push(candidate) }
    }

    sort_nearest_first(edit candidates)
    for batch in candidates.chunks(feed.batch_size) {
      if findings.choices.size >= query.count { break }

      // The feed is asked even after it has failed, since it may still report a closure.
      report = changes.report(batch.map(candidate => candidate.pharmacy.id), query.departure)
      if findings.feed_problem is none { findings.feed_problem = report.problem }
      findings.choices.append(batch.filter_map(candidate => rechecked(candidate, report, query)))
    }

    if findings.choices.size >= query.count { break }
  }

  findings.service_is_listed = findings.listed.pharmacies.any((_, pharmacy) => {
    query.place.meters_to(pharmacy.location) <= findings.searched
      and pharmacy.service_named(query.service) is not none
  })

  sort_nearest_first(edit findings.choices)
  findings.choices.truncate(query.count)
  findings
}

fn sort_nearest_first(edit choices: List<Choice>) {
  choices.sort_by(choice => (choice.distance, choice.pharmacy.id[..]))
}

fn rechecked(candidate: Choice, report: feed.Report, query: Query) -> Choice? {
  id = candidate.pharmacy.id
  choice = try choice_at(candidate.pharmacy, candidate.distance, report.changes_to(id), query)
  Choice { ..choice, feed_confirmations: report.confirmations_of(id) }
}

// Returns none unless the pharmacy offers the service for the whole of a visit that follows the
// journey there.
fn choice_at(pharmacy: Pharmacy, distance: Meters, changes: [Change], query: Query) -> Choice? {
  service = try pharmacy.service_named(query.service)
  arrival = query.departure + query.mode.time_for(distance)
  regular = pharmacy.hours.timeline(pharmacy.local_zone(), Span {
    start: arrival,
    end: arrival + lookahead,
  })

  visit = Span { start: arrival, end: arrival + query.visit_length }
  opening = try availability.opening_for(regular, changes, service, visit)
  Choice { pharmacy, distance, arrival, opening }
}
