// Later choices: pharmacies that won't do for someone who leaves at once, but are worth waiting
// for.
import ./availability
import ./catalog { Catalog }
import ./feed { Report }
import ./pharmacy { Pharmacy }
import ./shortlist { Shortlist }
import ./timeline { Span }
import ./travel { Meters }
import ./trip { Choice, Query, regular_hours }

part proofs/later

// ## What makes later choices right

// The wait allows this arrival, and the service is available at every moment of the visit.
spec fn works(pharmacy: Pharmacy, reported: Report, query: Query, arrival: Moment) -> Bool {
  opaque
  wait = query.wait else return false
  service = pharmacy.service_named(query.service) else return false
  earliest = query.arrival_at(pharmacy)
  regular = regular_hours(pharmacy, earliest, wait)
  changes = reported.changes_to(pharmacy.id)
  earliest <= arrival <= earliest + wait
    and timeline.is_whole_minute(arrival)
    and arrival < arrival + query.visit_length
    and every moment: Moment {
      if arrival <= moment < arrival + query.visit_length {
        availability.is_served(regular, changes, service, moment)
      }
    }
}

// The arrival is the first that works, and both closing times are exact.
spec fn is_first_visit(choice: Choice, reported: Report, query: Query) -> Bool {
  opaque
  wait = query.wait else return false
  service = choice.pharmacy.service_named(query.service) else return false
  regular = regular_hours(choice.pharmacy, query.arrival_at(choice.pharmacy), wait)
  changes = reported.changes_to(choice.pharmacy.id)
  choice.distance == query.distance_to(choice.pharmacy)
    and choice.arrival + query.visit_length <= choice.opening.service_ends <= choice.opening.closes
    and choice.opening.is_exact(regular, changes, service, choice.arrival)
    and works(choice.pharmacy, reported, query, choice.arrival)
    and every other: Moment {
      if works(choice.pharmacy, reported, query, other) { choice.arrival <= other }
    }
}

// Whatever the hours say, the wait is no longer than allowed, and no closure comes before closing
// time.
pub spec fn is_harmless(choice: Choice, reported: Report, query: Query) -> Bool {
  journey = query.mode.time_for(choice.distance)
  query.wait is some(wait)
    and query.departure <= choice.arrival - journey <= query.departure + wait
    and query.departure + journey <= choice.arrival
    and choice.arrival + query.visit_length <= choice.opening.service_ends <= choice.opening.closes
    and choice.avoids_closures(reported.changes_to(choice.pharmacy.id))
}

// However soon this pharmacy could serve, one of the choices is as near and as soon.
spec fn cover(choices: [Choice], pharmacy: Pharmacy, reported: Report, query: Query) -> Bool {
  every arrival: Moment {
    if works(pharmacy, reported, query, arrival) {
      any choice in choices {
        choice.distance <= query.distance_to(pharmacy) and choice.arrival <= arrival
      }
    }
  }
}

spec fn are_each_further_and_sooner(choices: [Choice]) -> Bool {
  every j in 0..choices.size {
    every i in 0..j {
      choices[i].distance < choices[j].distance and choices[i].arrival > choices[j].arrival
    }
  }
}

// Each is a listed pharmacy that won't do at once but is worth waiting for, and no such one is
// missed.
pub spec fn are_right(
  choices: [Choice],
  suggested: [Choice],
  listed: Catalog,
  reported: Report,
  query: Query,
  radius: Meters,
) -> Bool {
  opaque
  are_each_further_and_sooner(choices)
    and (every choice in choices {
      listed.pharmacies.get(choice.pharmacy.id) is some(pharmacy)
        and identical(pharmacy, choice.pharmacy)
        and not shortlist.is_usable(pharmacy, reported, query)
        and is_first_visit(choice, reported, query)
        and choice.distance <= radius
        and every other in suggested { choice.distance < other.distance }
    })
    and every _, pharmacy in listed.pharmacies {
      distance = query.distance_to(pharmacy)
      if distance <= radius and suggested.all(other => distance < other.distance) {
        cover(choices, pharmacy, reported, query)
      }
    }
}

// ## What holds of them while the search goes on

// A contender may be worth waiting for. It's in the circle, won't do at once, and is nearer than
// every suggestion.
spec fn is_contender(pharmacy: Pharmacy, known: Shortlist, radius: Meters) -> Bool {
  distance = known.query.distance_to(pharmacy)
  known.ruled_out.has(pharmacy.id)
    and distance <= radius
    and every _, other in known.usable { distance < other.distance }
}

// The choice is the first visit that works at a contender, as far as the feed has said.
spec fn is_visit_to_contender(choice: Choice, known: Shortlist, radius: Meters) -> Bool {
  opaque
  known.listed.pharmacies.get(choice.pharmacy.id) is some(pharmacy)
    and identical(pharmacy, choice.pharmacy)
    and is_contender(pharmacy, known, radius)
    and choice.distance == known.query.distance_to(pharmacy)
    and is_first_visit(choice, known.reported, known.query)
}

// Each choice is a visit to a contender, and no contender could do better than all of them.
spec fn cover_every_contender(choices: [Choice], known: Shortlist, radius: Meters) -> Bool {
  opaque
  (every choice in choices { is_visit_to_contender(choice, known, radius) })
    and every _, pharmacy in known.listed.pharmacies {
      if is_contender(pharmacy, known, radius) {
        cover(choices, pharmacy, known.reported, known.query)
      }
    }
}

// No choice is missing or needless, and the feed has been asked about each.
pub spec fn are_ready_to_give(choices: [Choice], known: Shortlist, radius: Meters) -> Bool {
  opaque
  cover_every_contender(choices, known, radius)
    and are_each_further_and_sooner(choices)
    and every choice in choices { known.asked.has(choice.pharmacy.id) }
}

spec fn is_ranked(choices: [Choice]) -> Bool {
  every j in 0..choices.size {
    every i in 0..j {
      (choices[i].distance, choices[i].arrival) <= (choices[j].distance, choices[j].arrival)
    }
  }
}

// Each choice is one of `all`, and each of those has a choice that's as near and as soon.
spec fn stand_for(choices: [Choice], all: [Choice]) -> Bool {
  opaque
  (every choice in choices {
    any other in all { identical(choice, other) }
  })
    and every other in all {
      any choice in choices {
        choice.distance <= other.distance and choice.arrival <= other.arrival
      }
    }
}

pub spec fn has(choices: [Choice], id: Str) -> Bool {
  choices.any(choice => choice.pharmacy.id == id)
}

// ## Finding them

// Returns the first visit that begins on a whole minute and works, if the wait allows one.
fn first_visit(pharmacy: Pharmacy, reported: Report, query: Query) -> Choice? {
  claim if result is some(choice) {
    identical(choice.pharmacy, pharmacy)
      and is_first_visit(choice, reported, query)
      and choice.distance == query.distance_to(pharmacy)
  }

  claim every arrival: Moment {
    if works(pharmacy, reported, query, arrival) {
      result is some(choice) and choice.arrival <= arrival
    }
  }

  wait = try query.wait
  service = try pharmacy.service_named(query.service)
  distance = query.distance_to(pharmacy)
  earliest = query.departure + query.mode.time_for(distance)
  regular = regular_hours(pharmacy, earliest, wait)
  changes = reported.changes_to(pharmacy.id)
  serving = availability.service_hours(regular, changes, service)
  prove every other: Moment {
    if works(pharmacy, reported, query, other) { serving.fits(other, query.visit_length) }
  }

  arrival = try serving.first_fit(earliest, earliest + wait, query.visit_length)
  visit = Span { start: arrival, end: arrival + query.visit_length }
  opening = try availability.opening_for(regular, changes, service, visit)
  Choice { pharmacy, distance, arrival, opening }
}

// Returns the first visit to each contender that has one, nearest first.
pub fn ranked_within(known: Shortlist, radius: Meters) -> List<Choice> {
  claim is_ranked(result) and cover_every_contender(result, known, radius)
  claim every id: Text {
    if has(result, id) { known.is_within(id, radius) }
  }

  // A suggestion that's as near is also as soon, since its journey is no longer.
  suggested = known.usable.map((_, choice) => choice.distance).min()
  var choices = List<Choice>()
  for id, pharmacy in known.listed.pharmacies {
    invariant every choice in choices { is_visit_to_contender(choice, known, radius) }
    invariant every other, listing in known.listed.pharmacies {
      if not _rest.has(other) and is_contender(listing, known, radius) {
        cover(choices, listing, known.reported, known.query)
      }
    }

    if not known.ruled_out.has(id) { continue }
    distance = known.query.distance_to(pharmacy)
    if distance > radius or (suggested is some(nearest) and nearest <= distance) { continue }
    if first_visit(pharmacy, known.reported, known.query) is some(choice) { choices.push(choice) }
  }

  spec unranked = choices
  rank(edit choices)
  proof still_cover_every_contender(choices, unranked, known, radius)
  proof contenders_are_within(choices, known, radius)
  choices
}

// Works out again just those that the latest reply has changes for.
pub fn update(edit ranked: List<Choice>, known: Shortlist, latest: Report) {
  claim every id: Text {
    if has(ranked, id) { has(old ranked, id) }
  }

  changed = ranked.filter(choice => latest.changes.has(choice.pharmacy.id))
  ranked.retain(choice => not latest.changes.has(choice.pharmacy.id))
  ranked.append(
    changed.filter_map(choice => first_visit(choice.pharmacy, known.reported, known.query))
  )
  rank(edit ranked)
}

fn rank(edit choices: List<Choice>) {
  claim is_ranked(choices) and stand_for(choices, old choices)

  choices.sort_by(choice => (choice.distance, choice.arrival, choice.pharmacy.id[..]))
}

// Drops each choice that one ahead of it is as soon as.
fn worthwhile(ranked: [Choice]) -> List<Choice> {
  claim every choice in result { has(ranked, choice.pharmacy.id) }
  claim if is_ranked(ranked) {
    are_each_further_and_sooner(result) and stand_for(result, ranked)
  }

  var kept = List<Choice>()
  for at, choice in ranked {
    invariant every each in kept {
      any i in 0..at { identical(each, ranked[i]) }
    }

    if kept.last() is some(last) and last.arrival <= choice.arrival { continue }
    kept.push(choice)
  }

  kept
}

// ## Asking the feed

// Returns those that are worthwhile, unless the feed has yet to be asked about one of them.
pub fn ready_to_give(ranked: [Choice], known: Shortlist) -> List<Choice>? {
  claim every radius: Meters {
    if result is some(choices)
        and is_ranked(ranked)
        and cover_every_contender(ranked, known, radius) {
      are_ready_to_give(choices, known, radius)
    }
  }

  choices = worthwhile(ranked)
  prove every radius: Meters {
    if is_ranked(ranked) and cover_every_contender(ranked, known, radius) {
      cover_every_contender(choices, known, radius)
    }
  } by {
    still_cover_every_contender(choices, ranked, known, radius)
  }

  if choices.all(choice => known.asked.has(choice.pharmacy.id)) { choices } else { none }
}

// Returns the pharmacies to ask the feed about next. It can only put an arrival off, so there are
// none once it has been asked about all that are worthwhile.
pub fn next_batch(ranked: [Choice], known: Shortlist) -> List<Text> {
  claim every id in result { has(ranked, id) }

  var ids = worthwhile(ranked).map(choice => Text(choice.pharmacy.id))
  ids.retain(id => not known.asked.has(id))
  ids.truncate(feed.batch_size)

  // A feed that reports changes may put these off, and those behind them, which would take a call
  // each.
  if not ids.is_empty() and not known.reported.changes.is_empty() {
    add_runners_up(edit ids, ranked, known.asked)
  }

  ids
}

// Fills a batch with the nearest that could yet become worthwhile.
fn add_runners_up(edit ids: List<Text>, ranked: [Choice], asked: Set<Text>) {
  claim every id in ids { (old ids).has(id) or has(ranked, id) }

  var to_beat: Moment? = none
  for choice in ranked {
    if ids.size == feed.batch_size { return }
    if to_beat is some(arrival) and arrival <= choice.arrival { continue }
    if asked.has(choice.pharmacy.id) {
      to_beat = choice.arrival
    } else {
      ids.push_unique(choice.pharmacy.id)
    }
  }
}
