// Searches the directory in widening circles, and checks the candidates against the changes feed.
// This module says what a search promises. widening.stet and questions.stet do the work.
import tasks
import ./availability { Change }
import ./directory { Directory }
import ./feed { Feed }
import ./findings { Findings }
import ./later
import ./replies {
  directory_cast_doubt_on, directory_listed, directory_was_read_within, feed_had_problem,
  feed_reported, feed_was_asked_about, has_every_listing,
}
import ./shortlist { Shortlist }
import ./time_limits
import ./trip { Choice, Query }
import ./widening

part proofs/search

// The deadline ends any wait in the search, wherever it is.
pub fn find_in_time(listings: Directory, take changes: Feed, edit query: Query) -> Findings {
  claim (result.reported.problem is not none) == feed_had_problem()
  claim result.tells_of_directory_failure(query)

  tasks.limit_waits(time_limits.whole_search, () => find(listings, changes, edit query))
}

// Someone who leaves now can't set off before the search ends, so their departure is moved to then.
pub fn find(listings: Directory, take changes: Feed, edit query: Query) -> Findings {
  claim query.follows(old query)

  // The findings hold just what the feed said, and what the directory said in the circles that
  // count.
  claim every id: Text, change: Change {
    result.reported.has(id, change) == feed_reported(id, change)
  }

  claim every _, pharmacy in result.listed.pharmacies { directory_listed(pharmacy) }
  claim has_every_listing(result.listed, result.searched, query)

  // A pharmacy is never left out because of another's listing.
  claim every id in result.listed.left_out { directory_cast_doubt_on(id) }

  // A failure counts even if later calls succeed, unless it's of a circle that wasn't needed.
  claim (result.reported.problem is not none) == feed_had_problem()
  claim result.tells_of_directory_failure(query)

  // Each choice is a listed pharmacy, and was checked against its own changes.
  claim every choice in result.choices {
    result.listed.pharmacies.get(choice.pharmacy.id) is some(pharmacy)
      and identical(pharmacy, choice.pharmacy)
  }

  claim every choice in result.choices { feed_was_asked_about(choice.pharmacy.id, query) }
  claim every choice in result.choices {
    choice.is_right(result.reported.changes_to(choice.pharmacy.id), query)
  }

  // Whatever the hours say, no reported closure comes between an arrival and its closing time.
  claim every choice in result.choices {
    choice.arrival + query.visit_length <= choice.opening.service_ends <= choice.opening.closes
      and choice.avoids_closures(result.reported.changes_to(choice.pharmacy.id))
  }

  // They're nearest first, and none comes twice.
  claim result.choices.size <= query.count
  claim every j in 0..result.choices.size {
    every i in 0..j {
      result.choices[i].distance <= result.choices[j].distance
        and result.choices[i].pharmacy.id != result.choices[j].pharmacy.id
    }
  }

  // A usable pharmacy is only passed over for a full list of others that are at least as near.
  claim every id, pharmacy in result.listed.pharmacies {
    distance = query.distance_to(pharmacy)
    if distance <= result.searched and shortlist.is_usable(pharmacy, result.reported, query) {
      result.choices.any(choice => choice.pharmacy.id == id)
        or (result.choices.size == query.count
          and result.choices.all(choice => choice.distance <= distance))
    }
  }

  // The circles widen for as long as they need to and can.
  claim directory_was_read_within(result.searched, query)
  claim result.choices.size == query.count
    or result.searched == query.max_distance
    or result.directory_problem is not none
  claim every choice in result.choices { choice.distance <= result.searched <= query.max_distance }

  // The later choices are just those that are worth waiting for, and were checked like the others.
  claim result.has_right_later_choices(query)
  claim every choice in result.later_choices { feed_was_asked_about(choice.pharmacy.id, query) }
  claim every choice in result.later_choices { later.is_harmless(choice, result.reported, query) }

  var known = Shortlist(query)
  reach = widening.settle(edit known, listings, edit changes)
  searched = reach.radius
  query = copy known.query
  service_is_listed = known.listed.pharmacies.any((_, pharmacy) => {
    query.distance_to(pharmacy) <= searched and pharmacy.service_named(query.service) is not none
  })

  choices = known.nearest()
  prove every choice in choices {
    choice.avoids_closures(known.reported.changes_to(choice.pharmacy.id))
  } by {
    trip.right_choice_avoids_closures(choice, known.reported.changes_to(choice.pharmacy.id), query)
  }

  prove every id: Text {
    if known.asked.has(id) { feed_was_asked_about(id, query) }
  }

  spec learned = known
  spec ready = reach.later_choices
  findings = Findings {
    choices,
    later_choices: reach.later_choices,
    searched,
    service_is_listed,
    listed: known.listed,
    reported: known.reported,
    directory_problem: reach.problem,
  }

  proof later_choices_are_right(findings, query, ready, learned)
  findings
}
