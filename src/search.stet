// Searches the directory in widening circles, and checks the candidates against the changes feed.
import tasks
import ./availability { Change }
import ./catalog { Catalog }
import ./circles { Circles, with_slack }
import ./directory { Circle, Directory }
import ./feed { Feed }
import ./findings { Findings }
import ./later
import ./passes { may_start_over }
import ./replies {
  directory_cast_doubt_on, directory_contradicted, directory_listed, directory_was_read_within,
  feed_had_problem, feed_reported, feed_was_asked_about, has_every_listing, has_heard_feed,
  has_heard_only_feed,
}
import ./shortlist { Shortlist }
import ./travel { Meters }
import ./trip { Choice, Query }
import ./pharmacy

part proofs/search

// Both count from the start of the search. The directory's is shorter, which leaves time to ask the
// feed about the last circle.
const time_limit: Duration = 60s
const directory_time_limit: Duration = 45s

// Once someone who leaves now has waited this long, later choices make way for their suggestions.
const slow_after: Duration = 1s

// The deadline ends any wait in the search, wherever it is.
pub fn find_in_time(listings: Directory, take changes: Feed, edit query: Query) -> Findings {
  claim (result.reported.problem is not none) == feed_had_problem()
  claim result.tells_of_directory_failure(query)

  tasks.limit_waits(time_limit, () => find(listings, changes, edit query))
}

// Someone who leaves now can't set off before the search ends, so their departure is moved to then.
pub fn find(listings: Directory, take changes: Feed, edit query: Query) -> Findings {
  claim query.follows(old query)

  // The findings hold just what the feed said, and what the directory said in the circles that
  // count.
  claim every id: Text, change: Change {
    result.reported.has(id, change) == feed_reported(id, change)
  }

  claim every _, pharmacy in result.listed.pharmacies { directory_listed(pharmacy) }
  claim has_every_listing(result.listed, result.searched, query)

  // A pharmacy is never left out because of another's listing.
  claim every id in result.listed.left_out { directory_cast_doubt_on(id) }

  // A failure counts even if later calls succeed, unless it's of a circle that wasn't needed.
  claim (result.reported.problem is not none) == feed_had_problem()
  claim result.tells_of_directory_failure(query)

  // Each choice is a listed pharmacy, and was checked against its own changes.
  claim every choice in result.choices {
    result.listed.pharmacies.get(choice.pharmacy.id) is some(pharmacy)
      and identical(pharmacy, choice.pharmacy)
  }

  claim every choice in result.choices { feed_was_asked_about(choice.pharmacy.id, query) }
  claim every choice in result.choices {
    choice.is_right(result.reported.changes_to(choice.pharmacy.id), query)
  }

  // Whatever the hours say, no reported closure comes between an arrival and its closing time.
  claim every choice in result.choices {
    choice.arrival + query.visit_length <= choice.opening.service_ends <= choice.opening.closes
      and choice.avoids_closures(result.reported.changes_to(choice.pharmacy.id))
  }

  // They're nearest first, and none comes twice.
  claim result.choices.size <= query.count
  claim every j in 0..result.choices.size {
    every i in 0..j {
      result.choices[i].distance <= result.choices[j].distance
        and result.choices[i].pharmacy.id != result.choices[j].pharmacy.id
    }
  }

  // A usable pharmacy is only passed over for a full list of others that are at least as near.
  claim every id, pharmacy in result.listed.pharmacies {
    distance = query.distance_to(pharmacy)
    if distance <= result.searched and shortlist.is_usable(pharmacy, result.reported, query) {
      result.choices.any(choice => choice.pharmacy.id == id)
        or (result.choices.size == query.count
          and result.choices.all(choice => choice.distance <= distance))
    }
  }

  // The circles widen for as long as they need to and can.
  claim directory_was_read_within(result.searched, query)
  claim result.choices.size == query.count
    or result.searched == query.max_distance
    or result.directory_problem is not none
  claim every choice in result.choices { choice.distance <= result.searched <= query.max_distance }

  // The later choices are just those that are worth waiting for, and were checked like the others.
  claim result.has_right_later_choices(query)
  claim every choice in result.later_choices { feed_was_asked_about(choice.pharmacy.id, query) }
  claim every choice in result.later_choices { later.is_harmless(choice, result.reported, query) }

  var known = Shortlist(query)
  reach = settle(edit known, listings, edit changes)
  searched = reach.radius
  query = copy known.query
  service_is_listed = known.listed.pharmacies.any((_, pharmacy) => {
    query.distance_to(pharmacy) <= searched and pharmacy.service_named(query.service) is not none
  })

  choices = known.nearest()
  prove every id: Text {
    if known.usable.has(id) { feed_was_asked_about(id, query) }
  }

  prove every choice in choices {
    choice.avoids_closures(known.reported.changes_to(choice.pharmacy.id))
  } by {
    trip.right_choice_avoids_closures(choice, known.reported.changes_to(choice.pharmacy.id), query)
  }

  prove every id: Text {
    if known.asked.has(id) { feed_was_asked_about(id, query) }
  }

  spec learned = known
  spec ready = reach.later_choices
  findings = Findings {
    choices,
    later_choices: reach.later_choices,
    searched,
    service_is_listed,
    listed: known.listed,
    reported: known.reported,
    directory_problem: reach.problem,
  }

  proof later_choices_are_right(findings, query, ready, learned)
  findings
}

// How far one pass through the circles went, and the later choices that it settled on.
data Reach {
  count: Size,  // of the circles that were read
  radius: Meters,
  problem: Text?,  // with the next one
  later_choices: List<Choice>,
  may_be_too_wide: Bool,  // for the departure that it ended with
}

spec fn Reach.is_settled(self, known: Shortlist) -> Bool {
  known.has_only_asked_within(@radius)
    and known.is_complete_within(@radius)
    and later.are_ready_to_give(@later_choices, known, @radius)
}

spec fn Reach.is_right(self, known: Shortlist, circles: Circles) -> Bool {
  @count <= circles.given.size
    and @radius == (if @count == 0 { 0 } else { circles.radii[@count - 1] })
    and known.listed.is_made_of(circles.given, @count)
    and if @problem is none {
      @count == circles.radii.size or known.is_full_by(@radius)
    } else {
      circles.problem is not none
    }
}

// Widens the circles, and starts over for as long as it may have gone too far. That comes to an
// end, since no circle or pharmacy is asked about twice, and stand-ins are only looked for once.
fn settle(edit known: Shortlist, listings: Directory, edit changes: Feed) -> Reach {
  claim has_heard_feed(known, old known) and known.query.follows(old known.query)
  claim result.is_settled(known)
  claim every _, pharmacy in known.listed.pharmacies { directory_listed(pharmacy) }
  claim every id in known.listed.left_out { directory_cast_doubt_on(id) }
  claim has_every_listing(known.listed, result.radius, known.query)
  claim directory_was_read_within(result.radius, known.query)
  claim result.radius <= known.query.max_distance
  claim result.problem is not none
    or result.radius == known.query.max_distance
    or known.is_full_by(result.radius)
  claim (result.problem is not none) == (Directory.circle failed _)
    or (result.problem is none and may_start_over(known.query) and known.is_full_by(result.radius))

  var circles = Circles(
    known.query.place,
    known.query.max_distance,
    directory_time_limit,
    are_kept: may_start_over(known.query),
  )
  spec unread = circles
  loop {
    invariant circles.has_heard_directory(unread) and has_heard_feed(known, old known)
    invariant known.query.follows(old known.query)

    reach = widen(edit known, edit circles, listings, edit changes)
    if circles.are_kept and reach.may_be_too_wide { continue }

    // What holds of the circles that were given holds of the directory's replies.
    prove every circle in circles.given {
      every listing in circle.pharmacies { directory_listed(listing) }
    }

    prove every circle in circles.given {
      every other in circle.pharmacies {
        every id: Text, listing: pharmacy.Pharmacy {
          if catalog.disagree_about(id, other, listing) { directory_contradicted(id, listing) }
        }
      }
    }

    prove every circle in circles.given {
      every id: Text {
        if (any damage in circle.damaged { damage.id == id })
            or any listing in circle.pharmacies { directory_contradicted(id, listing) } {
          directory_cast_doubt_on(id)
        }
      }
    }

    prove every _, pharmacy in known.listed.pharmacies { directory_listed(pharmacy) } by {
      unfold known.listed.is_made_of(circles.given, reach.count)
    }

    prove every id in known.listed.left_out { directory_cast_doubt_on(id) } by {
      unfold known.listed.is_made_of(circles.given, reach.count)
    }

    prove every at in reach.count..circles.given.size {
      with_slack(circles.radii[at]) > with_slack(reach.radius)
    } by {
      slack_keeps_order(reach.radius, circles.radii[at])
    }

    prove every Directory.circle(_, _, radius) returned circle {
      (circles.are_kept and radius > with_slack(reach.radius))
        or any at in 0..reach.count { identical(circle, circles.given[at]) }
    }

    return reach
  }
}

// Takes in one circle after another, from the first, until there are enough choices or no more
// circles.
fn widen(
  edit known: Shortlist,
  edit circles: Circles,
  listings: Directory,
  edit changes: Feed,
) -> Reach {
  claim circles.has_heard_directory(old circles) and has_heard_feed(known, old known)
  claim known.query.follows(old known.query) and result.is_right(known, circles)
  claim result.is_settled(known)
  claim circles.are_kept or result.count == circles.given.size
  claim circles.are_kept or (result.problem is none) == (circles.problem is none)

  known.start_over()
  already_asked = circles.asked_count()
  var count: Size = 0, searched: Meters = 0
  loop {
    invariant circles.has_heard_directory(old circles) and has_heard_feed(known, old known)
    invariant known.query.follows(old known.query)
    invariant count < circles.radii.size and count <= circles.given.size
    invariant searched == if count == 0 { 0 } else { circles.radii[count - 1] }
    invariant known.listed.is_made_of(circles.given, count)
    invariant known.has_only_asked_within(searched)

    narrower = searched  // the circle before this one
    var problem: Text? = none
    if add_circle(edit known, edit circles, listings, count) {
      searched = circles.radii[count]
      count += 1
    } else {
      problem = circles.problem
    }

    prove known.has_only_asked_within(searched)

    // A failure takes time too, so the last circle is checked again after one.
    is_last = problem is not none or count == circles.radii.size
    later_choices = check_circle(edit known, edit changes, searched, is_last) else continue
    is_replay = circles.asked_count() == already_asked and known.has_only_recalled()
    may_be_too_wide = not is_replay and known.might_do_with(narrower)
    return Reach { count, radius: searched, problem, later_choices, may_be_too_wide }
  }
}

// Adds the circle at this position, unless the directory has failed.
fn add_circle(edit known: Shortlist, edit circles: Circles, listings: Directory, at: Size) -> Bool {
  require at < circles.radii.size
  claim circles.has_heard_directory(old circles) and has_heard_feed(known, old known)
  claim identical(known.query, old known.query)
  claim if (old known.listed).is_made_of(old circles.given, at) {
    known.listed.is_made_of(circles.given, if result { at + 1 } else { at })
  }

  claim if result {
    at < circles.given.size
      and (circles.are_kept or (circles.given.size == at + 1 and circles.problem is none))
  } else {
    at == circles.given.size and circles.problem is not none and identical(known, old known)
  }

  claim every radius: Meters {
    if radius <= circles.radii[at] and (old known).has_only_asked_within(radius) {
      known.has_only_asked_within(circles.radii[at])
    }
  }

  spec (earlier, given) = (known.listed, circles.given)
  next = circles.get(listings, at)
  prove if earlier.is_made_of(given, at) { earlier.is_made_of(circles.given, at) } by {
    stays_made_of(earlier, given, circles.given, at)
  }

  circle = next else return false
  known.add_circle(circle)
  known.recall_within(circles.radii[at])
  prove if earlier.is_made_of(given, at) { known.listed.is_made_of(circles.given, at + 1) } by {
    is_made_of_one_more(known.listed, earlier, circles.given, at, circle)
  }

  true
}

// Time passes while the feed is asked, so this goes on until there's nothing more to ask it. That
// comes to an end, since no pharmacy is asked about twice.
//
// Returns the later choices, unless the suggestions need a wider circle first.
fn check_circle(
  edit known: Shortlist,
  edit changes: Feed,
  radius: Meters,
  is_last: Bool,
) -> List<Choice>? {
  claim has_heard_only_feed(known, old known) and known.query.follows(old known.query)
  claim if (old known).has_only_asked_within(radius) { known.has_only_asked_within(radius) }
  claim known.is_complete_within(radius)
  claim if result is some(choices) { later.are_ready_to_give(choices, known, radius) }
  claim (result is not none) == (is_last or known.is_full_by(radius))

  loop {
    invariant has_heard_only_feed(known, old known) and known.query.follows(old known.query)
    invariant if (old known).has_only_asked_within(radius) { known.has_only_asked_within(radius) }

    // If the clock is set back, the feed hasn't been asked about that earlier time.
    if known.query.leaves_now { known.leave_at(max(Clock.now(), known.query.departure)) }
    already_asked = known.asked.size
    ask_feed(edit known, edit changes, radius)
    if known.asked.size != already_asked { continue }
    if not (is_last or known.is_full_by(radius)) { return none }
    proof later.none_without_a_wait(known, radius)
    if known.query.wait is none { return [] }

    ranked = later.ranked_within(known, radius)
    if later.ready_to_give(ranked, known) is some(choices) { return choices }

    // If the servers are slow, a suggestion that lapses during these calls could be too late to
    // replace, so its stand-in is found first.
    if known.delay() >= slow_after and not known.has_had_margin {
      known.set_margin(time_limit)
    } else {
      ask_about_later(edit known, edit changes, ranked)
    }
  }
}

// Asks about the candidates in a circle, nearest first, until there are enough choices.
fn ask_feed(edit known: Shortlist, edit changes: Feed, radius: Meters) {
  claim has_heard_only_feed(known, old known) and identical(known.query, old known.query)
  claim if (old known).has_only_asked_within(radius) { known.has_only_asked_within(radius) }
  claim known.is_complete_within(radius)

  candidates = known.candidates_within(radius)
  var next = 0
  while next < candidates.size and not known.is_full_before(candidates[next]) {
    // Each batch adds only what the feed said, about candidates inside the circle.
    invariant has_heard_only_feed(known, old known)
      and if (old known).has_only_asked_within(radius) { known.has_only_asked_within(radius) }

    invariant every i in 0..next { known.has_decided(candidates[i].id) }
    invariant every id, pharmacy in known.listed.pharmacies {
      known.query.distance_to(pharmacy) > radius
        or known.has_decided(id)
        or candidates.any(each => each.id == id)
    }

    end = min(next + feed.batch_size, candidates.size)
    ids = candidates[next..end].map(candidate => candidate.id)
    prove every id: Text {
      if ids.has(id) { known.is_within(id, radius) }
    }

    // The feed is asked even after it has failed, since it may still report a closure.
    report = changes.report(ids, known.query.departure)
    known.add_report(ids, report)
    next = end
  }
}

// Asks about later choices, until the worthwhile ones are settled or the suggestions may have
// changed.
fn ask_about_later(edit known: Shortlist, edit changes: Feed, take ranked: List<Choice>) {
  claim has_heard_only_feed(known, old known) and identical(known.query, old known.query)
  claim every id: Text {
    if known.asked.has(id) { (old known.asked).has(id) or later.has(old ranked, id) }
  }

  recheck_at = Clock.monotonic() + slow_after
  usable_count = known.usable.size
  loop {
    invariant has_heard_only_feed(known, old known) and identical(known.query, old known.query)
    invariant every id: Text {
      if later.has(ranked, id) { later.has(old ranked, id) }
    }

    invariant every id: Text {
      if known.asked.has(id) { (old known.asked).has(id) or later.has(old ranked, id) }
    }

    ids = later.next_batch(ranked, known)
    if ids.is_empty() { return }
    report = changes.report(ids, known.query.departure)
    known.add_report(ids, report)
    if known.usable.size != usable_count { return }
    if known.query.leaves_now and Clock.monotonic() >= recheck_at { return }
    later.update(edit ranked, known, report)
  }
}
