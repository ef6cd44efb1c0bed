// Decides which pharmacies of a circle to ask the feed about, and in what order. Suggestions come
// first, and then later choices.
import ./feed { Feed }
import ./later
import ./passes { Passes }
import ./replies { has_heard_only_feed }
import ./shortlist { Shortlist }
import ./time_limits
import ./travel { Meters }
import ./trip { Choice }

// Each pharmacy that the feed has been asked about since then is listed, and inside this circle.
spec fn has_only_asked_within(known: Shortlist, earlier: Shortlist, radius: Meters) -> Bool {
  every id: Text {
    if known.asked.has(id) { earlier.asked.has(id) or known.is_within(id, radius) }
  }
}

// Time passes while the feed is asked, so this goes on until there's nothing more to ask it. That
// comes to an end, since no pharmacy is asked about twice.
//
// Returns the later choices, unless the suggestions need a wider circle first.
pub fn check_circle(
  edit known: Shortlist,
  edit changes: Feed,
  edit passes: Passes,
  radius: Meters,
  is_last: Bool,
) -> List<Choice>? {
  claim has_heard_only_feed(known, old known) and known.query.follows(old known.query)
  claim if (old known).has_only_chosen_within(radius) { known.has_only_chosen_within(radius) }
  claim has_only_asked_within(known, old known, radius)
  claim known.is_complete_within(radius)
  claim if result is some(choices) { later.are_ready_to_give(choices, known, radius) }
  claim (result is not none)
    == (is_last or (known.is_full_by(radius) and not passes.lacks_stand_ins(known)))

  loop {
    invariant has_heard_only_feed(known, old known) and known.query.follows(old known.query)
    invariant if (old known).has_only_chosen_within(radius) { known.has_only_chosen_within(radius) }
    invariant has_only_asked_within(known, old known, radius)

    // If the clock is set back, the feed hasn't been asked about that earlier time.
    if known.query.leaves_now {
      known.leave_at(max(Clock.now(), known.query.departure), radius)
    }

    // The new departure changes no distance.
    prove has_only_asked_within(known, old known, radius)

    already_asked = known.asked.size
    ask_feed(edit known, edit changes, passes, radius)
    if known.asked.size != already_asked { continue }
    has_enough = known.is_full_by(radius) and not passes.lacks_stand_ins(known)
    if not (is_last or has_enough) { return none }
    proof later.none_without_a_wait(known, radius)
    if known.query.wait is none { return [] }

    ranked = later.ranked_within(known, radius)
    if later.ready_to_give(ranked, known) is some(choices) { return choices }

    // Any stand-ins have to be found before time is spent on later choices.
    if passes.start_seeking_stand_ins(known.query) { continue }
    ask_about_later(edit known, edit changes, ranked)
  }
}

// Asks about the candidates in a circle, nearest first, until there are enough choices.
fn ask_feed(edit known: Shortlist, edit changes: Feed, passes: Passes, radius: Meters) {
  claim has_heard_only_feed(known, old known) and identical(known.query, old known.query)
  claim if (old known).has_only_chosen_within(radius) { known.has_only_chosen_within(radius) }
  claim has_only_asked_within(known, old known, radius)
  claim known.is_complete_within(radius)

  candidates = known.candidates_within(radius)
  var next = 0
  while next < candidates.size
      and (not known.is_full_before(candidates[next]) or passes.lacks_stand_ins(known)) {
    // Each batch adds only what the feed said, about candidates inside the circle.
    invariant has_heard_only_feed(known, old known)
      and if (old known).has_only_chosen_within(radius) { known.has_only_chosen_within(radius) }

    invariant has_only_asked_within(known, old known, radius)
    invariant every i in 0..next { known.has_decided(candidates[i].id) }
    invariant every id, pharmacy in known.listed.pharmacies {
      known.query.distance_to(pharmacy) > radius
        or known.has_decided(id)
        or candidates.any(each => each.id == id)
    }

    end = min(next + feed.batch_size, candidates.size)
    ids = candidates[next..end].map(candidate => candidate.id)
    prove every id: Text {
      if ids.has(id) { known.is_within(id, radius) }
    }

    // The feed is asked even after it has failed, since it may still report a closure.
    report = changes.report(ids, known.query.departure)
    known.add_report(ids, report)
    next = end
  }
}

// Asks about later choices, until the worthwhile ones are settled or the suggestions may have
// changed.
fn ask_about_later(edit known: Shortlist, edit changes: Feed, take ranked: List<Choice>) {
  claim has_heard_only_feed(known, old known) and identical(known.query, old known.query)
  claim every id: Text {
    if known.asked.has(id) { (old known.asked).has(id) or later.has(old ranked, id) }
  }

  claim every id, _ in known.usable { (old known.usable).has(id) or later.has(old ranked, id) }

  recheck_at = Clock.monotonic() + time_limits.slow_after
  usable_count = known.usable.size
  loop {
    ids = later.next_batch(ranked, known)
    if ids.is_empty() { return }
    report = changes.report(ids, known.query.departure)
    known.add_report(ids, report)
    if known.usable.size != usable_count { return }
    if known.query.leaves_now and Clock.monotonic() >= recheck_at { return }
    later.update(edit ranked, known, report)
  }
}
