// Takes in wider and wider circles, until there are enough choices or no more circles.
import ./catalog { Catalog }
import ./circles { Circles, with_slack }
import ./directory { Circle, Directory }
import ./feed { Feed }
import ./later
import ./passes { Passes, may_start_over }
import ./questions { check_circle }
import ./replies {
  directory_cast_doubt_on, directory_gave, directory_listed, directory_was_read_within,
  has_every_listing, has_heard_feed,
}
import ./shortlist { Shortlist }
import ./time_limits
import ./travel { Meters }
import ./trip { Choice }

part proofs/widening

// How far one pass through the circles went, and the later choices that it settled on.
pub data Reach {
  count: Size,  // of the circles that were read
  radius: Meters,
  narrower: Meters,  // the radius of the circle before the one that it stopped at
  problem: Text?,    // with the next one
  later_choices: List<Choice>,
}

pub spec fn Reach.is_settled(self, known: Shortlist) -> Bool {
  known.has_only_chosen_within(@radius)
    and known.is_complete_within(@radius)
    and later.are_ready_to_give(@later_choices, known, @radius)
}

spec fn Reach.is_right(self, known: Shortlist, circles: Circles) -> Bool {
  @count <= circles.given.size
    and @radius == (if @count == 0 { 0 } else { circles.radii[@count - 1] })
    and known.listed.is_made_of(circles.given, @count)
    and if @problem is none {
      @count == circles.radii.size or known.is_full_by(@radius)
    } else {
      circles.problem is not none
    }
}

// Returns the last pass through the circles. passes.stet says why there may be several.
pub fn settle(edit known: Shortlist, listings: Directory, edit changes: Feed) -> Reach {
  claim has_heard_feed(known, old known) and known.query.follows(old known.query)
  claim result.is_settled(known)
  claim every _, pharmacy in known.listed.pharmacies { directory_listed(pharmacy) }
  claim every id in known.listed.left_out { directory_cast_doubt_on(id) }
  claim has_every_listing(known.listed, result.radius, known.query)
  claim directory_was_read_within(result.radius, known.query)
  claim result.radius <= known.query.max_distance
  claim result.problem is not none
    or result.radius == known.query.max_distance
    or known.is_full_by(result.radius)
  claim (result.problem is not none) == (Directory.circle failed _)
    or (result.problem is none and may_start_over(known.query) and known.is_full_by(result.radius))

  var circles = Circles(
    known.query.place,
    known.query.max_distance,
    time_limits.directory,
    are_kept: may_start_over(known.query),
  )
  var passes = Passes(known.query)
  spec unread = circles
  loop {
    invariant circles.has_heard_directory(unread) and has_heard_feed(known, old known)
    invariant known.query.follows(old known.query)

    reach = widen(edit known, edit circles, listings, edit changes, edit passes)
    if passes.needs_another(known, circles, reach.narrower) { continue }

    // A lemma can't speak of calls, so the last step ties the circles to the directory's replies.
    proof each_has_a_source(known.listed, circles.given, reach.count)
    proof unused_circles_are_wider(circles, reach)
    prove every circle in circles.given { directory_gave(circle) }
    return reach
  }
}

// Makes one pass, from the first circle until there are enough choices or no more circles.
fn widen(
  edit known: Shortlist,
  edit circles: Circles,
  listings: Directory,
  edit changes: Feed,
  edit passes: Passes,
) -> Reach {
  claim circles.has_heard_directory(old circles) and has_heard_feed(known, old known)
  claim known.query.follows(old known.query) and result.is_right(known, circles)
  claim result.is_settled(known)
  claim circles.are_kept or result.count == circles.given.size
  claim circles.are_kept or (result.problem is none) == (circles.problem is none)

  passes.begin(edit known, circles)
  var count: Size = 0, searched: Meters = 0
  loop {
    invariant circles.has_heard_directory(old circles) and has_heard_feed(known, old known)
    invariant known.query.follows(old known.query)
    invariant count < circles.radii.size and count <= circles.given.size
    invariant searched == if count == 0 { 0 } else { circles.radii[count - 1] }
    invariant known.listed.is_made_of(circles.given, count)
    invariant known.has_only_chosen_within(searched)

    narrower = searched
    var problem: Text? = none
    if add_circle(edit known, edit circles, listings, count) {
      searched = circles.radii[count]
      count += 1
    } else {
      problem = circles.problem
    }

    prove known.has_only_chosen_within(searched)

    // A failure takes time too, so the last circle is checked again after one.
    is_last = problem is not none or count == circles.radii.size
    later_choices =
      check_circle(edit known, edit changes, edit passes, searched, is_last) else continue
    return Reach { count, radius: searched, narrower, problem, later_choices }
  }
}

// Adds the circle at this position, unless the directory has failed.
fn add_circle(edit known: Shortlist, edit circles: Circles, listings: Directory, at: Size) -> Bool {
  require at < circles.radii.size
  claim circles.has_heard_directory(old circles) and has_heard_feed(known, old known)
  claim identical(known.query, old known.query)
  claim if (old known.listed).is_made_of(old circles.given, at) {
    known.listed.is_made_of(circles.given, if result { at + 1 } else { at })
  }

  claim if result {
    at < circles.given.size
      and (circles.are_kept or (circles.given.size == at + 1 and circles.problem is none))
  } else {
    at == circles.given.size and circles.problem is not none and identical(known, old known)
  }

  claim every radius: Meters {
    if radius <= circles.radii[at] and (old known).has_only_chosen_within(radius) {
      known.has_only_chosen_within(circles.radii[at])
    }
  }

  spec (earlier, given) = (known.listed, circles.given)
  next = circles.get(listings, at)
  circle = next else return false
  known.add_circle(circle)
  prove if earlier.is_made_of(given, at) { known.listed.is_made_of(circles.given, at + 1) } by {
    is_made_of_one_more(known.listed, earlier, circles.given, at, circle)
  }

  true
}
