// One search's circles. The directory is asked for each just once.
import tasks
import ./directory { Circle, Directory }
import ./travel { Meters, Place }

const first_radius = 1_000

pub spec fn are_widening(all: [Meters]) -> Bool {
  every j in 0..all.size {
    every i in 0..j { all[i] < all[j] }
  }
}

// Each circle is twice as wide as the last, and the final one is the limit.
fn radii(limit: Meters) -> List<Meters> {
  claim result.last() == limit
  claim every radius in result { min(limit, first_radius) <= radius <= limit }
  claim are_widening(result)

  var all = List<Meters>(), radius = first_radius
  while radius < limit {
    all.push(radius)
    radius *= 2
  }

  all.push(limit)
  all
}

pub type Circles {
  pub readonly center: Place,
  pub readonly radii: List<Meters>,
  pub readonly are_kept: Bool,  // If not, which saves a copy of each, each can only be had once.
  pub readonly given: ProofOnly<List<Circle>> = proof_only([]),
  pub readonly problem: Text? = none,
  read_count: Int = 0,
  kept: List<Circle> = [],
  deadline: MonotonicTime,
}
  claim not @radii.is_empty() and are_widening(@radii)
  claim @read_count == @given.size and @kept.size == if @are_kept { @read_count } else { 0 }
  claim every at, circle in @kept { identical(circle, @given[at]) }
  claim @given.size + (if @problem is none { 0 } else { 1 }) <= @radii.size

pub fn Circles.new(center: Place, limit: Meters, time_limit: Duration, are_kept: Bool) -> Circles {
  Circles { center, radii: radii(limit), are_kept, deadline: Clock.monotonic() + time_limit }
}

pub fn Circles.asked_count(self) -> Int {
  @read_count + if @problem is none { 0 } else { 1 }
}

// The directory may measure a little differently, so it's asked for 1% more than we use.
pub fn with_slack(radius: Meters) -> Int { radius + radius.ceil_div(100) }

// It's the earlier one with all that the directory has said since, and nothing else.
pub spec fn Circles.has_heard_directory(self, earlier: Circles) -> Bool {
  identical(@center, earlier.center)
    and @radii == earlier.radii
    and @are_kept == earlier.are_kept
    and (@problem is not none) == (earlier.problem is not none or Directory.circle failed _)
    and earlier.given.size <= @given.size
    and (every at in 0..earlier.given.size { identical(@given[at], earlier.given[at]) })
    and (every at in earlier.given.size..@given.size {
      any Directory.circle(_, center, radius) returned circle {
        identical(center, @center)
          and radius == with_slack(@radii[at])
          and identical(circle, @given[at])
      }
    })
    and every Directory.circle(_, _, radius) returned circle {
      any at in 0..@given.size {
        radius == with_slack(@radii[at]) and identical(circle, @given[at])
      }
    }
}

// Returns none if there's a `problem`, after which the directory isn't asked again.
pub fn Circles.get(edit self, listings: Directory, at: Size) -> Circle? {
  require at < @kept.size or at == @read_count < @radii.size
  claim @has_heard_directory(old self)
  claim if result is some(circle) {
    at < @given.size
      and identical(circle, @given[at])
      and (@are_kept or (@given.size == at + 1 and @problem is none))
  } else {
    at == @given.size and @problem is not none
  }

  if @kept.get(at) is some(circle) { return circle }
  if @problem is not none { return none }

  circle = tasks.limit_waits(@deadline - Clock.monotonic(), () => {
    listings.circle(@center, with_slack(@radii[at]))
  }) catch e {
    @problem = e.operator_message()
    return none
  }

  @read_count += 1
  @given = proof_only(@given + [circle])
  if @are_kept { @kept.push(circle) }
  circle
}
