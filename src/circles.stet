// One search's circles. The directory is asked for each just once, even if the search starts over.
import tasks
import ./directory { Circle, Directory }
import ./travel { Meters, Place }

pub type Circles {
  pub readonly center: Place,
  pub readonly radii: List<Meters>,
  pub readonly are_kept: Bool,  // only a search that may start over needs that
  pub readonly given: ProofOnly<List<Circle>> = proof_only([]),
  pub readonly problem: Text? = none,
  pub readonly asked_count: Int = 0,
  kept: List<Circle> = [],
  deadline: MonotonicTime,
}
  claim @kept.size == if @are_kept { @given.size } else { 0 }
  claim every at, circle in @kept { identical(circle, @given[at]) }
  claim @given.size + (if @problem is none { 0 } else { 1 }) <= @radii.size

pub fn Circles.new(
  center: Place,
  take radii: List<Meters>,
  time_limit: Duration,
  are_kept: Bool,
) -> Circles {
  Circles { center, radii, are_kept, deadline: Clock.monotonic() + time_limit }
}

// The directory may measure a little differently, so it's asked for 1% more than we use.
pub fn with_slack(radius: Meters) -> Int { radius + radius.ceil_div(100) }

// It's the earlier one with all that the directory has said since, and nothing else.
pub spec fn Circles.has_heard_directory(self, earlier: Circles) -> Bool {
  identical(@center, earlier.center)
    and @radii == earlier.radii
    and @are_kept == earlier.are_kept
    and (@problem is not none) == (earlier.problem is not none or Directory.circle failed _)
    and earlier.given.size <= @given.size
    and (every at in 0..earlier.given.size { identical(@given[at], earlier.given[at]) })
    and (every at in earlier.given.size..@given.size {
      any Directory.circle(_, center, radius) returned circle {
        identical(center, @center)
          and radius == with_slack(@radii[at])
          and identical(circle, @given[at])
      }
    })
    and every Directory.circle(_, _, radius) returned circle {
      any at in 0..@given.size {
        radius == with_slack(@radii[at]) and identical(circle, @given[at])
      }
    }
}

// Returns none if there's a `problem`, after which the directory isn't asked again.
pub fn Circles.get(edit self, listings: Directory, at: Size) -> Circle? {
  require at < @radii.size
  proved require at == @given.size or (@are_kept and at < @given.size)
  claim @has_heard_directory(old self)
  claim @given.size == max(old @given.size, if result is none { at } else { at + 1 })
  claim if result is some(circle) { identical(circle, @given[at]) } else { @problem is not none }
  claim if result is not none {
    (@problem is none) == (old @problem is none)
  } else {
    at == @given.size
  }

  if @kept.get(at) is some(circle) { return circle }
  if @problem is not none { return none }

  @asked_count += 1
  circle = tasks.limit_waits(@deadline - Clock.monotonic(), () => {
    listings.circle(@center, with_slack(@radii[at]))
  }) catch e {
    @problem = e.operator_message()
    return none
  }

  @given = proof_only(@given + [circle])
  if @are_kept { @kept.push(circle) }
  circle
}
