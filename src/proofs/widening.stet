// Lemmas for the claims about circles in widening.stet.
part of widening

// Any circle that was read but that the pass didn't take in is wider than those that it did.
proof fn unused_circles_are_wider(circles: Circles, reach: Reach) {
  require reach.count <= circles.given.size, reach.count > 0 or circles.given.size == 0
  require reach.radius == if reach.count == 0 { 0 } else { circles.radii[reach.count - 1] }
  claim every at in reach.count..circles.given.size {
    with_slack(circles.radii[at]) > with_slack(reach.radius)
  }
}

// Each pharmacy that's kept or left out can be traced to the circles, whichever of them counted.
proof fn each_has_a_source(listed: Catalog, given: [Circle], count: Int) {
  require listed.is_made_of(given, count)
  claim every _, pharmacy in listed.pharmacies {
    any circle in given { circle.lists(pharmacy) }
  }

  claim every id in listed.left_out {
    any one in given {
      any other in given { catalog.cast_doubt_on(id, one, other) }
    }
  }
}

proof fn is_made_of_one_more(
  listed: Catalog,
  earlier: Catalog,
  given: [Circle],
  count: Int,
  circle: Circle,
) {
  require earlier.is_made_of(given, count), 0 <= count < given.size, identical(circle, given[count])
  require listed.adds(circle, earlier), listed.has_cause_in(circle, earlier)
  claim listed.is_made_of(given, count + 1)
}
