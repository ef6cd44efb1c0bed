// Searches the directory in widening circles, and checks the candidates against the changes feed.
import ./catalog { Catalog }
import ./directory { Directory }
import ./feed { Feed, Report }
import ./shortlist { Shortlist }
import ./travel { Meters }
import ./trip { Choice, Query }

pub data Findings {
  choices: List<Choice> = [],
  searched: Meters = 0,             // the radius of the widest circle that was read in full
  service_is_listed: Bool = false,  // whether any pharmacy in it offers the service at all
  listed: Catalog = Catalog(),      // all that the directory said
  reported: Report = Report {},     // all that the feed said
  directory_problem: Text? = none,
}

const first_radius = 1_000

// Each circle is twice as wide as the last, and the final one is the limit.
fn radii(limit: Meters) -> List<Meters> {
  var all = List<Meters>(), radius = first_radius
  while radius < limit {
    all.push(radius)
    radius *= 2
  }

  all.push(limit)
  all
}

pub fn find(listings: Directory, take changes: Feed, query: Query) -> Findings {
  claim result.choices.size <= query.count
  claim every i in 1..result.choices.size {
    result.choices[i - 1].distance <= result.choices[i].distance
  }

  // No failure is forgotten, even if later calls succeed.
  claim every Feed.report(_, _, _) returned report {
    if report.problem is not none { result.reported.problem is not none }
  }

  claim if Directory.circle failed _ { result.directory_problem is not none }

  var known = Shortlist(query), searched: Meters = 0, directory_problem: Text? = none
  for radius in radii(query.max_distance) {
    // The directory may measure a little differently, so ask for 1% more than we use.
    circle = listings.circle(query.place, radius + radius.ceil_div(100)) catch e {
      directory_problem = e.operator_message()
      break
    }

    searched = radius
    known.add_circle(circle)
    ask_feed(edit known, edit changes, radius)
    if known.is_full_by(radius) { break }
  }

  service_is_listed = known.listed.pharmacies.any((_, pharmacy) => {
    query.distance_to(pharmacy) <= searched and pharmacy.service_named(query.service) is not none
  })

  Findings {
    choices: known.nearest(),
    searched,
    service_is_listed,
    listed: known.listed,
    reported: known.reported,
    directory_problem,
  }
}

// Asks about the candidates in a circle, nearest first, until there are enough choices.
fn ask_feed(edit known: Shortlist, edit changes: Feed, radius: Meters) {
  candidates = known.candidates_within(radius)
  var next = 0
  while next < candidates.size and not known.is_full_by(candidates[next].distance) {
    end = min(next + feed.batch_size, candidates.size)
    ids = candidates[next..end].map(candidate => candidate.id)

    // The feed is asked even after it has failed, since it may still report a closure.
    report = changes.report(ids, known.query.departure)
    known.add_report(ids, report)
    next = end
  }
}
