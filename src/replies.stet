// What the servers have said, for claims to refer to. Each of these is about the calls that the
// function with the claim has made so far.
import ./availability { Change }
import ./catalog { Catalog }
import ./circles { with_slack }
import ./directory { Circle, Directory }
import ./feed { Feed }
import ./passes { may_start_over }
import ./pharmacy { Pharmacy }
import ./shortlist { Shortlist }
import ./travel { Meters }
import ./trip { Query }

// ## The feed

pub spec fn feed_was_asked_about(id: Str, query: Query) -> Bool {
  any Feed.report(_, ids, since) returned _ { ids.has(id) and since <= query.departure }
}

pub spec fn feed_reported(id: Str, change: Change) -> Bool {
  any Feed.report(_, _, _) returned report { report.has(id, change) }
}

pub spec fn feed_had_problem() -> Bool {
  any Feed.report(_, _, _) returned report { report.problem is not none }
}

// It has all that the earlier shortlist and the feed have said, and nothing else.
pub spec fn has_heard_feed(known: Shortlist, earlier: Shortlist) -> Bool {
  (known.reported.problem is not none)
      == (earlier.reported.problem is not none or feed_had_problem())
    and (every id: Text, change: Change {
      known.reported.has(id, change)
        == (earlier.reported.has(id, change) or feed_reported(id, change))
    })
    and every id: Text {
      if known.asked.has(id) {
        earlier.asked.has(id) or feed_was_asked_about(id, known.query)
      }
    }
}

// It has heard the feed, and nothing from the directory.
pub spec fn has_heard_only_feed(known: Shortlist, earlier: Shortlist) -> Bool {
  identical(known.listed, earlier.listed) and has_heard_feed(known, earlier)
}

// ## The directory

pub spec fn directory_gave(circle: Circle) -> Bool {
  any Directory.circle(_, _, _) returned reply { identical(reply, circle) }
}

pub spec fn directory_listed(pharmacy: Pharmacy) -> Bool {
  any circle: Circle { directory_gave(circle) and circle.lists(pharmacy) }
}

pub spec fn directory_was_read_within(distance: Meters, query: Query) -> Bool {
  distance == 0
    or any Directory.circle(_, center, radius) returned _ {
      identical(center, query.place) and radius >= distance
    }
}

// Only a search that may start over can leave out a circle, and only one beyond those it searched.
pub spec fn has_every_listing(listed: Catalog, searched: Meters, query: Query) -> Bool {
  every Directory.circle(_, _, radius) returned circle {
    (may_start_over(query) and radius > with_slack(searched))
      or ((circle.damaged.is_empty() or not listed.problems.is_empty())
        and every listing in circle.pharmacies { listed.accounts_for(listing) })
  }
}

// One of this pharmacy's own listings was damaged, or two of them disagreed.
pub spec fn directory_cast_doubt_on(id: Str) -> Bool {
  any one: Circle, other: Circle {
    directory_gave(one) and directory_gave(other) and catalog.cast_doubt_on(id, one, other)
  }
}
