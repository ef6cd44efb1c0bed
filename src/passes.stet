// Decides when a search needs stand-ins, and when it has to start over.
//
// A pass takes in the circles from the narrowest, and stops at the first that has enough
// suggestions. Most searches make just one. The exception is for someone who leaves now and could
// wait. Their departure moves on while the feed is asked about later choices, and that mustn't
// change their suggestions from those that the same departure would get with no wait.
//
// A suggestion with little time to spare may lapse during those calls, when it's too late to ask
// the directory for another. So a slow search first finds a stand-in for it, which is a further
// pharmacy that will still do when the search's time is up. That may take a wider circle.
//
// A pass may therefore read a circle that the final departure doesn't need, because a stand-in went
// unused or a nearer pharmacy has since opened. Such a circle mustn't count, since it could leave
// out a suggestion, list a new one, or fail. A catalog can't take a circle back, so the search
// forgets them all and makes another pass. Neither server is asked anything twice, because Circles
// keeps the directory's replies, and the Shortlist keeps the feed's.
//
// A pass is the last if it can't have gone too wide, for either of two reasons:
// - It was a replay, which asked nothing new and sought no stand-ins. Nothing kept it waiting, so
//   it stopped where a search for that departure would.
// - The circle before the one that it stopped at has too few suggestions for the final departure,
//   even if every pharmacy that's left out were one of them.
//
// A replay has to come in the end, since there's only so much to ask, and only one pass seeks
// stand-ins.
import ./circles { Circles }
import ./shortlist { Shortlist }
import ./time_limits
import ./travel { Meters }
import ./trip { Choice, Query }

pub fn may_start_over(query: Query) -> Bool { query.leaves_now and query.wait is not none }

type StandIns = not_yet_sought | sought_in_this_pass | sought_earlier

pub type Passes {
  first_departure: Moment,
  stand_ins: StandIns = :not_yet_sought,
  asked_before_pass: Int = 0,
}

pub fn Passes.new(query: Query) -> Passes { Passes { first_departure: query.departure } }

// ## Stand-ins

// Returns true if it's now time to seek stand-ins, which happens at most once in a search.
pub fn Passes.start_seeking_stand_ins(edit self, query: Query) -> Bool {
  is_slow = query.departure - @first_departure >= time_limits.slow_after
  if not is_slow or @stand_ins != :not_yet_sought { return false }
  @stand_ins = :sought_in_this_pass
  true
}

// Whether this pass has to go on, even if it has enough suggestions for the moment.
pub fn Passes.lacks_stand_ins(self, known: Shortlist) -> Bool {
  @stand_ins == :sought_in_this_pass
    and known.usable.count((_, choice) => outlasts_search(choice, known.query)) < known.query.count
}

fn outlasts_search(choice: Choice, query: Query) -> Bool {
  choice.arrival + query.visit_length + time_limits.whole_search <= choice.opening.service_ends
}

// ## Starting over

// `narrower` is the radius of the circle before the one that this pass stopped at.
pub fn Passes.needs_another(self, known: Shortlist, circles: Circles, narrower: Meters) -> Bool {
  may_start_over(known.query) and not @was_replay(known, circles) and might_do_with(known, narrower)
}

fn Passes.was_replay(self, known: Shortlist, circles: Circles) -> Bool {
  asked_count(known, circles) == @asked_before_pass and @stand_ins != :sought_in_this_pass
}

// Whether this circle might have enough suggestions, if it weren't for what wider ones left out.
fn might_do_with(known: Shortlist, radius: Meters) -> Bool {
  inside = known.usable.count((_, choice) => choice.distance <= radius)
  inside + known.listed.left_out.size >= known.query.count
}

pub fn Passes.begin(edit self, edit known: Shortlist, circles: Circles) {
  known.forget_circles()
  @asked_before_pass = asked_count(known, circles)
  if @stand_ins == :sought_in_this_pass { @stand_ins = :sought_earlier }
}

// Counts the circles and the pharmacies that the servers have been asked about.
fn asked_count(known: Shortlist, circles: Circles) -> Int {
  circles.asked_count() + known.asked.size
}
