// What a search has learned from both servers so far, and which pharmacies that leaves usable.
import ./catalog { Catalog }
import ./directory { Circle }
import ./feed { Report }
import ./travel { Meters }
import ./trip { Choice, Query }

pub type Shortlist {
  pub readonly query: Query,
  pub readonly listed: Catalog = Catalog(),
  pub readonly reported: Report = Report {},
  pub readonly usable: Map<Text, Choice> = Map(),  // by id, once the feed has been asked
  ruled_out: Set<Text> = Set(),
}

// A pharmacy that will do, unless the feed says otherwise.
pub data Candidate { distance: Meters, id: Text }

pub fn Shortlist.new(take query: Query) -> Shortlist { Shortlist { query } }

pub fn Shortlist.add_circle(edit self, take circle: Circle) {
  @listed.add_circle(circle)
  @usable.retain((id, _) => @listed.pharmacies.has(id))
}

// Returns those that the feed has yet to be asked about, nearest first.
pub fn Shortlist.candidates_within(edit self, radius: Meters) -> List<Candidate> {
  var candidates = List<Candidate>()
  for id, pharmacy in @listed.pharmacies {
    // One that's outside this circle has to wait, since a nearer one may not be listed yet.
    distance = @query.distance_to(pharmacy)
    if distance > radius or @usable.has(id) or @ruled_out.has(id) { continue }

    // Changes only take time away, so the feed needn't be asked about one that's shut anyway.
    if trip.choice_at(pharmacy, @reported, @query) is none {
      @ruled_out.add(id)
    } else {
      candidates.push(Candidate { distance, id })
    }
  }

  candidates.sort_by(candidate => (candidate.distance, candidate.id[..]))
  candidates
}

// Takes in the feed's reply to a question about the pharmacies in `asked`.
pub fn Shortlist.add_report(edit self, asked: [Text], report: Report) {
  @reported.merge(report)

  // The reply may also have news of one that was accepted earlier.
  var to_check = Set.of(asked)
  for id, _ in report.changes {
    if @usable.has(id) { to_check.add(id) }
  }

  for id in to_check {
    pharmacy = @listed.pharmacies.get(id) else panic("only listed pharmacies are asked about")
    if trip.choice_at(pharmacy, @reported, @query) is some(choice) {
      @usable[id] = choice
    } else {
      _ = @usable.swap_remove(id)
      @ruled_out.add(id)
    }
  }
}

// Whether the search can do without any pharmacy that's further away than this.
pub fn Shortlist.is_full_by(self, distance: Meters) -> Bool {
  @usable.size >= @query.count and @usable.all((_, choice) => choice.distance <= distance)
}

pub fn Shortlist.nearest(self) -> List<Choice> {
  var choices = @usable.values()
  choices.sort_by(choice => (choice.distance, choice.pharmacy.id[..]))
  choices.truncate(@query.count)
  choices
}
