// What a search has learned from both servers so far, and which pharmacies that leaves usable.
import ./availability { Change }
import ./catalog { Catalog }
import ./directory { Circle }
import ./feed { Report }
import ./pharmacy { Pharmacy }
import ./travel { Meters }
import ./trip { Choice, Query }

pub type Shortlist {
  pub readonly query: Query,
  pub readonly listed: Catalog = Catalog(),
  pub readonly reported: Report = Report {},
  pub readonly asked: Set<Text> = Set(),           // all that the feed was asked about, in any pass
  pub readonly usable: Map<Text, Choice> = Map(),  // by id
  pub readonly ruled_out: Set<Text> = Set(),
}
  claim every id, _ in @usable { @asked.has(id) }

  // Each choice is a listed pharmacy, and is up to date with that pharmacy's own changes.
  claim every id, choice in @usable {
    @listed.pharmacies.get(id) is some(pharmacy) and identical(pharmacy, choice.pharmacy)
  }
  claim every _, choice in @usable {
    choice.is_right(@reported.changes_to(choice.pharmacy.id), @query)
  }

  claim every _, choice in @usable { choice.distance == @query.distance_to(choice.pharmacy) }

  // Nothing is ruled out without cause.
  claim every id in @ruled_out { @listed.pharmacies.has(id) or @listed.left_out.has(id) }
  claim every id, pharmacy in @listed.pharmacies {
    if @ruled_out.has(id) { not is_usable(pharmacy, @reported, @query) }
  }

pub spec fn is_usable(pharmacy: Pharmacy, reported: Report, query: Query) -> Bool {
  trip.is_usable(pharmacy, reported.changes_to(pharmacy.id), query)
}

pub spec fn Shortlist.has_decided(self, id: Str) -> Bool { @usable.has(id) or @ruled_out.has(id) }

pub spec fn Shortlist.is_within(self, id: Str, radius: Meters) -> Bool {
  @listed.pharmacies.get(id) is some(pharmacy) and @query.distance_to(pharmacy) <= radius
}

pub spec fn Shortlist.has_only_chosen_within(self, radius: Meters) -> Bool {
  every _, choice in @usable { choice.distance <= radius }
}

// A pharmacy that will do, unless the feed says otherwise.
pub data Candidate { distance: Meters, id: Text }

pub fn Shortlist.new(take query: Query) -> Shortlist { Shortlist { query } }

// Forgets what the directory said, but not what the feed was asked, or what it said.
pub fn Shortlist.forget_circles(edit self) {
  claim @listed.is_empty()
  claim identical(@query, old @query) and identical(@reported, old @reported)
  claim identical(@asked, old @asked)

  @listed = Catalog()
  @usable.clear()
  @ruled_out.clear()
}

pub fn Shortlist.add_circle(edit self, take circle: Circle) {
  claim @listed.follows(old @listed)
  claim @listed.adds(old circle, old @listed)
  claim @listed.has_cause_in(old circle, old @listed)
  claim every radius: Meters {
    if (old self).has_only_chosen_within(radius) { @has_only_chosen_within(radius) }
  }

  @listed.add_circle(circle)
  @usable.retain((id, _) => @listed.pharmacies.has(id))
}

// Judges every pharmacy afresh, since a later arrival may find it shut, or find it open. Those in
// this circle that the feed has been asked about are judged at once, and needn't be asked again.
pub fn Shortlist.leave_at(edit self, departure: Moment, radius: Meters) {
  claim @has_only_chosen_within(radius)
  claim identical(@query, Query { ..old @query, departure })
  claim identical(@listed, old @listed)
  claim every id: Text { @asked.has(id) == (old @asked).has(id) }
  claim (@reported.problem is none) == (old @reported.problem is none)
  claim every id: Text, change: Change {
    @reported.has(id, change) == (old @reported).has(id, change)
  }

  @query.departure = departure
  @usable.clear()
  @ruled_out.clear()
  inside = @asked.keys().filter(id => {
    @listed.pharmacies.get(id) is some(pharmacy) and @query.distance_to(pharmacy) <= radius
  })

  @add_report(inside, Report {})
}

// Returns those that the feed has yet to be asked about, nearest first.
pub fn Shortlist.candidates_within(edit self, radius: Meters) -> List<Candidate> {
  claim every i in 1..result.size { result[i - 1].distance <= result[i].distance }
  claim every candidate in result {
    @listed.pharmacies.get(candidate.id) is some(pharmacy)
      and @query.distance_to(pharmacy) == candidate.distance
      and candidate.distance <= radius
  }

  claim every id, pharmacy in @listed.pharmacies {
    @query.distance_to(pharmacy) > radius or @has_decided(id) or result.any(each => each.id == id)
  }

  var candidates = List<Candidate>()
  for id, pharmacy in @listed.pharmacies {
    invariant every other, listing in @listed.pharmacies {
      if @ruled_out.has(other) { not is_usable(listing, @reported, @query) }
    }

    invariant every candidate in candidates {
      @listed.pharmacies.get(candidate.id) is some(listing)
        and @query.distance_to(listing) == candidate.distance
        and candidate.distance <= radius
    }

    invariant every other, listing in @listed.pharmacies {
      _rest.has(other)
        or @query.distance_to(listing) > radius
        or @has_decided(other)
        or candidates.any(each => each.id == other)
    }

    // One that's outside this circle has to wait, since a nearer one may not be listed yet.
    distance = @query.distance_to(pharmacy)
    if distance > radius or @usable.has(id) or @ruled_out.has(id) { continue }

    // Changes only take time away, so the feed needn't be asked about one that's shut anyway.
    if trip.choice_at(pharmacy, @reported, @query) is none {
      prove pharmacy.id == id
      prove not trip.is_usable(pharmacy, @reported.changes_to(pharmacy.id), @query)
      @ruled_out.add(id)
    } else {
      candidates.push(Candidate { distance, id })
    }
  }

  candidates.sort_by(candidate => (candidate.distance, candidate.id[..]))
  candidates
}

// Takes in the feed's reply to a question about the pharmacies in `asked`.
pub fn Shortlist.add_report(edit self, asked: [Text], report: Report) {
  claim every id: Text {
    if asked.has(id) or (old self).has_decided(id) { @has_decided(id) }
  }

  claim every id: Text { @asked.has(id) == (asked.has(id) or (old @asked).has(id)) }
  claim every id, _ in @usable { asked.has(id) or (old @usable).has(id) }

  claim identical(@listed, old @listed) and identical(@query, old @query)
  claim (@reported.problem is none) == (old @reported.problem is none and report.problem is none)
  claim every id: Text, change: Change {
    @reported.has(id, change) == ((old @reported).has(id, change) or report.has(id, change))
  }

  spec earlier = @reported
  @reported.merge(report)
  prove every _, pharmacy in @listed.pharmacies {
    if is_usable(pharmacy, @reported, @query) { is_usable(pharmacy, earlier, @query) }
  } by {
    id = pharmacy.id
    prove every change in earlier.changes_to(id) {
      earlier.has(id, change) and @reported.has(id, change)
    }

    trip.changes_only_take_time_away(
      pharmacy,
      earlier.changes_to(id),
      @reported.changes_to(id),
      @query,
    )
  }

  // The reply may also have news of one that was accepted earlier.
  var to_check = Set.of(asked)
  for id, _ in report.changes {
    invariant every other: Text {
      to_check.has(other)
        == (asked.has(other)
          or (@usable.has(other) and report.changes.has(other) and not _rest.has(other)))
    }

    if @usable.has(id) { to_check.add(id) }
  }

  prove every _, choice in @usable {
    choice.is_right(earlier.changes_to(choice.pharmacy.id), @query)
  }

  prove every other, choice in @usable {
    to_check.has(other)
      or earlier.changes_to(choice.pharmacy.id) == @reported.changes_to(choice.pharmacy.id)
  }

  for id in to_check {
    invariant every other, listing in @listed.pharmacies {
      if @ruled_out.has(other) { not is_usable(listing, @reported, @query) }
    }

    invariant every other: Text {
      if (asked.has(other) and not _rest.has(other)) or (old self).has_decided(other) {
        @has_decided(other)
      }
    }

    invariant every other, choice in @usable {
      _rest.has(other) or choice.is_right(@reported.changes_to(choice.pharmacy.id), @query)
    }

    pharmacy = @listed.pharmacies.get(id) else panic("only listed pharmacies are asked about")
    @asked.add(id)
    if trip.choice_at(pharmacy, @reported, @query) is some(choice) {
      @usable[id] = choice
    } else {
      prove pharmacy.id == id
      prove not trip.is_usable(pharmacy, @reported.changes_to(pharmacy.id), @query)
      _ = @usable.swap_remove(id)
      @ruled_out.add(id)
    }
  }
}

// Whether the search can do without any pharmacy that's further away than this.
pub fn Shortlist.is_full_by(self, distance: Meters) -> Bool {
  @usable.size >= @query.count and @usable.all((_, choice) => choice.distance <= distance)
}

// Whether there are enough choices, and they all rank ahead of this candidate.
pub fn Shortlist.is_full_before(self, candidate: Candidate) -> Bool {
  @is_full_by(candidate.distance)
    and @usable.all((id, choice) => choice.distance < candidate.distance or id < candidate.id)
}

// Each pharmacy in this circle has been judged, or isn't needed.
pub spec fn Shortlist.is_complete_within(self, radius: Meters) -> Bool {
  every id, pharmacy in @listed.pharmacies {
    distance = @query.distance_to(pharmacy)
    distance > radius or @has_decided(id) or @is_full_by(distance)
  }
}

// These are usable, and the nearest usable distance is among them.
pub spec fn Shortlist.is_led_by(self, choices: [Choice]) -> Bool {
  (every choice in choices {
    @usable.get(choice.pharmacy.id) is some(kept) and kept.distance == choice.distance
  })
    and every _, kept in @usable {
      any choice in choices { choice.distance <= kept.distance }
    }
}

pub fn Shortlist.nearest(self) -> List<Choice> {
  claim result.size == min(@usable.size, @query.count)
  claim every choice in result {
    @usable.get(choice.pharmacy.id) is some(kept) and identical(kept, choice)
  }

  claim every j in 0..result.size {
    every i in 0..j {
      result[i].distance <= result[j].distance and result[i].pharmacy.id != result[j].pharmacy.id
    }
  }

  claim every id, choice in @usable {
    result.any(each => each.pharmacy.id == id)
      or (result.size == @query.count and result.all(each => each.distance <= choice.distance))
  }

  claim every id, pharmacy in @listed.pharmacies {
    distance = @query.distance_to(pharmacy)
    if is_usable(pharmacy, @reported, @query) and (@has_decided(id) or @is_full_by(distance)) {
      result.any(each => each.pharmacy.id == id)
        or (result.size == @query.count and result.all(each => each.distance <= distance))
    }
  }

  claim every radius: Meters {
    if @has_only_chosen_within(radius) {
      every choice in result { choice.distance <= radius }
    }
  }

  claim @is_led_by(result)

  var choices = @usable.values()
  choices.sort_by(choice => (choice.distance, choice.pharmacy.id[..]))
  choices.truncate(@query.count)
  choices
}
