// Gathers the directory's listings over a whole search. Each circle repeats the last one, and may
// list a pharmacy more than once, so this settles which listing to believe.
import ./directory { Circle }
import ./pharmacy { Pharmacy }

pub type Catalog {
  pub readonly pharmacies: Map<Text, Pharmacy> = Map(),  // by id
  pub readonly left_out: Set<Text> = Set(),  // the ids of those whose listings can't be trusted
  pub readonly problems: Set<Text> = Set(),  // a description of each such listing
  nameless: Size = 0,  // the most listings without an id that any one circle had
}
  claim every id, pharmacy in @pharmacies { pharmacy.id == id and not @left_out.has(id) }
  claim @left_out.is_empty() or not @problems.is_empty()

// The listing was believed, or agrees with the one that was, or its pharmacy is left out.
pub spec fn Catalog.accounts_for(self, listing: Pharmacy) -> Bool {
  @left_out.has(listing.id)
    or (@pharmacies.get(listing.id) is some(kept)
      and (identical(kept, listing)
        or (kept.agrees_with(listing) returns _ and kept.agrees_with(listing))))
}

// A pharmacy keeps its listing until it's left out, and then stays out.
pub spec fn Catalog.follows(self, earlier: Catalog) -> Bool {
  (every id in earlier.left_out { @left_out.has(id) })
    and every id, pharmacy in earlier.pharmacies {
      @left_out.has(id) or (@pharmacies.get(id) is some(kept) and identical(kept, pharmacy))
    }
}

pub fn Catalog.new() -> Catalog { Catalog {} }

pub spec fn Catalog.is_empty(self) -> Bool { @pharmacies.is_empty() and @left_out.is_empty() }

pub fn Catalog.left_out_count(self) -> Int { @left_out.size + @nameless }

// It's the earlier catalog with this circle added. Nothing is lost, and nothing is made up.
pub spec fn Catalog.adds(self, circle: Circle, earlier: Catalog) -> Bool {
  (every listing: Pharmacy {
    if earlier.accounts_for(listing) { @accounts_for(listing) }
  })
    and (every listing in circle.pharmacies { @accounts_for(listing) })
    and (if @problems.is_empty() { earlier.problems.is_empty() and circle.damaged.is_empty() })
    and every id, pharmacy in @pharmacies {
      (earlier.pharmacies.get(id) is some(kept) and identical(kept, pharmacy))
        or any listing in circle.pharmacies { identical(listing, pharmacy) }
    }
}

// Both are listings of this pharmacy, and they can't both be right.
pub spec fn disagree_about(id: Str, one: Pharmacy, other: Pharmacy) -> Bool {
  one.id == id
    and other.id == id
    and one.agrees_with(other) returns _
    and not one.agrees_with(other)
}

// The first circle has a listing of this pharmacy that's damaged, or that disagrees with one in the
// second, which may be the same circle.
pub spec fn cast_doubt_on(id: Str, one: Circle, other: Circle) -> Bool {
  opaque
  (any damage in one.damaged { damage.id == id }) or any listing in one.pharmacies {
    any rival in other.pharmacies { disagree_about(id, rival, listing) }
  }
}

// Whoever this circle newly leaves out has a listing in it that's damaged, or that disagrees with
// another of their own.
pub spec fn Catalog.has_cause_in(self, circle: Circle, earlier: Catalog) -> Bool {
  every id in @left_out {
    earlier.left_out.has(id)
      or (any damage in circle.damaged { damage.id == id })
      or any listing in circle.pharmacies {
        (earlier.pharmacies.get(id) is some(kept) and disagree_about(id, kept, listing))
          or any other in circle.pharmacies { disagree_about(id, other, listing) }
      }
  }
}

// It has what the first `count` circles said. Nothing is lost, made up or left out without cause.
pub spec fn Catalog.is_made_of(self, circles: [Circle], count: Int) -> Bool {
  opaque
  0 <= count <= circles.size
    and (every _, pharmacy in @pharmacies {
      any at in 0..count {
        any listing in circles[at].pharmacies { identical(listing, pharmacy) }
      }
    })
    and (every at in 0..count {
      (circles[at].damaged.is_empty() or not @problems.is_empty())
        and every listing in circles[at].pharmacies { @accounts_for(listing) }
    })
    and every id in @left_out {
      any at in 0..count {
        (any damage in circles[at].damaged { damage.id == id })
          or any listing in circles[at].pharmacies {
            any other_at in 0..count {
              any other in circles[other_at].pharmacies { disagree_about(id, other, listing) }
            }
          }
      }
    }
}

pub fn Catalog.add_circle(edit self, take circle: Circle) {
  claim @follows(old self)
  claim @adds(old circle, old self)
  claim @has_cause_in(old circle, old self)

  @nameless = max(@nameless, circle.damaged.count(damage => damage.id is none))
  for damage in circle.damaged {
    invariant every other: Pharmacy {
      if (old self).accounts_for(other) { @accounts_for(other) }
    }

    invariant every id, pharmacy in @pharmacies {
      (old @pharmacies).get(id) is some(kept) and identical(kept, pharmacy)
    }

    @leave_out(damage.id, damage.reason)
  }

  // Of listings that agree, the first is kept, and the directory's order mustn't decide which.
  circle.pharmacies.sort_by(
    each => (
      (each.confirmed_at is not none, each.confirmed_at else Moment.epoch()),
      (each.phone is none, each.phone else ""),
      each.name[..],
      each.address[..],
    )
  )
  spec sorted = circle.pharmacies
  for at, listing in take circle.pharmacies {
    invariant every i in 0..at { @accounts_for(sorted[i]) }
    invariant if @problems.is_empty() {
      (old @problems).is_empty() and (old circle.damaged).is_empty()
    }

    invariant every id, pharmacy in @pharmacies {
      ((old @pharmacies).get(id) is some(kept) and identical(kept, pharmacy))
        or any other in sorted { identical(other, pharmacy) }
    }

    invariant @has_cause_in(old circle, old self)

    @add(listing)
  }
}

fn Catalog.add(edit self, take listing: Pharmacy) {
  claim @follows(old self) and @accounts_for(old listing)
  claim every other: Pharmacy {
    if (old self).accounts_for(other) { @accounts_for(other) }
  }

  // A listing is only refused if it disagrees with an earlier one.
  claim (identical(@left_out, old @left_out) and identical(@problems, old @problems))
    or ((old @pharmacies).get(old listing.id) is some(known) and not known.agrees_with(old listing))

  claim every id in @left_out {
    (old @left_out).has(id)
      or ((old @pharmacies).get(id) is some(known) and disagree_about(id, known, old listing))
  }

  if @left_out.has(listing.id) { return }

  if @pharmacies.get(listing.id) is some(known) {
    if not known.agrees_with(listing) { @leave_out(listing.id, "its listings disagree") }
  } else {
    @pharmacies[listing.id] = listing
  }
}

fn Catalog.leave_out(edit self, id: Str?, reason: Str) {
  @problems.add("{id else "a listing with no id"}: {reason}")
  if id is some(known) {
    @left_out.add(known)
    _ = @pharmacies.swap_remove(known)
  }
}
