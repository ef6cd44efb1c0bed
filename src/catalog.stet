// Gathers the directory's listings over a whole search. Each circle repeats the last one, and may
// list a pharmacy more than once, so this settles which listing to believe.
import ./directory { Circle }
import ./pharmacy { Pharmacy }

pub type Catalog {
  pub readonly pharmacies: Map<Text, Pharmacy> = Map(),  // by id
  pub readonly left_out: Set<Text> = Set(),  // the ids of those whose listings can't be trusted
  pub readonly problems: Set<Text> = Set(),  // a description of each such listing
}

pub fn Catalog.new() -> Catalog { Catalog {} }

pub fn Catalog.add_circle(edit self, take circle: Circle) {
  for damage in circle.damaged { @leave_out(damage.id, damage.reason) }

  // Of listings that agree, the first is kept, and the directory's order mustn't decide which.
  circle.pharmacies.sort_by(
    each => (
      (each.confirmed_at is not none, each.confirmed_at else Moment.epoch()),
      (each.phone is none, each.phone else ""),
      each.name[..],
      each.address[..],
    )
  )
  for listing in take circle.pharmacies { @add(listing) }
}

fn Catalog.add(edit self, take listing: Pharmacy) {
  if @left_out.has(listing.id) { return }

  if @pharmacies.get(listing.id) is some(known) {
    if not known.agrees_with(listing) { @leave_out(listing.id, "its listings disagree") }
  } else {
    @pharmacies[listing.id] = listing
  }
}

fn Catalog.leave_out(edit self, id: Str?, reason: Str) {
  @problems.add("{id else "a listing with no id"}: {reason}")
  if id is some(known) {
    @left_out.add(known)
    _ = @pharmacies.swap_remove(known)
  }
}
