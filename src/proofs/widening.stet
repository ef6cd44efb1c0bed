// Lemmas for the claims about circles in widening.stet.
part of widening

proof fn slack_keeps_order(narrower: Meters, wider: Meters) {
  claim if narrower < wider { with_slack(narrower) < with_slack(wider) }
}

proof fn stays_made_of(listed: Catalog, given: [Circle], more: [Circle], count: Int) {
  require listed.is_made_of(given, count), given.size <= more.size
  require every at in 0..given.size { identical(more[at], given[at]) }
  claim listed.is_made_of(more, count)
}

proof fn is_made_of_one_more(
  listed: Catalog,
  earlier: Catalog,
  given: [Circle],
  count: Int,
  circle: Circle,
) {
  require earlier.is_made_of(given, count), 0 <= count < given.size, identical(circle, given[count])
  require listed.adds(circle, earlier), listed.has_cause_in(circle, earlier)
  claim listed.is_made_of(given, count + 1)
}
