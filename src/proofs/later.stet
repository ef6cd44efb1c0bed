// Lemmas for the claims about later choices in later.stet.
part of later

pub proof fn none_without_a_wait(known: Shortlist, radius: Meters) {
  claim if known.query.wait is none { are_ready_to_give([], known, radius) }
}

proof fn same_is_visit_to_contender(
  choice: Choice,
  other: Choice,
  known: Shortlist,
  radius: Meters,
) {
  require identical(choice, other), is_visit_to_contender(other, known, radius)
  claim is_visit_to_contender(choice, known, radius)
}

proof fn still_cover_every_contender(
  choices: [Choice],
  all: [Choice],
  known: Shortlist,
  radius: Meters,
) {
  require stand_for(choices, all), cover_every_contender(all, known, radius)
  claim cover_every_contender(choices, known, radius)

  prove every choice in choices { is_visit_to_contender(choice, known, radius) } by {
    if all.first_where(each => identical(choice, each)) is some(other) {
      same_is_visit_to_contender(choice, other, known, radius)
    }
  }
}

proof fn contenders_are_within(choices: [Choice], known: Shortlist, radius: Meters) {
  require cover_every_contender(choices, known, radius)
  claim every id: Text {
    if has(choices, id) { known.is_within(id, radius) }
  }
}

proof fn first_visit_is_harmless(choice: Choice, reported: Report, query: Query) {
  require is_first_visit(choice, reported, query)
  claim is_harmless(choice, reported, query)
}

pub proof fn ready_choices_are_right(
  choices: [Choice],
  suggested: [Choice],
  known: Shortlist,
  radius: Meters,
) {
  require are_ready_to_give(choices, known, radius),
    known.is_complete_within(radius),
    known.is_led_by(suggested)
  claim are_right(choices, suggested, known.listed, known.reported, known.query, radius)
  claim every choice in choices {
    known.asked.has(choice.pharmacy.id) and is_harmless(choice, known.reported, known.query)
  }

  prove cover_every_contender(choices, known, radius)
  prove every choice in choices { is_visit_to_contender(choice, known, radius) }
  prove every choice in choices { is_first_visit(choice, known.reported, known.query) }
  prove every _, pharmacy in known.listed.pharmacies {
    if known.ruled_out.has(pharmacy.id) {
      not shortlist.is_usable(pharmacy, known.reported, known.query)
    }
  }

  prove every choice in choices {
    every other in suggested { choice.distance < other.distance }
  }

  prove every choice in choices { is_harmless(choice, known.reported, known.query) } by {
    first_visit_is_harmless(choice, known.reported, known.query)
  }

  prove known.usable.size == 0 or any _, choice in known.usable { choice.distance >= 0 }
  prove every _, choice in known.usable {
    any other in suggested { other.distance <= choice.distance }
  }

  prove every _, pharmacy in known.listed.pharmacies {
    distance = known.query.distance_to(pharmacy)
    if distance <= radius and suggested.all(other => distance < other.distance) {
      is_contender(pharmacy, known, radius)
    }
  }
}
