// Lemmas for the claims about later choices in search.stet.
part of search

// The findings and the query are copies of what the search ended with.
spec fn are_copied_from(
  findings: Findings,
  query: Query,
  choices: List<Choice>,
  known: Shortlist,
) -> Bool {
  identical(findings.later_choices, choices)
    and identical(findings.listed, known.listed)
    and identical(findings.reported, known.reported)
    and identical(query, known.query)
}

// `are_right` is opaque, so the prover doesn't see that it also holds of an identical copy. That
// takes a search of its own, which reaches its limit if it's left to the lemma below.
proof fn copies_are_right(
  findings: Findings,
  query: Query,
  choices: List<Choice>,
  known: Shortlist,
) {
  require are_copied_from(findings, query, choices, known)
  require later.are_right(
    choices, findings.choices, known.listed, known.reported, known.query, findings.searched,
  )
  claim findings.has_right_later_choices(query)

  // Without this step, only the prover's longer search succeeds.
  prove later.are_right(
    findings.later_choices, findings.choices, findings.listed, findings.reported, query,
    findings.searched,
  )
}

proof fn later_choices_are_right(
  findings: Findings,
  query: Query,
  choices: List<Choice>,
  known: Shortlist,
) {
  spec is_from_known = later.are_ready_to_give(choices, known, findings.searched)
    and known.is_complete_within(findings.searched)
    and are_copied_from(findings, query, choices, known)
    and known.is_led_by(findings.choices)
  claim if is_from_known { findings.has_right_later_choices(query) }
  claim if is_from_known {
    every choice in findings.later_choices {
      known.asked.has(choice.pharmacy.id) and later.is_harmless(choice, findings.reported, query)
    }
  }

  if is_from_known {
    later.ready_choices_are_right(choices, findings.choices, known, findings.searched)
    copies_are_right(findings, query, choices, known)
  }
}
