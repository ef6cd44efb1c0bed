// A lemma for the claims about later choices in search.stet.
part of search

proof fn later_choices_are_right(
  findings: Findings,
  query: Query,
  choices: List<Choice>,
  known: Shortlist,
) {
  spec is_from_known = later.are_ready_to_give(choices, known, findings.searched)
    and known.is_complete_within(findings.searched)
    and identical(findings.later_choices, choices)
    and identical(findings.listed, known.listed)
    and identical(findings.reported, known.reported)
    and identical(query, known.query)
    and known.is_led_by(findings.choices)
  claim if is_from_known { findings.has_right_later_choices(query) }
  claim if is_from_known {
    every choice in findings.later_choices {
      known.asked.has(choice.pharmacy.id) and later.is_harmless(choice, findings.reported, query)
    }
  }

  if is_from_known {
    later.ready_choices_are_right(choices, findings.choices, known, findings.searched)
    later.copies_are_right(
      choices, findings.later_choices, findings.choices, known.listed, findings.listed,
      known.reported, findings.reported, known.query, query, findings.searched,
    )
  }
}
