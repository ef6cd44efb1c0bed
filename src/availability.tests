fn minute(number: Int) -> Moment { Moment.epoch() + 1m * number }
fn span(start: Int, end: Int) -> Span { Span { start: minute(start), end: minute(end) } }

// The pharmacy is regularly open from minute 0 to 100. Returns when it closes and the service ends.
fn ends(visit: Span, changes: [(Disruption, Span)], needs_pharmacist: Bool = true) -> (Int, Int)? {
  opening = try opening_for(
    Timeline { open: [span(0, 100)], blocked: [] },
    changes.map(((disruption, during)) => Change { disruption, span: during }),
    Service { name: "vaccination", needs_pharmacist },
    visit,
  )
  ((opening.closes - minute(0)) / 1m, (opening.service_ends - minute(0)) / 1m)
}

test "the whole visit has to fit" {
  expect ends(span(85, 100), []) == (100, 100)
  expect ends(span(86, 101), []) is none
  expect ends(span(-1, 14), []) is none
}

test "a closure may touch a visit, but not overlap it" {
  visit = span(40, 55)
  expect ends(visit, [(:closure, span(0, 40))]) == (100, 100)
  expect ends(visit, [(:closure, span(55, 60))]) == (55, 55)
  expect ends(visit, [(:closure, each(span(0, 41), span(45, 46), span(54, 200)))]) is none
}

test "a pharmacist's absence stops only the services that need one" {
  expect ends(span(40, 55), [(:pharmacist_absence, span(50, 70))]) is none
  expect ends(span(30, 45), [(:pharmacist_absence, span(50, 70))]) == (100, 50)
  expect ends(span(40, 55), [(:pharmacist_absence, span(50, 70))], needs_pharmacist: false)
    == (100, 100)
}

test "a suspension stops only the service that it names" {
  expect ends(span(40, 55), [(:suspension("Vaccination"), span(0, 100))]) is none
  expect ends(span(40, 55), [(:suspension("prescriptions"), span(0, 100))]) == (100, 100)
}

// This is for the tests of names, in service.tests.
pub fn suspends(suspended: Str, listed: Str) -> Bool {
  Disruption.suspension(suspended).stops(Service { name: listed })
}
