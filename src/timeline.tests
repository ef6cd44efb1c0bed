fn hour(number: Int) -> Moment { Moment.epoch() + 1h * number }

fn spans(pairs: [(Int, Int)]) -> List<Span> {
  pairs.map(((start, end)) => Span { start: hour(start), end: hour(end) })
}

test "spans that touch or overlap count as one, in any order" {
  timeline = Timeline { open: spans([(12, 18), (9, 12), (17, 20), (21, 23)]), blocked: [] }
  expect timeline.available_until(hour(9)) == hour(20)
  expect timeline.available_until(hour(8)) == hour(8)
  expect timeline.available_until(hour(20)) == hour(20)
}

test "a block wins over an opening" {
  timeline = Timeline { open: spans([(9, 18)]), blocked: spans([(13, 14)]) }
  expect timeline.available_until(hour(9)) == hour(13)
  expect timeline.available_until(hour(13)) == hour(13)
  expect timeline.available_until(hour(14)) == hour(18)
}

test "an empty or backward span blocks nothing" {
  timeline = Timeline { open: spans([(9, 18)]), blocked: spans([(12, 12), (15, 11)]) }
  expect timeline.available_until(hour(9)) == hour(18)
}
