fn hour(number: Int) -> Moment { Moment.epoch() + 1h * number }

fn spans(pairs: [(Int, Int)]) -> List<Span> {
  pairs.map(((start, end)) => Span { start: hour(start), end: hour(end) })
}

test "spans that touch or overlap count as one, in any order" {
  timeline = Timeline { open: spans([(12, 18), (9, 12), (17, 20), (21, 23)]), blocked: [] }
  expect timeline.available_until(hour(9)) == hour(20)
  expect timeline.available_until(hour(8)) == hour(8)
  expect timeline.available_until(hour(20)) == hour(20)
}

test "a block wins over an opening" {
  timeline = Timeline { open: spans([(9, 18)]), blocked: spans([(13, 14)]) }
  expect timeline.available_until(hour(9)) == hour(13)
  expect timeline.available_until(hour(13)) == hour(13)
  expect timeline.available_until(hour(14)) == hour(18)
}

test "an empty or backward span blocks nothing" {
  timeline = Timeline { open: spans([(9, 18)]), blocked: spans([(12, 12), (15, 11)]) }
  expect timeline.available_until(hour(9)) == hour(18)
}

test "the first fit skips an opening that's too short, and may begin at the latest time" {
  timeline = Timeline { open: spans([(14, 18), (9, 12)]), blocked: spans([(11, 12), (14, 15)]) }
  expect timeline.first_fit(hour(0), hour(24), 2h) == hour(9)
  expect timeline.first_fit(hour(0), hour(15), 3h) == hour(15)
  expect timeline.first_fit(hour(0), hour(15) - 1us, 3h) is none
  expect timeline.first_fit(hour(0), hour(24), 4h) is none
}

// Thirds of a minute, on both sides of 1970.
type Tick = Int where -30 <= it <= 30

fn tick(number: Int) -> Moment { Moment.epoch() + 20s * number }

test "the first fit is the one that trying every minute finds" (
  open: List<(Tick, Tick)>,
  blocked: List<(Tick, Tick)>,
  earliest: Tick,
  latest: Tick,
) {
  timeline = Timeline {
    open: open.map(((start, end)) => Span { start: tick(start), end: tick(end) }),
    blocked: blocked.map(((at, size)) => Span { start: tick(at), end: tick(at + size / 5) }),
  }

  minutes = List
    .filled_by(21, i => tick(3 * i - 30))
    .filter(minute => tick(earliest) <= minute <= tick(latest))
  for length in [1m, 90s, 4m] {
    expect timeline.first_fit(tick(earliest), tick(latest), length)
      == minutes.first_where(minute => timeline.available_until(minute) >= minute + length)
  }
}
