// Stretches of time, and how long something stays available when some of them open it and others
// block it.

// Includes its start but not its end, so a visit may end just as the doors close.
pub data Span { start: Moment, end: Moment }

pub fn Span.covers(self, moment: Moment) -> Bool { @start <= moment < @end }

// Returns the first moment from `start` up to `end` that this span covers, or else `end`.
pub fn Span.cuts_short(self, start: Moment, end: Moment) -> Moment {
  first_covered = max(@start, start)
  if @covers(first_covered) { min(first_covered, end) } else { end }
}

// The spans of each list may overlap, and be in any order.
pub data Timeline { open: List<Span>, blocked: List<Span> }

pub spec fn is_within(spans: [Span], moment: Moment) -> Bool {
  spans.any(span => span.start <= moment < span.end)
}

pub spec fn Timeline.is_available(self, moment: Moment) -> Bool {
  is_within(@open, moment) and not is_within(@blocked, moment)
}

// Returns the first moment from `start` on that no span covers.
pub fn covered_until(spans: [Span], start: Moment) -> Moment {
  claim result >= start and not is_within(spans, result)
  claim every moment: Moment {
    if start <= moment < result { is_within(spans, moment) }
  }

  var end = start
  while spans.first_where(span => span.covers(end)) is some(current) { end = current.end }

  end
}

// Returns the first moment from `start` on that isn't available, which may be `start` itself.
pub fn Timeline.available_until(self, start: Moment) -> Moment {
  claim result >= start and not @is_available(result)
  claim every moment: Moment {
    if start <= moment < result { @is_available(moment) }
  }

  var end = covered_until(@open, start)
  for block in @blocked { end = block.cuts_short(start, end) }

  end
}

pub spec fn is_whole_minute(moment: Moment) -> Bool { moment.round_up(1m) == moment }

pub spec fn Timeline.fits(self, start: Moment, length: Duration) -> Bool {
  every moment: Moment {
    if start <= moment < start + length { @is_available(moment) }
  }
}

// Returns the first whole minute from `earliest` to `latest` at which a stay of this length fits.
pub fn Timeline.first_fit(self, earliest: Moment, latest: Moment, length: Duration) -> Moment? {
  claim if result is some(start) {
    earliest <= start <= latest and is_whole_minute(start) and @fits(start, length)
  }

  claim every other: Moment {
    if earliest <= other <= latest
        and is_whole_minute(other)
        and other < other + length
        and @fits(other, length) {
      result is some(start) and start <= other
    }
  }

  // There may be very many blocks, so they're put in order and each is passed once.
  blocks = @blocked.filter(block => block.start < block.end).sorted_by(block => block.start)
  var start = earliest.round_up(1m), next = 0
  while start <= latest {
    invariant every i in 0..next { blocks[i].end <= start }
    invariant every other: Moment {
      if earliest <= other < start and is_whole_minute(other) and other < other + length {
        not @fits(other, length)
      }
    }

    if next < blocks.size and blocks[next].start < start + length {
      start = max(start, blocks[next].end.round_up(1m))
      next += 1
      continue
    }

    closes = covered_until(@open, start)
    if closes >= start + length { return start }
    reopening = try @open.filter(span => span.start > closes).min_by(span => span.start)
    start = reopening.start.round_up(1m)
  }

  none
}
