// Times, in whole seconds, so that the lengths in a report add up with no rounding.

import time

// Seconds since 1970, in UTC.
pub type Second = Int

// A clock that shows an earlier time than this, the start of 2000, was never set.
pub const earliest_time: Second = 946_684_800

pub fn timestamp(at: Second) -> time.Timestamp { time.Timestamp.of(Moment.from_seconds(at)) }

// It includes its start, and not its end.
pub data Span { start: Second, end: Second }

pub fn Span.has(self, at: Second) -> Bool { @start <= at < @end }
pub fn Span.seconds(self) -> Int { @end - @start }
pub fn Span.until(self, end: Second) -> Span { Span { start: @start, end: min(@end, end) } }
pub fn Span.covers(self, other: Span) -> Bool { @start <= other.start and other.end <= @end }

pub fn Span.overlap(self, other: Span) -> Span? {
  both = Span { start: max(@start, other.start), end: min(@end, other.end) }
  if both.start < both.end { both } else { none }
}

pub spec fn include(spans: [Span], at: Second) -> Bool {
  any span in spans { span.start <= at < span.end }
}

pub spec fn are_apart(spans: [Span]) -> Bool {
  every j, later in spans {
    later.start <= later.end and every i in 0..j { spans[i].end < later.start }
  }
}

// Returns the same times as spans that are in order and apart. Gaps of up to `bridging` seconds are
// filled in.
pub fn union(spans: [Span], bridging: Size = 0) -> List<Span> {
  require spans.all(span => span.start <= span.end)
  claim are_apart(result)
  claim every at: Second {
    if include(spans, at) { include(result, at) }
  }

  claim every at: Second {
    if bridging == 0 and include(result, at) { include(spans, at) }
  }

  sorted = spans.sorted_by(it => it.start)
  var joined = List<Span>()
  for done, span in sorted {
    invariant every earlier in joined {
      every later in sorted[done..] { earlier.start <= later.start }
    }

    invariant every earlier in sorted[..done] {
      any whole in joined { whole.start <= earlier.start and earlier.end <= whole.end }
    }

    if edit joined.last() is some(last) and span.start - last.end <= bridging {
      last.end = max(last.end, span.end)
    } else {
      joined.push(span)
    }
  }

  joined
}
