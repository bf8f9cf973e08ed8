// Times, in whole seconds, so that the lengths in a report add up with no rounding.

import time

// Seconds since 1970, in UTC.
pub type Second = Int

// A clock that shows an earlier time than this, the start of 2000, was never set.
pub const earliest_time: Second = 946_684_800

pub fn timestamp(at: Second) -> time.Timestamp { time.Timestamp.of(Moment.from_seconds(at)) }

// It includes its start, and not its end.
pub data Span { start: Second, end: Second }

pub fn Span.has(self, at: Second) -> Bool { @start <= at < @end }
pub fn Span.seconds(self) -> Int { @end - @start }
pub fn Span.until(self, end: Second) -> Span { Span { start: @start, end: min(@end, end) } }
pub fn Span.covers(self, other: Span) -> Bool { @start <= other.start and other.end <= @end }

pub fn Span.overlap(self, other: Span) -> Span? {
  both = Span { start: max(@start, other.start), end: min(@end, other.end) }
  if both.start < both.end { both } else { none }
}

// Returns the same times as spans that are in order and apart. Gaps of up to `bridging` seconds are
// filled in.
pub fn union(spans: [Span], bridging: Int = 0) -> List<Span> {
  var joined = List<Span>()
  for span in spans.sorted_by(it => it.start) {
    if edit joined.last() is some(last) and span.start - last.end <= bridging {
      last.end = max(last.end, span.end)
    } else {
      joined.push(span)
    }
  }

  joined
}
