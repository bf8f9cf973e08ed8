// Times, in whole seconds, so that the lengths in a report add up with no rounding.

import time

// Seconds since 1970, in UTC.
pub type Second = Int

// A clock that shows an earlier time than this, the start of 2000, was never set.
pub const earliest_time: Second = 946_684_800

pub fn timestamp(at: Second) -> time.Timestamp { time.Timestamp.of(Moment.from_seconds(at)) }

// It includes its start, and not its end.
pub data Span { start: Second, end: Second }

pub fn Span.has(self, at: Second) -> Bool { @start <= at < @end }
pub fn Span.seconds(self) -> Int { @end - @start }
pub fn Span.until(self, end: Second) -> Span { Span { start: @start, end: min(@end, end) } }
pub fn Span.covers(self, other: Span) -> Bool { @start <= other.start and other.end <= @end }
