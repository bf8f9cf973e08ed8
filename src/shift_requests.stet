// Which shift a request asks about, and how a reply names it.
import error
import settings
import time { Timestamp }
import server/http
import ./shifts { Roster }
import ./spans { Second, Span, earliest_time, timestamp }

const latest_time = 32_503_680_000  // the start of 3000

pub data ShiftQuery is http.Query { at: Timestamp? }

// A request with no time asks about the shift that's under way.
pub fn time_asked_for(at: Timestamp?) -> Second {
  second = (at?.moment() else Clock.now()).seconds()
  error.check(earliest_time <= second < latest_time, "at has to be in the years 2000 to 2999")
  second
}

// The shift that has this time, by today's shift times.
pub fn rostered_shift(at: Second) -> Span { settings.Given<Roster>.get().shift_at(at) }

pub fn shift_asked_for(at: Timestamp?) -> Span { rostered_shift(time_asked_for(at)) }

pub data ShiftReply { start: Timestamp, end: Timestamp }

pub fn ShiftReply.new(shift: Span) -> ShiftReply {
  ShiftReply { start: timestamp(shift.start), end: timestamp(shift.end) }
}
