// Decides which stops were queuing, from what the whole fleet was doing.
import ./phases { Stretch }
import ./spans { Span }

// A shovel or a dump is occupied while a truck is loading or dumping there.
pub fn occupies_site(stretch: Stretch) -> Bool {
  stretch.phase is :loading | :dumping and stretch.site is not none
}

// Splits each of a truck's stops where its site was occupied, and makes those parts queuing.
// `fleet` is stretches of any trucks, in order of their starts.
pub fn mark(timeline: [Stretch], fleet: [Stretch]) -> List<Stretch> {
  require timeline.all(stretch => stretch.phase is not :queuing)
  claim every part in result {
    if part.phase is :queuing {
      is_stop_in(timeline, part) and is_at_occupied_site(fleet, part)
    }
  }

  var marked = List<Stretch>(), finished = 0
  for stretch in timeline {
    if stretch.phase is not :stopped {
      marked.push(stretch)
      continue
    }

    while finished < fleet.size and fleet[finished].span.end <= stretch.span.start { finished += 1 }
    marked.append(split(stretch, fleet, finished))
  }

  marked
}

spec fn is_stop_in(timeline: [Stretch], part: Stretch) -> Bool {
  any stop in timeline {
    stop.phase is :stopped and stop.site == part.site and stop.span.covers(part.span)
  }
}

spec fn is_at_occupied_site(fleet: [Stretch], part: Stretch) -> Bool {
  part.site is not none and any other in fleet {
    other.phase is :loading | :dumping and other.site == part.site and other.span.covers(part.span)
  }
}

// The first `finished` of the fleet's stretches were over before the stop.
fn split(stop: Stretch, fleet: [Stretch], finished: Size) -> List<Stretch> {
  require stop.phase is :stopped
  claim every part in result {
    if part.phase is :queuing {
      part.site == stop.site and stop.span.covers(part.span) and is_at_occupied_site(fleet, part)
    }
  }

  var parts = List<Stretch>(), reached = stop.span.start
  for index in finished..fleet.size {
    other = fleet[index]
    if other.span.start >= stop.span.end { break }
    (start, end) = (max(other.span.start, reached), min(other.span.end, stop.span.end))
    if start >= end or not occupies_site(other) or other.site != stop.site { continue }
    if reached < start {
      parts.push(Stretch { ..stop, span: Span { start: reached, end: start } })
    }

    parts.push(Stretch { ..stop, span: Span { start, end }, phase: :queuing })
    reached = end
  }

  if reached < stop.span.end {
    parts.push(Stretch { ..stop, span: Span { start: reached, end: stop.span.end } })
  }

  parts
}
