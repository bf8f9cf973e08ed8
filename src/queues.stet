// Decides which stops were queuing, from what the whole fleet was doing.
import ./phases { Stretch }
import ./spans { Span }

// A shovel or a dump is occupied while a truck is loading or dumping there.
pub fn occupies_site(stretch: Stretch) -> Bool {
  stretch.phase is :loading | :dumping and stretch.site is not none
}

// Splits each of a truck's stops where its site was occupied, and makes those parts queuing.
// `fleet` is stretches of any trucks.
pub fn mark(timeline: [Stretch], fleet: [Stretch]) -> List<Stretch> {
  require timeline.all(stretch => stretch.phase is not :queuing)
  require start_in_order(timeline), start_in_order(fleet)
  claim every part in result {
    if part.phase is :queuing {
      is_stop_in(timeline, part) and is_at_occupied_site(fleet, part)
    }
  }

  // What's left of a stop has no second at which its site was occupied.
  claim every part in result {
    if part.phase is :stopped { is_never_occupied(fleet, part) }
  }

  // No time is lost or added, and only stops are changed.
  claim every stretch in timeline { is_divided_among(stretch, result) }
  claim result.sum(length) == timeline.sum(length)
  claim result.filter(part => part.phase is not :stopped | :queuing)
    == timeline.filter(stretch => stretch.phase is not :stopped)

  var marked = List<Stretch>(), finished = 0
  for done, stretch in timeline {
    // The stretches that are skipped were over before any stop that's still to come.
    invariant every i in 0..finished {
      every later in timeline[done..] { fleet[i].span.end <= later.span.start }
    }

    invariant every earlier in timeline[..done] { is_divided_among(earlier, marked) }

    if stretch.phase is not :stopped {
      marked.push(stretch)
      continue
    }

    while finished < fleet.size and fleet[finished].span.end <= stretch.span.start { finished += 1 }
    marked.append(split(stretch, fleet, finished))
  }

  marked
}

fn start_in_order(stretches: [Stretch]) -> Bool {
  claim result == in_order(stretches)

  every i, stretch in stretches {
    stretch.span.start <= stretch.span.end
      and (i == 0 or stretches[i - 1].span.start <= stretch.span.start)
  }
}

spec fn in_order(stretches: [Stretch]) -> Bool {
  every j, later in stretches {
    later.span.start <= later.span.end
      and every i in 0..j { stretches[i].span.start <= later.span.start }
  }
}

spec fn length(stretch: Stretch) -> Int { stretch.span.end - stretch.span.start }

spec fn is_divided_among(stretch: Stretch, parts: [Stretch]) -> Bool {
  every at in stretch.span.start..stretch.span.end {
    any part in parts {
      part.span.start <= at < part.span.end
        and part.site == stretch.site
        and (part.phase == stretch.phase or (stretch.phase is :stopped and part.phase is :queuing))
    }
  }
}

spec fn is_never_occupied(fleet: [Stretch], part: Stretch) -> Bool {
  part.site is none or every other in fleet {
    if other.phase is :loading | :dumping and other.site == part.site {
      max(other.span.start, part.span.start) >= min(other.span.end, part.span.end)
    }
  }
}

spec fn is_stop_in(timeline: [Stretch], part: Stretch) -> Bool {
  any stop in timeline {
    stop.phase is :stopped and stop.site == part.site and stop.span.covers(part.span)
  }
}

spec fn is_at_occupied_site(fleet: [Stretch], part: Stretch) -> Bool {
  part.site is not none and any other in fleet {
    other.phase is :loading | :dumping and other.site == part.site and other.span.covers(part.span)
  }
}

fn split(stop: Stretch, fleet: [Stretch], finished: Size) -> List<Stretch> {
  require stop.phase is :stopped
  proved require in_order(fleet) and stop.span.start <= stop.span.end and finished <= fleet.size
  proved require every i in 0..finished { fleet[i].span.end <= stop.span.start }
  claim every part in result {
    if part.phase is :queuing {
      part.site == stop.site and stop.span.covers(part.span) and is_at_occupied_site(fleet, part)
    }
  }

  claim every part in result {
    part.phase is :queuing or (part.phase is :stopped and is_never_occupied(fleet, part))
  }

  claim is_divided_among(stop, result) and result.sum(length) == length(stop)

  var parts = List<Stretch>(), reached = stop.span.start
  for index in finished..fleet.size {
    invariant stop.span.start <= reached <= stop.span.end
    invariant parts.sum(length) == reached - stop.span.start
    invariant is_divided_among(
      Stretch { ..stop, span: Span { start: stop.span.start, end: reached } },
      parts,
    )
    invariant is_never_occupied(fleet[..index], Stretch {
      ..stop,
      span: Span { start: reached, end: stop.span.end },
    })

    other = fleet[index]
    if other.span.start >= stop.span.end { break }
    (start, end) = (max(other.span.start, reached), min(other.span.end, stop.span.end))
    if start >= end or not occupies_site(other) or other.site != stop.site { continue }
    if reached < start {
      parts.push(Stretch { ..stop, span: Span { start: reached, end: start } })
    }

    parts.push(Stretch { ..stop, span: Span { start, end }, phase: :queuing })
    reached = end
  }

  if reached < stop.span.end {
    parts.push(Stretch { ..stop, span: Span { start: reached, end: stop.span.end } })
  }

  parts
}
