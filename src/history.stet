// Reads as much of a truck's logbook as it takes to be sure what it did in a span of time.
import ./carryback
import ./cycles { Cycle }
import ./loads { Load }
import ./logbook { Logbook }
import ./lost_zones
import ./mine { Capacity, Plan }
import ./phases { Stretch }
import ./spans { Second, Span }
import ./stints { Stint }
import ./trip_ends
import ./queues
import ./wild_weights

// A truck makes a few thousand stints a day, but one that's parked with a flickering sensor makes
// them without end. Past this many outside the span, reading stops as if the logbook ended there,
// so that such a truck can't bring down every report.
const max_stints_outside = 50_000

// Within the span that it was read for, and the cycles of the loads counted there, this is just
// what the whole logbook would give. It has nothing from before `since`.
pub type History { since: Second, pub readonly loads: List<Load>, timeline: List<Stretch> }
  claim loads.one_at_a_time(@loads)

pub fn History.read(
  logbook: Logbook,
  truck: Str,
  capacity: Capacity,
  plan: Plan,
  span: Span,
) -> History {
  var pages_before = 8, pages_after = 4
  loop {
    excerpt = logbook.excerpt(truck, capacity, span, pages_before, pages_after)
    var all = take excerpt.stints
    if all.is_empty() {
      return History { since: span.start, loads: [], timeline: [] }
    }

    has_first = excerpt.has_first or all.count(it => it.last < span.start) > max_stints_outside
    has_last = excerpt.has_last or all.count(it => it.first >= span.end) > max_stints_outside

    // A wild weight is told from the stints on each side, so it isn't known at an excerpt's ends.
    wild_weights.correct(edit all, capacity, plan)
    if not has_last { all.truncate(all.size - wild_weights.stints_needed) }
    if not has_first { all.remove_range(0, wild_weights.stints_needed) }

    // Nor is a lost zone.
    unsure = if has_first { 0 } else { lost_zones.unsure_count(all, capacity, plan) }
    lost_zones.restore(edit all, capacity, plan)
    all.remove_range(0, unsure)
    if not has_last { _ = all.pop() }

    // Carryback is only known between fresh starts, so it takes one on each side of the span.
    fresh = carryback.fresh_starts(all, capacity, plan)
    from: Int? = if has_first { 0 } else { fresh.first_where(at => all[at].first < span.start) }
    until: Int? = if has_last {
      all.size
    } else {
      fresh.last_where(at => all[at].first >= span.end)
    }

    if from is none { pages_before *= 2 }
    if until is none { pages_after *= 2 }
    (some(first), some(end)) = (from, until) else continue
    carryback.mark(edit all, capacity, plan)
    stints = all[first..end]

    starts = sure_trip_starts(stints, plan)
    if not has_last and not starts.any(start => closes(stints, start, span, plan)) {
      pages_after *= 2
      continue
    }

    first_whole_trip: Int? = if has_first { 0 } else { starts.first() }
    if first_whole_trip is some(start) {
      since = stints[start].first
      found = loads.find(stints, capacity, plan).filter(load => load.carried.start >= since)
      if has_first or goes_back_far_enough(since, found, span) {
        return History {
          since,
          timeline: phases.timeline(stints[start..], found, capacity, plan),
          loads: found,
        }
      }
    }

    pages_before *= 2
  }
}

// Whether a trip ends at an excerpt's first stints depends on earlier ones, which it doesn't have.
fn sure_trip_starts(stints: [Stint], plan: Plan) -> List<Int> {
  var starts = List<Int>()
  for start in trip_ends.stints_needed..stints.size {
    if trip_ends.surely_ends_trip(stints, start - 1, plan) { starts.push(start) }
  }

  starts
}

// Whether the trips before `start` cover the span, and no later stints could change their loads.
// One low weight can end a trip at a shovel, so there it takes a few more to show that a load had
// gone.
fn closes(stints: [Stint], start: Int, span: Span, plan: Plan) -> Bool {
  stints[start - 1].last >= span.end
    and (start + trip_ends.stints_needed <= stints.size or not plan.is_shovel(stints[start].zone))
}

// The span's first cycle, if it has one, begins where the load before it was dumped.
fn goes_back_far_enough(since: Second, found: [Load], span: Span) -> Bool {
  since < span.start and not (found.first() is some(load) and span.has(load.counted_at))
}

pub fn History.during(self, span: Span) -> List<Stretch> {
  @timeline.filter_map(stretch => Stretch { ..stretch, span: try stretch.span.overlap(span) })
}

pub spec fn History.finished_in(self, shift: Span) -> List<Load> {
  @loads
    .filter(load => load.fate is not :aboard)
    .filter(load => shift.start <= load.counted_at < shift.end)
}

// The cycles whose loads count in `shift`. `occupancy` is when trucks were using sites, in order.
pub fn History.cycles_in(self, shift: Span, occupancy: [Stretch]) -> List<Cycle> {
  claim every cycle in result { shift.start <= cycle.load.counted_at < shift.end }
  claim result.map(cycle => cycle.load) == @finished_in(shift)

  cycles.cut(@since, @loads, queues.mark(@timeline, occupancy))
    .filter(cycle => shift.has(cycle.load.counted_at))
}

// The stops in those cycles that may have been queuing.
pub fn History.waits_of_cycles_in(self, shift: Span) -> List<Span> {
  found = @cycles_in(shift, occupancy: [])
  if found.is_empty() { return [] }
  @during(Span { start: found[0].span.start, end: found[found.size - 1].span.end })
    .filter(stretch => stretch.phase is :stopped and stretch.site is not none)
    .map(stretch => stretch.span)
}
