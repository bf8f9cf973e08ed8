// Reads as much of a truck's logbook as it takes to be sure what it did in a span of time.
import ./carryback
import ./cycles { Cycle }
import ./loads { Load }
import ./logbook { Excerpt, Logbook }
import ./lost_zones
import ./mine { Capacity, Plan }
import ./phases { Stretch }
import ./queues
import ./spans { Second, Span }
import ./stints { Stint }
import ./trip_ends
import ./wild_weights

// A truck makes a few thousand stints a day, but one that's parked with a flickering sensor makes
// them without end. Past this many outside the span, reading stops as if the logbook ended there,
// so that such a truck can't bring down every report.
const max_stints_outside = 50_000

// Within the span that it was read for, and the cycles of the loads counted there, this is just
// what the whole logbook would give. It has nothing from before `since`.
pub type History { since: Second, pub readonly loads: List<Load>, timeline: List<Stretch> }
  claim loads.one_at_a_time(@loads)

pub fn History.read(
  logbook: Logbook,
  truck: Str,
  capacity: Capacity,
  plan: Plan,
  span: Span,
) -> History {
  var pages_before = 8, pages_after = 4
  loop {
    excerpt = logbook.excerpt(truck, capacity, span, pages_before, pages_after)
    return History.of(excerpt, capacity, plan, span) catch TooShort(needs) {
      if needs.earlier { pages_before *= 2 }
      if needs.later { pages_after *= 2 }
      continue
    }
  }
}

// An excerpt needs more pages on one side or both, to be sure of its span.
data TooShort { earlier: Bool = false, later: Bool = false }

// Runs the steps in order. Each goes by the stints around, so it can't be sure of those at an end
// of the excerpt where the logbook goes on, and they're trimmed off.
fn History.of(take excerpt: Excerpt, capacity: Capacity, plan: Plan, span: Span) -> History {
  if excerpt.stints.is_empty() {
    return History { since: span.start, loads: [], timeline: [] }
  }

  end_if_too_long(edit excerpt, span)
  correct_wild_weights(edit excerpt, capacity, plan)
  restore_lost_zones(edit excerpt, capacity, plan)
  mark_carryback(edit excerpt, capacity, plan, span)

  stints = excerpt.stints
  start = first_whole_trip(excerpt, plan, span)
  since = stints[start].first
  found = loads.find(stints, capacity, plan).filter(load => load.carried.start >= since)
  if not (excerpt.has_first or goes_back_far_enough(since, found, span)) {
    fail TooShort { earlier: true }
  }

  History { since, timeline: phases.timeline(stints[start..], found, capacity, plan), loads: found }
}

fn end_if_too_long(edit excerpt: Excerpt, span: Span) {
  stints = excerpt.stints
  has_first = excerpt.has_first or stints.count(it => it.last < span.start) > max_stints_outside
  has_last = excerpt.has_last or stints.count(it => it.first >= span.end) > max_stints_outside
  (excerpt.has_first, excerpt.has_last) = (has_first, has_last)
}

fn correct_wild_weights(edit excerpt: Excerpt, capacity: Capacity, plan: Plan) {
  wild_weights.correct(edit excerpt.stints, capacity, plan)
  excerpt.trim(from_start: wild_weights.stints_needed, from_end: wild_weights.stints_needed)
}

fn restore_lost_zones(edit excerpt: Excerpt, capacity: Capacity, plan: Plan) {
  unsure = lost_zones.unsure_count(excerpt.stints, capacity, plan)
  lost_zones.restore(edit excerpt.stints, capacity, plan)
  excerpt.trim(from_start: unsure, from_end: lost_zones.stints_needed_after)
}

// Carryback is only known between fresh starts, so it takes one on each side of the span.
fn mark_carryback(edit excerpt: Excerpt, capacity: Capacity, plan: Plan, span: Span) {
  stints = excerpt.stints
  fresh = carryback.fresh_starts(stints, capacity, plan)
  from: Int? = if excerpt.has_first {
    0
  } else {
    fresh.first_where(at => stints[at].first < span.start)
  }

  until: Int? = if excerpt.has_last {
    stints.size
  } else {
    fresh.last_where(at => stints[at].first >= span.end)
  }

  (some(first), some(end)) = (from, until)
    else fail TooShort { earlier: from is none, later: until is none }
  carryback.mark(edit excerpt.stints, capacity, plan)
  excerpt.trim(from_start: first, from_end: excerpt.stints.size - end)
}

// The stint at which the excerpt's first whole trip starts. Its last has to reach past the span.
fn first_whole_trip(excerpt: Excerpt, plan: Plan, span: Span) -> Int {
  starts = sure_trip_starts(excerpt.stints, plan)
  if not (excerpt.has_last or starts.any(start => closes(excerpt.stints, start, span, plan))) {
    fail TooShort { later: true }
  }

  if excerpt.has_first { return 0 }
  starts.first() else fail TooShort { earlier: true }
}

// Whether a trip ends at an excerpt's first stints depends on earlier ones, which it doesn't have.
fn sure_trip_starts(stints: [Stint], plan: Plan) -> List<Int> {
  var starts = List<Int>()
  for start in trip_ends.stints_needed..stints.size {
    if trip_ends.surely_ends_trip(stints, start - 1, plan) { starts.push(start) }
  }

  starts
}

// Whether the trips before `start` cover the span, and no later stints could change their loads.
// One low weight can end a trip at a shovel, so there it takes a few more to show that a load had
// gone.
fn closes(stints: [Stint], start: Int, span: Span, plan: Plan) -> Bool {
  stints[start - 1].last >= span.end
    and (start + trip_ends.stints_needed <= stints.size or not plan.is_shovel(stints[start].zone))
}

// The span's first cycle, if it has one, begins where the load before it was dumped.
fn goes_back_far_enough(since: Second, found: [Load], span: Span) -> Bool {
  since < span.start and not (found.first() is some(load) and span.has(load.counted_at))
}

pub fn History.during(self, span: Span) -> List<Stretch> {
  @timeline.filter_map(stretch => Stretch { ..stretch, span: try stretch.span.overlap(span) })
}

pub spec fn History.finished_in(self, shift: Span) -> List<Load> {
  @loads
    .filter(load => load.fate is not :aboard)
    .filter(load => shift.start <= load.counted_at < shift.end)
}

// The cycles whose loads count in `shift`. `occupancy` is when trucks were using sites, in order.
pub fn History.cycles_in(self, shift: Span, occupancy: [Stretch]) -> List<Cycle> {
  claim every cycle in result { shift.start <= cycle.load.counted_at < shift.end }
  claim result.map(cycle => cycle.load) == @finished_in(shift)

  cycles.cut(@since, @loads, queues.mark(@timeline, occupancy))
    .filter(cycle => shift.has(cycle.load.counted_at))
}

// The stops in those cycles that may have been queuing.
pub fn History.waits_of_cycles_in(self, shift: Span) -> List<Span> {
  found = @cycles_in(shift, occupancy: [])
  if found.is_empty() { return [] }
  @during(Span { start: found[0].span.start, end: found[found.size - 1].span.end })
    .filter(stretch => stretch.phase is :stopped and stretch.site is not none)
    .map(stretch => stretch.span)
}
