// Puts together the load of each of a truck's trips: its weight, where it came from and where it
// went.
import ./jitter
import ./laden_trips { LadenTrip }
import ./loadings { Loading }
import ./mine { Capacity, Plan, Tonnes }
import ./spans { Second, Span }
import ./stints { Stint, are_in_order, in_order, is_heavy_enough }
import ./trips
import ./unloadings { Fate, Unloading, is_observed_dump }

pub data Load {
  tonnes: Tonnes,
  shovel: Text?,
  carried: Span,            // from the start of its loading to the end of its dumping
  loadings: List<Loading>,  // in order
  dumping: Span?,
  fate: Fate,
  // When it was dumped, or else first known to be gone, or else last seen. This decides its shift.
  counted_at: Second,
  last_seen_at: Second,
  last_seen_in: Text?,
}

pub fn Load.dump(self) -> Text? {
  if @fate is :dumped(dump) { dump } else { none }
}

// From its first laden reading through its last, or to the end of its tip if that's later.
pub fn Load.time_aboard(self) -> Span {
  Span { start: @carried.start, end: max(@carried.end, @last_seen_at + 1) }
}

pub fn find(stints: [Stint], capacity: Capacity, plan: Plan) -> List<Load> {
  require are_in_order(stints)
  claim one_at_a_time(result)

  // So a settlement follows the load that it was made for, and never two.
  claim every j, load in result {
    load.time_aboard().has(load.last_seen_at)
      and every i in 0..j { result[i].time_aboard().end <= load.time_aboard().start }
  }

  claim every load in result {
    if load.fate is :dumped(dump) { is_observed_dump(dump, stints, plan) }
  }

  all = trips.cut(stints, capacity, plan)
  var found = List<Load>()
  for index, trip in all {
    // The loads so far were gone by the time that this trip began.
    invariant index == all.size or every load in found {
      load.carried.start < stints[all[index].start].first
        and load.carried.end <= stints[all[index].start].first
        and load.last_seen_at < stints[all[index].start].first
    }

    laden_trip = LadenTrip.of(trip, stints, capacity, plan) else continue
    if load_in(laden_trip) is some(load) { found.push(load) }
  }

  found
}

// A truck is done with each load before it starts on the next, so no haul is found twice. A load
// counts at a time when it was aboard, or had just gone.
pub spec fn one_at_a_time(loads: [Load]) -> Bool {
  every j, load in loads {
    load.carried.start <= load.counted_at <= load.carried.end and every i in 0..j {
      loads[i].carried.start < load.carried.start and loads[i].carried.end <= load.carried.start
    }
  }
}

spec fn is_within(load: Load, trip: LadenTrip) -> Bool {
  stints = trip.stints
  stints[trip.start].first <= load.carried.start <= stints[trip.end - 1].first
    and load.carried.start <= load.counted_at <= load.carried.end
    and load.carried.start <= load.last_seen_at <= stints[trip.end - 1].last
    and (trip.end == stints.size or load.carried.end <= stints[trip.end].first)
}

// This is none if the trip's weight is only mud or jitter.
fn load_in(trip: LadenTrip) -> Load? {
  proved require in_order(trip.stints)
  claim if result is some(load) { is_within(load, trip) }
  claim if result?.fate is some(:dumped(dump)) { is_observed_dump(dump, trip.stints, trip.plan) }

  if not is_heavy_enough(trip.tonnes, trip.capacity) { return none }
  (shovel, unloading) = (loadings.origin(trip), Unloading.of(trip))
  if jitter.explains(trip, shovel, unloading) { return none }

  (stints, laden, fate) = (trip.stints, trip.laden, unloading.fate)
  last = stints[laden.last]
  dumping = unloading.dumping_span(trip)
  gone_by = if trip.is_cut_off { trip.end } else { laden.last + 1 }
  counted_at = dumping?.start else if fate is :aboard { last.last } else { stints[gone_by].first }
  Load {
    tonnes: trip.tonnes,
    shovel,
    carried: Span { start: stints[laden.first].first, end: dumping?.end else counted_at },
    loadings: loadings.find(trip),
    dumping,
    counted_at,
    fate,
    last_seen_at: last.last,
    last_seen_in: last.zone,
  }
}
