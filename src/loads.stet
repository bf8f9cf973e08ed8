// Finds the load in each of a truck's trips: its weight, where it came from and where it went.
import ./jitter
import ./laden_trips { LadenTrip, Run, max_finishing_seconds, stop_around }
import ./loadings { Loading }
import ./mine { Capacity, Plan, Tonnes }
import ./spans { Second, Span }
import ./stints { Stint, are_in_order, in_order, is_heavy_enough, max_burst, span_of }
import ./trip_ends
import ./trips { Trip }

pub type Fate =
  | dumped(Text)
  | tipped_outside_dump
  | dump_missed  // The truck was next seen empty, loading again, or with another load.
  | aboard       // as of the truck's last reading

pub data Load {
  tonnes: Tonnes,
  shovel: Text?,
  carried: Span,            // from the start of its loading to the end of its dumping
  loadings: List<Loading>,  // in order
  dumping: Span?,
  fate: Fate,
  // When it was dumped, or else first known to be gone, or else last seen. This decides its shift.
  counted_at: Second,
  last_seen_at: Second,
  last_seen_in: Text?,
}

pub fn Load.dump(self) -> Text? {
  if @fate is :dumped(dump) { dump } else { none }
}

// From its first laden reading through its last, or to the end of its tip if that's later.
pub fn Load.time_aboard(self) -> Span {
  Span { start: @carried.start, end: max(@carried.end, @last_seen_at + 1) }
}

pub fn find(stints: [Stint], capacity: Capacity, plan: Plan) -> List<Load> {
  require are_in_order(stints)
  claim one_at_a_time(result)

  // So a settlement follows the load that it was made for, and never two.
  claim every j, load in result {
    load.time_aboard().has(load.last_seen_at)
      and every i in 0..j { result[i].time_aboard().end <= load.time_aboard().start }
  }

  claim every load in result {
    if load.fate is :dumped(dump) { is_observed_dump(dump, stints, plan) }
  }

  all = trips.cut(stints, capacity, plan)
  var found = List<Load>()
  for index, trip in all {
    // The loads so far were gone by the time that this trip began.
    invariant index == all.size or every load in found {
      load.carried.start < stints[all[index].start].first
        and load.carried.end <= stints[all[index].start].first
        and load.last_seen_at < stints[all[index].start].first
    }

    load = load_in(stints, trip, capacity, plan) else continue
    if is_heavy_enough(load.tonnes, capacity) { found.push(load) }
  }

  found
}

// A truck is done with each load before it starts on the next, so no haul is found twice. A load
// counts at a time when it was aboard, or had just gone.
pub spec fn one_at_a_time(loads: [Load]) -> Bool {
  every j, load in loads {
    load.carried.start <= load.counted_at <= load.carried.end and every i in 0..j {
      loads[i].carried.start < load.carried.start and loads[i].carried.end <= load.carried.start
    }
  }
}

spec fn is_within(load: Load, stints: [Stint], trip: Trip) -> Bool {
  stints[trip.start].first <= load.carried.start <= stints[trip.end - 1].first
    and load.carried.start <= load.counted_at <= load.carried.end
    and load.carried.start <= load.last_seen_at <= stints[trip.end - 1].last
    and (trip.end == stints.size or load.carried.end <= stints[trip.end].first)
}

spec fn is_observed_dump(dump: Text, stints: [Stint], plan: Plan) -> Bool {
  plan.zones.get(dump) is some(:dump) and any stint in stints { stint.zone == some(dump) }
}

fn load_in(stints: [Stint], trip: Trip, capacity: Capacity, plan: Plan) -> Load? {
  proved require in_order(stints) and 0 <= trip.start < trip.end <= stints.size
  claim if result is some(load) { is_within(load, stints, trip) }
  claim if result?.fate is some(:dumped(dump)) { is_observed_dump(dump, stints, plan) }

  laden_trip = try LadenTrip.of(trip, stints, capacity, plan)
  (laden, tonnes) = (laden_trip.laden, laden_trip.tonnes)
  tip = tip_run(stints, trip, laden)
  stop = if tip is some(raised) { tipping_stop(stints, raised, tonnes) } else { none }
  shovel = loadings.origin(laden_trip)
  fate = fate_of(stints, trip, laden, tip, stop, plan)
  if jitter.explains(laden_trip, shovel, tip, fate) { return none }

  last = stints[laden.last]
  dumping = dumping_span(stints, laden, tip.map(run => only_at(stop, run, stints, plan)), fate)
  gone_by = if trip.is_cut_off { trip.end } else { laden.last + 1 }
  counted_at = dumping?.start else if fate is :aboard { last.last } else { stints[gone_by].first }
  Load {
    tonnes,
    shovel,
    carried: Span { start: stints[laden.first].first, end: dumping?.end else counted_at },
    loadings: loadings.find(laden_trip),
    dumping,
    counted_at,
    fate,
    last_seen_at: last.last,
    last_seen_in: last.zone,
  }
}

// Where the tray was up as the weight went. One that's raised at any other time dumps nothing.
fn tip_run(stints: [Stint], trip: Trip, laden: Run) -> Run? {
  proved require laden.last < trip.end
  claim if result is some(run) { laden.first <= run.first <= run.last < trip.end }

  last_laden = stints[laden.last].last
  first_empty = stints.get(laden.last + 1)?.first else last_laden
  found = try stints[laden.first..tip_limit(stints, trip, laden)].find_last_where(stint => {
    stint.is_tray_raised
      and stint.last >= last_laden - max_finishing_seconds
      and stint.first <= first_empty + max_finishing_seconds
  })

  var run = Run { first: laden.first + found, last: laden.first + found }
  while run.first > laden.first and stints[run.first - 1].is_tray_raised { run.first -= 1 }
  run
}

// A truck that turns up empty after a lapse, and drives on to another zone, can only tip out
// carryback there.
fn tip_limit(stints: [Stint], trip: Trip, laden: Run) -> Int {
  next = laden.last + 1
  turns_up_empty = next < trip.end
    and stints[laden.last].has_lapse_until(stints[next])
    and trip_ends.is_surely_empty(stints, next)
  if not turns_up_empty { return trip.end }
  moved_on = stints[next..trip.end].find_where(stint => stint.zone != stints[next].zone)
  next + (moved_on else return trip.end)
}

// Where the truck stood with its tray up as the weight went, which it did just after `last_full`.
data TippingStop { standing: Run, last_full: Int }

// This is none if the truck was moving then, or the tray was down.
fn tipping_stop(stints: [Stint], tip: Run, tonnes: Tonnes) -> TippingStop? {
  claim if result is some(stop) { tip.covers(stop.standing) }

  last_full = try last_before_fall(stints, tip, tonnes)
  raised = stints[tip.first..=tip.last]
  sides = [last_full - tip.first, last_full + 1 - tip.first].filter(
    at => raised.get(at) is some(stint) and stint.is_stopped
  )
  standing = Run {
    first: tip.first + stop_around(raised, try sides.first()).first,
    last: tip.first + stop_around(raised, try sides.last()).last,
  }

  TippingStop { standing, last_full }
}

// The stint after which the weight falls under half, if that's during the tip or at either end of
// it. A weight is back once it outnumbers the low readings before it, or outlasts a burst.
fn last_before_fall(stints: [Stint], tip: Run, tonnes: Tonnes) -> Int? {
  var last_full = tip.first - 1, shortfall = 0
  for index in tip.first..=tip.last {
    count = stints[index].reading_count
    if not has_half(stints[index], tonnes) {
      shortfall = min(shortfall + count, max_burst)
    } else if count > shortfall {
      (last_full, shortfall) = (index, 0)
    } else {
      shortfall -= count
    }
  }

  (last, next) = (try stints.get(last_full), try stints.get(last_full + 1))
  if has_half(last, tonnes) and not has_half(next, tonnes) { last_full } else { none }
}

fn has_half(stint: Stint, tonnes: Tonnes) -> Bool { stint.is_laden and stint.payload * 2 >= tonnes }

// The part of `tip` that takes in no stop but this one, or others in the same visit to a dump.
fn only_at(stop: TippingStop?, tip: Run, stints: [Stint], plan: Plan) -> Run {
  proved require tip.covers(stop?.standing else tip)
  claim tip.covers(result)

  var run = stop?.standing else return tip
  while run.first > tip.first and stays_in_dump(stints, run.first - 1, plan) { run.first -= 1 }
  while run.last < tip.last and stays_in_dump(stints, run.last, plan) { run.last += 1 }
  while run.last < tip.last and not stints[run.last + 1].is_stopped { run.last += 1 }
  if not stints[tip.first..run.first].any(stint => stint.is_stopped) { run.first = tip.first }
  run
}

fn stays_in_dump(stints: [Stint], index: Int, plan: Plan) -> Bool {
  plan.is_dump(stints[index].zone) and stints[index + 1].zone == stints[index].zone
}

fn fate_of(
  stints: [Stint],
  trip: Trip,
  laden: Run,
  tip: Run?,
  stop: TippingStop?,
  plan: Plan,
) -> Fate {
  claim if result is :dumped(dump) { is_observed_dump(dump, stints, plan) }

  if trip.is_cut_off { return :dump_missed }
  is_gone = trip.end < stints.size
    or (tip is some(raised)
      and raised.last >= laden.last
      and plan.is_dump(stints[raised.last].zone))
    or any index in laden.last + 1..trip.end { trip_ends.is_surely_empty(stints, index) }
  if not is_gone { return :aboard }
  dump = match (tip, stop) {
    (some(raised), some(stood)) => dump_at(stints, raised, stood, plan)
    else => destination(stints, laden.last, tip, plan)
  }

  if dump is some(name) { return :dumped(name) }
  if tip is none { :dump_missed } else { :tipped_outside_dump }
}

// Only the stop counts, and the way straight in and out, in case it has no zone.
fn dump_at(stints: [Stint], tip: Run, stop: TippingStop, plan: Plan) -> Text? {
  claim if result is some(dump) { is_observed_dump(dump, stints, plan) }

  if stays_in_dump(stints, stop.last_full, plan) { return stints[stop.last_full].zone }
  var near = stop.standing
  if near.first > tip.first and not stints[near.first - 1].is_stopped { near.first -= 1 }
  if near.last < tip.last and not stints[near.last + 1].is_stopped { near.last += 1 }
  destination(stints, stop.last_full, near, plan)
}

// The dump in which the tray was up, or the weight went. It's never guessed from where the truck
// was heading.
fn destination(stints: [Stint], last_laden: Int, tip: Run?, plan: Plan) -> Text? {
  claim if result is some(dump) { is_observed_dump(dump, stints, plan) }

  // A tray may be up on the way in or out, so where the truck stood says the most.
  raised = if tip is some(run) { stints[run.first..=run.last] } else { stints[..0] }
  if raised.first_where(it => it.is_stopped and plan.is_dump(it.zone)) is some(stood) {
    return stood.zone
  }

  last = stints[last_laden]
  next = stints.get(last_laden + 1) else return dump_among(raised, plan)
  stood_elsewhere = raised.any(stint => stint.is_stopped and stint.zone is not none)
  has_rival = stood_elsewhere or (plan.is_dump(last.zone) and plan.is_dump(next.zone))
  if has_rival and last.has_lapse_until(next) and last.zone != next.zone { return none }
  if not stood_elsewhere and dump_among(raised, plan) is some(dump) { return dump }

  if last.is_silent_until(next) and last.zone != next.zone { return none }
  dump_among(stints[last_laden..=last_laden + 1], plan)
}

fn dump_among(stints: [Stint], plan: Plan) -> Text? {
  (try stints.first_where(stint => plan.is_dump(stint.zone))).zone
}

// While the tray was up. If that was missed, it's between the readings on either side.
fn dumping_span(stints: [Stint], laden: Run, tip: Run?, fate: Fate) -> Span? {
  if fate is :aboard | :dump_missed { return none }
  last_laden = stints[laden.last].last
  run = tip else return Span { start: last_laden, end: span_of(stints, laden.last).end }
  start = stints[arrival(stints, run, fate)].first
  Span {
    start,
    end: min(span_of(stints, run.last).end, max(start, last_laden) + max_finishing_seconds),
  }
}

// A truck that drives to its dump with the tray up is still hauling until it gets there.
fn arrival(stints: [Stint], tip: Run, fate: Fate) -> Int {
  :dumped(dump) = fate else return tip.first
  raised = stints[tip.first..=tip.last]
  on_the_way = raised[..raised.find_where(stint => stint.zone == some(dump)) else 0]
  tip.first + 1 + (on_the_way.find_last_where(stint => not stint.is_stopped) else return tip.first)
}
