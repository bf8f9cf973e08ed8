// Finds the part of a trip in which the truck was laden, and gathers what later steps need to know
// of that trip.
import ./mine { Capacity, Plan, Tonnes }
import ./stints { Stint, max_jitter_seconds, max_stray_seconds, span_of }
import ./trips { Trip }
import ./weighing

// Loading and dumping go on for at most this many seconds after the weight has settled, so a truck
// that's parked full, under a broken shovel or with its tray up doesn't occupy a site.
pub const max_finishing_seconds = 120

// The indexes of a run's first and last stints.
pub data Run { first: Int, last: Int }

pub spec fn Run.covers(self, part: Run) -> Bool { @first <= part.first <= part.last <= @last }

// A trip that has a weight, which may yet turn out to be jitter. It has all of the truck's stints,
// since some rules look at the trips on each side, and its own go from `start` up to `end`.
pub type LadenTrip {
  pub readonly stints: [Stint],
  pub readonly start: Int,
  pub readonly end: Int,
  pub readonly is_cut_off: Bool,
  pub readonly laden: Run,
  pub readonly tonnes: Tonnes,
  pub readonly capacity: Capacity,
  pub readonly plan: read Plan,
}
  claim 0 <= @start <= @laden.first <= @laden.last < @end <= @stints.size

// This is none if the truck was empty throughout.
pub fn LadenTrip.of(trip: Trip, stints: [Stint], capacity: Capacity, plan: Plan) -> LadenTrip? {
  proved require 0 <= trip.start < trip.end <= stints.size

  laden = try laden_run(stints, trip, plan)
  LadenTrip {
    stints,
    start: trip.start,
    end: trip.end,
    is_cut_off: trip.is_cut_off,
    laden,
    tonnes: weighing.weigh(stints[laden.first..=laden.last], capacity, plan),
    capacity,
    plan,
  }
}

pub fn LadenTrip.stints_in(self, run: Run) -> [Stint] { @stints[run.first..=run.last] }

// Where the load was aboard. A weight under a shovel, or as the tray rises, is believed even if
// it's outnumbered.
fn laden_run(stints: [Stint], trip: Trip, plan: Plan) -> Run? {
  claim if result is some(run) { trip.start <= run.first <= run.last < trip.end }

  var run = try mostly_laden_run(stints, trip)
  for index in run.last + 1..trip.end {
    is_tipping = stints[index..trip.end].first_items(2).any(stint => stint.is_tray_raised)
    if stints[index].is_laden and is_tipping and not is_stray(stints, run, index) {
      run.last = index
    }
  }

  before_end = stints[trip.start..=run.last]
  if before_end.find_where(stint => stint.is_laden and stint.stands_at_shovel(plan))
      is some(found) {
    // A shovel where the truck only stops to tip hasn't loaded it.
    at = trip.start + found
    stop_end = trip.start + stop_around(stints[trip.start..trip.end], found).last
    only_tips = stop_end >= run.last and stints[at..=stop_end].any(it => it.is_tray_raised)
    if at < run.first or not only_tips { run.first = at }
  }

  run
}

// The run in which laden readings outnumber empty ones by the most. That bridges the weights that
// dropped out, and leaves out the ones that jumped.
fn mostly_laden_run(stints: [Stint], trip: Trip) -> Run? {
  claim if result is some(run) { trip.start <= run.first <= run.last < trip.end }

  var best: Run? = none
  var best_lead = 0, lead = 0, first = trip.start
  for index in trip.start..trip.end {
    stint = stints[index]
    if lead <= 0 { (lead, first) = (0, index) }
    lead += if stint.is_laden { stint.reading_count } else { -stint.reading_count }
    if lead > best_lead {
      best = Run { first, last: index }
      best_lead = lead
    }
  }

  best
}

// Whether the weight at `index` is a brief one, on a truck that may have dumped since it was
// last seen with its load. That may be a little before the run ends, if it ends with wild weights.
fn is_stray(stints: [Stint], laden: Run, index: Int) -> Bool {
  dropped = stints[laden.last..index].find_last_where(stint => not stint.is_laden) else return false
  back_at = stints[laden.last + dropped + 1].first
  if span_of(stints, index).end - back_at > max_stray_seconds { return false }

  doubtful_from = stints[laden.last].last - max_jitter_seconds
  sure = stints[laden.first..laden.last].find_last_where(stint => stint.last < doubtful_from) else 0
  any at in laden.first + sure..index {
    stints[at].has_lapse_until(stints[at + 1])
      or (stints[at].is_tray_raised and not stints[at + 1].is_tray_raised)
  }
}

// The stints in which the truck stands in one place.
pub fn stop_around(stints: [Stint], index: Int) -> Run {
  claim if 0 <= index < stints.size { 0 <= result.first <= index <= result.last < stints.size }

  var stop = Run { first: index, last: index }
  while stays_put(stints, stop.first - 1) { stop.first -= 1 }
  while stays_put(stints, stop.last) { stop.last += 1 }
  stop
}

// Only a sign that the truck has moved ends a stop. A zone that flickers while it's heard isn't
// one, and nor is a silence with the same zone on both sides.
fn stays_put(stints: [Stint], index: Int) -> Bool {
  (some(stint), some(next)) = (stints.get(index), stints.get(index + 1)) else return false
  stint.is_stopped
    and next.is_stopped
    and (stint.zone == next.zone or not stint.has_lapse_until(next))
}
