// Outvotes a single wild weight by the readings on both sides of it, however far off those are.
import ./gaps
import ./mine { Capacity, Plan }
import ./stints { Stint, max_unconfirmed_percent }

// Whether a stint's weight is corrected depends on this many on each side of it.
pub const stints_needed = 2

// This comes before loads are found, so it leaves any reading that may be all that was heard of a
// tip or of a load.
pub fn correct(edit stints: [Stint], capacity: Capacity, plan: Plan) {
  claim every i in 0..stints.size { is_only_reweighed((old stints)[i], stints[i]) }

  var wild = List<Int>()
  for index in 0..stints.size {
    invariant every at in wild { 0 <= at < stints.size and stints[at].reading_count == 1 }

    if is_plainly_wild(stints, index, capacity, plan) { wild.push(index) }
  }

  // The reading is a bucket away from its new weight, so it's a stray one. That keeps it from
  // counting among the readings that agree on a load, or the low ones in a dropout.
  for index in wild {
    payload = stints[index - 1].payload
    stints[index] = Stint { ..stints[index], payload, is_laden: true, stray_count: 1 }
  }
}

// Only a single reading is changed, and never its time, zone, speed or tray.
spec fn is_only_reweighed(was: Stint, now: Stint) -> Bool {
  now == was
    or (was.reading_count == 1
      and now == Stint { ..was, payload: now.payload, is_laden: true, stray_count: 1 })
}

// Leaves out the rest of them, once the stints are known to be one load's.
pub fn removed_from(load: [Stint], capacity: Capacity) -> List<Stint> {
  var kept = List<Stint>()
  for index, stint in load {
    if not is_outvoted(load, index, capacity) { kept.push(stint) }
  }

  kept
}

fn is_outvoted(stints: [Stint], index: Int, capacity: Capacity) -> Bool {
  (some(last), some(next)) = (stints.get(index - 1), stints.get(index + 1)) else return false
  stints[index].reading_count == 1
    and not last.is_bucket_from(next, capacity)
    and stints[index].is_bucket_from(last, capacity)
    and stints[index].is_bucket_from(next, capacity)
}

fn is_plainly_wild(stints: [Stint], index: Int, capacity: Capacity, plan: Plan) -> Bool {
  if not is_outvoted(stints, index, capacity) { return false }
  (last, stint, next) = (stints[index - 1], stints[index], stints[index + 1])
  if not (last.is_laden and next.is_laden) { return false }

  // Where single weights alternate, either kind may be the wild one.
  is_tied = max(last.reading_count, next.reading_count) == 1
    and (is_outvoted(stints, index - 1, capacity) or is_outvoted(stints, index + 1, capacity))
  may_be_true = if stint.payload < last.payload {
    may_be_between_loads(last, stint, next, plan)
  } else {
    may_be_full_load(stint, next, capacity, plan)
  }

  not (is_tied or may_be_true)
}

fn may_be_between_loads(last: Stint, low: Stint, next: Stint, plan: Plan) -> Bool {
  is_tipped = (last.is_tray_raised or low.is_tray_raised)
    and (low.payload * 2 < last.payload or not low.is_laden)
  is_reloaded = gaps.may_hide_dump(last, low, plan)
    and (plan.is_shovel(low.zone) or (plan.is_shovel(next.zone) and low.has_lapse_until(next)))
  is_tipped or is_reloaded
}

// The next weight would then be part of its tip, its carryback, or a bucket of another load.
fn may_be_full_load(high: Stint, next: Stint, capacity: Capacity, plan: Plan) -> Bool {
  high.payload * 100 <= capacity * max_unconfirmed_percent
    and (next.is_tray_raised or gaps.may_hide_dump(high, next, plan))
}
