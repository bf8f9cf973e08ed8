// Finds the stints in which a truck has only carryback, the material that stuck in its tray when it
// dumped, and marks them as not laden. Later steps can then treat that truck as any empty one.
//
// Whether a weight is carryback depends on what the truck did earlier. So its stints are cut at
// fresh starts, where nothing earlier matters, and each part is marked by itself.
part proofs/carryback

import ./gaps
import ./mine { Capacity, Plan, Tonnes }
import ./stints {
  Stint, is_bucket_more, is_heavy_enough, is_laden_at, is_same_weight, max_jitter_seconds,
  max_stray_seconds, max_unconfirmed_percent, median, span_of,
}
import ./trip_ends

// A weight is judged by this many seconds of readings, so that jitter is outvoted. Fewer will do
// once they've made this many stints, which keeps a flickering sensor from slowing a report.
const settling_seconds = 120
const max_settling_stints = 16

// A haul's median is taken from its stints until they've had this many different weights. Each
// later stint is compared with them all, so without a limit a broken scale would slow every report.
const max_hauled_weights = 50

pub fn mark(edit stints: [Stint], capacity: Capacity, plan: Plan) {
  require stints.all(stint => stint.reading_count > 0)
  claim every i in 0..stints.size {
    stints[i] == (old stints)[i] or stints[i] == Stint { ..(old stints)[i], is_laden: false }
  }

  claim every i in 0..stints.size {
    if stints[i] != (old stints)[i] { may_be_carryback(old stints, i, capacity) }
  }

  claim every loaded in 0..stints.size {
    every away in 0..stints.size {
      if is_plain_dump(old stints, loaded, away, capacity, plan) { not stints[away].is_laden }
    }
  }

  for index in find(stints, capacity, plan) { stints[index].is_laden = false }
}

// Its weight is under half of an earlier one, give or take the 15% that an empty tray may show. So
// a truck that has never weighed over its capacity keeps any load of 65% of that.
spec fn may_be_carryback(stints: [Stint], index: Int, capacity: Capacity) -> Bool {
  0 <= index < stints.size
    and (stints[index].payload.units * 100 < capacity.units * 15 or any i in 0..index {
      stints[index].payload.units * 100 < stints[i].payload.units * 50 + capacity.units * 15
    })
}

// Whatever came before, the truck stands at a shovel with a load at `loaded`, and is heard all the
// way to a tip. At `away` it's driving off outside any dump, with under half of each weight on the
// haul, and it's over two minutes until the next stint.
spec fn is_plain_dump(
  stints: [Stint],
  loaded: Int,
  away: Int,
  capacity: Capacity,
  plan: Plan,
) -> Bool {
  if not (0 <= loaded < away < stints.size) { return false }
  left = stints[away]
  stints[loaded].stands_at_shovel(plan)
    and every i in loaded..away {
      carries_on(stints[i], stints[i + 1], left.payload.units, capacity, plan)
    }
    and stints[away - 1].is_tray_raised
    and not (left.is_tray_raised or left.is_stopped or plan.is_dump(left.zone))
    and left.payload.units * 100 < capacity.units * 60
    and (away + 1 == stints.size or stints[away + 1].first - left.first > 120)
}

// The stint shows a load of over twice `left`, or a tip. The next follows with no silence, no new
// bucket and no new shovel.
spec fn carries_on(stint: Stint, next: Stint, left: Int, capacity: Capacity, plan: Plan) -> Bool {
  stint.is_laden
    and (if stint.is_tray_raised {
      not plan.is_shovel(stint.zone)
    } else {
      outweighs(stint.payload.units, left, capacity)
    })
    and next.first - stint.last <= 120
    and (next.payload.units - stint.payload.units) * 100 < capacity.units * 9
    and (next.zone == stint.zone or not plan.is_shovel(next.zone))
}

spec fn outweighs(load: Int, left: Int, capacity: Capacity) -> Bool {
  load > left * 2 and load * 4 >= capacity.units
}

// The indexes of the stints with only carryback.
fn find(stints: [Stint], capacity: Capacity, plan: Plan) -> List<Int> {
  proved require every stint in stints { stint.reading_count > 0 }
  claim every index in result { may_be_carryback(stints, index, capacity) }
  claim has_plain_dumps(result, stints, stints.size, capacity, plan)

  ends = fresh_starts(stints, capacity, plan) + [stints.size]
  var found = List<Int>(), start = 0
  for done, end in ends {
    invariant start == (if done == 0 { 0 } else { ends[done - 1] })
    invariant has_plain_dumps(found, stints, start, capacity, plan)

    part = only_carryback(stints[start..end], capacity, plan)
    found.append(part.map(index => start + index))

    prove every loaded in 0..stints.size {
      every away in start..end {
        if is_plain_dump(stints, loaded, away, capacity, plan) { part.has(away - start) }
      }
    } by {
      dumps_in_part(stints, start, end, part, capacity, plan)
    }

    start = end
  }

  found
}

// Each depends only on the few minutes around it. So between two of them, any part of a truck's
// history is marked just as all of it would be.
pub fn fresh_starts(stints: [Stint], capacity: Capacity, plan: Plan) -> List<Int> {
  claim every index in result {
    0 < index < stints.size and breaks_haul(stints, index, capacity)
  }

  var starts = List<Int>()
  for index in trip_ends.stints_needed..stints.size {
    if is_clean(stints, index, plan) or is_topped_up(stints, index, capacity, plan) {
      starts.push(index)
    }
  }

  starts
}

// A trip has just ended with nothing in the tray.
fn is_clean(stints: [Stint], index: Int, plan: Plan) -> Bool {
  not stints[index - 1].is_laden
    and trip_ends.ends_trip(stints, index - 1, plan)
    and just_before(stints, index) is some(before)
    and before.all(stint => not stint.is_laden)
}

// The truck is taking on a load, on top of what it had. Away from a shovel, a bucket's weight may
// be only jitter.
fn is_topped_up(stints: [Stint], index: Int, capacity: Capacity, plan: Plan) -> Bool {
  (last, stint) = (stints[index - 1], stints[index])
  if last.is_tray_raised or not (stint.is_stopped or last.has_lapse_until(stint)) { return false }

  var lightest = stint.payload
  for later in stints[index..] {
    lightest = min(lightest, later.payload)
    if not is_bucket_more(lightest, than: last.payload, capacity) { break }
    if later.last - stint.first >= max_jitter_seconds {
      had = median(just_before(stints, index) else break) else break
      return is_laden_at(had, capacity)
        and if stint.stands_at_shovel(plan) {
          is_bucket_more(lightest, than: had, capacity)
        } else {
          is_laden_at(lightest - had, capacity)
        }
    }
  }

  false
}

// This is none if the stints don't go back far enough.
fn just_before(stints: [Stint], index: Int) -> [Stint]? {
  since = stints[index - 1].last - settling_seconds
  start = try stints[..index].find_last_where(stint => stint.first <= since)
  stints[start..index]
}

// `stints` go from one fresh start to the next.
fn only_carryback(stints: [Stint], capacity: Capacity, plan: Plan) -> List<Int> {
  proved require every stint in stints { stint.reading_count > 0 }
  claim every index in result { may_be_carryback(stints, index, capacity) }
  claim has_plain_dumps(result, stints, stints.size, capacity, plan)

  var found = List<Int>(), tray = Tray { capacity }
  for index, stint in stints {
    invariant tray.capacity == capacity and tray.is_valid() and tray.is_from(stints, index)
    invariant every earlier in found { may_be_carryback(stints, earlier, capacity) }
    invariant has_plain_dumps(found, stints, index, capacity, plan)

    // From the shovel on, the tray is ready for what each plain dump ahead will leave.
    invariant every loaded in 0..index {
      every away in index..stints.size {
        if is_plain_dump(stints, loaded, away, capacity, plan) {
          tray.expects(stints[away].payload.units)
        }
      }
    }

    if index > 0 and gaps.may_hide_dump(stints[index - 1], stint, plan) {
      tray.may_have_dumped = true
    }

    if tray.needs_new_half(stints, index, plan) {
      tray = Tray { capacity, carryback: tray.carryback }
    }

    if tray.left_by_dump(stints, index, plan) is some(left) {
      gone_from = tray.unseen_from
      tray = Tray { capacity, carryback: left }
      for earlier in gone_from..index {
        invariant has_plain_dumps(found, stints, index, capacity, plan)

        if tray.is_carryback(stints[earlier].payload, is_under_bucket: false) {
          found.push(earlier)
        }
      }
    }

    prove tray.is_valid() and tray.is_from(stints, index)
    prove every loaded in 0..index {
      every away in index..stints.size {
        if is_plain_dump(stints, loaded, away, capacity, plan) {
          if away == index {
            tray.is_carryback(stint.payload, false)
          } else {
            tray.expects(stints[away].payload.units)
          }
        }
      }
    }

    prove has_plain_dumps(found, stints, index, capacity, plan)
    if tray.is_carryback(stint.payload, is_under_bucket: stint.stands_at_shovel(plan)) {
      found.push(index)
      prove has_plain_dumps(found, stints, index + 1, capacity, plan)
      tray.follow_carryback(stints, index, plan)
    } else {
      prove every loaded in 0..index { not is_plain_dump(stints, loaded, index, capacity, plan) }
      prove has_plain_dumps(found, stints, index + 1, capacity, plan)
      tray.follow_load(stints, index, plan)
    }
  }

  found
}

// What's known to be in a truck's tray, since it last dumped.
data Tray {
  capacity: Capacity,
  carryback: Tonnes = 0,                // until a load on top of it is confirmed
  heaviest: Tonnes? = none,             // This is none until there's a load.
  hauled_at: Map<Tonnes, Int> = Map(),  // how many readings of the load's haul had each weight
  hauled_seconds: Int = 0,
  unseen_from: Int = 0,           // the stint after the last that showed the load
  may_have_dumped: Bool = false,  // since then
}

fn Tray.is_confirmed(self) -> Bool { @hauled_seconds >= max_jitter_seconds }

// It has the same room for jitter as an empty tray, unless the truck may have been given a bucket.
fn Tray.is_carryback(self, weight: Tonnes, is_under_bucket: Bool) -> Bool {
  if is_under_bucket or @heaviest is not none {
    not is_bucket_more(weight, than: @carryback, @capacity)
  } else {
    not is_laden_at(weight - @carryback, @capacity)
  }
}

// Whether there's a load and this is less than half of its weight, the median of its haul so far.
fn Tray.is_under_half(self, weight: Tonnes) -> Bool {
  proved require @is_valid()
  claim result == @takes_for_under_half(weight.units)
  claim if result { @heaviest is some(most) and weight.units * 2 < most.units }

  heaviest = @heaviest else return false
  if not @is_confirmed() and weight * 200 >= @capacity * max_unconfirmed_percent { return false }
  if @hauled_at.is_empty() { return weight * 2 < heaviest }

  var lead = 0
  for hauled, count in @hauled_at {
    lead += if weight * 2 < hauled { count } else { -count }
  }

  lead >= 0
}

// Carryback may be tipped out, or fall off on the way to the shovel.
fn Tray.follow_carryback(edit self, stints: [Stint], index: Int, plan: Plan) {
  proved require @is_valid() and @is_from(stints, index) and 0 <= index < stints.size
  proved require stints[index].reading_count > 0
  proved require @is_carryback(stints[index].payload, stints[index].stands_at_shovel(plan))
  claim @capacity == old @capacity and @is_valid() and @is_from(stints, index + 1)
  claim every loaded in 0..=index {
    every away in index + 1..stints.size {
      if is_plain_dump(stints, loaded, away, @capacity, plan)
          and (loaded == index or (old self).expects(stints[away].payload.units)) {
        @expects(stints[away].payload.units)
      }
    }
  }

  stint = stints[index]
  has_tipped = index > 0 and stints[index - 1].is_tray_raised and not stint.is_tray_raised
  is_weighed = stint.is_laden and stint.reading_count >= 2 and stint.stands_at_shovel(plan)
  if not (has_tipped or is_weighed) { return }
  left = if has_tipped { settled_weight(stints, index, plan) } else { stint.payload }
  if is_bucket_more(@carryback, than: left, @capacity) { @carryback = left }
}

// Takes the stint's weight as the load's, unless it's too light or it's jitter.
fn Tray.follow_load(edit self, stints: [Stint], index: Int, plan: Plan) {
  proved require @is_valid() and @is_from(stints, index) and 0 <= index < stints.size
  proved require stints[index].reading_count > 0
  claim @capacity == old @capacity and @is_valid() and @is_from(stints, index + 1)
  claim every loaded in 0..=index {
    every away in index + 1..stints.size {
      if is_plain_dump(stints, loaded, away, @capacity, plan)
          and (loaded == index or (old self).expects(stints[away].payload.units)) {
        @expects(stints[away].payload.units)
      }
    }
  }

  stint = stints[index]
  if @is_under_half(stint.payload) { return }

  // A weight that just carries on from the load's last one needn't be checked against those ahead.
  is_jump = is_bucket_more(stint.payload, than: @heaviest else 0, @capacity)
  weight = if is_jump or @may_have_dumped or @unseen_from < index {
    min(stint.payload, settled_weight(stints, index, plan))
  } else {
    stint.payload
  }

  is_under_bucket = stint.stands_at_shovel(plan)
  if @is_under_half(weight) or @is_carryback(weight, is_under_bucket) { return }
  if not is_heavy_enough(weight, @capacity) { return }

  @heaviest = max(@heaviest else weight, weight)
  @unseen_from = index + 1
  @may_have_dumped = false
  if is_under_bucket {  // The haul hasn't begun yet.
    @hauled_at.clear()
    @hauled_seconds = 0
  } else if not stint.is_tray_raised and not plan.is_shovel(stint.zone) {
    if @hauled_at.size < max_hauled_weights {
      @hauled_at.get_or_insert(weight, 0) += stint.reading_count
    }

    // A wild weight is no more believable for coming just before a lapse.
    @hauled_seconds += span_of(stints, index).until(stint.last + max_stray_seconds).seconds()
    if @is_confirmed() { @carryback = 0 }
  }
}

// Whether the truck is back from a long silence with a load that needs a half of its own. Under
// half of the old load is taken for what that left in the tray.
fn Tray.needs_new_half(self, stints: [Stint], index: Int, plan: Plan) -> Bool {
  proved require @is_valid()
  claim if result {
    index > 0 and stints[index].first - stints[index - 1].last > 120
  }

  last = stints.get(index - 1) else return false
  if not gaps.may_hide_cycle(last, stints[index], plan) { return false }
  weight = settled_weight(stints, index, plan)
  is_kept = gaps.keeps_load(last, is_same_weight(weight, last.payload, @capacity))
  not (is_kept or @is_under_half(weight))
}

// If this stint shows that the load has been dumped, returns what it left in the tray.
fn Tray.left_by_dump(self, stints: [Stint], index: Int, plan: Plan) -> Tonnes? {
  proved require @is_valid()
  claim if result is some(left) { @heaviest is some(most) and left.units * 2 < most.units }

  (last, stint) = (try stints.get(index - 1), stints[index])
  if comes_to_shovel(last, stint, plan) {
    brought = min(max(last.payload, @carryback), stint.payload)
    return if @is_under_half(brought) { brought } else { none }
  }

  if not ((@may_have_dumped or stint.is_tray_raised) and @is_under_half(stint.payload)) {
    return none
  }

  is_last_heard = match stints.get(index + 1) {
    some(next) => stint.is_silent_until(next) and not @is_under_half(next.payload)
    none => true
  }

  if is_last_heard or drives_away(last, stint, plan) {
    left = settled_weight(stints, index, plan)
    if @is_under_half(left) { return left }
  }

  kept = try @left_under_next_load(stints, index, plan)
  if @is_under_half(kept) { kept } else { none }
}

// A truck whose zone sticks at a dump never seems to leave it. If it has moved, been light for
// longer than jitter lasts, and is loaded again after this stint, returns what it had.
fn Tray.left_under_next_load(self, stints: [Stint], index: Int, plan: Plan) -> Tonnes? {
  proved require @is_valid()
  claim if result is some(left) {
    left >= stints[index].payload and not stints[index].is_tray_raised
  }

  (stint, next) = (stints[index], try stints.get(index + 1))
  light = stints[@unseen_from..=index]
  latest = light.last_items(max_settling_stints)
  is_reloaded = next.is_stopped
    and not (stint.is_tray_raised or next.is_tray_raised or @is_under_half(next.payload))
    and stint.last - light[0].first >= max_jitter_seconds
    and latest.any(it => not it.is_stopped)
    and not @is_under_half(settled_weight(stints, index + 1, plan))
  if is_reloaded { max(try median(latest), stint.payload) } else { none }
}

// A truck may tip again until it has left the dump.
fn drives_away(last: Stint, next: Stint, plan: Plan) -> Bool {
  leaves = last.zone != next.zone
  if next.is_tray_raised { return false }
  if plan.is_dump(next.zone) {
    leaves and plan.is_dump(last.zone)
  } else {
    leaves or not next.is_stopped
  }
}

fn comes_to_shovel(last: Stint, next: Stint, plan: Plan) -> Bool {
  (last.zone != next.zone or last.is_silent_until(next)) and plan.is_shovel(next.zone)
}

// The weight from `index` on, until the truck next has a chance to dump or to load.
fn settled_weight(stints: [Stint], index: Int, plan: Plan) -> Tonnes {
  claim any at in index..stints.size {
    stints[at].payload == result
      and (at == index
        or (stints[index + 1].first - stints[index].first <= 120
          and every i in index..=at { not stints[i].is_tray_raised }))
  }

  ahead = stints[index..].first_items(max_settling_stints)
  var end = 1
  while ahead.get(end) is some(next) and next.first - ahead[0].first <= settling_seconds {
    last = ahead[end - 1]
    if last.is_tray_raised or next.is_tray_raised { break }
    if last.is_silent_until(next) or comes_to_shovel(last, next, plan) { break }
    end += 1
  }

  median(ahead[..end]) else panic("a stint has a reading")
}
