// What a load weighs, from the stints in which it was aboard.
import ./mine { Capacity, Plan, Tonnes }
import ./stints { Stint, is_bucket_more, median }
import ./wild_weights

// The median weight on the haul.
pub fn weigh(carrying: [Stint], capacity: Capacity, plan: Plan) -> Tonnes {
  laden = wild_weights.removed_from(carrying.filter(stint => stint.is_laden), capacity)
  arrived = laden[..=laden.find_last_where(it => not (it.is_stopped and it.is_tray_raised)) else 0]

  // A part load may be driven a long way before it's topped up.
  filled_at = untipped(arrived, capacity).find_last_where(it => it.stands_at_shovel(plan)) else 0
  hauling = before_tipping(laden[filled_at..], plan)
    .filter(stint => not stint.is_tray_raised and not plan.is_shovel(stint.zone))
  median(without_buckets(hauling, capacity)) else weigh_without_haul(laden, arrived, plan)
}

// The most that the truck weighed from its last reading at a shovel on, or on any steady drive. If
// its zone is stuck at a shovel, such a drive was the haul.
fn weigh_without_haul(laden: [Stint], arrived: [Stint], plan: Plan) -> Tonnes {
  driven = laden.filter(it => not it.is_stopped and it.is_steady()).map(it => it.payload).max()
  is_stuck = laden.all(it => plan.is_shovel(it.zone)) and laden.any(it => it.is_tray_raised)
  if is_stuck and driven is some(tonnes) { return tonnes }

  full_from = arrived.find_last_where(stint => plan.is_shovel(stint.zone)) else 0
  most = laden[full_from..].map(stint => stint.payload).max() else panic("a load has a laden stint")
  max(most, driven else most)
}

// A loading that's in no shovel's zone would pass for part of the haul, and may be longer.
fn without_buckets(hauling: [Stint], capacity: Capacity) -> List<Stint> {
  steady = hauling.last_where(it => it.is_steady()) else return copy hauling
  full = min(steady.payload, hauling[hauling.size - 1].payload)
  set_off = hauling.find_where(it => not it.is_stopped) else hauling.size
  hauling[..set_off].filter(it => not is_bucket_more(full, than: it.payload, capacity))
    + hauling[set_off..]
}

// The stints before the first tip. A tray that's up while the weight stays isn't one.
fn untipped(laden: [Stint], capacity: Capacity) -> [Stint] {
  for index, stint in laden {
    if not stint.is_tray_raised { continue }
    had = max(laden.get(index - 1)?.payload else stint.payload, stint.payload)
    next = laden.get(index + 1) else return laden[..index]
    if is_bucket_more(had, than: next.payload, capacity) { return laden[..index] }
  }

  laden
}

// What sticks between two tips in one visit isn't the load's weight, however long it sits there.
fn before_tipping(laden: [Stint], plan: Plan) -> [Stint] {
  zone = laden[laden.size - 1].zone
  var end = laden.size
  for index, stint in reverse laden {
    if stint.zone != zone or not (stint.is_stopped or plan.is_dump(zone)) { break }
    if stint.is_tray_raised { end = index }
  }

  laden[..end]
}
