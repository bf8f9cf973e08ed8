// Puts a truck whose zone dropped out, as it stood at a shovel, back at that shovel. Later steps
// take any other stint with no zone to be on a road.
import ./mine { Capacity, Plan }
import ./stints { Stint, is_bucket_more }

// Whether a stint's zone is restored depends on this many after it.
pub const stints_needed_after = 1

pub fn restore(edit stints: [Stint], capacity: Capacity, plan: Plan) {
  // It never makes up a visit to a dump, or changes a zone that the truck gave.
  claim every i in 0..stints.size {
    stints[i] == (old stints)[i]
      or ((old stints)[i].zone is none and plan.is_shovel(stints[i].zone))
  }

  for index in 1..stints.size {
    if not may_have_stayed(stints, index, capacity, plan) { continue }
    zone = stints[index - 1].zone
    has_stayed = stints[index - 1].is_stopped or stints.get(index + 1)?.zone == zone
    if has_stayed and plan.is_shovel(zone) {
      // Unless the weight then goes, a raised tray was part of the same fault.
      is_tray_raised = stints[index].is_tray_raised and is_lighter_after(stints, index, capacity)
      stints[index] = Stint { ..stints[index], zone, is_tray_raised }
    }
  }
}

// How many of the first stints have a zone that depends on what came before them all.
pub fn unsure_count(stints: [Stint], capacity: Capacity, plan: Plan) -> Int {
  var count = 0
  while count < stints.size and may_have_stayed(stints, count, capacity, plan) { count += 1 }
  count
}

// Whether the truck stands with no zone, and with no sign that it has gone anywhere since the stint
// before. A silence is such a sign, unless it's next heard at a shovel.
fn may_have_stayed(stints: [Stint], index: Int, capacity: Capacity, plan: Plan) -> Bool {
  stint = stints[index]
  if stint.zone is not none or not stint.is_stopped { return false }
  last = stints.get(index - 1) else return true
  is_lighter = is_bucket_more(last.payload, than: stint.payload, capacity)
  if is_lighter and last.has_lapse_until(stint) { return false }

  next = stints.get(index + 1) else stint
  tips = stint.is_tray_raised and (is_lighter or is_lighter_after(stints, index, capacity))
  plan.is_shovel(next.zone) or not (tips or last.is_silent_until(stint))
}

fn is_lighter_after(stints: [Stint], index: Int, capacity: Capacity) -> Bool {
  next = stints.get(index + 1) else return false
  is_bucket_more(stints[index - 1].payload, than: next.payload, capacity)
}
