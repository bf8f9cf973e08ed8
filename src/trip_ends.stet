// The signs that a truck has finished one trip, and is ready for the next.
//
// Each depends only on the few stints around it, and no rule in trips.stet looks past a place where
// `surely_ends_trip` holds. So between two of those, any part of a truck's history is cut in the
// same places as all of it, and a report needn't read all of it.
import ./mine { Plan }
import ./stints { Stint, max_burst, max_stray_seconds }

// Whether a trip starts at a stint depends on this many before it. Whether it has a load depends on
// as many on each side.
pub const stints_needed = 3

// A weight that's back within this many seconds of the last laden reading may never have gone.
pub const max_dropout_seconds = 300

// One low weight may be jitter, so it takes a second one, or a raised tray.
pub fn is_surely_empty(stints: [Stint], index: Int) -> Bool {
  stint = stints[index]
  follows_sign =
    stints.get(index - 1) is some(before) and (before.is_tray_raised or not before.is_laden)
  not stint.is_laden and (stint.reading_count >= 2 or stint.is_tray_raised or follows_sign)
}

// Whether this is one reading that disagrees with those on both sides about being laden.
fn is_blip(stints: [Stint], index: Int) -> Bool {
  stint = stints[index]
  (some(before), some(next)) = (stints.get(index - 1), stints.get(index + 1)) else return false
  stint.reading_count == 1
    and before.is_laden != stint.is_laden
    and next.is_laden != stint.is_laden
    and not stint.has_lapse_until(next)
}

// This also accepts one low weight beside a lapse, where there's no second to be had.
fn seems_empty(stints: [Stint], index: Int) -> Bool {
  is_dropout = is_blip(stints, index) and not stints[index - 1].has_lapse_until(stints[index])
  is_surely_empty(stints, index) or not (stints[index].is_laden or is_dropout)
}

// Whether the stint's weight is too brief to outweigh the empty tray before it.
fn was_just_empty(stints: [Stint], index: Int) -> Bool {
  (some(before), stint) = (stints.get(index - 1), stints[index]) else return false
  seems_empty(stints, index - 1) and stint.last - before.last <= max_stray_seconds
}

// Low weights alone never end a trip. If the weight comes back before the truck has had a chance to
// load again, it's the same load.
pub fn ends_trip(stints: [Stint], index: Int, plan: Plan) -> Bool {
  stint = stints[index]
  next = stints.get(index + 1) else return false
  falls_silent = stint.is_silent_until(next)
  leaves = next.zone != stint.zone
  leaves_dump = leaves and plan.is_dump(stint.zone)

  was_raised = stints.get(index - 1) is some(before) and before.is_tray_raised
  has_lowered_empty_tray =
    was_raised and not stint.is_tray_raised and not stint.is_laden and not is_blip(stints, index)
  is_lost_while_dumping = stint.is_tray_raised and leaves_dump and falls_silent

  is_ready_to_load =
    is_surely_empty(stints, index) and (stint.stands_at_shovel(plan) or leaves_dump or falls_silent)

  comes_unseen = falls_silent and next.is_stopped and plan.site_near(stint.zone) != next.zone
  comes_empty = seems_empty(stints, index) or (next.is_stopped and was_just_empty(stints, index))
  comes_back_to_shovel = leaves
    and plan.is_shovel(next.zone)
    and (comes_empty or comes_unseen or finishes_tip(stint, next))

  // It was being loaded, and after a silence it's at an earlier bucket.
  is_loading_anew =
    falls_silent and plan.is_shovel(next.zone) and next.reading_count >= 2 and lightens(stint, next)

  is_loading_anew
    or has_lowered_empty_tray
    or is_lost_while_dumping
    or is_ready_to_load
    or comes_back_to_shovel
}

fn lightens(stint: Stint, next: Stint) -> Bool { next.payload * 5 < stint.payload * 4 }

// A raised tray has dumped nothing while the weight is heard to stay. A lapse leaves little time to
// dump and load again, so it takes more than one reading's tray or zone to show that.
fn finishes_tip(stint: Stint, next: Stint) -> Bool {
  if not stint.is_tray_raised { return false }
  if not next.is_laden or stint.is_silent_until(next) { return true }
  stint.has_lapse_until(next)
    and not next.is_tray_raised
    and (lightens(stint, next) or min(stint.reading_count, next.reading_count) >= 2)
}

// Any other end is taken back if the load turns out to be still aboard.
pub fn surely_ends_trip(stints: [Stint], index: Int, plan: Plan) -> Bool {
  ends_trip(stints, index, plan) and rules_out_dropout(stints, index, plan)
}

// Whether no dropout can span the step from `index` to the next stint, whatever the load weighed.
pub fn rules_out_dropout(stints: [Stint], index: Int, plan: Plan) -> Bool {
  var low_readings = 0
  for stint in reverse stints[..=index].last_items(max_burst + 1) {
    if stint.is_laden { break }
    low_readings += stint.agreeing_count()
  }

  for stint in stints[index + 1..].first_items(max_burst + 1) {
    if stint.is_laden { break }
    low_readings += stint.agreeing_count()
  }

  next = stints[index + 1]
  low_readings > max_burst
    or next.first - stints[index].last > max_dropout_seconds
    or plan.is_shovel(next.zone)
}
