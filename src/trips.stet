// Cuts a truck's stints into trips, each of which has at most one load.
//
// Whether `surely_ends_trip` holds at a stint depends only on the few around it, and no other rule
// looks past such an end. So between two of them, any part of a truck's history is cut in the same
// places as all of it, and a report needn't read all of it.
import ./mine { Capacity, Plan, Tonnes }
import ./spans { Second }
import ./stints {
  Stint, is_bucket_more, is_same_weight, max_burst, max_jitter_seconds, max_stray_seconds, span_of,
}
import ./weighing

// Whether a trip starts at a stint depends on this many before it. Whether it has a load depends on
// as many on each side.
pub const stints_needed = 3

// A silence of more than this many seconds has room for a dump and another loading.
const max_haul_silence = 900

// A weight that's back within this many seconds of the last laden reading may never have gone.
const max_dropout_seconds = 300

// A weight is judged by at most this many stints, so that a flickering sensor can't slow a report.
const max_weighed_stints = 50

// One low weight may be jitter, so it takes a second one, or a raised tray.
pub fn is_surely_empty(stints: [Stint], index: Int) -> Bool {
  stint = stints[index]
  follows_sign =
    stints.get(index - 1) is some(before) and (before.is_tray_raised or not before.is_laden)
  not stint.is_laden and (stint.reading_count >= 2 or stint.is_tray_raised or follows_sign)
}

// Whether this is one reading that disagrees with those on both sides about being laden.
fn is_blip(stints: [Stint], index: Int) -> Bool {
  stint = stints[index]
  (some(before), some(next)) = (stints.get(index - 1), stints.get(index + 1)) else return false
  stint.reading_count == 1
    and before.is_laden != stint.is_laden
    and next.is_laden != stint.is_laden
    and not stint.has_lapse_until(next)
}

// This also accepts one low weight beside a lapse, where there's no second to be had.
fn seems_empty(stints: [Stint], index: Int) -> Bool {
  is_dropout = is_blip(stints, index) and not stints[index - 1].has_lapse_until(stints[index])
  is_surely_empty(stints, index) or not (stints[index].is_laden or is_dropout)
}

// Whether the stint's weight is too brief to outweigh the empty tray before it.
fn was_just_empty(stints: [Stint], index: Int) -> Bool {
  (some(before), stint) = (stints.get(index - 1), stints[index]) else return false
  seems_empty(stints, index - 1) and stint.last - before.last <= max_stray_seconds
}

// Low weights alone never end a trip. If the weight comes back before the truck has had a chance to
// load again, it's the same load.
pub fn ends_trip(stints: [Stint], index: Int, plan: Plan) -> Bool {
  stint = stints[index]
  next = stints.get(index + 1) else return false
  falls_silent = stint.is_silent_until(next)
  leaves = next.zone != stint.zone
  leaves_dump = leaves and plan.is_dump(stint.zone)

  was_raised = stints.get(index - 1) is some(before) and before.is_tray_raised
  has_lowered_empty_tray =
    was_raised and not stint.is_tray_raised and not stint.is_laden and not is_blip(stints, index)
  is_lost_while_dumping = stint.is_tray_raised and leaves_dump and falls_silent

  is_ready_to_load =
    is_surely_empty(stints, index) and (stint.stands_at_shovel(plan) or leaves_dump or falls_silent)

  comes_unseen = falls_silent and next.is_stopped and plan.site_near(stint.zone) != next.zone
  comes_empty = seems_empty(stints, index) or (next.is_stopped and was_just_empty(stints, index))
  comes_back_to_shovel = leaves
    and plan.is_shovel(next.zone)
    and (comes_empty or comes_unseen or finishes_tip(stint, next))

  // It was being loaded, and after a silence it's at an earlier bucket.
  is_loading_anew =
    falls_silent and plan.is_shovel(next.zone) and next.reading_count >= 2 and lightens(stint, next)

  is_loading_anew
    or has_lowered_empty_tray
    or is_lost_while_dumping
    or is_ready_to_load
    or comes_back_to_shovel
}

fn lightens(stint: Stint, next: Stint) -> Bool { next.payload * 5 < stint.payload * 4 }

// A raised tray has dumped nothing while the weight is heard to stay. A lapse leaves little time to
// dump and load again, so it takes more than one reading's tray or zone to show that.
fn finishes_tip(stint: Stint, next: Stint) -> Bool {
  if not stint.is_tray_raised { return false }
  if not next.is_laden or stint.is_silent_until(next) { return true }
  stint.has_lapse_until(next)
    and not next.is_tray_raised
    and (lightens(stint, next) or min(stint.reading_count, next.reading_count) >= 2)
}

// Any other end is taken back if the load turns out to be still aboard.
pub fn surely_ends_trip(stints: [Stint], index: Int, plan: Plan) -> Bool {
  ends_trip(stints, index, plan) and rules_out_dropout(stints, index, plan)
}

// Whether no dropout can span the step from `index` to the next stint, whatever the load weighed.
fn rules_out_dropout(stints: [Stint], index: Int, plan: Plan) -> Bool {
  var low_readings = 0
  for stint in reverse stints[..=index].last_items(max_burst + 1) {
    if stint.is_laden { break }
    low_readings += stint.agreeing_count()
  }

  for stint in stints[index + 1..].first_items(max_burst + 1) {
    if stint.is_laden { break }
    low_readings += stint.agreeing_count()
  }

  next = stints[index + 1]
  low_readings > max_burst
    or next.first - stints[index].last > max_dropout_seconds
    or plan.is_shovel(next.zone)
}

// Whether the load of the trip that began at `start` only seems to have gone by `index`, since its
// weight is soon back.
fn is_still_aboard(
  stints: [Stint],
  start: Int,
  index: Int,
  capacity: Capacity,
  plan: Plan,
) -> Bool {
  if rules_out_dropout(stints, index, plan) { return false }
  last = start + (stints[start..=index].find_last_where(it => it.is_laden) else return false)
  hauled = weight_aboard(stints[start..=last], capacity, plan) else return false

  var low_readings = 0
  for at in last + 1..stints.size {
    stint = stints[at]
    is_late = stint.first - stints[last].last > max_dropout_seconds
    if is_late or low_readings > max_burst or rules_out_dropout(stints, at - 1, plan) { break }
    if shows(stint, hauled, capacity) { return stays(stints, at, hauled, capacity, plan) }
    if stint.payload < hauled { low_readings += stint.agreeing_count() }
  }

  false
}

// Whether the weight at `first` is still there a minute later, with only stray ones in between.
fn stays(stints: [Stint], first: Int, weight: Tonnes, capacity: Capacity, plan: Plan) -> Bool {
  var stray_seconds = 0
  for at in first..stints.size {
    if stray_seconds > max_stray_seconds or rules_out_dropout(stints, at - 1, plan) { break }
    span = span_of(stints, at).until(stints[at].last + max_stray_seconds)
    if not shows(stints[at], weight, capacity) {
      stray_seconds += span.seconds()
    } else if span.end - stints[first].first >= max_jitter_seconds {
      return true
    }
  }

  false
}

fn shows(stint: Stint, weight: Tonnes, capacity: Capacity) -> Bool {
  stint.is_laden and is_same_weight(stint.payload, weight, capacity)
}

// What the truck is hauling at the end of these stints. It's none if any weight is only a wild one.
fn weight_aboard(trip: [Stint], capacity: Capacity, plan: Plan) -> Tonnes? {
  latest = trip.last_items(max_weighed_stints)
  if not prevails(latest.reversed(), it => it.is_laden) { return none }
  weighing.weigh(latest, capacity, plan)
}

pub fn may_hide_dump(last: Stint, next: Stint, plan: Plan) -> Bool {
  last.is_tray_raised or plan.is_dump(last.zone) or last.has_lapse_until(next)
}

// What a truck has done since it last had a load for longer than a stray weight lasts.
data Absence {
  may_be_empty: Bool = true,  // It has had no load on this trip, or a chance to dump as that went.
  empty_seconds: Int = 0,     // on the move
  empty_readings: Int = 0,
  laden_seconds: Int = 0,         // since it was last empty, or may have dumped
  could_load_at: Second? = none,  // when it last stood, or came out of a lapse
}

// Takes in the stint at `index`, and the step from that to the next.
fn Absence.follow(edit self, stints: [Stint], index: Int, plan: Plan) {
  (stint, next, seconds) = (stints[index], stints[index + 1], span_of(stints, index).seconds())
  @laden_seconds = if stint.is_laden { @laden_seconds + seconds } else { 0 }
  if @laden_seconds > max_stray_seconds {
    self = Absence { may_be_empty: false, laden_seconds: @laden_seconds }
  }

  drives_empty = not stint.is_laden and not stint.is_stopped
  heard_empty = @empty_seconds + if drives_empty { stint.last - stint.first } else { 0 }
  if heard_empty <= max_stray_seconds and may_hide_dump(stint, next, plan) {
    @may_be_empty = true
    @laden_seconds = 0
  }

  if next.is_stopped or stint.has_lapse_until(next) { @could_load_at = next.first }
  if drives_empty {
    @empty_seconds += seconds
    @empty_readings += stint.reading_count
  }
}

// No shovel was seen, but the truck has driven a way empty, and is laden after a chance to load.
fn Absence.ends_with_new_load(self, stint: Stint, next: Stint) -> Bool {
  @may_be_empty
    and @empty_seconds > max_jitter_seconds
    and @empty_readings > max_burst
    and not stint.is_laden
    and next.is_laden
    and @could_load_at is some(at)
    and next.first - at <= max_stray_seconds
}

pub fn may_hide_cycle(last: Stint, next: Stint, plan: Plan) -> Bool {
  next.first - last.last > max_haul_silence and not plan.is_shovel(last.zone)
}

// Whether the truck falls silent at `index` with the load of the trip that began at `start`, and
// comes back with another.
fn returns_with_new_load(
  stints: [Stint],
  start: Int,
  index: Int,
  capacity: Capacity,
  plan: Plan,
) -> Bool {
  last = stints[index]
  if not may_hide_cycle(last, stints[index + 1], plan) { return false }
  hauled = weight_aboard(stints[start..=index], capacity, plan) else return false
  after = until_tipped(stints, index + 1, hauled, capacity, plan)
  if not prevails(after, it => it.is_laden) { return false }

  // A truck that had begun to tip may have any part of its load left.
  if last.tips_in_dump(plan) {
    return prevails(after, it => is_bucket_more(it.payload, than: hauled, capacity))
  }

  // It may have been topped up where it stood, as at a stockpile.
  is_kept = has_weight(after, hauled, capacity)
    or (last.reading_count >= 2 and has_weight(after, last.payload, capacity))
  not (last.is_stopped and is_kept)
}

// The stint at `first`, and those after it until the trip ends or a tip may have changed `weight`.
fn until_tipped(
  stints: [Stint],
  first: Int,
  weight: Tonnes,
  capacity: Capacity,
  plan: Plan,
) -> [Stint] {
  ahead = stints[first..].first_items(max_weighed_stints)
  for count in 1..ahead.size {
    is_tipped = ahead[count].is_tray_raised and not shows(ahead[count], weight, capacity)
    if is_tipped or ends_trip(stints, first + count - 1, plan) { return ahead[..count] }
  }

  ahead
}

// Readings after a further silence can outvote a wild weight, but not show that this one had gone.
fn has_weight(stints: [Stint], weight: Tonnes, capacity: Capacity) -> Bool {
  var heard = 1
  while heard < stints.size and not stints[heard - 1].is_silent_until(stints[heard]) { heard += 1 }
  [heard, stints.size].any(count => prevails(stints[..count], it => shows(it, weight, capacity)))
}

// Whether `test` holds for most readings, counting from the first stint until one side is ahead by
// more than a burst. The stints may run backward in time.
fn prevails(stints: [Stint], test: fn(Stint) -> Bool) -> Bool {
  var lead = 0
  for stint in stints {
    lead += if test(stint) { stint.reading_count } else { -stint.reading_count }
    seconds = max(stint.last - stints[0].first, stints[0].last - stint.first)
    if lead.abs() > max_burst and seconds > max_stray_seconds { break }
  }

  lead >= 0
}

// The stints from `start` up to `end`. A truck's last trip is still under way. A trip is cut off if
// it ends in a silence that hid all of its dump, and the next loading.
pub data Trip { start: Int, end: Int, is_cut_off: Bool }

// Each of the first `count` stints is in just one trip, and the trips are in order.
pub spec fn divides(trips: [Trip], count: Int) -> Bool {
  (trips.last()?.end else 0) == count and every j, trip in trips {
    trip.start == (if j == 0 { 0 } else { trips[j - 1].end })
      and 0 <= trip.start < trip.end <= count
      and every i in 0..j { trips[i].end <= trip.start }
  }
}

pub fn cut(stints: [Stint], capacity: Capacity, plan: Plan) -> List<Trip> {
  claim divides(result, stints.size)

  var trips = List<Trip>(), start = 0, absence = Absence {}
  for index, stint in stints {
    var is_cut_off = false
    if stints.get(index + 1) is some(next) {
      absence.follow(stints, index, plan)
      if ends_trip(stints, index, plan) or absence.ends_with_new_load(stint, next) {
        if is_still_aboard(stints, start, index, capacity, plan) { continue }
      } else {
        if not returns_with_new_load(stints, start, index, capacity, plan) { continue }
        is_cut_off = not stint.tips_in_dump(plan)
      }
    }

    trips.push(Trip { start, end: index + 1, is_cut_off })
    (start, absence) = (index + 1, Absence {})
  }

  trips
}
