// Cuts a truck's stints into trips, each of which has at most one load.
import ./gaps
import ./mine { Capacity, Plan, Tonnes }
import ./spans { Second }
import ./stints {
  Stint, is_bucket_more, is_same_weight, max_burst, max_jitter_seconds, max_stray_seconds, span_of,
}
import ./trip_ends { ends_trip, max_dropout_seconds, rules_out_dropout }
import ./weighing

// A weight is judged by at most this many stints, so that a flickering sensor can't slow a report.
const max_weighed_stints = 50

// Whether the load of the trip that began at `start` only seems to have gone by `index`, since its
// weight is soon back.
fn is_still_aboard(
  stints: [Stint],
  start: Int,
  index: Int,
  capacity: Capacity,
  plan: Plan,
) -> Bool {
  if rules_out_dropout(stints, index, plan) { return false }
  last = start + (stints[start..=index].find_last_where(it => it.is_laden) else return false)
  hauled = weight_aboard(stints[start..=last], capacity, plan) else return false

  var low_readings = 0
  for at in last + 1..stints.size {
    stint = stints[at]
    is_late = stint.first - stints[last].last > max_dropout_seconds
    if is_late or low_readings > max_burst or rules_out_dropout(stints, at - 1, plan) { break }
    if shows(stint, hauled, capacity) { return stays(stints, at, hauled, capacity, plan) }
    if stint.payload < hauled { low_readings += stint.agreeing_count() }
  }

  false
}

// Whether the weight at `first` is still there a minute later, with only stray ones in between.
fn stays(stints: [Stint], first: Int, weight: Tonnes, capacity: Capacity, plan: Plan) -> Bool {
  var stray_seconds = 0
  for at in first..stints.size {
    if stray_seconds > max_stray_seconds or rules_out_dropout(stints, at - 1, plan) { break }
    span = span_of(stints, at).until(stints[at].last + max_stray_seconds)
    if not shows(stints[at], weight, capacity) {
      stray_seconds += span.seconds()
    } else if span.end - stints[first].first >= max_jitter_seconds {
      return true
    }
  }

  false
}

fn shows(stint: Stint, weight: Tonnes, capacity: Capacity) -> Bool {
  stint.is_laden and is_same_weight(stint.payload, weight, capacity)
}

// What the truck is hauling at the end of these stints. It's none if any weight is only a wild one.
fn weight_aboard(trip: [Stint], capacity: Capacity, plan: Plan) -> Tonnes? {
  latest = trip.last_items(max_weighed_stints)
  if not prevails(latest.reversed(), it => it.is_laden) { return none }
  weighing.weigh(latest, capacity, plan)
}

// What a truck has done since it last had a load for longer than a stray weight lasts.
data Absence {
  may_be_empty: Bool = true,  // It has had no load on this trip, or a chance to dump as that went.
  empty_seconds: Int = 0,     // on the move
  empty_readings: Int = 0,
  laden_seconds: Int = 0,         // since it was last empty, or may have dumped
  could_load_at: Second? = none,  // when it last stood, or came out of a lapse
}

// Takes in the stint at `index`, and the step from that to the next.
fn Absence.follow(edit self, stints: [Stint], index: Int, plan: Plan) {
  (stint, next, seconds) = (stints[index], stints[index + 1], span_of(stints, index).seconds())
  @laden_seconds = if stint.is_laden { @laden_seconds + seconds } else { 0 }
  if @laden_seconds > max_stray_seconds {
    self = Absence { may_be_empty: false, laden_seconds: @laden_seconds }
  }

  drives_empty = not stint.is_laden and not stint.is_stopped
  heard_empty = @empty_seconds + if drives_empty { stint.last - stint.first } else { 0 }
  if heard_empty <= max_stray_seconds and gaps.may_hide_dump(stint, next, plan) {
    @may_be_empty = true
    @laden_seconds = 0
  }

  if next.is_stopped or stint.has_lapse_until(next) { @could_load_at = next.first }
  if drives_empty {
    @empty_seconds += seconds
    @empty_readings += stint.reading_count
  }
}

// No shovel was seen, but the truck has driven a way empty, and is laden after a chance to load.
fn Absence.ends_with_new_load(self, stint: Stint, next: Stint) -> Bool {
  @may_be_empty
    and @empty_seconds > max_jitter_seconds
    and @empty_readings > max_burst
    and not stint.is_laden
    and next.is_laden
    and @could_load_at is some(at)
    and next.first - at <= max_stray_seconds
}

// Whether the truck falls silent at `index` with the load of the trip that began at `start`, and
// comes back with another.
fn returns_with_new_load(
  stints: [Stint],
  start: Int,
  index: Int,
  capacity: Capacity,
  plan: Plan,
) -> Bool {
  last = stints[index]
  if not gaps.may_hide_cycle(last, stints[index + 1], plan) { return false }
  hauled = weight_aboard(stints[start..=index], capacity, plan) else return false
  after = until_tipped(stints, index + 1, hauled, capacity, plan)
  if not prevails(after, it => it.is_laden) { return false }

  // A truck that had begun to tip may have any part of its load left.
  if last.tips_in_dump(plan) {
    return prevails(after, it => is_bucket_more(it.payload, than: hauled, capacity))
  }

  // It may have been topped up where it stood, as at a stockpile.
  has_same_weight = has_weight(after, hauled, capacity)
    or (last.reading_count >= 2 and has_weight(after, last.payload, capacity))
  not gaps.keeps_load(last, has_same_weight)
}

// The stint at `first`, and those after it until the trip ends or a tip may have changed `weight`.
fn until_tipped(
  stints: [Stint],
  first: Int,
  weight: Tonnes,
  capacity: Capacity,
  plan: Plan,
) -> [Stint] {
  ahead = stints[first..].first_items(max_weighed_stints)
  for count in 1..ahead.size {
    is_tipped = ahead[count].is_tray_raised and not shows(ahead[count], weight, capacity)
    if is_tipped or ends_trip(stints, first + count - 1, plan) { return ahead[..count] }
  }

  ahead
}

// Readings after a further silence can outvote a wild weight, but not show that this one had gone.
fn has_weight(stints: [Stint], weight: Tonnes, capacity: Capacity) -> Bool {
  var heard = 1
  while heard < stints.size and not stints[heard - 1].is_silent_until(stints[heard]) { heard += 1 }
  [heard, stints.size].any(count => prevails(stints[..count], it => shows(it, weight, capacity)))
}

// Whether `test` holds for most readings, counting from the first stint until one side is ahead by
// more than a burst. The stints may run backward in time.
fn prevails(stints: [Stint], test: fn(Stint) -> Bool) -> Bool {
  var lead = 0
  for stint in stints {
    lead += if test(stint) { stint.reading_count } else { -stint.reading_count }
    seconds = max(stint.last - stints[0].first, stints[0].last - stint.first)
    if lead.abs() > max_burst and seconds > max_stray_seconds { break }
  }

  lead >= 0
}

// The stints from `start` up to `end`. A truck's last trip is still under way. A trip is cut off if
// it ends in a silence that hid all of its dump, and the next loading.
pub data Trip { start: Int, end: Int, is_cut_off: Bool }

// Each of the first `count` stints is in just one trip, and the trips are in order.
pub spec fn divides(trips: [Trip], count: Int) -> Bool {
  (trips.last()?.end else 0) == count and every j, trip in trips {
    trip.start == (if j == 0 { 0 } else { trips[j - 1].end })
      and 0 <= trip.start < trip.end <= count
      and every i in 0..j { trips[i].end <= trip.start }
  }
}

pub fn cut(stints: [Stint], capacity: Capacity, plan: Plan) -> List<Trip> {
  claim divides(result, stints.size)

  var trips = List<Trip>(), start = 0, absence = Absence {}
  for index, stint in stints {
    var is_cut_off = false
    if stints.get(index + 1) is some(next) {
      absence.follow(stints, index, plan)
      if ends_trip(stints, index, plan) or absence.ends_with_new_load(stint, next) {
        if is_still_aboard(stints, start, index, capacity, plan) { continue }
      } else {
        if not returns_with_new_load(stints, start, index, capacity, plan) { continue }
        is_cut_off = not stint.tips_in_dump(plan)
      }
    }

    trips.push(Trip { start, end: index + 1, is_cut_off })
    (start, absence) = (index + 1, Absence {})
  }

  trips
}
