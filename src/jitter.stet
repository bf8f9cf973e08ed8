// Tells a load from a weight that's only a scale's jitter.
import ./laden_trips { LadenTrip }
import ./mine { Plan }
import ./stints {
  Stint, is_same_weight, max_burst, max_jitter_seconds, max_stray_seconds, median, outlasts_burst,
  span_of,
}
import ./trip_ends
import ./unloadings { Unloading }

// Whether jitter explains the trip's weight, so that it's no load.
pub fn explains(trip: LadenTrip, shovel: Text?, unloading: Unloading) -> Bool {
  is_held_and_tipped = is_tipped(trip, unloading) and is_held(trip) and not is_fragment(trip)
  if is_held_and_tipped or is_glimpsed(trip) { return false }
  lacks_signs(trip, shovel, unloading)
}

// A weight that came on the move may be wild, so then the tray has to be up just as it goes.
fn is_tipped(trip: LadenTrip, unloading: Unloading) -> Bool {
  (raised, laden) = (unloading.tip?.raised else return false, trip.laden)
  unloading.fate is :dumped(_) | :tipped_outside_dump
    and (trip.stints[laden.first].is_stopped or raised.first - 1 <= laden.last <= raised.last)
}

// Whether the truck was laden for a minute.
fn is_held(trip: LadenTrip) -> Bool {
  (stints, laden) = (trip.stints, trip.laden)

  // It may have been laden before it came to a shovel's zone, even in the last stint of the trip
  // before.
  var first = laden.first
  while first > max(trip.start - 1, 0) and stints[first - 1].is_laden {
    if stints[first - 1].has_lapse_until(stints[first]) { break }
    first -= 1
  }

  // A weight holds until the next reading, unless it may be just a burst.
  (held, last) = (stints[first..=laden.last], stints[laden.last])
  holds_on = laden_count(held) > max_burst
    and stints.get(laden.last + 1) is some(next)
    and not last.has_lapse_until(next)
  after = if holds_on { span_of(stints, laden.last).end - last.last } else { 0 }
  laden_spells(held).sum() + after >= max_jitter_seconds and not is_scattered(held)
}

// Whether this only stood, and may be part of the load before or after it, which wild low weights
// have cut off. A shovel is the one thing that could have given the truck a new load so soon.
fn is_fragment(trip: LadenTrip) -> Bool {
  (stints, laden) = (trip.stints, trip.laden)
  if is_driven(trip.stints_in(laden)) { return false }

  ahead = stints[trip.end..].first_items(trip_ends.stints_needed)
  if ahead.find_where(it => it.is_laden) is some(found)
      and is_dropout(stints[laden.last..=trip.end + found]) {
    return true
  }

  from = max(trip.start - trip_ends.stints_needed, 0)
  earlier = from + (stints[from..trip.start].find_last_where(it => it.is_laden) else return false)
  is_soon = stints[laden.first].first - stints[earlier].last <= max_jitter_seconds
  (is_soon or is_dropout(stints[earlier..=laden.first]))
    and not trip.plan.is_shovel(stints[laden.first].zone)
}

// Whether there's only a burst of readings between the first stint and the last, and no silence.
fn is_dropout(stints: [Stint]) -> Bool {
  stints[1..stints.size - 1].sum(stint => stint.reading_count) <= max_burst
    and every i in 1..stints.size { not stints[i - 1].is_silent_until(stints[i]) }
}

// Whether the weight stays aboard on the move for longer than a burst lasts.
fn is_driven(carrying: [Stint]) -> Bool {
  var seconds = 0
  for index, stint in carrying {
    if stint.is_laden and not stint.is_stopped { seconds += span_of(carrying, index).seconds() }
  }

  outlasts_burst(laden_count(carrying), seconds)
}

fn laden_count(stints: [Stint]) -> Int {
  stints.sum(stint => if stint.is_laden { stint.reading_count } else { 0 })
}

// Whether a truck that was empty is heard between two silences, in more than a burst of readings
// that agree on a weight. The second silence may not be over yet.
fn is_glimpsed(trip: LadenTrip) -> Bool {
  stints = trip.stints
  var heard = trip.laden
  while not (stints.get(heard.first - 1) else return false).is_silent_until(stints[heard.first]) {
    if heard.first == trip.start { return false }
    heard.first -= 1
  }

  while stints.get(heard.last + 1) is some(next) and not stints[heard.last].is_silent_until(next) {
    if heard.last == trip.end - 1 { return false }
    heard.last += 1
  }

  spell = trip.stints_in(heard)
  weight = median(spell) else panic("a stint has a reading")
  agreeing = spell.filter(it => it.is_laden and is_same_weight(it.payload, weight, trip.capacity))
  agreeing.sum(it => it.agreeing_count()) > max_burst and not stints[heard.first - 1].is_laden
}

// Any other real load has more than one reading to show for it, and is taken somewhere. If it's
// brief, the truck also needs to have had a chance to pick it up, and to have kept it.
fn lacks_signs(trip: LadenTrip, shovel: Text?, unloading: Unloading) -> Bool {
  (stints, laden, fate) = (trip.stints, trip.laden, unloading.fate)
  first = stints[laden.first]
  last = max(laden.last, unloading.tip?.raised.last else laden.last)
  signs = stints[laden.first..=last].filter(stint => stint.is_laden or stint.is_tray_raised)

  came_unseen = not trip.plan.is_shovel(first.zone)
    and (laden.first == 0 or stints[laden.first - 1].is_silent_until(first))
  went_unseen = last == stints.size - 1 or stints[last].is_silent_until(stints[last + 1])
  carrying = trip.stints_in(laden)
  is_brief = laden_spells(carrying).sum() < max_jitter_seconds

  loaded_in = shovel else line_before_lapse(stints, laden.first, trip.plan)
  has_left_shovel = loaded_in is not none and loaded_in != stints[last].zone and not is_brief
  is_driven_into_lapse = first.is_stopped
    and is_driven(carrying)
    and stints.get(last + 1) is some(next)
    and stints[last].has_lapse_until(next)
  may_have_moved = first.zone != stints[last].zone
    or came_unseen
    or went_unseen
    or has_left_shovel
    or is_driven_into_lapse

  vanished = fate is :dump_missed and not stints[last].has_lapse_until(stints[last + 1])
  is_explained = (shovel is not none and not vanished)
    or (came_unseen and fate is :dumped(_) | :tipped_outside_dump)
  signs.sum(stint => stint.reading_count) < 2
    or not may_have_moved
    or is_scattered(carrying)
    or (is_brief and not is_explained)
}

// The zone near a shovel in which the truck was last heard, if this stint comes just after a lapse.
fn line_before_lapse(stints: [Stint], index: Int, plan: Plan) -> Text? {
  for at in reverse 0..index {
    (before, next) = (stints[at], stints[at + 1])
    if stints[index].first - next.first > max_stray_seconds { break }
    if before.has_lapse_until(next) and plan.is_shovel(plan.site_near(before.zone)) {
      return before.zone
    }
  }

  none
}

// Whether the weight comes and goes, never stays for a minute, and is mostly gone.
fn is_scattered(carrying: [Stint]) -> Bool {
  spells = laden_spells(carrying)
  spells.all(seconds => seconds < max_jitter_seconds)
    and spells.sum() * 2 < carrying[carrying.size - 1].last - carrying[0].first
}

// For how many seconds the truck was laden, each time that it was. The time in between doesn't
// count, or two wild weights would last as long as they're apart.
fn laden_spells(stints: [Stint]) -> List<Int> {
  var spells: List<Int> = [0]
  for index, stint in stints {
    if stint.is_laden {
      spells[spells.size - 1] += (stints.get(index + 1)?.first else stint.last) - stint.first
    } else {
      spells.push(0)
    }
  }

  spells
}
