// Finds the stints in which a load was tipped. A tray may be up for much longer than that, on the
// way in and out or because its sensor has stuck.
import ./laden_trips { LadenTrip, Run, max_finishing_seconds, stop_around }
import ./mine { Tonnes }
import ./stints { Stint, max_burst }
import ./trip_ends

pub data Tip {
  raised: Run,      // all the stints that the tray stayed up for
  place: Run,       // those of them that can show where the load went
  dumping: Run,     // those of them that can count as dumping
  went_after: Int,  // the last stint before the load went
}

// If the truck is heard standing with its tray up as the weight falls, that stop is its tip, and no
// other is. Otherwise the load may have gone at any time that the tray was up.
pub fn find(trip: LadenTrip) -> Tip? {
  claim if result is some(tip) {
    trip.laden.first <= tip.dumping.first <= tip.dumping.last < trip.end
  }

  raised = try raised_run(trip)
  fall = fall_at_stop(trip, raised)
    else return Tip { raised, place: raised, dumping: raised, went_after: trip.laden.last }
  Tip {
    raised,
    place: fall.place(trip, raised),
    dumping: fall.visit(trip, raised),
    went_after: fall.last_full,
  }
}

// Where the tray was up as the weight went. One that's raised at any other time dumps nothing.
fn raised_run(trip: LadenTrip) -> Run? {
  claim if result is some(run) { trip.laden.first <= run.first <= run.last < trip.end }

  (stints, laden) = (trip.stints, trip.laden)
  last_laden = stints[laden.last].last
  first_empty = stints.get(laden.last + 1)?.first else last_laden
  found = try stints[laden.first..search_end(trip)].find_last_where(stint => {
    stint.is_tray_raised
      and stint.last >= last_laden - max_finishing_seconds
      and stint.first <= first_empty + max_finishing_seconds
  })

  var run = Run { first: laden.first + found, last: laden.first + found }
  while run.first > laden.first and stints[run.first - 1].is_tray_raised { run.first -= 1 }
  run
}

// A truck that turns up empty after a lapse, and drives on to another zone, can only tip out
// carryback there.
fn search_end(trip: LadenTrip) -> Int {
  (stints, next) = (trip.stints, trip.laden.last + 1)
  turns_up_empty = next < trip.end
    and stints[next - 1].has_lapse_until(stints[next])
    and trip_ends.is_surely_empty(stints, next)
  if not turns_up_empty { return trip.end }
  moved_on = stints[next..trip.end].find_where(stint => stint.zone != stints[next].zone)
  next + (moved_on else return trip.end)
}

// The weight fell under half while the truck stood with its tray up.
data Fall {
  last_full: Int,
  sides: Run,  // that stint, the next or both: whichever had the truck standing with its tray up
  stop: Run,   // all of the time that it stood so
}

// This is none if the truck was moving then, or the tray was down.
fn fall_at_stop(trip: LadenTrip, raised: Run) -> Fall? {
  claim if result is some(fall) { raised.covers(fall.stop) }

  last_full = try last_before_fall(trip, raised)
  standing = [last_full, last_full + 1].filter(
    at => raised.first <= at <= raised.last and trip.stints[at].is_stopped
  )
  sides = Run { first: try standing.first(), last: try standing.last() }
  within = trip.stints_in(raised)
  stop = Run {
    first: raised.first + stop_around(within, sides.first - raised.first).first,
    last: raised.first + stop_around(within, sides.last - raised.first).last,
  }

  Fall { last_full, sides, stop }
}

// The stint after which the weight falls under half, if that's while the tray is up or at either
// end of that. A weight is back once it outnumbers the low readings before it, or outlasts a burst.
fn last_before_fall(trip: LadenTrip, raised: Run) -> Int? {
  (stints, tonnes) = (trip.stints, trip.tonnes)
  var last_full = raised.first - 1, shortfall = 0
  for index in raised.first..=raised.last {
    count = stints[index].reading_count
    if not has_half(stints[index], tonnes) {
      shortfall = min(shortfall + count, max_burst)
    } else if count > shortfall {
      (last_full, shortfall) = (index, 0)
    } else {
      shortfall -= count
    }
  }

  (last, next) = (try stints.get(last_full), try stints.get(last_full + 1))
  if has_half(last, tonnes) and not has_half(next, tonnes) { last_full } else { none }
}

fn has_half(stint: Stint, tonnes: Tonnes) -> Bool { stint.is_laden and stint.payload * 2 >= tonnes }

// A dump on both sides of the fall outweighs any other zone that flickered in the stop. Failing
// that, the whole stop counts, and so does the way straight in and out, in case it has no zone.
fn Fall.place(self, trip: LadenTrip, raised: Run) -> Run {
  if stays_in_dump(trip, @last_full) { return @sides }
  var run = @stop
  if run.first > raised.first and not trip.stints[run.first - 1].is_stopped { run.first -= 1 }
  if run.last < raised.last and not trip.stints[run.last + 1].is_stopped { run.last += 1 }
  run
}

// The stop and the rest of the same visit to a dump, with the driving on each side as long as that
// takes in no other stop.
fn Fall.visit(self, trip: LadenTrip, raised: Run) -> Run {
  proved require raised.covers(@stop)
  claim raised.covers(result)

  var run = @stop
  while run.first > raised.first and stays_in_dump(trip, run.first - 1) { run.first -= 1 }
  while run.last < raised.last and stays_in_dump(trip, run.last) { run.last += 1 }
  while run.last < raised.last and not trip.stints[run.last + 1].is_stopped { run.last += 1 }
  if not trip.stints[raised.first..run.first].any(it => it.is_stopped) { run.first = raised.first }
  run
}

fn stays_in_dump(trip: LadenTrip, index: Int) -> Bool {
  zone = trip.stints[index].zone
  trip.plan.is_dump(zone) and trip.stints[index + 1].zone == zone
}
