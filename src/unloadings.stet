// What became of a load, and when it was being dumped.
import ./laden_trips { LadenTrip, Run, max_finishing_seconds }
import ./mine { Plan }
import ./spans { Span }
import ./stints { Stint, span_of }
import ./tips { Tip }
import ./trip_ends

pub type Fate =
  | dumped(Text)
  | tipped_outside_dump
  | dump_missed  // The truck was next seen empty, loading again, or with another load.
  | aboard       // as of the truck's last reading

pub data Unloading { tip: Tip?, fate: Fate }

pub fn Unloading.of(trip: LadenTrip) -> Unloading {
  claim if result.fate is :dumped(dump) { is_observed_dump(dump, trip.stints, trip.plan) }

  tip = tips.find(trip)
  Unloading { tip, fate: fate_of(trip, tip) }
}

pub spec fn is_observed_dump(dump: Text, stints: [Stint], plan: Plan) -> Bool {
  plan.zones.get(dump) is some(:dump) and any stint in stints { stint.zone == some(dump) }
}

fn fate_of(trip: LadenTrip, tip: Tip?) -> Fate {
  claim if result is :dumped(dump) { is_observed_dump(dump, trip.stints, trip.plan) }

  if trip.is_cut_off { return :dump_missed }
  if not is_gone(trip, tip) { return :aboard }
  if destination(trip, tip) is some(dump) { return :dumped(dump) }
  if tip is none { :dump_missed } else { :tipped_outside_dump }
}

// Only a truck's last trip can still have its load.
fn is_gone(trip: LadenTrip, tip: Tip?) -> Bool {
  ends_tipping = tip?.raised is some(raised)
    and raised.last >= trip.laden.last
    and trip.plan.is_dump(trip.stints[raised.last].zone)
  trip.end < trip.stints.size
    or ends_tipping
    or any index in trip.laden.last + 1..trip.end { trip_ends.is_surely_empty(trip.stints, index) }
}

// The dump in which the tray was up, or the weight went. It's never guessed from where the truck
// was heading.
fn destination(trip: LadenTrip, tip: Tip?) -> Text? {
  claim if result is some(dump) { is_observed_dump(dump, trip.stints, trip.plan) }

  (stints, plan) = (trip.stints, trip.plan)
  tipping = if tip is some(found) { trip.stints_in(found.place) } else { stints[..0] }
  went_after = tip?.went_after else trip.laden.last

  // A tray may be up on the way in or out, so where the truck stood says the most.
  if tipping.first_where(it => it.is_stopped and plan.is_dump(it.zone)) is some(stood) {
    return stood.zone
  }

  // Next is a dump that it drove through with its tray up, unless another place is as likely.
  last = stints[went_after]
  next = stints.get(went_after + 1) else return dump_among(tipping, plan)
  stood_elsewhere = tipping.any(stint => stint.is_stopped and stint.zone is not none)
  has_rival = stood_elsewhere or (plan.is_dump(last.zone) and plan.is_dump(next.zone))
  if has_rival and last.has_lapse_until(next) and last.zone != next.zone { return none }
  if not stood_elsewhere and dump_among(tipping, plan) is some(dump) { return dump }

  // Last is a dump on either side of the weight's going, unless the truck moved in a silence.
  if last.is_silent_until(next) and last.zone != next.zone { return none }
  dump_among(stints[went_after..=went_after + 1], plan)
}

fn dump_among(stints: [Stint], plan: Plan) -> Text? {
  (try stints.first_where(stint => plan.is_dump(stint.zone))).zone
}

// While the tray was up. If that was missed, it's between the readings on either side.
pub fn Unloading.dumping_span(self, trip: LadenTrip) -> Span? {
  if @fate is :aboard | :dump_missed { return none }
  (stints, laden) = (trip.stints, trip.laden)
  last_laden = stints[laden.last].last
  run = @tip?.dumping else return Span { start: last_laden, end: span_of(stints, laden.last).end }
  start = stints[arrival(trip, run, @fate)].first
  Span {
    start,
    end: min(span_of(stints, run.last).end, max(start, last_laden) + max_finishing_seconds),
  }
}

// A truck that drives to its dump with the tray up is still hauling until it gets there.
fn arrival(trip: LadenTrip, dumping: Run, fate: Fate) -> Int {
  :dumped(dump) = fate else return dumping.first
  raised = trip.stints_in(dumping)
  on_the_way = raised[..raised.find_where(stint => stint.zone == some(dump)) else 0]
  last_moving = on_the_way.find_last_where(stint => not stint.is_stopped) else return dumping.first
  dumping.first + last_moving + 1
}
