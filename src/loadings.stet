// Which shovel a load came from, and when shovels were filling the truck.
import ./laden_trips { LadenTrip, max_finishing_seconds }
import ./mine { Tonnes }
import ./spans { Span }
import ./stints { Stint, is_bucket_more, span_of }

// A truck that turns up loaded within this many seconds of standing at a shovel was loaded there.
const max_unseen_loading_seconds = 600

// If it was heard doing anything else in between, the shovel keeps its credit only for this many.
const max_pulling_away_seconds = 60

// A time in which a shovel was filling the truck. A breakdown or a top-up makes more than one.
pub data Loading { shovel: Text, span: Span }

// The shovel that's credited with the load.
pub fn origin(trip: LadenTrip) -> Text? {
  first = trip.stints[trip.laden.first]
  if trip.plan.is_shovel(first.zone) { return first.zone }

  // Standing empty at a shovel ends a trip, so the stint before this trip counts too.
  earlier = trip.stints[max(trip.start - 1, 0)..trip.laden.first]
  stood = try earlier.find_last_where(stint => stint.stands_at_shovel(trip.plan))
  was_last_heard_there = stood == earlier.size - 1
  limit = if was_last_heard_there { max_unseen_loading_seconds } else { max_pulling_away_seconds }
  if first.first - earlier[stood].last <= limit { earlier[stood].zone } else { none }
}

// Each runs from a bucket until the truck pulls away, or the buckets stop coming.
pub fn find(trip: LadenTrip) -> List<Loading> {
  stints = trip.stints
  var found = List<Loading>(), filled_to: Tonnes = 0
  var ends_by = stints[trip.laden.first].first
  for index in trip.laden.first..=trip.laden.last {
    stint = stints[index]
    is_bucket = stint.stands_at_shovel(trip.plan)
      and is_bucket_more(min(stint.payload, trip.tonnes), than: filled_to, trip.capacity)
    filled_to = max(filled_to, sure_weight(stints, index))
    if is_bucket {
      shovel = stint.zone else panic("a shovel has a name")
      if stint.first >= ends_by or found.last()?.shovel != some(shovel) {
        found.push(Loading { shovel, span: Span { start: stint.first, end: stint.first } })
      }

      ends_by = stint.first + max_finishing_seconds
    }

    edit last = found.last() else continue
    is_at_shovel = stint.zone == some(last.shovel)
    if not (stint.is_stopped or is_at_shovel) { ends_by = stint.first }
    if stint.is_stopped and is_at_shovel and stint.first < ends_by {
      last.span.end = min(span_of(stints, index).end, ends_by)
    }
  }

  found
}

// One high weight may be jitter, so it's believed only as far as the next bears it out.
fn sure_weight(stints: [Stint], index: Int) -> Tonnes {
  stint = stints[index]
  if stint.reading_count >= 2 { return stint.payload }
  min(stint.payload, stints.get(index + 1)?.payload else stint.payload)
}
