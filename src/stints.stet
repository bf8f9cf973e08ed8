// Condenses a truck's readings into stints, in each of which it does one thing in one zone.
import ./mine { Capacity, Kph, Plan, Reading, Tonnes }
import ./spans { Second, Span }

// A reading holds until the next, unless that's more than this many seconds later. A longer gap is
// a silence.
const max_gap = 120

const stopped_below: Kph = 2

// These are percentages of a truck's capacity. An empty tray still has jitter and caked-on mud.
const laden_from_percent = 15
const bucket_percent = 10

pub data Stint {
  first: Second,  // the times of its first and last readings
  last: Second,
  reading_count: Int,
  zone: Text?,
  is_stopped: Bool,
  is_tray_raised: Bool,
  is_laden: Bool,
  payload: Tonnes,  // the median
}

fn Stint.new(at: Second, reading: Reading, capacity: Capacity) -> Stint {
  Stint {
    first: at,
    last: at,
    reading_count: 1,
    zone: reading.zone,
    is_stopped: reading.speed.abs() < stopped_below,
    is_tray_raised: reading.is_tray_raised,
    is_laden: reading.payload * 100 >= capacity * laden_from_percent,
    payload: reading.payload,
  }
}

pub fn Stint.is_silent_until(self, next: Stint) -> Bool { next.first - @last > max_gap }

pub fn Stint.stands_at_shovel(self, plan: Plan) -> Bool { @is_stopped and plan.is_shovel(@zone) }

// Each bucket begins a new stint, which shows when the loading was over.
fn Stint.goes_on_with(self, next: Stint, capacity: Capacity) -> Bool {
  is_new_bucket = @is_stopped and (next.payload - @payload).abs() * 100 >= capacity * bucket_percent
  @zone == next.zone
    and @is_stopped == next.is_stopped
    and @is_tray_raised == next.is_tray_raised
    and @is_laden == next.is_laden
    and not is_new_bucket
    and not @is_silent_until(next)
}

// `readings` are in order of time.
pub fn condense(readings: [(Second, Reading)], capacity: Capacity) -> List<Stint> {
  var stints = List<Stint>(), start = 0
  while start < readings.size {
    var stint = Stint(readings[start].0, readings[start].1, capacity)
    var payloads: List<Tonnes> = [stint.payload]
    for (at, reading) in readings[start + 1..] {
      if not stint.goes_on_with(Stint(at, reading, capacity), capacity) { break }
      stint.last = at
      payloads.push(reading.payload)
    }

    payloads.sort()
    stints.push(Stint {
      ..stint,
      reading_count: payloads.size,
      payload: payloads[payloads.size / 2],
    })

    start += payloads.size
  }

  stints
}

// The time that a stint accounts for. It lasts until the next, unless the truck falls silent.
pub fn span_of(stints: [Stint], index: Int) -> Span {
  stint = stints[index]
  end = match stints.get(index + 1) {
    some(next) if not stint.is_silent_until(next) => next.first
    else => stint.last
  }

  Span { start: stint.first, end }
}
