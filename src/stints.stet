// Condenses a truck's readings into stints, in each of which it does one thing in one zone.
import ./mine { Capacity, Kph, Plan, Reading, Tonnes }
import ./spans { Second, Span }

// Stints are stored, so add 1 to this whenever the same readings would give different ones. A
// test in logbook.tests fails until you do.
pub const edition = 7

// A reading holds until the next, unless that's more than this many seconds later. A longer gap is
// a silence.
const max_gap = 120

// A gap of more than this many seconds is a lapse, which may hide a tip or a bucket.
const max_steady_gap = 30

// A weight that nothing explains is put down to jitter, unless it lasts this many seconds.
pub const max_jitter_seconds = 60

// A weight that lasts no more than this many seconds may be a few wild ones, wherever it is.
pub const max_stray_seconds = 30

// A burst of wild weights may be this many readings long, however seldom a truck reports.
pub const max_burst = 3

const stopped_below: Kph = 2

// These are percentages of a truck's capacity. An empty tray still has jitter and caked-on mud.
const laden_from_percent = 15
const bucket_percent = 9
const min_load_percent = 25  // Anything lighter is mud or jitter.
const full_from_percent = 75

// Until a load has been hauled for longer than jitter lasts, it's believed only up to this
// percentage of the truck's capacity. Beside a wild weight, a real load would look like carryback.
pub const max_unconfirmed_percent = 120

pub data Stint {
  first: Second,  // the times of its first and last readings
  last: Second,
  reading_count: Int,
  zone: Text?,
  is_stopped: Bool,
  is_tray_raised: Bool,
  is_laden: Bool,
  payload: Tonnes,       // the median, unless wild_weights.stet has corrected it
  stray_count: Int = 0,  // how many of a laden stint's readings are a bucket away from that
}

fn Stint.new(at: Second, reading: Reading, capacity: Capacity) -> Stint {
  Stint {
    first: at,
    last: at,
    reading_count: 1,
    zone: reading.zone,
    is_stopped: reading.speed.abs() < stopped_below,
    is_tray_raised: reading.is_tray_raised,
    is_laden: is_laden_at(reading.payload, capacity),
    payload: reading.payload,
  }
}

pub fn Stint.is_silent_until(self, next: Stint) -> Bool { next.first - @last > max_gap }
pub fn Stint.has_lapse_until(self, next: Stint) -> Bool { next.first - @last > max_steady_gap }

pub fn Stint.agreeing_count(self) -> Int { @reading_count - @stray_count }
pub fn Stint.is_steady(self) -> Bool { outlasts_burst(@reading_count, @last - @first) }

pub fn Stint.stands_at_shovel(self, plan: Plan) -> Bool { @is_stopped and plan.is_shovel(@zone) }
pub fn Stint.tips_in_dump(self, plan: Plan) -> Bool { @is_tray_raised and plan.is_dump(@zone) }

pub fn is_laden_at(weight: Tonnes, capacity: Capacity) -> Bool {
  weight * 100 >= capacity * laden_from_percent
}

pub fn is_heavy_enough(load: Tonnes, capacity: Capacity) -> Bool {
  load * 100 >= capacity * min_load_percent
}

pub fn is_full_at(weight: Tonnes, capacity: Capacity) -> Bool {
  weight * 100 >= capacity * full_from_percent
}

pub fn is_bucket_more(weight: Tonnes, than: Tonnes, capacity: Capacity) -> Bool {
  (weight - than) * 100 >= capacity * bucket_percent
}

pub fn is_same_weight(one: Tonnes, other: Tonnes, capacity: Capacity) -> Bool {
  not is_bucket_more(max(one, other), than: min(one, other), capacity)
}

// `seconds` is from the first of the readings to the last.
pub fn outlasts_burst(reading_count: Int, seconds: Int) -> Bool {
  reading_count > max_burst and seconds >= max_stray_seconds
}

// Each bucket begins a new stint, which shows when the loading was over. So does a lapse on the
// move, whatever the next weight is. That one may be wild, and one median would then cover both a
// load and what it left in the tray.
fn Stint.goes_on_with(self, next: Stint, capacity: Capacity) -> Bool {
  may_be_new_weight = if @is_stopped {
    @is_bucket_from(next, capacity)
  } else {
    @has_lapse_until(next)
  }

  @does_same_as(next) and not may_be_new_weight
}

// Whether the weight on each side of a lapse turned out to be the same. They're then one stint,
// since a median of all their readings is steadier than either's.
fn Stint.is_resumed_by(self, next: Stint, capacity: Capacity) -> Bool {
  not @is_stopped
    and @does_same_as(next)
    and min(@last - @first, next.last - next.first) > max_stray_seconds
    and not @is_bucket_from(next, capacity)
}

fn Stint.does_same_as(self, next: Stint) -> Bool {
  @zone == next.zone
    and @is_stopped == next.is_stopped
    and @is_tray_raised == next.is_tray_raised
    and @is_laden == next.is_laden
    and not @is_silent_until(next)
}

pub fn Stint.is_bucket_from(self, other: Stint, capacity: Capacity) -> Bool {
  not is_same_weight(@payload, other.payload, capacity)
}

pub fn are_in_order(stints: [Stint]) -> Bool {
  claim result == in_order(stints)

  every i, stint in stints {
    stint.first <= stint.last and (i == 0 or stints[i - 1].last < stint.first)
  }
}

pub spec fn in_order(stints: [Stint]) -> Bool {
  every j, later in stints {
    later.first <= later.last and every i in 0..j { stints[i].last < later.first }
  }
}

// `readings` are in order of time.
pub fn condense(readings: [(Second, Reading)], capacity: Capacity) -> List<Stint> {
  spec is_sorted = every j, later in readings {
    every i in 0..j { readings[i].0 < later.0 }
  }

  claim result.sum(stint => stint.reading_count) == readings.size
  claim if is_sorted { in_order(result) }

  var stints = List<Stint>(), start = 0
  while start < readings.size {
    invariant if is_sorted and start < readings.size {
      every stint in stints { stint.last < readings[start].0 }
    }

    stint = first_stint(readings[start..], capacity)
    start += stint.reading_count
    if edit stints.last() is some(last) and last.is_resumed_by(stint, capacity) {
      last.last = stint.last
      last.reading_count += stint.reading_count
      last.weigh(readings[start - last.reading_count..start], capacity)
    } else {
      stints.push(stint)
    }
  }

  stints
}

fn first_stint(readings: [(Second, Reading)], capacity: Capacity) -> Stint {
  claim 1 <= result.reading_count <= readings.size
  claim result.first == readings[0].0 and result.last == readings[result.reading_count - 1].0

  var stint = Stint(readings[0].0, readings[0].1, capacity)
  var full_count = if is_full_at(stint.payload, capacity) { 1 } else { 0 }
  for (at, reading) in readings[1..] {
    if not stint.goes_on_with(Stint(at, reading, capacity), capacity) { break }
    was_full = full_count * 2 > stint.reading_count
    if stint.is_stopped and crosses_full(readings[stint.reading_count..], was_full, capacity) {
      break
    }

    if is_full_at(reading.payload, capacity) { full_count += 1 }
    stint.last = at
    stint.reading_count += 1
  }

  // A median of a few weights means nothing if no other agrees with it. Apart, the wild ones can be
  // outvoted.
  stint.weigh(readings[..stint.reading_count], capacity)
  if stint.agreeing_count() == 1 and stint.reading_count <= 2 * max_burst {
    return Stint(readings[0].0, readings[0].1, capacity)
  }

  stint
}

// Whether the weight goes to the other side of full, and stays there for longer than a burst.
// That may take less than a bucket, and it decides whether a shovel still has a truck to fill.
fn crosses_full(readings: [(Second, Reading)], was_full: Bool, capacity: Capacity) -> Bool {
  for index, (at, reading) in readings {
    if is_full_at(reading.payload, capacity) == was_full { return false }
    if outlasts_burst(index + 1, at - readings[0].0) { break }
  }

  true
}

fn Stint.weigh(edit self, readings: [(Second, Reading)], capacity: Capacity) {
  var payloads = readings.map(((_, reading)) => reading.payload)
  payloads.sort()
  @payload = payloads[payloads.size / 2]
  @stray_count = payloads.count(it => @is_laden and not is_same_weight(it, @payload, capacity))
}

// The weight at the middle reading.
pub fn median(stints: [Stint]) -> Tonnes? {
  claim if result is some(weight) {
    any stint in stints { stint.payload == weight }
  }

  var weights = stints.map(stint => (stint.payload, stint.reading_count))
  weights.sort_by_int(((payload, _)) => payload.units)
  var to_skip = stints.sum(stint => stint.reading_count) / 2
  for (payload, count) in weights {
    if to_skip < count { return payload }
    to_skip -= count
  }

  none
}

// The time that a stint accounts for. It lasts until the next, unless the truck falls silent.
pub fn span_of(stints: [Stint], index: Int) -> Span {
  stint = stints[index]
  end = match stints.get(index + 1) {
    some(next) if not stint.is_silent_until(next) => next.first
    else => stint.last
  }

  Span { start: stint.first, end }
}
