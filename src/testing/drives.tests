// Made-up telemetry, from a truck that carries 200 tonnes and reports every ten seconds.
import random
import time
import ../carryback
import ../loads
import ../lost_zones
import ../mine { Capacity, Kph, Plan, Reading, Tonnes, Zone }
import ../phases
import ../spans { Second }
import ../stints
import ../wild_weights

pub const capacity: Capacity = 200

pub const plan = Plan {
  zones: Map.of_pairs([
    ("S1", Zone.shovel),
    ("S1-line", Zone.approach(mine.Approach { to: "S1" })),
    ("S2", Zone.shovel),
    ("crusher", Zone.dump),
    ("crusher-line", Zone.approach(mine.Approach { to: "crusher" })),
    ("waste", Zone.dump),
  ]),
}

pub data Drive { now: Second = 0, readings: List<(Second, Reading)> = [] }

pub fn Drive.report(take self, seconds: Int, reading: Reading) -> Drive {
  for at in @now..@now + seconds by 10 { @readings.push((at, reading)) }
  @silent(seconds)
}

pub fn Drive.silent(take self, seconds: Int) -> Drive {
  @now += seconds
  self
}

// The next reading comes this many seconds after the last.
pub fn Drive.with_gap(take self, seconds: Int) -> Drive { @silent(seconds - 10) }

pub fn Drive.stand(take self, seconds: Int, zone: Str, payload: Tonnes) -> Drive {
  @report(seconds, Reading { speed: 0, payload, zone, is_tray_raised: false })
}

pub fn Drive.travel(take self, seconds: Int, payload: Tonnes, zone: Str = "ramp") -> Drive {
  @report(seconds, Reading { speed: 30, payload, zone, is_tray_raised: false })
}

pub fn Drive.raise_tray(take self, seconds: Int, zone: Str, payload: Tonnes) -> Drive {
  @report(seconds, Reading { speed: 0, payload, zone, is_tray_raised: true })
}

pub fn Drive.travel_raised(take self, seconds: Int, payload: Tonnes, zone: Str = "ramp") -> Drive {
  @report(seconds, Reading { speed: 30, payload, zone, is_tray_raised: true })
}

// Four buckets, in 120 seconds.
pub fn Drive.load(take self, zone: Str) -> Drive {
  @stand(30, zone, 50).stand(30, zone, 100).stand(30, zone, 150).stand(30, zone, 200)
}

// This takes 60 seconds.
pub fn Drive.dump(take self, zone: Str) -> Drive {
  @raise_tray(20, zone, 200).raise_tray(20, zone, 90).raise_tray(20, zone, 0)
}

// Drives to a shovel, loads, and hauls. The truck is still loaded after these 1,050 seconds.
pub fn Drive.fetch(take self, shovel: Str) -> Drive {
  @travel(300, 0).stand(30, shovel, 0).load(shovel).travel(600, 200)
}

pub fn Drive.payload(self) -> Tonnes { @readings.last()?.1.payload else 0 }

// Tips what's aboard, and drives off with `left` stuck in the tray. The tray rises after 20
// seconds, and it all takes 380.
pub fn Drive.tip(take self, zone: Str, left: Tonnes) -> Drive {
  aboard = @payload()
  tipped = @stand(20, zone, aboard).raise_tray(20, zone, aboard).raise_tray(20, zone, left)
  tipped.travel(20, left, zone).travel(300, left)
}

// Is loaded to `tonnes` on top of what's aboard, and hauls it. This takes 430 seconds.
pub fn Drive.haul(take self, shovel: Str, tonnes: Tonnes) -> Drive {
  aboard = @payload()
  @stand(30, shovel, aboard).stand(40, shovel, 120).stand(60, shovel, tonnes).travel(300, tonnes)
}

// A return of 60 seconds, a loading of 130, the haul, and a tip of 140.
pub fn Drive.trip(take self, shovel: Str, tonnes: Tonnes, dump: Str, haul: Int = 300) -> Drive {
  half = Tonnes.units(tonnes.units / 2)
  loaded = @travel(60, 0).stand(30, shovel, 0).stand(40, shovel, half).stand(60, shovel, tonnes)
  raised = loaded.travel(haul, tonnes).stand(20, dump, tonnes).raise_tray(20, dump, tonnes)
  raised.raise_tray(20, dump, 0).travel(20, 0, dump).travel(60, 0)
}

// Loses the readings from `first` to `last`, including both.
pub fn Drive.without(take self, first: Second, last: Second) -> Drive {
  @readings.retain(((at, _)) => at < first or at > last)
  self
}

// Moves every weight by up to `most`, either way.
pub fn Drive.with_jitter(take self, most: Tonnes, edit rng: random.Rng) -> Drive {
  for edit entry in @readings {
    entry.1.payload += Tonnes.units(rng.below(2 * most.units + 1)) - most
  }

  self
}

// Replaces about one weight in ten with any that the server accepts, and leaves at least `apart`
// true ones between each two.
pub fn Drive.with_wild_weights(take self, apart: Int, edit rng: random.Rng) -> Drive {
  var index = rng.below(10)
  while index < @readings.size {
    @readings[index].1.payload = match rng.below(4) {
      0 => 0
      1 => Tonnes.units(rng.below(40_001) - 20_000)
      else => Tonnes.units(rng.below(3_500))
    }

    index += 1 + apart + rng.below(15)
  }

  self
}

// Has the readings at these times give another weight.
pub fn Drive.with_weight(take self, payload: Tonnes, times: [Second]) -> Drive {
  for edit entry in @readings {
    if times.has(entry.0) { entry.1.payload = payload }
  }

  self
}

pub fn Drive.without_zone(take self, times: [Second]) -> Drive {
  for edit entry in @readings {
    if times.has(entry.0) { entry.1.zone = none }
  }

  self
}

// Has the readings from `first` to `last`, including both, give another zone.
pub fn Drive.with_zone(take self, zone: Text?, first: Second, last: Second) -> Drive {
  for edit entry in @readings {
    if first <= entry.0 <= last { entry.1.zone = zone }
  }

  self
}

pub fn Drive.with_tray_up(take self, first: Second, last: Second) -> Drive {
  for edit entry in @readings {
    if first <= entry.0 <= last { entry.1.is_tray_raised = true }
  }

  self
}

// It has hauled 200 tonnes from S1, and the time is 1,050.
pub fn loaded() -> Drive { Drive {}.fetch("S1") }

// It loads 330 seconds after `now`, and dumps after 1,050.
pub fn one_cycle(now: Int) -> Drive { Drive { now }.fetch("S1").dump("crusher").travel(60, 0) }

// It waits behind `one_cycle(now)` for all 120 seconds of its loading, and is then loaded.
pub fn next_in_line(now: Int) -> Drive {
  Drive { now }.travel(300, 0).stand(180, "S1-line", 0).load("S1")
}

// A drive that's sent to the server is mostly on "the day", and its times are given by the clock.
pub fn on_the_day(clock: Str) -> Text { "2027-01-04T{clock}Z" }

pub fn second(clock: Str) -> Second {
  (time.parse(on_the_day(clock)) else panic("it's a time")).seconds()
}

pub fn from(clock: Str) -> Drive { Drive { now: second(clock) } }

// It has stood empty at S1 for 30 seconds, and the time is 06:01:30.
pub fn under_shovel() -> Drive { from("06:00:00").travel(60, 0).stand(30, "S1", 0) }

pub fn on_first_haul(tonnes: mine.Tonnes) -> Drive {
  half = mine.Tonnes.units(tonnes.units / 2)
  under_shovel().stand(40, "S1", half).stand(60, "S1", tonnes).travel(300, tonnes)
}

// Each takes 200 tonnes from S1 to the crusher in 630 seconds. The first tray rises at 06:08:30.
pub fn trips_to_crusher(count: Int) -> Drive {
  var drive = from("06:00:00")
  for _ in 0..count { drive = drive.trip("S1", 200, "crusher") }
  drive
}

pub fn Drive.withholding(take self, first: Str, last: Str) -> Drive {
  @without(second(first), second(last))
}

pub fn Drive.only(take self, first: Str, last: Str) -> Drive {
  @readings.retain(((at, _)) => second(first) <= at <= second(last))
  self
}

pub fn Drive.in_zone(take self, zone: Text?, first: Str, last: Str) -> Drive {
  @with_zone(zone, second(first), second(last))
}

pub fn Drive.at_speed(take self, speed: Kph, first: Str, last: Str) -> Drive {
  for edit entry in @readings {
    if second(first) <= entry.0 <= second(last) { entry.1.speed = speed }
  }

  self
}

pub fn Drive.raised(take self, first: Str, last: Str) -> Drive {
  @with_tray_up(second(first), second(last))
}

// This reads the whole drive at once, apart from the server's own way of running the steps.
fn Drive.stints(self) -> List<stints.Stint> {
  var all = stints.condense(@readings, capacity)
  wild_weights.correct(edit all, capacity, plan)
  lost_zones.restore(edit all, capacity, plan)
  carryback.mark(edit all, capacity, plan)
  all
}

pub fn Drive.loads(self) -> List<loads.Load> { loads.find(@stints(), capacity, plan) }

// Each load's tonnes, its shovel, and its dump or else its fate.
pub fn summary(drive: Drive) -> List<Text> {
  drive.loads().map(load => "{load.tonnes} {load.shovel else "?"} {load.dump() else "{load.fate}"}")
}

pub fn Drive.timeline(self) -> List<phases.Stretch> {
  phases.timeline(@stints(), @loads(), capacity, plan)
}

// For generated drives, which mix real work with readings that make no sense.
pub type Step =
  | fetch
  | load
  | dump
  | silence(u8)
  | odd(Place, Weight, is_stopped: Bool, is_raised: Bool, Count)

pub type Count = Int where 1 <= it <= 20

pub table Weight | tonnes: Tonnes {
  empty          | 0
  stuck          | 60
  half           | 100
  full           | 200
}

pub table Place | zone: Str {
  shovel        | "S1"
  shovel_line   | "S1-line"
  ramp          | "ramp"
  dump_line     | "crusher-line"
  dump          | "crusher"
}

pub fn Drive.follow(take self, steps: [Step]) -> Drive {
  var drive = self
  for step in steps {
    drive = match step {
      :fetch => drive.fetch("S1")
      :load => drive.load("S1")
      :dump => drive.dump("crusher")
      :silence(length) => drive.silent(Int(length) * 20)
      :odd(place, weight, is_stopped, is_tray_raised, count) => {
        speed: Kph = if is_stopped { 0 } else { 30 }
        drive.report(count * 10, Reading {
          speed,
          payload: weight.tonnes,
          zone: place.zone,
          is_tray_raised,
        })
      }
    }
  }

  drive
}
