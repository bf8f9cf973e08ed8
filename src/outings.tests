// Drawn trips from S1 to the crusher, which are heard throughout until a test spoils a sensor.
import random
import ./mine { Reading, Tonnes }
import ./spans
import ./stints
import ./unloadings
import ./testing/drives { Drive, capacity, plan }
import ./testing/hourly { Offset, counted_hourly }
import ./testing/rounds { LoadTonnes, Share }

const zones: List<Text?> = ["S1", "S1-line", "S2", "ramp", "crusher", "waste", none]

type ZoneIndex = Int where 0 <= it < 7

// A zone that the truck crosses. It may stop there.
data Crossing { zone: ZoneIndex, stops: Bool }

fn Crossing.after(self, before: Drive, payload: Tonnes) -> Drive {
  entered = before.travel(10, payload).stand(if @stops { 20 } else { 0 }, "", payload)
  entered.travel(10, payload).with_zone(zones[@zone], before.now, before.now + 30)
}

data Outing {
  offset: Offset,
  tonnes: LoadTonnes,
  crossings: List<Crossing>,
  tips_slowly: Bool,
  left_share: Share,
} where crossings.size <= 3

fn Outing.weight(self) -> Tonnes { Tonnes.units(@tonnes * 10) }
fn Outing.left(self) -> Tonnes { Tonnes.units(@tonnes * @left_share / 100) }

// Takes on the load, and hauls it to the edge of the crusher.
fn Outing.haul(self, before: Drive) -> Drive {
  var drive = before.haul("S1", @weight())
  for crossing in @crossings { drive = crossing.after(drive, @weight()) }
  drive.travel(140, @weight())
}

// The tray rises after 20 seconds, and is still up at the end.
fn Outing.tip(self, hauled: Drive, zone: Str) -> Drive {
  var drive = hauled.stand(20, zone, @weight()).raise_tray(20, zone, @weight())
  if @tips_slowly {
    for thirds in [2, 1] {
      falling = Tonnes.units((@weight() - @left()).units * thirds / 3)
      drive = drive.raise_tray(10, zone, @left() + falling)
    }
  }

  drive.raise_tray(20, zone, @left())
}

fn Outing.drive_on(self, before: Drive) -> Drive {
  @tip(@haul(before), "crusher").travel(20, @left(), "crusher").travel(300, @left())
}

// It makes the trip twice, so the second begins with any carryback.
fn Outing.twice(self) -> Drive { @drive_on(@drive_on(Drive { now: @offset }.travel(60, 0))) }

// Keeps one reading in each run of this many seconds.
fn Drive.heard_every(take self, seconds: Int) -> Drive {
  @readings.retain(((at, _)) => at % seconds < 10)
  self
}

test "whichever one reading has a wrong zone or tray, each load counts once" (outing: Outing) {
  set_time_limit(5m)
  steady = outing.twice().heard_every(each(10, 60))
  for index, (at, reading) in steady.readings {
    flipped = Reading { ..reading, is_tray_raised: not reading.is_tray_raised }
    for wrong in zones.map(zone => Reading { ..reading, zone }) + [flipped] {
      var drive = copy steady
      drive.readings[index].1 = wrong
      expect (at, wrong, drive.loads().size) == (at, wrong, 2)
    }
  }
}

// Gives each run of up to `longest` readings a zone that has nothing to do with where the truck is.
fn Drive.with_any_zones(take self, longest: Int, edit rng: random.Rng) -> Drive {
  var zone: Text? = none, left = 0
  for edit entry in @readings {
    if left == 0 {
      (zone, left) = (zones[rng.below(zones.size)], 1 + rng.below(longest))
    }

    entry.1.zone = zone
    left -= 1
  }

  self
}

test "whatever zones a truck reports, each load counts once, with its weight and its time" (
  outing: Outing,
  seed: u32,
) {
  var rng = random.new(seed)
  steady = outing.twice()
  rises = steady.loads().map(load => load.counted_at)
  for longest in [1, 5, 30, 100, 10_000] {
    drive = steady.with_any_zones(longest, edit rng)
    counted = counted_hourly(drive)
    expect (longest, counted.map(load => load.tonnes)) == (longest, List.filled(2, outing.weight()))
    for index, rose_at in rises {
      // A tray that rises with no zone, at what seems a shovel, is believed once the weight falls.
      is_doubted = drive.readings.any(((at, reading)) => at == rose_at and reading.zone is none)
      expect rose_at <= counted[index].counted_at <= rose_at + (if is_doubted { 20 } else { 0 })
    }
  }
}

test "a weight that's held for just a minute and tipped is a load, whatever the zones" (seed: u32) {
  var rng = random.new(seed)
  empty = Drive {}.travel(100, 0).stand(30, "pad", 0)
  held = if each(true, false) { empty.stand(50, "pad", 200) } else { empty.travel(50, 200) }
  drive = held.raise_tray(10, "pad", 200).raise_tray(20, "pad", 0).travel(100, 0)
  for longest in [1, 5, 10_000] {
    counted = counted_hourly(drive.with_any_zones(longest, edit rng))
    expect (longest, counted.map(load => load.tonnes)) == (longest, [200])
  }
}

type Few = Int where 0 <= it <= 3
type Lead = Int where 0 <= it <= 70  // in tens of seconds, as far back as before the loading

// The tray is up from some time before the tip, and stays up as the truck crosses more zones. What
// it has left may fall out in any of them.
data Jam { lead: Lead, place: ZoneIndex, after: List<Crossing>, keeps_left_for: Few }
  where after.size <= 3

test "however long a tray stays up, its load goes where the truck stood as the weight went" (
  outing: Outing,
  jam: Jam,
) {
  hauled = outing.haul(Drive { now: outing.offset }.travel(60, 0))
  place = zones[jam.place]
  tipped = outing.tip(hauled, "").with_zone(place, hauled.now, hauled.now + 80)
  var drive = tipped.travel(10, outing.left())
  for index, crossing in jam.after {
    drive = crossing.after(drive, if index < jam.keeps_left_for { outing.left() } else { 0 })
  }

  raised = drive.with_tray_up(hauled.now + 20 - jam.lead * 10, drive.now)
  found = raised.travel(300, raised.payload()).loads()
  fate: unloadings.Fate = if place is some(dump) and plan.is_dump(dump) {
    :dumped(dump)
  } else {
    :tipped_outside_dump
  }

  expect found.map(load => (load.tonnes, load.fate)) == [(outing.weight(), fate)]

  // It's dumping at no other stop.
  for (at, reading) in raised.readings {
    if reading.speed == 0 and found[0].dumping is some(dumping) and dumping.has(at) {
      expect hauled.now <= at < tipped.now
    }
  }
}

// Of the readings from a truck's last bucket until its tray rises, it keeps only a few short runs.
fn Drive.glimpsed(take self, unheard: spans.Span, edit rng: random.Rng) -> Drive {
  heard = List.filled_by(rng.below(4), _ => {
    start = unheard.start + rng.below(unheard.seconds())
    spans.Span { start, end: start + 10 + rng.below(30) }
  })

  @readings.retain(((at, _)) => not unheard.has(at) or heard.any(span => span.has(at)))
  self
}

test "however little of a haul is heard, a reading between two of the same weight is outvoted" (
  drawn: Outing,
  seed: u32,
) {
  // Any lighter, and its last two buckets would have the same weight. A stop at a shovel after a
  // silence is one of README.md's limits.
  var outing = Outing { ..drawn, tonnes: max(drawn.tonnes, 140) }
  outing.crossings.retain(it => not (it.stops and plan.is_shovel(zones[it.zone])))

  var rng = random.new(seed)
  start = Drive { now: outing.offset }.travel(60, 0)
  unheard = spans.Span {
    start: start.now + 80 + 10 * rng.below(6),
    end: outing.haul(start).now + 10 * rng.below(3),
  }

  drive = outing.drive_on(start).glimpsed(unheard, edit rng)
  real = counted_hourly(drive)
  expect real.map(load => load.tonnes) == [outing.weight()]
  for index in 1..drive.readings.size - 1 {
    if drive.readings[index - 1..=index + 1].any(it => it.1.payload != outing.weight()) { continue }
    [(last_at, _), (at, reading), (next_at, next)] =
      drive.readings[index - 1..=index + 1] else panic("there are three")

    // A truck that's unheard on its way to a shovel may really have another load.
    may_be_true = (plan.is_shovel(reading.zone) or plan.is_shovel(next.zone))
      and max(at - last_at, next_at - at) > 30
    for wild in [0, 40, 90, 110, 230, 400, 2_000].map(tonnes => Tonnes.units(tonnes * 10)) {
      // If it agrees with a bucket or the middle of the tip, those two outvote a true reading.
      near = drive.readings[max(index - 2, 0)..].first_items(5).map(it => it.1.payload)
      if wild > 0 and near.any(it => stints.is_same_weight(it, wild, capacity)) { continue }
      if may_be_true and wild <= 240 { continue }
      expect (at, wild, counted_hourly(drive.with_weight(wild, [at]))) == (at, wild, real)
    }
  }
}

// A reading of a truck that's only heard for a few seconds. A wild one agrees with no other.
data Blink { zone: ZoneIndex, is_stopped: Bool, is_wild: Bool }

// At a shovel or a dump, fewer readings can show a load. So those have no zone here.
fn Blink.reading(self, payload: Tonnes) -> Reading {
  zone = zones[@zone]
  Reading {
    speed: if @is_stopped { 0 } else { 30 },
    payload,
    zone: if plan.is_shovel(zone) or plan.is_dump(zone) { none } else { zone },
    is_tray_raised: false,
  }
}

type Silence = Int where 121 <= it <= 5_000
type Step = Int where 1 <= it <= 5

data Spell { before: Silence, step: Step, blinks: List<Blink>, after: Silence }
  where blinks.size <= 8 and blinks.count(it => it.is_wild) <= 2

test "between two silences, four readings that agree are a load, and fewer aren't" (
  outing: Outing,
  spell: Spell,
) {
  var drive = outing.drive_on(Drive { now: outing.offset }.travel(60, 0)).with_gap(spell.before)
  var wild: List<Tonnes> = [400, each(0, 900)]
  on_ramp = Blink { zone: 3, is_stopped: false, is_wild: false }
  blinks = spell.blinks + List.filled(each(0, 3), on_ramp)
  for blink in blinks {
    payload: Tonnes = if blink.is_wild { wild.pop() else panic("two are wild") } else { 200 }
    drive.readings.push((drive.now, blink.reading(payload)))
    drive.now += spell.step
  }

  counted = counted_hourly(outing.drive_on(drive.silent(spell.after).travel(60, outing.left())))
  expect counted.filter(load => load.fate is :dumped(_)).map(load => load.tonnes)
    == List.filled(2, outing.weight())
  expect counted.filter(load => load.fate is not :dumped(_)).map(it => (it.tonnes, it.fate))
    == if blinks.count(it => not it.is_wild) >= 4 { [(200, :dump_missed)] } else { [] }
}
