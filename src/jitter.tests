import random
import server/scenarios
import ./mine { Reading, Tonnes }
import ./testing/drives { Drive, loaded, plan, summary, trips_to_crusher }
import ./testing/hourly { counted_hourly }
import ./testing/outings { Outing, ZoneIndex, drawn_zones }
import ./testing/rounds { Hauled, Round, work }
import ./testing/scenes { after_driving, cycle_times, report, rows, settled, sign, tonnage_rows }

test "the loads of a truck whose GPS is out are unresolved, and can be settled and paid for"
    with scenarios {
  times: List<Text> = ["06:19:00", "06:29:30", "06:40:00"]
  after_driving(trips_to_crusher(5).in_zone(none, "06:10:30", "06:41:50"), () => {
    expect tonnage_rows()
      == ["S1 crusher 2 400.0"] + times.map(at => "null tipped_outside_dump 200.0 {at}")
    expect cycle_times().size == 5
    expect sign().status() == 409

    for at in times { _ = settled("A", at, `"shovel":"S1","dump":"crusher"`) }
    expect sign().status() == 200
    expect rows(report("statement"), "lines", ["shovel", "dump", "loads", "tonnes"])
      == ["S1 crusher 5 1000.0"]
  })
}

test "a load counts though its zone sticks, or it's tipped where it was loaded" with scenarios {
  tipped_at_s1: Text = "S1 tipped_outside_dump 200.0 06:19:00"
  cases: List<(Drive, Text)> = [
    (trips_to_crusher(2).in_zone("S1", "06:10:30", "06:20:50"), tipped_at_s1),
    (trips_to_crusher(1).trip("S1", 200, "S1"), tipped_at_s1),
    (trips_to_crusher(1).trip("ramp", 200, "ramp"), "null tipped_outside_dump 200.0 06:19:00"),
    (trips_to_crusher(1).trip("crusher", 200, "crusher"), "null crusher 1 200.0"),
  ]

  (drive, second_load) = cases[each(0..4)]
  after_driving(drive.trip("S1", 200, "crusher"), () => {
    expect tonnage_rows() == ["S1 crusher 2 400.0", second_load]
    expect cycle_times() == ["06:08:30", "06:19:00", "06:29:30"]
  })
}

test "a load that's heard in four readings between two silences is unresolved" with scenarios {
  (lost_from, is_load) = each(("06:16:40", true), ("06:16:20", true), ("06:16:10", false))
  after_driving(
    trips_to_crusher(3).withholding("06:11:30", "06:15:30").withholding(lost_from, "06:20:50"),
    () => {
      missed: List<Text> = if is_load { ["null dump_missed 200.0 06:21:00"] } else { [] }
      expect tonnage_rows() == ["S1 crusher 2 400.0"] + missed
    },
  )
}

test "wild weights aren't a load for an empty truck to tip, however many or far apart they are" {
  empty = Drive {}.travel(30, 0).stand(30, each("S1", "yard"), 0).travel(600, 0).tip("waste", 0)
  for times in [[690], [50, 680], [580, 690], List.filled_by(22, index => 50 + index * 30)] {
    expect (times, summary(empty.with_weight(180, times))) == (times, [])
  }
}

test "a load counts though both its loading and its dump are in lapses" {
  drive = Drive {}.stand(30, "S1", 0).silent(90).travel(300, 200).silent(90).travel(60, 0)
  expect summary(drive) == ["200.0 S1 dump_missed"]
}

test "a weight that never changes zone is a load only if it's held for a minute and tipped" {
  zone = each("pad", "S1", "crusher")
  empty = Drive {}.travel(100, 0, zone).stand(30, zone, 0)
  for (held, count) in [(50, 0), (60, 1)] {
    drive = empty.stand(held, zone, 200).raise_tray(20, zone, 0).travel(100, 0, zone)
    expect (held, drive.loads().size) == (held, count)
  }

  expect summary(empty.stand(600, zone, 200).stand(60, zone, 0).travel(100, 0, zone)) == []
  wild = empty.travel(600, 200, zone).travel(60, 0, zone)
  expect summary(wild.raise_tray(each(0, 20), zone, 0).travel(100, 0, zone)) == []
}

test "a load that never changes zone is listed if its tip falls in a lapse" {
  hauled = Drive {}.travel(100, 0).load("ramp").travel(300, 200)
  expect summary(hauled.silent(80).travel(100, 0)) == ["200.0 ? dump_missed"]
}

test "wild low weights don't make two loads of one that stands still" {
  full = Drive {}.travel(60, 0).load("S1").stand(60, "S1", 200)
  low = full.raise_tray(10, "S1", 0).stand(each(0, 20), "S1", 0).with_gap(each(10, 60))
  glitched = low.stand(60, "S1", 200).travel(300, 200)
  expect summary(glitched.tip("waste", 0)) == ["200.0 S1 waste"]

  stuck = loaded().raise_tray(20, "crusher", 200).stand(20, "crusher", 0)
  expect summary(stuck.stand(90, "crusher", 120).tip("crusher", 0)) == ["200.0 S1 crusher"]
}

test "a brief weight is a load only if the truck was empty, and unheard on both sides of it" {
  empty = Drive {}.travel(60, 0)
  for (before, after, count) in [(121, 121, 1), (120, 121, 0), (121, 120, 0)] {
    drive = empty.with_gap(before).travel(40, 200).with_gap(after).travel(60, 0)
    expect (before, after, drive.loads().size) == (before, after, count)
  }

  expect summary(Drive {}.travel(40, 200).silent(300).travel(60, 0)) == []
  expect summary(empty.silent(300).travel(40, 49.9).silent(300).travel(60, 0)) == []
  expect summary(empty.silent(300).travel(40, 200).travel(50, 0).silent(300).travel(60, 0)) == []
  expect summary(empty.silent(300).travel(40, 200)) == ["200.0 ? aboard"]
}

// Any more, and two weights could differ by a bucket, which at a shovel is taken for one.
const max_jitter: mine.Tonnes = 8.9

// This keeps carryback under half of its load, if jitter raises the one and lowers the other.
const jitter_margin: mine.Tonnes = 13.4

test "constant jitter changes nothing that was hauled, but each weight by as much" (
  rounds: List<Round>,
  seed: u32,
) {
  set_time_limit(5m)
  var rng = random.new(seed)
  (steady, hauled) = work(rounds, scraped: jitter_margin)
  counted = counted_hourly(steady.with_jitter(max_jitter, edit rng))
  expect counted.size == hauled.size
  for index, load in counted {
    real = hauled[index]
    expect (load.tonnes - real.tonnes).abs() <= max_jitter
    expect Hauled { ..load, tonnes: real.tonnes } == real
  }
}

// Gives each run of up to `longest` readings a zone that has nothing to do with where the truck is.
fn Drive.with_any_zones(take self, longest: Int, edit rng: random.Rng) -> Drive {
  var zone: Text? = none, left = 0
  for edit entry in @readings {
    if left == 0 {
      (zone, left) = (drawn_zones[rng.below(drawn_zones.size)], 1 + rng.below(longest))
    }

    entry.1.zone = zone
    left -= 1
  }

  self
}

test "whatever zones a truck reports, each load counts once, with its weight and its time" (
  outing: Outing,
  seed: u32,
) {
  var rng = random.new(seed)
  steady = outing.twice()
  rises = steady.loads().map(load => load.counted_at)
  for longest in [1, 5, 30, 100, 10_000] {
    drive = steady.with_any_zones(longest, edit rng)
    counted = counted_hourly(drive)
    expect (longest, counted.map(load => load.tonnes)) == (longest, List.filled(2, outing.weight()))
    for index, rose_at in rises {
      // A tray that rises with no zone, at what seems a shovel, is believed once the weight falls.
      is_doubted = drive.readings.any(((at, reading)) => at == rose_at and reading.zone is none)
      expect rose_at <= counted[index].counted_at <= rose_at + (if is_doubted { 20 } else { 0 })
    }
  }
}

test "a weight that's held for just a minute and tipped is a load, whatever the zones" (seed: u32) {
  var rng = random.new(seed)
  empty = Drive {}.travel(100, 0).stand(30, "pad", 0)
  held = if each(true, false) { empty.stand(50, "pad", 200) } else { empty.travel(50, 200) }
  drive = held.raise_tray(10, "pad", 200).raise_tray(20, "pad", 0).travel(100, 0)
  for longest in [1, 5, 10_000] {
    counted = counted_hourly(drive.with_any_zones(longest, edit rng))
    expect (longest, counted.map(load => load.tonnes)) == (longest, [200])
  }
}

// A reading of a truck that's only heard for a few seconds. A wild one agrees with no other.
data Blink { zone: ZoneIndex, is_stopped: Bool, is_wild: Bool }

// At a shovel or a dump, fewer readings can show a load. So those have no zone here.
fn Blink.reading(self, payload: Tonnes) -> Reading {
  zone = drawn_zones[@zone]
  Reading {
    speed: if @is_stopped { 0 } else { 30 },
    payload,
    zone: if plan.is_shovel(zone) or plan.is_dump(zone) { none } else { zone },
    is_tray_raised: false,
  }
}

type Silence = Int where 121 <= it <= 5_000

type Interval = Int where 1 <= it <= 5

data Spell { before: Silence, interval: Interval, blinks: List<Blink>, after: Silence }
  where blinks.size <= 8 and blinks.count(it => it.is_wild) <= 2

test "between two silences, four readings that agree are a load, and fewer aren't" (
  outing: Outing,
  spell: Spell,
) {
  var drive = outing.drive_on(Drive { now: outing.offset }.travel(60, 0)).with_gap(spell.before)
  var wild: List<Tonnes> = [400, each(0, 900)]
  on_ramp = Blink { zone: 3, is_stopped: false, is_wild: false }
  blinks = spell.blinks + List.filled(each(0, 3), on_ramp)
  for blink in blinks {
    payload: Tonnes = if blink.is_wild { wild.pop() else panic("two are wild") } else { 200 }
    drive.readings.push((drive.now, blink.reading(payload)))
    drive.now += spell.interval
  }

  counted = counted_hourly(outing.drive_on(drive.silent(spell.after).travel(60, outing.left())))
  expect counted.filter(load => load.fate is :dumped(_)).map(load => load.tonnes)
    == List.filled(2, outing.weight())
  expect counted.filter(load => load.fate is not :dumped(_)).map(it => (it.tonnes, it.fate))
    == if blinks.count(it => not it.is_wild) >= 4 { [(200, :dump_missed)] } else { [] }
}
