import random
import tasks
import ./testing/drives { Drive, Place, Step, Weight, capacity, plan }
import ./testing/hourly { Offset, counted_hourly, logbook_of, whole_history }
import ./testing/rounds { Hauled, LoadTonnes, Round, Share, work }

// Most of a day, so that an excerpt is a small part of it. It has long stops, which take many
// pages, and times with no zone.
fn long_drive(edit rng: random.Rng) -> Drive {
  var drive = Drive {}
  for _ in 0..120 {
    (place, weight) = (Place.all[rng.below(5)], Weight.all[rng.below(4)])
    step: Step = match rng.below(12) {
      0 => :fetch
      1 => :load
      2 => :dump
      3 => :silence(u8(rng.below(100)))
      else => :odd(place, weight, rng.below(2) == 0, rng.below(6) == 0, 1 + rng.below(3))
    }

    told = drive.readings.size
    drive = drive.follow([step])
    if rng.below(40) == 0 { drive = drive.stand(7_000, place.zone, weight.tonnes) }
    if rng.below(6) == 0 {
      for edit entry in drive.readings[told..] { entry.1.zone = none }
    }
  }

  drive
}

fn History.doing_at(self, at: Second) -> List<(phases.Phase, Text?)> {
  @timeline.filter(it => it.span.has(at)).map(it => (it.phase, it.site))
}

test "reading hour by hour finds each load once, and the same cycles as reading it all" (
  seed: u32,
) {
  var rng = random.new(seed), counted = List<Load>()
  drive = long_drive(edit rng)
  book = logbook_of(drive)
  whole = History.read(book, "T1", capacity, plan, Span { start: 0, end: drive.now })
  for start in 0..drive.now by 3600 {
    hour = Span { start, end: start + 3600 }
    part = History.read(book, "T1", capacity, plan, hour)
    counted.append(part.loads.filter(load => hour.has(load.counted_at)))
    expect part.cycles_in(hour, []) == whole.cycles_in(hour, [])
    for at in [hour.start, hour.end - 1] { expect part.doing_at(at) == whole.doing_at(at) }
  }

  expect counted == whole.loads
}

test "reading one second finds the loads that counted or were aboard then, as reading it all does" (
  seed: u32,
) {
  var rng = random.new(seed)
  drive = long_drive(edit rng)
  book = logbook_of(drive)
  whole = History.read(book, "T1", capacity, plan, Span { start: 0, end: drive.now })
  for load in whole.loads {
    for at in [load.carried.start, load.last_seen_at, load.counted_at, load.carried.end] {
      part = History.read(book, "T1", capacity, plan, Span { start: at, end: at + 1 })
      expect part.loads.filter(it => it.counted_at == at or it.time_aboard().has(at))
        == whole.loads.filter(it => it.counted_at == at or it.time_aboard().has(at))
    }
  }
}

test "shuffled and repeated readings, and a corrected capacity, give the same history" (seed: u32) {
  var rng = random.new(seed), book = Logbook()
  drive = long_drive(edit rng)
  var readings = drive.readings + drive.readings.first_items(100)
  rng.shuffle(edit readings)
  for batch in readings.chunks(500) {
    _ = book.add("T1", if rng.below(2) == 0 { capacity } else { 900 }, batch)
  }

  _ = book.add("T0", capacity, drive.readings.first_items(50))
  _ = book.add("T10", capacity, drive.readings.first_items(50))
  all = Span { start: 0, end: drive.now }
  expect History.read(book, "T1", capacity, plan, all)
    == History.read(logbook_of(drive), "T1", capacity, plan, all)
}

test "days of flickering aren't all read, and the load that sat through them counts once" {
  var drive = Drive {}.fetch("S1")
  for _ in 0..40_000 { drive = drive.stand(10, "yard", 200).stand(10, "ramp", 200) }
  hour = Span { start: drive.now, end: drive.now + 3600 }
  book = logbook_of(drive.dump("crusher").travel(60, 0))

  late = History.read(book, "T1", capacity, plan, hour)
  expect late.since > 86_400 and late.cycles_in(hour, []).map(it => it.load.dump()) == ["crusher"]
  early = History.read(book, "T1", capacity, plan, Span { start: 0, end: 3600 })
  expect early.loads.size == 1 and 86_400 < early.loads[0].counted_at < hour.start
}

test "each load counts once, where and when it went, and what sticks changes no cycle" (
  rounds: List<Round>,
) {
  set_time_limit(20m)
  (sticky, hauled) = work(rounds)
  (clean, _) = work(rounds, scraped: capacity)
  (sticky_book, clean_book) = (logbook_of(sticky), logbook_of(clean))
  var counted = List<Load>()
  for start in 0..sticky.now by 3600 {
    hour = Span { start, end: start + 3600 }
    found = History.read(sticky_book, "T1", capacity, plan, hour)
    as_if_clean = History.read(clean_book, "T1", capacity, plan, hour)
    counted.append(found.loads.filter(load => hour.has(load.counted_at)))
    expect found.cycles_in(hour, []).map(cycle => (cycle.span, cycle.phases))
      == as_if_clean.cycles_in(hour, []).map(cycle => (cycle.span, cycle.phases))
    expect found.during(hour) == as_if_clean.during(hour)
  }

  expect counted.map(Hauled.new) == hauled
}

test "a truck waits for each bucket, and is loading only within two minutes of one" (
  rounds: List<Round>,
) {
  set_time_limit(5m)
  (drive, _) = work(rounds)
  whole = whole_history(drive)
  var rose_at = 0
  for index in 1..drive.readings.size {
    ((earlier, before), (at, reading)) = (drive.readings[index - 1], drive.readings[index])
    if not plan.is_shovel(reading.zone) { continue }
    if reading.payload > before.payload { rose_at = at }
    if at - rose_at >= 120 { expect whole.doing_at(at).map(it => it.0) == [:stopped] }
    if (reading.payload - before.payload) * 100 >= capacity * 9 {
      expect whole.doing_at(at) == [(:loading, reading.zone)]
      if before.speed == 0 {
        expect whole.doing_at(earlier).map(it => it.1) == [reading.zone]
      }
    }
  }
}

// Any more, and two weights could differ by a bucket, which at a shovel is taken for one.
const max_jitter: mine.Tonnes = 8.9

// This keeps carryback under half of its load, if jitter raises the one and lowers the other.
const jitter_margin: mine.Tonnes = 13.4

test "constant jitter changes nothing that was hauled, but each weight by as much" (
  rounds: List<Round>,
  seed: u32,
) {
  set_time_limit(5m)
  var rng = random.new(seed)
  (steady, hauled) = work(rounds, scraped: jitter_margin)
  counted = counted_hourly(steady.with_jitter(max_jitter, edit rng))
  expect counted.size == hauled.size
  for index, load in counted {
    real = hauled[index]
    expect (load.tonnes - real.tonnes).abs() <= max_jitter
    expect Hauled { ..load, tonnes: real.tonnes } == real
  }
}

// A weight beside the gap that hid a dump may be the load, or what it left. So that dump is listed
// at the reading after the gap, or else at the wild one or its neighbor.
fn is_beside_gap(at: Second, gap_end: Second, steady: Drive) -> Bool {
  index = steady.readings.partition_point(((time, _)) => time < gap_end)
  steady.readings[index - 2..=index + 2].any(((time, _)) => time == at)
}

test "wild weights that are scattered over a shift change nothing that was hauled" (
  rounds: List<Round>,
  seed: u32,
) {
  set_time_limit(5m)
  var rng = random.new(seed)
  (steady, hauled) = work(rounds)
  counted = counted_hourly(steady.with_wild_weights(apart: 2, edit rng))
  expect counted.size == hauled.size
  for index, load in counted {
    real = hauled[index]
    if real.fate is :dump_missed {
      expect Hauled { ..load, counted_at: real.counted_at } == real
      expect is_beside_gap(load.counted_at, real.counted_at, steady)
    } else {
      expect load == real
    }
  }
}

type Gap = Int where 121 <= it <= 40_000
type Change = Int where -180 <= it <= 180  // in tenths of a tonne, up to a bucket
type Return = near(Change) | other(LoadTonnes)

// A truck falls silent on the haul, and comes back laden.
data Outage {
  offset: Offset,
  tonnes: LoadTonnes,
  from: Place,
  was_standing: Bool,
  gap: Gap,
  to: Place,
  weight: Return,
  left_share: Share,
} where from is not :shovel and to is not :shovel

fn Outage.work(self) -> (Drive, List<Hauled>) {
  first = mine.Tonnes.units(@tonnes * 10)
  second = match @weight {
    :near(change) => first + mine.Tonnes.units(change)
    :other(tonnes) => mine.Tonnes.units(tonnes * 10)
  }

  heard = Drive { now: @offset }.haul("S1", first).travel(60, first, @from.zone)
  silent = heard.stand(if @was_standing { 60 } else { 0 }, @from.zone, first).with_gap(@gap)
  back = silent.travel(60, second, @to.zone).travel(120, second)
  drive = back.tip("waste", mine.Tonnes.units(second.units * @left_share / 1_000))

  tipped = Hauled {
    tonnes: second,
    shovel: none,
    fate: :dumped("waste"),
    counted_at: back.now + 20,
  }

  missed = Hauled { tonnes: first, shovel: "S1", fate: :dump_missed, counted_at: silent.now }
  if @gap <= 900 or (@was_standing and (second - first).abs() < 18) {
    (back.tip("waste", 0), [Hauled { ..tipped, tonnes: first, shovel: "S1" }])
  } else {
    (drive, [missed, tipped])
  }
}

test "a load outlasts a long silence only if it was parked, and each has its own figures" (
  outage: Outage,
) {
  (drive, hauled) = Outage { ..outage, gap: each(outage.gap, 900, 901) }.work()
  expect counted_hourly(drive) == hauled
}

test "no burst of wild weights beside a long silence joins two loads, or splits one" {
  set_time_limit(2m)
  outage = Outage {
    offset: 0,
    tonnes: 150,
    from: each(Place.ramp, :dump_line),
    was_standing: each(false, true),
    gap: 1_000,
    to: :ramp,
    weight: :other(each(150, 200)),
    left_share: 0,
  }

  (steady, hauled) = outage.work()
  back = steady.readings.partition_point(((at, _)) => at < outage.gap)
  (wild, length) = (mine.Tonnes.units(each(0, 600, 3_500)), each(1..=3))
  for start in back - 6..back + 6 {
    // Two low weights before any silence say that the truck was empty.
    if wild == 0 and length > 1 and start < back <= start + length { continue }
    times = steady.readings[start..start + length].map(((at, _)) => at)
    expect (times, counted_hourly(steady.with_weight(wild, times))) == (times, hauled)
  }
}

// A reading with any tray, speed and zone, which comes some seconds after the one before.
data Glimpse { wait: Wait, place: Place, is_stopped: Bool, is_tray_raised: Bool }
  where place is not :shovel

table Wait | seconds: Int {
  steady   | 10
  lapse    | 40
  silence  | 121
}

fn Glimpse.after(self, drive: Drive, payload: mine.Tonnes) -> Drive {
  speed: mine.Kph = if @is_stopped { 0 } else { 30 }
  reading = mine.Reading { speed, payload, zone: @place.zone, is_tray_raised: @is_tray_raised }
  drive.with_gap(@wait.seconds).report(10, reading)
}

// On the way to waste, a load's weight drops out. It's back within five minutes.
data Dropout {
  offset: Offset,
  tonnes: LoadTonnes,
  last_laden: Glimpse,
  low: List<Glimpse>,
  low_share: Share,
  back: Glimpse,
  change: Change,
}
  where low.size <= 3
    and low.sum(it => it.wait.seconds) + back.wait.seconds <= 300
    and change.abs() < 180

test "a weight that's soon back is the same load, whatever the tray, zone or radio did" (
  dropout: Dropout,
) {
  tonnes = mine.Tonnes.units(dropout.tonnes * 10)

  // The first weight has to be the median, wherever a page ends.
  hauled = Drive { now: dropout.offset }.haul("S1", tonnes).travel(500, tonnes)
  var drive = dropout.last_laden.after(hauled, tonnes)
  for glimpse in dropout.low {
    drive = glimpse.after(drive, mine.Tonnes.units(dropout.tonnes * dropout.low_share / 100))
  }

  weight = tonnes + mine.Tonnes.units(dropout.change)
  back = dropout.back.after(drive, weight).travel(each(50, 200), weight)
  expect counted_hourly(back.tip("waste", 0))
    == [Hauled { tonnes, shovel: "S1", fate: :dumped("waste"), counted_at: back.now + 20 }]
}

// Both drives have the same silences. In one, any of the readings that follow a laden truck's first
// under a shovel may have no zone, and then may have the tray up too.
test "a zone that drops out under a shovel changes no load and no phase" (
  rounds: List<Round>,
  seed: u32,
) {
  set_time_limit(5m)
  var rng = random.new(seed), placed = Drive {}, unplaced = Drive {}
  (steady, _) = work(rounds)
  var delay = 0, silent_at = 0
  for index, (at, reading) in steady.readings {
    var lost = reading
    stood = steady.readings[max(index - 1, 0)..=index]
    if stood.all(((_, it)) => it.speed == 0 and it.payload >= 120 and plan.is_shovel(it.zone))
        and index > silent_at + 1
        and rng.below(2) == 0 {
      lost = mine.Reading { ..reading, zone: none, is_tray_raised: rng.below(3) == 0 }
    }

    placed.readings.push((at + delay, reading))
    unplaced.readings.push((at + delay, lost))
    if lost != reading and rng.below(8) == 0 {
      (delay, silent_at) = (delay + rng.below(2_000), index)
    }
  }

  end = steady.now + delay
  (found, real) = (whole_history(unplaced.silent(end)), whole_history(placed.silent(end)))
  expect counted_hourly(unplaced.silent(end)) == real.loads.map(Hauled.new)
  expect found == real
}

test "a truck whose zone is out for hours is at its shovel in every report" {
  begun = Drive {}.travel(60, 0).stand(30, "S1", 0).stand(60, "S1", 100)
  lost = mine.Reading { speed: 0, payload: 100, zone: none, is_tray_raised: false }
  back = begun.report(20_000, lost).silent(2_000).stand(60, "S1", 200).travel(300, 200)
  expect counted_hourly(back.tip("waste", 0))
    == [Hauled { tonnes: 200, shovel: "S1", fate: :dumped("waste"), counted_at: back.now + 20 }]

  waiting = Drive {}.stand(30, "S1", 0).report(40_000, mine.Reading { ..lost, payload: 0 })
  hour = Span { start: 18_000, end: 21_600 }
  expect History.read(logbook_of(waiting), "T1", capacity, plan, hour).during(hour)
    == [Stretch { span: hour, phase: :stopped, site: "S1" }]
}

test "a truck waits for its shovel until it's 75% full, however small the step that fills it" {
  short = Drive {}.travel(60, 0).stand(10 * each(20..=90), "S1", 145)
  whole = whole_history(short.stand(each(60, 600), "S1", 150).travel(300, 150))
  expect whole.timeline
      .filter(it => it.phase is :stopped and it.site is some("S1"))
      .map(it => it.span)
    == [Span { start: 180, end: short.now }]
}

type Scale = steady | on_and_off | any_weight

// A test measures CPU time in steps, so this gives the same answer on any machine.
test "however a truck's sensors flicker, a day of it is quick to read" {
  set_time_limit(5m)
  (scale, zones) = (each(Scale.all), each(["yard", "yard"], ["S1", "yard"], ["crusher", "yard"]))
  (speeds, trays) = (each(1, 2), each(1, 2))
  var rng = random.new(1), drive = Drive {}.fetch("S1")
  for at in drive.now..drive.now + 80_000 by 2 {
    payload: mine.Tonnes = match scale {
      :steady => 200
      :on_and_off => mine.Tonnes.units(2_000 * rng.below(2))
      :any_weight => mine.Tonnes.units(rng.below(20_000))
    }

    drive.readings.push(
      (
        at,
        mine.Reading {
          speed: mine.Kph.units(300 * rng.below(speeds)),
          payload,
          zone: zones[rng.below(2)],
          is_tray_raised: rng.below(trays) == 1,
        },
      )
    )
  }

  (book, day) = (logbook_of(drive), Span { start: 0, end: 86_400 })
  expect tasks.isolated(limits: tasks.Limits { cpu: :total(3s) }, () => {
    found = History.read(book, "T1", capacity, plan, day)
    found.cycles_in(day, found.during(day).filter(queues.occupies_site)).size
  }) succeeds
}
