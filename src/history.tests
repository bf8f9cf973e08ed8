import random
import tasks
import ./testing/drives { Drive, Place, Step, Weight, capacity, plan }
import ./testing/hourly { doing_at, logbook_of }

// Most of a day, so that an excerpt is a small part of it. It has long stops, which take many
// pages, and times with no zone.
fn long_drive(edit rng: random.Rng) -> Drive {
  var drive = Drive {}
  for _ in 0..120 {
    (place, weight) = (Place.all[rng.below(5)], Weight.all[rng.below(4)])
    step: Step = match rng.below(12) {
      0 => :fetch
      1 => :load
      2 => :dump
      3 => :silence(u8(rng.below(100)))
      else => :odd(place, weight, rng.below(2) == 0, rng.below(6) == 0, 1 + rng.below(3))
    }

    told = drive.readings.size
    drive = drive.follow([step])
    if rng.below(40) == 0 { drive = drive.stand(7_000, place.zone, weight.tonnes) }
    if rng.below(6) == 0 {
      for edit entry in drive.readings[told..] { entry.1.zone = none }
    }
  }

  drive
}

test "reading hour by hour finds each load once, and the same cycles as reading it all" (
  seed: u32,
) {
  var rng = random.new(seed), counted = List<Load>()
  drive = long_drive(edit rng)
  book = logbook_of(drive)
  whole = History.read(book, "T1", capacity, plan, Span { start: 0, end: drive.now })
  for start in 0..drive.now by 3600 {
    hour = Span { start, end: start + 3600 }
    part = History.read(book, "T1", capacity, plan, hour)
    counted.append(part.loads.filter(load => hour.has(load.counted_at)))
    expect part.cycles_in(hour, []) == whole.cycles_in(hour, [])
    for at in [hour.start, hour.end - 1] { expect doing_at(part, at) == doing_at(whole, at) }
  }

  expect counted == whole.loads
}

test "reading one second finds the loads that counted or were aboard then, as reading it all does" (
  seed: u32,
) {
  var rng = random.new(seed)
  drive = long_drive(edit rng)
  book = logbook_of(drive)
  whole = History.read(book, "T1", capacity, plan, Span { start: 0, end: drive.now })
  for load in whole.loads {
    for at in [load.carried.start, load.last_seen_at, load.counted_at, load.carried.end] {
      part = History.read(book, "T1", capacity, plan, Span { start: at, end: at + 1 })
      expect part.loads.filter(it => it.counted_at == at or it.time_aboard().has(at))
        == whole.loads.filter(it => it.counted_at == at or it.time_aboard().has(at))
    }
  }
}

test "shuffled and repeated readings, and a corrected capacity, give the same history" (seed: u32) {
  var rng = random.new(seed), book = Logbook()
  drive = long_drive(edit rng)
  var readings = drive.readings + drive.readings.first_items(100)
  rng.shuffle(edit readings)
  for batch in readings.chunks(500) {
    _ = book.add("T1", if rng.below(2) == 0 { capacity } else { 900 }, batch)
  }

  _ = book.add("T0", capacity, drive.readings.first_items(50))
  _ = book.add("T10", capacity, drive.readings.first_items(50))
  all = Span { start: 0, end: drive.now }
  expect History.read(book, "T1", capacity, plan, all)
    == History.read(logbook_of(drive), "T1", capacity, plan, all)
}

test "days of flickering aren't all read, and the load that sat through them counts once" {
  var drive = Drive {}.fetch("S1")
  for _ in 0..40_000 { drive = drive.stand(10, "yard", 200).stand(10, "ramp", 200) }
  hour = Span { start: drive.now, end: drive.now + 3600 }
  book = logbook_of(drive.dump("crusher").travel(60, 0))

  late = History.read(book, "T1", capacity, plan, hour)
  expect late.since > 86_400 and late.cycles_in(hour, []).map(it => it.load.dump()) == ["crusher"]
  early = History.read(book, "T1", capacity, plan, Span { start: 0, end: 3600 })
  expect early.loads.size == 1 and 86_400 < early.loads[0].counted_at < hour.start
}

type Scale = steady | on_and_off | any_weight

// A test measures CPU time in steps, so this gives the same answer on any machine.
test "however a truck's sensors flicker, a day of it is quick to read" {
  set_time_limit(5m)
  (scale, zones) = (each(Scale.all), each(["yard", "yard"], ["S1", "yard"], ["crusher", "yard"]))
  (speeds, trays) = (each(1, 2), each(1, 2))
  var rng = random.new(1), drive = Drive {}.fetch("S1")
  for at in drive.now..drive.now + 80_000 by 2 {
    payload: mine.Tonnes = match scale {
      :steady => 200
      :on_and_off => mine.Tonnes.units(2_000 * rng.below(2))
      :any_weight => mine.Tonnes.units(rng.below(20_000))
    }

    drive.readings.push(
      (
        at,
        mine.Reading {
          speed: mine.Kph.units(300 * rng.below(speeds)),
          payload,
          zone: zones[rng.below(2)],
          is_tray_raised: rng.below(trays) == 1,
        },
      )
    )
  }

  (book, day) = (logbook_of(drive), Span { start: 0, end: 86_400 })
  expect tasks.isolated(limits: tasks.Limits { cpu: :total(3s) }, () => {
    found = History.read(book, "T1", capacity, plan, day)
    found.cycles_in(day, found.during(day).filter(queues.occupies_site)).size
  }) succeeds
}
