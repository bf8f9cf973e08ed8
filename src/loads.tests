import random
import server/scenarios
import ./testing/drives { Drive, from, loaded, summary }
import ./testing/rounds
import ./testing/scenes { after_driving, expect_tonnage, report, rows, tonnage_rows }

fn two_cycles() -> Drive {
  loaded().dump("crusher").fetch("S2").dump("waste").travel(300, 0)
}

// The same two loads, from a clean tray or from one in which material sticks. It may be tipped out.
fn any_two_cycles() -> Drive {
  left = Tonnes.units(each(0, 310, 600, 800))
  if left == 0 { return two_cycles() }
  var drive = Drive {}.haul("S1", 200).travel(300, 200).tip("crusher", left)
  if each(false, true) { drive = drive.tip("waste", 0) }
  drive.haul("S2", 200).travel(300, 200).tip("waste", left)
}

const two_loads: List<Text> = ["200.0 S1 crusher", "200.0 S2 waste"]

test "a clean cycle has one load, counted as its tray rises" {
  expect summary(two_cycles()) == two_loads
  load = two_cycles().loads()[0]
  expect load.loadings.map(it => it.span) == [Span { start: 330, end: 450 }]
  expect load.dumping == Span { start: 1050, end: 1110 } and load.counted_at == 1050
}

test "no short burst of wrong weights adds, loses or changes a load" {
  steady = any_two_cycles()
  (wrong, length) = (Tonnes.units(each(-50, 0, 600, 3500)), each(1..=3))
  for start in 0..steady.readings.size - length {
    var drive = copy steady
    for index in start..start + length { drive.readings[index].1.payload = wrong }
    expect (start, summary(drive)) == (start, two_loads)
  }
}

test "no one wrong tray signal or zone adds, loses or changes a load" {
  steady = any_two_cycles()
  for index in 0..steady.readings.size {
    var wrong_tray = copy steady, wrong_zone = copy steady
    wrong_tray.readings[index].1.is_tray_raised = not wrong_tray.readings[index].1.is_tray_raised
    wrong_zone.readings[index].1.zone = none
    expect (index, summary(wrong_tray), summary(wrong_zone)) == (index, two_loads, two_loads)
  }
}

test "no silence of up to five minutes adds or loses a load, or gives it the wrong route" {
  steady = any_two_cycles()
  length = each(1..=30)
  for start in 0..steady.readings.size - length - 2 {
    var drive = copy steady
    drive.readings.remove_range(start, start + length)
    found = drive.loads()
    expect (start, found.size) == (start, 2)
    expect found[0].shovel is some("S1") | none
      and found[0].fate is :dumped("crusher") | :dump_missed
    expect found[1].shovel is some("S2") | none and found[1].fate is :dumped("waste") | :dump_missed
  }
}

test "loads come through constant jitter with a third of the messages lost" (seed: u32) {
  steady = any_two_cycles()
  var rng = random.new(seed), drive = Drive {}
  for (at, reading) in steady.readings {
    payload = reading.payload + Tonnes.units(rng.below(301) - 150)
    if rng.below(3) > 0 {
      drive.readings.push((at, mine.Reading { ..reading, payload }))
    }
  }

  // Most of a haul's readings may be off the same way, so even their true median can be off by as
  // much as any one of them.
  found = drive.loads()
  expect found.size == 2 and found.all(load => 185 <= load.tonnes <= 215)
}

test "a load that takes two tips counts once" {
  stuck = loaded().raise_tray(30, "crusher", 120).stand(30, "crusher", 80)
  expect summary(stuck.raise_tray(30, "crusher", 0).travel(60, 0)) == ["200.0 S1 crusher"]
}

test "a zone that flickers and a weight that jumps, as the tray comes down, aren't another load" {
  flickering = loaded().dump("crusher").raise_tray(10, "ramp", each(0, 350))
  drive = flickering.raise_tray(10, "crusher", 350).raise_tray(10, "crusher", 0).travel(60, 0)
  expect summary(drive) == ["200.0 S1 crusher"]
}

test "mud in the tray isn't a load" {
  drive = Drive {}.travel(300, 35).stand(60, "S1", 35).travel(600, 35).raise_tray(60, "waste", 0)
  expect summary(drive) == []
}

test "a truck that's only heard at the shovel has a load for each visit" {
  expect summary(Drive {}.load("S1").silent(1500).load("S1"))
    == ["200.0 S1 dump_missed", "200.0 S1 aboard"]
}

test "one reading for each phase is enough" {
  gap = each(50, 290)
  var drive = Drive {}
  for _ in 0..2 {
    drive = drive.stand(10, "S1", 200).silent(gap).travel(10, 200).silent(gap)
    drive = drive.raise_tray(10, "crusher", 0).silent(gap).travel(10, 0).silent(gap)
  }

  expect summary(drive) == ["200.0 S1 crusher", "200.0 S1 crusher"]
}

test "a wild weight just after a lapse doesn't hide the dump that was missed in it" {
  drive = Drive {}.haul("S1", 200).silent(80).travel(10, 200).travel(100, 60).tip("waste", 0)
  expect summary(drive) == ["200.0 S1 dump_missed"]
}

test "one low weight between two tips doesn't make the first the dump" {
  stuck = loaded().raise_tray(20, "crusher", 200).stand(10, "crusher", 0).stand(30, "crusher", 200)
  expect stuck.dump("crusher").travel(60, 0).loads().map(it => it.counted_at) == [1110]
  expect summary(stuck.travel(300, 200).dump("waste").travel(60, 0)) == ["200.0 S1 waste"]
}

test "no burst of wild weights changes a load, however it ends and whatever the truck does next" {
  set_time_limit(5m)
  idle = each(rounds.Idle.not_at_all, :tips_out, :passes_shovel)
  first = rounds.Round {
    is_from_s1: true,
    tonnes: 180,
    filling: :at_once,
    left_share: each(0, 400),
    ending: each(rounds.Ending.all),
    idle,
  }

  (steady, _) = rounds.work([first, rounds.Round { ..first, is_from_s1: false, idle: :not_at_all }])
  (wild, real) = (Tonnes.units(each(0, 3500)), summary(steady))
  for start in 0..steady.readings.size - 3 {
    for length in 2..=3 {
      times = steady.readings[start..start + length].map(((at, _)) => at)
      expect (times, summary(steady.with_weight(wild, times))) == (times, real)
    }
  }
}

test "wild weights as a truck comes to a shovel don't join its load to the last" {
  back = Drive {}.haul("S1", 200).silent(200).travel(300, 50).haul("S2", 180).tip("waste", 0)
  for wild in [
    back.with_weight(300, [920, 930, 940]),
    back.with_weight(300, [920, 940]),
    back.with_weight(300, [920]).with_weight(0, [910, 930]),
  ] {
    expect summary(wild) == ["200.0 S1 dump_missed", "180.0 S2 waste"]
  }
}

test "one low weight as a laden truck comes to a shovel doesn't split its load" {
  half_full = Drive {}.stand(60, "S1", 100).travel(300, 100)
  drive = half_full.stand(30, "S2", 100).stand(60, "S2", 200).travel(400, 200).tip("crusher", 0)
  expect summary(drive.with_weight(0, [each(320, 330, 340, 350)])) == ["200.0 S1 crusher"]
}

test "one false tray signal doesn't split a load that's then topped up, or make it lighter" {
  half_full = Drive {}.stand(60, "S1", 100).travel(700, 100)
  drive = half_full.stand(30, "S2", 100).stand(60, "S2", 200).travel(400, 200).tip("crusher", 0)
  at = each(300, 750, 760)
  expect summary(drive.with_tray_up(at, at)) == ["200.0 S1 crusher"]
}

test "a tip that's cut off by a gap ends its load, if the truck is next heard under a shovel" {
  for (raised_seconds, gap, tonnes) in [(10, 121, 200), (10, 40, 120), (20, 40, 200)] {
    back = loaded().raise_tray(raised_seconds, "crusher", 200).with_gap(gap)
    drive = back.stand(20, "S2", Tonnes.units(tonnes * 10)).stand(60, "S2", 200).travel(300, 200)
    expect summary(drive.tip("waste", 0)) == two_loads
  }
}

test "a truck that drives back empty from a missed dump has a new load, wherever it gets it" {
  back = loaded().silent(each(80, 300)).travel(600, 0)
  for reloaded in [back.stand(300, "S1-line", 0).silent(100), back.load("stockpile")] {
    expect summary(reloaded.travel(400, 180).tip("waste", 0))
      == ["200.0 S1 dump_missed", "180.0 ? waste"]
  }
}

test "a weight that drops out for minutes is one load, unless the truck could both dump and load" {
  for drive in [
    loaded().silent(80).travel(300, 0).travel(60, 200),
    loaded().travel(300, 0).silent(80).travel(60, 200),
    loaded().travel(300, 0).stand(60, "ramp", 200),
  ] {
    expect summary(drive.tip("waste", 0)) == ["200.0 S1 waste"]
  }
}

test "a long silence that begins at a shovel doesn't split a load" {
  begun = Drive {}.stand(60, "S1", 100).travel(each(0, 20), 100, "S1").silent(7_200)
  expect summary(begun.travel(300, 200).tip("waste", 0)) == ["200.0 S1 waste"]
}

test "a load whose tip had begun before a long silence was dumped" {
  tipping = Drive {}.haul("S1", 150).raise_tray(20, "crusher", 150).silent(7_200)
  expect summary(tipping.stand(60, "crusher", 200).tip("crusher", 0))
    == ["150.0 S1 crusher", "200.0 ? crusher"]
  expect summary(tipping.stand(60, "crusher", 100).tip("crusher", 0)) == ["150.0 S1 crusher"]
}

test "a tray that was raised for nothing, before a long silence, gives a load no destination" {
  silent = loaded().raise_tray(20, "crusher", 200).travel(60, 200).silent(7_200)
  expect summary(silent.travel(300, 150).tip("waste", 0))
    == ["200.0 S1 dump_missed", "150.0 ? waste"]
}

test "a parked truck keeps a load that it has just been given, or that's seldom weighed" {
  just_loaded = Drive {}.travel(60, 0).load("stockpile").silent(7_200)
  expect summary(just_loaded.travel(300, 200).tip("waste", 0)) == ["200.0 ? waste"]

  var parked = loaded()
  wild_at = parked.now + 1_200 * each(0..5)
  for _ in 0..5 { parked = parked.stand(10, "yard", 200).with_gap(1_200) }
  drive = parked.travel(300, 200).tip("waste", 0).with_weight(each(0, 120, 350), [wild_at])
  expect summary(drive) == ["200.0 S1 waste"]
}

test "a parked load that's tipped as soon as it's heard again isn't split by a wild weight" {
  silent = loaded().stand(60, "ramp", 200).silent(7_200)
  drive = silent.travel(20, 200, "waste").dump("waste").travel(60, 0)
  expect summary(drive.with_weight(each(0, 350), [silent.now + each(0, 10)])) == ["200.0 S1 waste"]
}

test "a load that seems dumped was dumped, past any of the limits on its coming back" {
  one: List<Text> = ["200.0 S1 waste"]
  two: List<Text> = ["200.0 S1 crusher", "200.0 ? waste"]
  raised = loaded().raise_tray(20, "crusher", 200)
  for (low_seconds, gap, is_same) in [
    (30, 10, true),
    (40, 10, false),
    (20, 280, true),
    (20, 281, false),
  ] {
    drive = raised.stand(low_seconds, "crusher", 0).with_gap(gap).travel(300, 200).tip("waste", 0)
    expect summary(drive) == if is_same { one } else { two }
  }

  low = raised.stand(20, "crusher", 0)
  expect summary(low.travel(300, 182.1).tip("waste", 0)) == one
  expect summary(low.travel(300, 182).tip("waste", 0)) == ["200.0 S1 crusher", "182.0 ? waste"]
  expect summary(low.travel(30, 200).travel(30, 200, "waste").raise_tray(20, "waste", 0)) == one
  expect summary(low.travel(20, 200).travel(30, 200, "waste").raise_tray(20, "waste", 0))
    == ["200.0 S1 crusher"]
  expect summary(low.travel(10, 0, "S2").travel(300, 200).tip("waste", 0)) == two
}

test "a wild weight doesn't bring back a load that has gone, nor hide one that's back" {
  gone = loaded().silent(80).travel(50, 0).travel(10, 200).travel(20, 0).silent(150)
  expect summary(gone.travel(300, 200).tip("waste", 0)) == ["200.0 S1 dump_missed", "200.0 ? waste"]

  low = loaded().raise_tray(20, "crusher", 200).stand(20, "crusher", 0)
  drive = low.stand(90, "crusher", 200).travel(300, 200).tip("waste", 0)
  expect summary(drive.with_weight(each(0, 120, 350), [low.now + 10 * each(-6..9)]))
    == ["200.0 S1 waste"]
}

test "a truck with no zone has left its shovel if it moves, or tips its load" {
  full = Drive {}.travel(60, 0).load("S1")
  for gone in [full.travel(300, 200), full.silent(100), full.silent(600)] {
    tipped = gone.stand(each(0, 20), "pad", 200).dump("pad")
    times = tipped.readings.map(((at, _)) => at).filter(at => at >= full.now)
    expect summary(tipped.without_zone(times).travel(60, 0)) == ["200.0 S1 tipped_outside_dump"]
  }
}

test "one reading with no zone, between two at a shovel, is there whatever the gaps" {
  begun = Drive {}.stand(60, "S1", 100).travel(each(0, 10), 100, "S1").silent(each(0, 60, 1_000))
  lost = begun.raise_tray(10, "S1", 100).without_zone([begun.now]).silent(each(0, 60, 1_000))
  expect summary(lost.stand(60, "S1", 200).travel(300, 200).tip("waste", 0)) == ["200.0 S1 waste"]
}

test "a load that's heard once, on top of carryback, isn't outvoted by that" {
  waiting = Drive {}.haul("S1", 200).tip("crusher", 60).stand(30, "S2", 60)
  drive = waiting.stand(10, "S2", 200).silent(300).raise_tray(10, "waste", 60).travel(300, 60)
  expect summary(drive) == two_loads
}

test "a scale that flickers on and off doesn't vote itself a load" {
  empty = Drive {}.travel(60, 0).stand(30, "S1", 0).travel(600, 0).tip("waste", 0)
  expect summary(empty.with_weight(180, List.filled_by(28, index => 100 + index * 20))) == []
}

test "a load that's heard just once is outvoted, if a bucket and the middle of its tip agree" {
  unheard = Drive {}.stand(60, "S1", 100).silent(300).raise_tray(10, "crusher", 200)
  expect summary(unheard.raise_tray(10, "crusher", 100).travel(60, 0)) == ["100.0 S1 crusher"]
}

test "readings of two loads don't outvote the one between them" {
  begun = Drive {}.stand(40, "S1", 100).stand(10, "S1", 200).silent(500)
  expect summary(begun.stand(40, "S1", 100).stand(60, "S1", 200))
    == ["200.0 S1 dump_missed", "200.0 S1 aboard"]

  back = loaded().silent(300).stand(10, "S2", 100).silent(300)
  expect summary(back.travel(300, 200).tip("waste", 0))
    == ["200.0 S1 dump_missed", "200.0 S2 waste"]
}

test "carryback that's heard between two silences isn't a load" {
  sticky = Drive {}.haul("S1", 200).tip("crusher", 60).travel(each(0, 60), 0).silent(300)
  expect summary(sticky.travel(40, 60).silent(300).travel(60, 0)) == ["200.0 S1 crusher"]
}

test "a true weight just before two low ones isn't counted as a third" {
  low = loaded().travel(10, 200, "crusher-line").travel(20, 40, "crusher-line").with_gap(121)
  back = low.travel(10, 40, "crusher").with_gap(121).travel(60, 200)
  expect summary(back.tip("waste", 0)) == ["200.0 S1 waste"]
}

test "a load is at least a quarter of its truck's capacity" with scenarios {
  expect_tonnage(from("06:00:00").trip("S1", 55, "crusher"), ["S1 crusher 1 55.0"])
}

test "anything lighter is in no report" with scenarios {
  after_driving(from("06:00:00").trip("S1", 54.9, "crusher"), () => {
    expect tonnage_rows() == [] and rows(report("cycles"), "cycles") == []
  })
}
