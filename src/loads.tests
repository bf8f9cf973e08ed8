import random
import server/scenarios
import ./testing/drives { Drive, from, loaded, summary }
import ./testing/scenes { after_driving, expect_tonnage, report, rows, tonnage_rows }

fn two_cycles() -> Drive {
  loaded().dump("crusher").fetch("S2").dump("waste").travel(300, 0)
}

// The same two loads, from a clean tray or from one in which material sticks. It may be tipped out.
fn any_two_cycles() -> Drive {
  left = Tonnes.units(each(0, 310, 600, 800))
  if left == 0 { return two_cycles() }
  var drive = Drive {}.haul("S1", 200).travel(300, 200).tip("crusher", left)
  if each(false, true) { drive = drive.tip("waste", 0) }
  drive.haul("S2", 200).travel(300, 200).tip("waste", left)
}

const two_loads: List<Text> = ["200.0 S1 crusher", "200.0 S2 waste"]

test "a clean cycle has one load, counted as its tray rises" {
  expect summary(two_cycles()) == two_loads
  load = two_cycles().loads()[0]
  expect load.loadings.map(it => it.span) == [Span { start: 330, end: 450 }]
  expect load.dumping == Span { start: 1050, end: 1110 } and load.counted_at == 1050
}

test "no short burst of wrong weights adds, loses or changes a load" {
  steady = any_two_cycles()
  (wrong, length) = (Tonnes.units(each(-50, 0, 600, 3500)), each(1..=3))
  for start in 0..steady.readings.size - length {
    var drive = copy steady
    for index in start..start + length { drive.readings[index].1.payload = wrong }
    expect (start, summary(drive)) == (start, two_loads)
  }
}

test "no one wrong tray signal or zone adds, loses or changes a load" {
  steady = any_two_cycles()
  for index in 0..steady.readings.size {
    var wrong_tray = copy steady, wrong_zone = copy steady
    wrong_tray.readings[index].1.is_tray_raised = not wrong_tray.readings[index].1.is_tray_raised
    wrong_zone.readings[index].1.zone = none
    expect (index, summary(wrong_tray), summary(wrong_zone)) == (index, two_loads, two_loads)
  }
}

test "no silence of up to five minutes adds or loses a load, or gives it the wrong route" {
  steady = any_two_cycles()
  length = each(1..=30)
  for start in 0..steady.readings.size - length - 2 {
    var drive = copy steady
    drive.readings.remove_range(start, start + length)
    found = drive.loads()
    expect (start, found.size) == (start, 2)
    expect found[0].shovel is some("S1") | none
      and found[0].fate is :dumped("crusher") | :dump_missed
    expect found[1].shovel is some("S2") | none and found[1].fate is :dumped("waste") | :dump_missed
  }
}

test "loads come through constant jitter with a third of the messages lost" (seed: u32) {
  steady = any_two_cycles()
  var rng = random.new(seed), drive = Drive {}
  for (at, reading) in steady.readings {
    payload = reading.payload + Tonnes.units(rng.below(301) - 150)
    if rng.below(3) > 0 {
      drive.readings.push((at, mine.Reading { ..reading, payload }))
    }
  }

  // Most of a haul's readings may be off the same way, so even their true median can be off by as
  // much as any one of them.
  found = drive.loads()
  expect found.size == 2 and found.all(load => 185 <= load.tonnes <= 215)
}

test "mud in the tray isn't a load" {
  drive = Drive {}.travel(300, 35).stand(60, "S1", 35).travel(600, 35).raise_tray(60, "waste", 0)
  expect summary(drive) == []
}

test "one reading for each phase is enough" {
  gap = each(50, 290)
  var drive = Drive {}
  for _ in 0..2 {
    drive = drive.stand(10, "S1", 200).silent(gap).travel(10, 200).silent(gap)
    drive = drive.raise_tray(10, "crusher", 0).silent(gap).travel(10, 0).silent(gap)
  }

  expect summary(drive) == ["200.0 S1 crusher", "200.0 S1 crusher"]
}

test "a load is at least a quarter of its truck's capacity" with scenarios {
  expect_tonnage(from("06:00:00").trip("S1", 55, "crusher"), ["S1 crusher 1 55.0"])
}

test "anything lighter is in no report" with scenarios {
  after_driving(from("06:00:00").trip("S1", 54.9, "crusher"), () => {
    expect tonnage_rows() == [] and rows(report("cycles"), "cycles") == []
  })
}
