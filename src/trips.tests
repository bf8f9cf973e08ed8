import server/scenarios
import ./testing/drives { Drive, Place, capacity, loaded, on_first_haul, plan, summary }
import ./testing/hourly { Offset, counted_hourly }
import ./testing/rounds { Change, Hauled, LoadTonnes, Share }
import ./testing/scenes { expect_tonnage }

fn trip_starts(drive: Drive) -> List<Int> {
  all = stints.condense(drive.readings, capacity)
  cut(all, capacity, plan).map(trip => all[trip.start].first)
}

test "a trip ends when the truck is ready to load, and when it has dumped" {
  expect trip_starts(Drive {}.fetch("S1").dump("crusher").stand(10, "crusher", 0).travel(60, 0))
    == [0, 300, 330, 1120]
}

test "a weight that drops out on the road or at the dump doesn't end a trip" {
  hauling = Drive {}.travel(60, 200).travel(300, 0).travel(60, 200)
  expect trip_starts(hauling.stand(60, "crusher", 0).stand(60, "crusher", 200)) == [0]
}

test "a silence of up to 15 minutes ends a trip only if there's a sign that the load is gone" {
  hauling = Drive {}.travel(60, 200)
  expect trip_starts(hauling.with_gap(900).travel(60, 200)) == [0]
  expect trip_starts(hauling.with_gap(900).travel(60, 200, "S2")) == [0]
  expect trip_starts(hauling.with_gap(901).travel(60, 200, each("ramp", "S2"))) == [0, 951]
  expect trip_starts(hauling.with_gap(900).stand(60, "S1", 200)) == [0, 950]
  expect trip_starts(hauling.travel(20, 0).with_gap(900).travel(60, 200)) == [0, 970]
  expect trip_starts(hauling.raise_tray(10, "crusher", 200).with_gap(900).travel(60, 200))
    == [0, 960]
}

test "a load that only seems dumped in the crusher counts once, in waste" with scenarios {
  raised = on_first_haul(200).raise_tray(20, "crusher", 200)
  passed = [
    on_first_haul(200).travel(30, 200, "crusher").travel(20, 0, "crusher"),
    raised.stand(20, "crusher", 0),
    raised.with_gap(180),
  ][each(0..3)]
  expect_tonnage(passed.travel(300, 200).tip("waste", 0), ["S1 waste 1 200.0"])
}

test "a load of the same weight, soon after a real dump, is another load" with scenarios {
  tipped = on_first_haul(200).stand(20, "crusher", 200).raise_tray(20, "crusher", 200)
  empty = tipped.raise_tray(20, "crusher", 0).travel(20, 0, "crusher").travel(60, 0)
  expect_tonnage(empty.stand(60, "pad", 200).travel(300, 200).tip("waste", 0), [
    "S1 crusher 1 200.0", "null waste 1 200.0",
  ])
}

test "a truck that drives back empty from a missed dump has a new load, wherever it gets it" {
  back = loaded().silent(each(80, 300)).travel(600, 0)
  for reloaded in [back.stand(300, "S1-line", 0).silent(100), back.load("stockpile")] {
    expect summary(reloaded.travel(400, 180).tip("waste", 0))
      == ["200.0 S1 dump_missed", "180.0 ? waste"]
  }
}

test "a weight that drops out for minutes is one load, unless the truck could both dump and load" {
  for drive in [
    loaded().silent(80).travel(300, 0).travel(60, 200),
    loaded().travel(300, 0).silent(80).travel(60, 200),
    loaded().travel(300, 0).stand(60, "ramp", 200),
  ] {
    expect summary(drive.tip("waste", 0)) == ["200.0 S1 waste"]
  }
}

test "a load that seems dumped was dumped, past any of the limits on its coming back" {
  one: List<Text> = ["200.0 S1 waste"]
  two: List<Text> = ["200.0 S1 crusher", "200.0 ? waste"]
  raised = loaded().raise_tray(20, "crusher", 200)
  for (low_seconds, gap, is_same) in [
    (30, 10, true),
    (40, 10, false),
    (20, 280, true),
    (20, 281, false),
  ] {
    drive = raised.stand(low_seconds, "crusher", 0).with_gap(gap).travel(300, 200).tip("waste", 0)
    expect summary(drive) == if is_same { one } else { two }
  }

  low = raised.stand(20, "crusher", 0)
  expect summary(low.travel(300, 182.1).tip("waste", 0)) == one
  expect summary(low.travel(300, 182).tip("waste", 0)) == ["200.0 S1 crusher", "182.0 ? waste"]
  expect summary(low.travel(30, 200).travel(30, 200, "waste").raise_tray(20, "waste", 0)) == one
  expect summary(low.travel(20, 200).travel(30, 200, "waste").raise_tray(20, "waste", 0))
    == ["200.0 S1 crusher"]
  expect summary(low.travel(10, 0, "S2").travel(300, 200).tip("waste", 0)) == two
}

test "a wild weight doesn't bring back a load that has gone, nor hide one that's back" {
  gone = loaded().silent(80).travel(50, 0).travel(10, 200).travel(20, 0).silent(150)
  expect summary(gone.travel(300, 200).tip("waste", 0)) == ["200.0 S1 dump_missed", "200.0 ? waste"]

  low = loaded().raise_tray(20, "crusher", 200).stand(20, "crusher", 0)
  drive = low.stand(90, "crusher", 200).travel(300, 200).tip("waste", 0)
  expect summary(drive.with_weight(each(0, 120, 350), [low.now + 10 * each(-6..9)]))
    == ["200.0 S1 waste"]
}

test "a true weight just before two low ones isn't counted as a third" {
  low = loaded().travel(10, 200, "crusher-line").travel(20, 40, "crusher-line").with_gap(121)
  back = low.travel(10, 40, "crusher").with_gap(121).travel(60, 200)
  expect summary(back.tip("waste", 0)) == ["200.0 S1 waste"]
}

// A reading with any tray, speed and zone, which comes some seconds after the one before.
data Glimpse { wait: Wait, place: Place, is_stopped: Bool, is_tray_raised: Bool }
  where place is not :shovel

table Wait | seconds: Int {
  steady   | 10
  lapse    | 40
  silence  | 121
}

fn Glimpse.after(self, drive: Drive, payload: mine.Tonnes) -> Drive {
  speed: mine.Kph = if @is_stopped { 0 } else { 30 }
  reading = mine.Reading { speed, payload, zone: @place.zone, is_tray_raised: @is_tray_raised }
  drive.with_gap(@wait.seconds).report(10, reading)
}

// On the way to waste, a load's weight drops out. It's back within five minutes.
data Dropout {
  offset: Offset,
  tonnes: LoadTonnes,
  last_laden: Glimpse,
  low: List<Glimpse>,
  low_share: Share,
  back: Glimpse,
  change: Change,
}
  where low.size <= 3
    and low.sum(it => it.wait.seconds) + back.wait.seconds <= 300
    and change.abs() < 180

test "a weight that's soon back is the same load, whatever the tray, zone or radio did" (
  dropout: Dropout,
) {
  tonnes = mine.Tonnes.units(dropout.tonnes * 10)

  // The first weight has to be the median, wherever a page ends.
  hauled = Drive { now: dropout.offset }.haul("S1", tonnes).travel(500, tonnes)
  var drive = dropout.last_laden.after(hauled, tonnes)
  for glimpse in dropout.low {
    drive = glimpse.after(drive, mine.Tonnes.units(dropout.tonnes * dropout.low_share / 100))
  }

  weight = tonnes + mine.Tonnes.units(dropout.change)
  back = dropout.back.after(drive, weight).travel(each(50, 200), weight)
  expect counted_hourly(back.tip("waste", 0))
    == [Hauled { tonnes, shovel: "S1", fate: :dumped("waste"), counted_at: back.now + 20 }]
}
