import server/scenarios
import ./unloadings { Fate }
import ./testing/drives { Drive, from, loaded, plan, second, summary, trips_to_crusher }
import ./testing/outings { Crossing, Outing, ZoneIndex, drawn_zones }
import ./testing/scenes { after_driving, expect_one_load_to_crusher, tonnage_rows }

test "a tray that stays up doesn't give the load to a dump where the truck only paused"
    with scenarios {
  hauling = from("06:00:00")
    .travel(60, 0)
    .stand(30, "S1", 0)
    .stand(40, "S1", 100)
    .stand(60, "S1", 200)
    .travel(100, 200)
  crossed = if each(true, false) {
    hauling.stand(20, "waste", 200)
  } else {
    hauling.travel(20, 200, "waste")
  }

  drive = crossed.travel(180, 200).tip("crusher", 0).raised("06:04:10", "06:09:00")
  expect_one_load_to_crusher(drive, counted_at: "06:08:10")
}

test "a load that's tipped on the road isn't paid for, though the tray is still up in a dump"
    with scenarios {
  tipped = trips_to_crusher(1).withholding("06:09:10", "06:10:20")
  drive = Drive { ..tipped.in_zone("ramp", "06:08:10", "06:09:00"), now: second("06:09:10") }
  after_driving(drive.travel_raised(60, 0).raise_tray(20, "waste", 0).travel(60, 0), () => {
    expect tonnage_rows() == ["S1 tipped_outside_dump 200.0 06:08:30"]
  })
}

test "a tray that's raised with nothing falling out dumps nothing" {
  drive = loaded().raise_tray(30, "crusher", 200).travel(300, 200).dump("waste").travel(60, 0)
  expect summary(drive) == ["200.0 S1 waste"]
  expect summary(Drive {}.travel(60, 0).raise_tray(60, "crusher", 0).travel(60, 0)) == []
}

test "a load goes to the first dump where it stood with its tray up, if it's not heard to go" {
  paused = loaded().raise_tray(20, "waste", 200).travel_raised(60, 200)
  expect summary(paused.travel_raised(20, 0).travel(60, 0)) == ["200.0 S1 waste"]
}

test "a tip with no zone is in the dump that the truck came into with its tray up" {
  tipping = loaded().travel_raised(20, 200, "crusher")
  drive = tipping.dump("crusher").with_zone(none, tipping.now, tipping.now + 50)
  expect summary(drive.travel(60, 0)) == ["200.0 S1 crusher"]
}

test "a zone that flickers, or a silence in one zone, doesn't end the stop for a tip" {
  flickering = loaded().raise_tray(20, "crusher", 200).raise_tray(20, "pad", 200)
  expect summary(flickering.raise_tray(20, "pad", 0).travel(60, 0)) == ["200.0 S1 crusher"]

  silent = loaded().raise_tray(20, "pad", 200).silent(130).dump("pad").travel(60, 0)
  expect silent.loads().map(load => load.counted_at) == [1_050]
}

test "the dump in which the weight falls outweighs another that flickered in the same stop" {
  drive = loaded().raise_tray(20, "waste", 200).dump("crusher").travel(60, 0)
  expect summary(drive) == ["200.0 S1 crusher"]
}

// The truck stands for longer than two bursts on each side of the weight's going. With less, a
// burst can look just like a weight that goes on the move.
test "no burst of wild weights moves a tip to another stop with the tray up" {
  paused = loaded().raise_tray(40, "waste", 200).travel_raised(60, 200)
  tipped = paused.raise_tray(70, "crusher", 200).raise_tray(70, "crusher", 0).travel_raised(40, 0)
  drive = tipped.raise_tray(40, "waste", 0).travel(60, 0)
  weight: Tonnes = each(0, 350)
  for start in 1_000..drive.now by 10 {
    wild = drive.with_weight(weight, [start, start + 10, start + 20])
    expect (start, summary(wild)) == (start, ["200.0 S1 crusher"])
  }
}

type Few = Int where 0 <= it <= 3

type Lead = Int where 0 <= it <= 70  // in tens of seconds, as far back as before the loading

// The tray is up from some time before the tip, and stays up as the truck crosses more zones. What
// it has left may fall out in any of them.
data Jam { lead: Lead, place: ZoneIndex, after: List<Crossing>, keeps_left_for: Few }
  where after.size <= 3

test "however long a tray stays up, its load goes where the truck stood as the weight went" (
  outing: Outing,
  jam: Jam,
) {
  hauled = outing.haul(Drive { now: outing.offset }.travel(60, 0))
  place = drawn_zones[jam.place]
  tipped = outing.tip(hauled, "").with_zone(place, hauled.now, hauled.now + 80)
  var drive = tipped.travel(10, outing.left())
  for index, crossing in jam.after {
    drive = crossing.after(drive, if index < jam.keeps_left_for { outing.left() } else { 0 })
  }

  raised = drive.with_tray_up(hauled.now + 20 - jam.lead * 10, drive.now)
  found = raised.travel(300, raised.payload()).loads()
  fate: Fate = if place is some(dump) and plan.is_dump(dump) {
    :dumped(dump)
  } else {
    :tipped_outside_dump
  }

  expect found.map(load => (load.tonnes, load.fate)) == [(outing.weight(), fate)]

  // It's dumping at no other stop.
  for (at, reading) in raised.readings {
    if reading.speed == 0 and found[0].dumping is some(dumping) and dumping.has(at) {
      expect hauled.now <= at < tipped.now
    }
  }
}
