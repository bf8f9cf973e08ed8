import server/scenarios
import ./mine { Reading, Tonnes }
import ./testing/drives { Drive, loaded, summary, trips_to_crusher }
import ./testing/outings { Outing, drawn_zones }
import ./testing/scenes { expect_one_load_to_crusher }

test "a shovel's zone in one reading of a tip doesn't pay for the load twice" with scenarios {
  expect_one_load_to_crusher(trips_to_crusher(1).in_zone("S1", "06:08:40", "06:08:40"))
}

test "one false tray signal, just before a truck drives past a shovel, doesn't split its load"
    with scenarios {
  crossed: Text = each("waste", "ramp")
  drive = trips_to_crusher(1)
    .in_zone(crossed, "06:04:50", "06:05:10")
    .in_zone("S2", "06:05:20", "06:05:40")
  expect_one_load_to_crusher(drive.raised("06:05:10", "06:05:10"))
}

test "a load that takes two tips counts once" {
  stuck = loaded().raise_tray(30, "crusher", 120).stand(30, "crusher", 80)
  expect summary(stuck.raise_tray(30, "crusher", 0).travel(60, 0)) == ["200.0 S1 crusher"]
}

test "one low weight between two tips doesn't make the first the dump" {
  stuck = loaded().raise_tray(20, "crusher", 200).stand(10, "crusher", 0).stand(30, "crusher", 200)
  expect stuck.dump("crusher").travel(60, 0).loads().map(it => it.counted_at) == [1110]
  expect summary(stuck.travel(300, 200).dump("waste").travel(60, 0)) == ["200.0 S1 waste"]
}

test "a zone that flickers and a weight that jumps, as the tray comes down, aren't another load" {
  flickering = loaded().dump("crusher").raise_tray(10, "ramp", each(0, 350))
  drive = flickering.raise_tray(10, "crusher", 350).raise_tray(10, "crusher", 0).travel(60, 0)
  expect summary(drive) == ["200.0 S1 crusher"]
}

test "a truck that's only heard at the shovel has a load for each visit" {
  expect summary(Drive {}.load("S1").silent(1500).load("S1"))
    == ["200.0 S1 dump_missed", "200.0 S1 aboard"]
}

test "wild weights as a truck comes to a shovel don't join its load to the last" {
  back = Drive {}.haul("S1", 200).silent(200).travel(300, 50).haul("S2", 180).tip("waste", 0)
  for wild in [
    back.with_weight(300, [920, 930, 940]),
    back.with_weight(300, [920, 940]),
    back.with_weight(300, [920]).with_weight(0, [910, 930]),
  ] {
    expect summary(wild) == ["200.0 S1 dump_missed", "180.0 S2 waste"]
  }
}

test "one low weight as a laden truck comes to a shovel doesn't split its load" {
  half_full = Drive {}.stand(60, "S1", 100).travel(300, 100)
  drive = half_full.stand(30, "S2", 100).stand(60, "S2", 200).travel(400, 200).tip("crusher", 0)
  expect summary(drive.with_weight(0, [each(320, 330, 340, 350)])) == ["200.0 S1 crusher"]
}

test "one false tray signal doesn't split a load that's then topped up, or make it lighter" {
  half_full = Drive {}.stand(60, "S1", 100).travel(700, 100)
  drive = half_full.stand(30, "S2", 100).stand(60, "S2", 200).travel(400, 200).tip("crusher", 0)
  at = each(300, 750, 760)
  expect summary(drive.with_tray_up(at, at)) == ["200.0 S1 crusher"]
}

test "a tip that's cut off by a gap ends its load, if the truck is next heard under a shovel" {
  for (raised_seconds, gap, tonnes) in [(10, 121, 200), (10, 40, 120), (20, 40, 200)] {
    back = loaded().raise_tray(raised_seconds, "crusher", 200).with_gap(gap)
    drive = back.stand(20, "S2", Tonnes.units(tonnes * 10)).stand(60, "S2", 200).travel(300, 200)
    expect summary(drive.tip("waste", 0)) == ["200.0 S1 crusher", "200.0 S2 waste"]
  }
}

// Keeps one reading in each run of this many seconds.
fn Drive.heard_every(take self, seconds: Int) -> Drive {
  @readings.retain(((at, _)) => at % seconds < 10)
  self
}

test "whichever one reading has a wrong zone or tray, each load counts once" (outing: Outing) {
  set_time_limit(5m)
  steady = outing.twice().heard_every(each(10, 60))
  for index, (at, reading) in steady.readings {
    flipped = Reading { ..reading, is_tray_raised: not reading.is_tray_raised }
    for wrong in drawn_zones.map(zone => Reading { ..reading, zone }) + [flipped] {
      var drive = copy steady
      drive.readings[index].1 = wrong
      expect (at, wrong, drive.loads().size) == (at, wrong, 2)
    }
  }
}
