import ./testing/drives { Drive, summary }

test "a haul with a lapse in it weighs the median of all its readings" {
  before = Drive {}.load("S1").travel(140, 204).travel(160, 211)
  expect summary(before.silent(50).travel(100, 201).dump("waste")) == ["204.0 S1 waste"]
}

test "a part load that's topped up weighs what it then hauled" {
  half_full = Drive {}.stand(30, "S1", 50).stand(30, "S1", 100).travel(700, 100)
  full = half_full.stand(30, "S2", 100).stand(30, "S2", 150).stand(30, "S2", 200)
  expect summary(full.travel(400, 200).tip("crusher", 0)) == ["200.0 S1 crusher"]
}

test "a slow loading in no shovel's zone isn't weighed as part of the haul" {
  zone = each("ramp", "S1")
  begun = Drive {}.travel(60, 0, zone).stand(900, zone, 100).stand(60, zone, 200)
  drive = begun.travel(each(0, 100), 200, zone).dump(zone).travel(60, 0, zone)
  expect drive.loads().map(load => load.tonnes) == [200]
}

test "a load that's topped up while the tray stays up weighs what it then hauled" {
  half_full = Drive {}.stand(60, "S1", 100).travel(700, 100)
  full = half_full.stand(30, "S2", 100).stand(60, "S2", 200).travel(400, 200)
  expect summary(full.tip("crusher", 0).with_tray_up(600, full.now + 20)) == ["200.0 S1 crusher"]
}
