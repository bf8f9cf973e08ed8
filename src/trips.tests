import ./testing/drives { Drive, capacity, plan }

fn trip_starts(drive: Drive) -> List<Int> {
  all = stints.condense(drive.readings, capacity)
  cut(all, capacity, plan).map(trip => all[trip.start].first)
}

test "a trip ends when the truck is ready to load, and when it has dumped" {
  expect trip_starts(Drive {}.fetch("S1").dump("crusher").stand(10, "crusher", 0).travel(60, 0))
    == [0, 300, 330, 1120]
}

test "a weight that drops out on the road or at the dump doesn't end a trip" {
  hauling = Drive {}.travel(60, 200).travel(300, 0).travel(60, 200)
  expect trip_starts(hauling.stand(60, "crusher", 0).stand(60, "crusher", 200)) == [0]
}

test "a silence of up to 15 minutes ends a trip only if there's a sign that the load is gone" {
  hauling = Drive {}.travel(60, 200)
  expect trip_starts(hauling.with_gap(900).travel(60, 200)) == [0]
  expect trip_starts(hauling.with_gap(900).travel(60, 200, "S2")) == [0]
  expect trip_starts(hauling.with_gap(901).travel(60, 200, each("ramp", "S2"))) == [0, 951]
  expect trip_starts(hauling.with_gap(900).stand(60, "S1", 200)) == [0, 950]
  expect trip_starts(hauling.travel(20, 0).with_gap(900).travel(60, 200)) == [0, 970]
  expect trip_starts(hauling.raise_tray(10, "crusher", 200).with_gap(900).travel(60, 200))
    == [0, 960]
}
