import server/scenarios
import ./testing/drives { Drive, capacity, on_first_haul, plan }
import ./testing/scenes { expect_tonnage }

fn trip_starts(drive: Drive) -> List<Int> {
  all = stints.condense(drive.readings, capacity)
  cut(all, capacity, plan).map(trip => all[trip.start].first)
}

test "a trip ends when the truck is ready to load, and when it has dumped" {
  expect trip_starts(Drive {}.fetch("S1").dump("crusher").stand(10, "crusher", 0).travel(60, 0))
    == [0, 300, 330, 1120]
}

test "a weight that drops out on the road or at the dump doesn't end a trip" {
  hauling = Drive {}.travel(60, 200).travel(300, 0).travel(60, 200)
  expect trip_starts(hauling.stand(60, "crusher", 0).stand(60, "crusher", 200)) == [0]
}

test "a silence of up to 15 minutes ends a trip only if there's a sign that the load is gone" {
  hauling = Drive {}.travel(60, 200)
  expect trip_starts(hauling.with_gap(900).travel(60, 200)) == [0]
  expect trip_starts(hauling.with_gap(900).travel(60, 200, "S2")) == [0]
  expect trip_starts(hauling.with_gap(901).travel(60, 200, each("ramp", "S2"))) == [0, 951]
  expect trip_starts(hauling.with_gap(900).stand(60, "S1", 200)) == [0, 950]
  expect trip_starts(hauling.travel(20, 0).with_gap(900).travel(60, 200)) == [0, 970]
  expect trip_starts(hauling.raise_tray(10, "crusher", 200).with_gap(900).travel(60, 200))
    == [0, 960]
}

test "a load that only seems dumped in the crusher counts once, in waste" with scenarios {
  raised = on_first_haul(200).raise_tray(20, "crusher", 200)
  passed = [
    on_first_haul(200).travel(30, 200, "crusher").travel(20, 0, "crusher"),
    raised.stand(20, "crusher", 0),
    raised.with_gap(180),
  ][each(0..3)]
  expect_tonnage(passed.travel(300, 200).tip("waste", 0), ["S1 waste 1 200.0"])
}

test "a load of the same weight, soon after a real dump, is another load" with scenarios {
  tipped = on_first_haul(200).stand(20, "crusher", 200).raise_tray(20, "crusher", 200)
  empty = tipped.raise_tray(20, "crusher", 0).travel(20, 0, "crusher").travel(60, 0)
  expect_tonnage(empty.stand(60, "pad", 200).travel(300, 200).tip("waste", 0), [
    "S1 crusher 1 200.0", "null waste 1 200.0",
  ])
}
