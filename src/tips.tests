import server/scenarios
import ./testing/drives { Drive, from, second, trips_to_crusher }
import ./testing/scenes { after_driving, expect_one_load_to_crusher, tonnage_rows }

test "a tray that stays up doesn't give the load to a dump where the truck only paused"
    with scenarios {
  hauling = from("06:00:00")
    .travel(60, 0)
    .stand(30, "S1", 0)
    .stand(40, "S1", 100)
    .stand(60, "S1", 200)
    .travel(100, 200)
  crossed = if each(true, false) {
    hauling.stand(20, "waste", 200)
  } else {
    hauling.travel(20, 200, "waste")
  }

  drive = crossed.travel(180, 200).tip("crusher", 0).raised("06:04:10", "06:09:00")
  expect_one_load_to_crusher(drive, counted_at: "06:08:10")
}

test "a load that's tipped on the road isn't paid for, though the tray is still up in a dump"
    with scenarios {
  tipped = trips_to_crusher(1).withholding("06:09:10", "06:10:20")
  drive = Drive { ..tipped.in_zone("ramp", "06:08:10", "06:09:00"), now: second("06:09:10") }
  after_driving(drive.travel_raised(60, 0).raise_tray(20, "waste", 0).travel(60, 0), () => {
    expect tonnage_rows() == ["S1 tipped_outside_dump 200.0 06:08:30"]
  })
}
