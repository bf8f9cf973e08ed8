import server/scenarios
import ./testing/drives { trips_to_crusher }
import ./testing/scenes { expect_one_load_to_crusher }

test "a shovel's zone in one reading of a tip doesn't pay for the load twice" with scenarios {
  expect_one_load_to_crusher(trips_to_crusher(1).in_zone("S1", "06:08:40", "06:08:40"))
}

test "one false tray signal, just before a truck drives past a shovel, doesn't split its load"
    with scenarios {
  crossed: Text = each("waste", "ramp")
  drive = trips_to_crusher(1)
    .in_zone(crossed, "06:04:50", "06:05:10")
    .in_zone("S2", "06:05:20", "06:05:40")
  expect_one_load_to_crusher(drive.raised("06:05:10", "06:05:10"))
}
