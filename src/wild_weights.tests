import server/scenarios
import ./testing/drives { second, trips_to_crusher }
import ./testing/scenes { expect_one_load_to_crusher }

test "one wild weight doesn't set the tonnes of a load whose haul wasn't heard" with scenarios {
  unheard = trips_to_crusher(1).withholding("06:03:10", "06:08:10")
  expect_one_load_to_crusher(unheard.with_weight(each(400, 120, 40), [second("06:08:20")]))
}
