import server/scenarios
import ./testing/drives { under_shovel }
import ./testing/scenes { expect_tonnage }

test "a reading with no zone, in the middle of a loading, doesn't list the load twice"
    with scenarios {
  half_full = under_shovel().stand(40, "S1", 100)
  lost = if each(true, false) {
    half_full.raise_tray(10, "S1", 100)
  } else {
    half_full.stand(10, "S1", 100).with_gap(180)
  }

  drive = lost.without_zone([half_full.now]).stand(60, "S1", 200).travel(300, 200)
  expect_tonnage(drive.tip("crusher", 0), ["S1 crusher 1 200.0"])
}
