import server/scenarios
import ./testing/drives { Drive, summary, under_shovel }
import ./testing/scenes { expect_tonnage }

test "a reading with no zone, in the middle of a loading, doesn't list the load twice"
    with scenarios {
  half_full = under_shovel().stand(40, "S1", 100)
  lost = if each(true, false) {
    half_full.raise_tray(10, "S1", 100)
  } else {
    half_full.stand(10, "S1", 100).with_gap(180)
  }

  drive = lost.without_zone([half_full.now]).stand(60, "S1", 200).travel(300, 200)
  expect_tonnage(drive.tip("crusher", 0), ["S1 crusher 1 200.0"])
}

test "a truck with no zone has left its shovel if it moves, or tips its load" {
  full = Drive {}.travel(60, 0).load("S1")
  for gone in [full.travel(300, 200), full.silent(100), full.silent(600)] {
    tipped = gone.stand(each(0, 20), "pad", 200).dump("pad")
    times = tipped.readings.map(((at, _)) => at).filter(at => at >= full.now)
    expect summary(tipped.without_zone(times).travel(60, 0)) == ["200.0 S1 tipped_outside_dump"]
  }
}

test "one reading with no zone, between two at a shovel, is there whatever the gaps" {
  begun = Drive {}.stand(60, "S1", 100).travel(each(0, 10), 100, "S1").silent(each(0, 60, 1_000))
  lost = begun.raise_tray(10, "S1", 100).without_zone([begun.now]).silent(each(0, 60, 1_000))
  expect summary(lost.stand(60, "S1", 200).travel(300, 200).tip("waste", 0)) == ["200.0 S1 waste"]
}
