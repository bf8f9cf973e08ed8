import ./testing/drives { Drive, capacity }

test "a steady haul is one stint, at its median weight" {
  drive = Drive {}.travel(30, 190).travel(10, 320).travel(30, 204).travel(10, 170)
  expect condense(drive.readings, capacity).map(it => (it.first, it.last, it.payload))
    == [(0, 70, 204)]
}

test "each bucket, and each silence, begins a stint" {
  drive = Drive {}.load("S1").silent(110).stand(10, "S1", 200).silent(111).stand(10, "S1", 200)
  expect condense(drive.readings, capacity).map(it => it.first) == [0, 30, 60, 90, 351]
}

test "every reading is in one stint" (steps: List<(u8, u8, Bool)>) {
  var drive = Drive {}
  for (seconds, payload, is_stopped) in steps {
    tonnes = Tonnes.units(Int(payload) * 10)
    drive = if is_stopped {
      drive.stand(seconds, "S1", tonnes)
    } else {
      drive.travel(seconds, tonnes)
    }
  }

  stints = condense(drive.readings, capacity)
  expect stints.sum(it => it.reading_count) == drive.readings.size
  for (at, _) in drive.readings { expect stints.count(it => it.first <= at <= it.last) == 1 }
}

test "a lapse on the move begins a stint, unless the weight is plainly the same" {
  drive = Drive {}.travel(100, 200).silent(80).travel(50, 205).silent(80).travel(300, 40)
  expect condense(drive.readings, capacity).map(it => (it.first, it.payload))
    == [(0, 200), (310, 40)]

  brief = Drive {}.travel(100, 200).silent(80).travel(40, 205).travel(300, 0)
  expect condense(brief.readings, capacity).map(it => it.first) == [0, 180, 220]
}

test "two laden readings that disagree are two stints, even on the move" {
  expect condense(Drive {}.travel(10, 200).travel(10, 400).readings, capacity).map(it => it.payload)
    == [200, 400]
}
