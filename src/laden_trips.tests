import ./testing/drives { Drive, loaded, summary }

test "a weight that drops out for most of the haul is still one load" {
  drive = Drive {}.load("S1").travel(900, 0).travel(30, 200).dump("crusher").travel(60, 0)
  expect summary(drive) == ["200.0 S1 crusher"]
}

test "a wild weight at a later tip gives a missed dump no destination" {
  drive = loaded().silent(each(60, 600)).travel(300, 0)
  at = drive.now + each(10, 20, 30, 50)
  expect summary(drive.tip("waste", 0).with_weight(180, [at])) == ["200.0 S1 dump_missed"]
}

test "a burst just after a missed dump doesn't carry the load on to a wild weight at a later tip" {
  gone = Drive {}.haul("S1", 200).silent(80).travel(300, 0).tip("waste", 0)
  expect summary(gone.with_weight(180, [520, 530, 840])) == ["200.0 S1 dump_missed"]
}
