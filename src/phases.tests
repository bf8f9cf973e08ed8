import ./testing/drives { Drive }

test "readings from before a silence don't outvote a brief weight at a shovel" {
  drive = Drive {}.stand(600, "S1", 155).silent(300).stand(20, "S1", 145).travel(300, 145)
  expect drive.timeline().filter(it => it.span.has(900)).map(it => (it.phase, it.site))
    == [(:stopped, some("S1"))]
}
