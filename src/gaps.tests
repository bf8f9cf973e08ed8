import server/scenarios
import ./testing/drives { Drive, loaded, on_first_haul, summary }
import ./testing/scenes { expect_tonnage }

test "a truck that's back from a long silence with another weight has another load" with scenarios {
  (standing, back_at) = each((0, "08:08:00"), (60, "08:09:00"))
  silent = on_first_haul(150).stand(standing, "ramp", 150).with_gap(7_200)
  expect_tonnage(silent.travel(300, 210).tip("waste", 0), [
    "null waste 1 210.0",
    "S1 dump_missed 150.0 {back_at}",
  ])
}

test "the same weight is the same load after a long silence only if the truck was standing"
    with scenarios {
  (standing, gap) = each((0, 901), (0, 900), (60, 7_200))
  silent = on_first_haul(200).stand(standing, "ramp", 200).with_gap(gap)
  expect_tonnage(
    silent.travel(300, 200).tip("waste", 0),
    if gap == 901 {
      ["null waste 1 200.0", "S1 dump_missed 200.0 06:23:01"]
    } else {
      ["S1 waste 1 200.0"]
    },
  )
}

test "a long silence that begins at a shovel doesn't split a load" {
  begun = Drive {}.stand(60, "S1", 100).travel(each(0, 20), 100, "S1").silent(7_200)
  expect summary(begun.travel(300, 200).tip("waste", 0)) == ["200.0 S1 waste"]
}

test "a load whose tip had begun before a long silence was dumped" {
  tipping = Drive {}.haul("S1", 150).raise_tray(20, "crusher", 150).silent(7_200)
  expect summary(tipping.stand(60, "crusher", 200).tip("crusher", 0))
    == ["150.0 S1 crusher", "200.0 ? crusher"]
  expect summary(tipping.stand(60, "crusher", 100).tip("crusher", 0)) == ["150.0 S1 crusher"]
}

test "a tray that was raised for nothing, before a long silence, gives a load no destination" {
  silent = loaded().raise_tray(20, "crusher", 200).travel(60, 200).silent(7_200)
  expect summary(silent.travel(300, 150).tip("waste", 0))
    == ["200.0 S1 dump_missed", "150.0 ? waste"]
}

test "a parked truck keeps a load that it has just been given, or that's seldom weighed" {
  just_loaded = Drive {}.travel(60, 0).load("stockpile").silent(7_200)
  expect summary(just_loaded.travel(300, 200).tip("waste", 0)) == ["200.0 ? waste"]

  var parked = loaded()
  wild_at = parked.now + 1_200 * each(0..5)
  for _ in 0..5 { parked = parked.stand(10, "yard", 200).with_gap(1_200) }
  drive = parked.travel(300, 200).tip("waste", 0).with_weight(each(0, 120, 350), [wild_at])
  expect summary(drive) == ["200.0 S1 waste"]
}

test "a parked load that's tipped as soon as it's heard again isn't split by a wild weight" {
  silent = loaded().stand(60, "ramp", 200).silent(7_200)
  drive = silent.travel(20, 200, "waste").dump("waste").travel(60, 0)
  expect summary(drive.with_weight(each(0, 350), [silent.now + each(0, 10)])) == ["200.0 S1 waste"]
}
