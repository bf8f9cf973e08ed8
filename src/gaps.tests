import server/scenarios
import ./testing/drives { on_first_haul }
import ./testing/scenes { expect_tonnage }

test "a truck that's back from a long silence with another weight has another load" with scenarios {
  (standing, back_at) = each((0, "08:08:00"), (60, "08:09:00"))
  silent = on_first_haul(150).stand(standing, "ramp", 150).with_gap(7_200)
  expect_tonnage(silent.travel(300, 210).tip("waste", 0), [
    "null waste 1 210.0",
    "S1 dump_missed 150.0 {back_at}",
  ])
}

test "the same weight is the same load after a long silence only if the truck was standing"
    with scenarios {
  (standing, gap) = each((0, 901), (0, 900), (60, 7_200))
  silent = on_first_haul(200).stand(standing, "ramp", 200).with_gap(gap)
  expect_tonnage(
    silent.travel(300, 200).tip("waste", 0),
    if gap == 901 {
      ["null waste 1 200.0", "S1 dump_missed 200.0 06:23:01"]
    } else {
      ["S1 waste 1 200.0"]
    },
  )
}
