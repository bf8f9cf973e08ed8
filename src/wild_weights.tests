import server/scenarios
import ./mine { Tonnes }
import ./testing/drives { Drive, loaded, second, summary, trips_to_crusher }
import ./testing/rounds
import ./testing/scenes { expect_one_load_to_crusher }

test "one wild weight doesn't set the tonnes of a load whose haul wasn't heard" with scenarios {
  unheard = trips_to_crusher(1).withholding("06:03:10", "06:08:10")
  expect_one_load_to_crusher(unheard.with_weight(each(400, 120, 40), [second("06:08:20")]))
}

test "a load that's heard once, on top of carryback, isn't outvoted by that" {
  waiting = Drive {}.haul("S1", 200).tip("crusher", 60).stand(30, "S2", 60)
  drive = waiting.stand(10, "S2", 200).silent(300).raise_tray(10, "waste", 60).travel(300, 60)
  expect summary(drive) == ["200.0 S1 crusher", "200.0 S2 waste"]
}

test "a scale that flickers on and off doesn't vote itself a load" {
  empty = Drive {}.travel(60, 0).stand(30, "S1", 0).travel(600, 0).tip("waste", 0)
  expect summary(empty.with_weight(180, List.filled_by(28, index => 100 + index * 20))) == []
}

test "a load that's heard just once is outvoted, if a bucket and the middle of its tip agree" {
  unheard = Drive {}.stand(60, "S1", 100).silent(300).raise_tray(10, "crusher", 200)
  expect summary(unheard.raise_tray(10, "crusher", 100).travel(60, 0)) == ["100.0 S1 crusher"]
}

test "readings of two loads don't outvote the one between them" {
  begun = Drive {}.stand(40, "S1", 100).stand(10, "S1", 200).silent(500)
  expect summary(begun.stand(40, "S1", 100).stand(60, "S1", 200))
    == ["200.0 S1 dump_missed", "200.0 S1 aboard"]

  back = loaded().silent(300).stand(10, "S2", 100).silent(300)
  expect summary(back.travel(300, 200).tip("waste", 0))
    == ["200.0 S1 dump_missed", "200.0 S2 waste"]
}

test "no burst of wild weights changes a load, however it ends and whatever the truck does next" {
  set_time_limit(5m)
  idle = each(rounds.Idle.not_at_all, :tips_out, :passes_shovel)
  first = rounds.Round {
    is_from_s1: true,
    tonnes: 180,
    filling: :at_once,
    left_share: each(0, 400),
    ending: each(rounds.Ending.all),
    idle,
  }

  (steady, _) = rounds.work([first, rounds.Round { ..first, is_from_s1: false, idle: :not_at_all }])
  (wild, real) = (Tonnes.units(each(0, 3500)), summary(steady))
  for start in 0..steady.readings.size - 3 {
    for length in 2..=3 {
      times = steady.readings[start..start + length].map(((at, _)) => at)
      expect (times, summary(steady.with_weight(wild, times))) == (times, real)
    }
  }
}
