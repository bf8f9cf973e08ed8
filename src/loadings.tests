import server/scenarios
import ./testing/drives { Drive, capacity, from, plan, summary }
import ./testing/hourly { doing_at, whole_history }
import ./testing/rounds { Round, work }
import ./testing/scenes { expect_tonnage }

test "a load whose loading was missed has a shovel only if the truck had just stood at one" {
  waiting = Drive {}.stand(30, "S1", 0)
  expect summary(waiting.silent(300).travel(60, 200).dump("waste")) == ["200.0 S1 waste"]
  expect summary(waiting.silent(900).travel(60, 200).dump("waste")) == ["200.0 ? waste"]
}

test "a shovel is credited for a missed loading for just ten minutes" with scenarios {
  (gap, shovel) = each((600, "S1"), (601, "null"))
  unheard = from("06:00:00").travel(60, 0).stand(30, "S1", 0).with_gap(gap)
  expect_tonnage(unheard.travel(300, 200).tip("crusher", 0), ["{shovel} crusher 1 200.0"])
}

test "a truck that's heard to leave a shovel empty has a minute to show a load from it" {
  (seconds, shovel) = each((50, "S1"), (60, "?"))
  drive = Drive {}.stand(30, "S1", 0).travel(seconds, 0).travel(300, 200)
  expect summary(drive.tip("waste", 0)) == ["200.0 {shovel} waste"]
}

test "a shovel gets no credit for a load that's only tipped in its zone" {
  drive = Drive {}.travel(60, 0).load("stockpile").travel(300, 200).tip("S1", 0)
  expect summary(drive) == ["200.0 ? tipped_outside_dump"]
}

test "parking full, or with the tray up, isn't loading or dumping" {
  parked = Drive {}.load("S1").stand(3600, "S1", 200).travel(60, 200)
  load = parked.dump("waste").raise_tray(3600, "waste", 0).loads()[0]
  expect load.loadings.map(it => it.span) == [Span { start: 0, end: 210 }]
  expect load.dumping == Span { start: 3780, end: 3930 }
}

test "a truck waits for each bucket, and is loading only within two minutes of one" (
  rounds: List<Round>,
) {
  set_time_limit(5m)
  (drive, _) = work(rounds)
  whole = whole_history(drive)
  var rose_at = 0
  for index in 1..drive.readings.size {
    ((earlier, before), (at, reading)) = (drive.readings[index - 1], drive.readings[index])
    if not plan.is_shovel(reading.zone) { continue }
    if reading.payload > before.payload { rose_at = at }
    if at - rose_at >= 120 { expect doing_at(whole, at).map(it => it.0) == [:stopped] }
    if (reading.payload - before.payload) * 100 >= capacity * 9 {
      expect doing_at(whole, at) == [(:loading, reading.zone)]
      if before.speed == 0 {
        expect doing_at(whole, earlier).map(it => it.1) == [reading.zone]
      }
    }
  }
}
