import random
import server/scenarios
import ./history { History }
import ./phases { Stretch }
import ./spans { Span }
import ./testing/drives { Drive, capacity, plan, summary, under_shovel }
import ./testing/hourly { counted_hourly, logbook_of, whole_history }
import ./testing/rounds { Hauled, Round, work }
import ./testing/scenes { expect_tonnage }

test "a reading with no zone, in the middle of a loading, doesn't list the load twice"
    with scenarios {
  half_full = under_shovel().stand(40, "S1", 100)
  lost = if each(true, false) {
    half_full.raise_tray(10, "S1", 100)
  } else {
    half_full.stand(10, "S1", 100).with_gap(180)
  }

  drive = lost.without_zone([half_full.now]).stand(60, "S1", 200).travel(300, 200)
  expect_tonnage(drive.tip("crusher", 0), ["S1 crusher 1 200.0"])
}

test "a truck with no zone has left its shovel if it moves, or tips its load" {
  full = Drive {}.travel(60, 0).load("S1")
  for gone in [full.travel(300, 200), full.silent(100), full.silent(600)] {
    tipped = gone.stand(each(0, 20), "pad", 200).dump("pad")
    times = tipped.readings.map(((at, _)) => at).filter(at => at >= full.now)
    expect summary(tipped.without_zone(times).travel(60, 0)) == ["200.0 S1 tipped_outside_dump"]
  }
}

test "one reading with no zone, between two at a shovel, is there whatever the gaps" {
  begun = Drive {}.stand(60, "S1", 100).travel(each(0, 10), 100, "S1").silent(each(0, 60, 1_000))
  lost = begun.raise_tray(10, "S1", 100).without_zone([begun.now]).silent(each(0, 60, 1_000))
  expect summary(lost.stand(60, "S1", 200).travel(300, 200).tip("waste", 0)) == ["200.0 S1 waste"]
}

// Both drives have the same silences. In one, any of the readings that follow a laden truck's first
// under a shovel may have no zone, and then may have the tray up too.
test "a zone that drops out under a shovel changes no load and no phase" (
  rounds: List<Round>,
  seed: u32,
) {
  set_time_limit(5m)
  var rng = random.new(seed), placed = Drive {}, unplaced = Drive {}
  (steady, _) = work(rounds)
  var delay = 0, silent_at = 0
  for index, (at, reading) in steady.readings {
    var lost = reading
    stood = steady.readings[max(index - 1, 0)..=index]
    if stood.all(((_, it)) => it.speed == 0 and it.payload >= 120 and plan.is_shovel(it.zone))
        and index > silent_at + 1
        and rng.below(2) == 0 {
      lost = mine.Reading { ..reading, zone: none, is_tray_raised: rng.below(3) == 0 }
    }

    placed.readings.push((at + delay, reading))
    unplaced.readings.push((at + delay, lost))
    if lost != reading and rng.below(8) == 0 {
      (delay, silent_at) = (delay + rng.below(2_000), index)
    }
  }

  end = steady.now + delay
  (found, real) = (whole_history(unplaced.silent(end)), whole_history(placed.silent(end)))
  expect counted_hourly(unplaced.silent(end)) == real.loads.map(Hauled.new)
  expect found == real
}

test "a truck whose zone is out for hours is at its shovel in every report" {
  begun = Drive {}.travel(60, 0).stand(30, "S1", 0).stand(60, "S1", 100)
  lost = mine.Reading { speed: 0, payload: 100, zone: none, is_tray_raised: false }
  back = begun.report(20_000, lost).silent(2_000).stand(60, "S1", 200).travel(300, 200)
  expect counted_hourly(back.tip("waste", 0))
    == [Hauled { tonnes: 200, shovel: "S1", fate: :dumped("waste"), counted_at: back.now + 20 }]

  waiting = Drive {}.stand(30, "S1", 0).report(40_000, mine.Reading { ..lost, payload: 0 })
  hour = Span { start: 18_000, end: 21_600 }
  expect History.read(logbook_of(waiting), "T1", capacity, plan, hour).during(hour)
    == [Stretch { span: hour, phase: :stopped, site: "S1" }]
}
