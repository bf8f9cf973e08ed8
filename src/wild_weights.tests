import random
import server/scenarios
import ./mine { Tonnes }
import ./spans { Second, Span }
import ./testing/drives { Drive, capacity, loaded, plan, second, summary, trips_to_crusher }
import ./testing/hourly { counted_hourly }
import ./testing/outings { Outing, drawn_zones }
import ./testing/rounds { Ending, Hauled, Idle, Round, work }
import ./testing/scenes { expect_one_load_to_crusher }

test "one wild weight doesn't set the tonnes of a load whose haul wasn't heard" with scenarios {
  unheard = trips_to_crusher(1).withholding("06:03:10", "06:08:10")
  expect_one_load_to_crusher(unheard.with_weight(each(400, 120, 40), [second("06:08:20")]))
}

test "a load that's heard once, on top of carryback, isn't outvoted by that" {
  waiting = Drive {}.haul("S1", 200).tip("crusher", 60).stand(30, "S2", 60)
  drive = waiting.stand(10, "S2", 200).silent(300).raise_tray(10, "waste", 60).travel(300, 60)
  expect summary(drive) == ["200.0 S1 crusher", "200.0 S2 waste"]
}

test "a scale that flickers on and off doesn't vote itself a load" {
  empty = Drive {}.travel(60, 0).stand(30, "S1", 0).travel(600, 0).tip("waste", 0)
  expect summary(empty.with_weight(180, List.filled_by(28, index => 100 + index * 20))) == []
}

test "a load that's heard just once is outvoted, if a bucket and the middle of its tip agree" {
  unheard = Drive {}.stand(60, "S1", 100).silent(300).raise_tray(10, "crusher", 200)
  expect summary(unheard.raise_tray(10, "crusher", 100).travel(60, 0)) == ["100.0 S1 crusher"]
}

test "readings of two loads don't outvote the one between them" {
  begun = Drive {}.stand(40, "S1", 100).stand(10, "S1", 200).silent(500)
  expect summary(begun.stand(40, "S1", 100).stand(60, "S1", 200))
    == ["200.0 S1 dump_missed", "200.0 S1 aboard"]

  back = loaded().silent(300).stand(10, "S2", 100).silent(300)
  expect summary(back.travel(300, 200).tip("waste", 0))
    == ["200.0 S1 dump_missed", "200.0 S2 waste"]
}

test "no burst of wild weights changes a load, however it ends and whatever the truck does next" {
  set_time_limit(5m)
  idle = each(Idle.not_at_all, :tips_out, :passes_shovel)
  first = Round {
    is_from_s1: true,
    tonnes: 180,
    filling: :at_once,
    left_share: each(0, 400),
    ending: each(Ending.all),
    idle,
  }

  (steady, _) = work([first, Round { ..first, is_from_s1: false, idle: :not_at_all }])
  (wild, real) = (Tonnes.units(each(0, 3500)), summary(steady))
  for start in 0..steady.readings.size - 3 {
    for length in 2..=3 {
      times = steady.readings[start..start + length].map(((at, _)) => at)
      expect (times, summary(steady.with_weight(wild, times))) == (times, real)
    }
  }
}

// A weight beside the gap that hid a dump may be the load, or what it left. So that dump is listed
// at the reading after the gap, or else at the wild one or its neighbor.
fn is_beside_gap(at: Second, gap_end: Second, steady: Drive) -> Bool {
  index = steady.readings.partition_point(((time, _)) => time < gap_end)
  steady.readings[index - 2..=index + 2].any(((time, _)) => time == at)
}

test "wild weights that are scattered over a shift change nothing that was hauled" (
  rounds: List<Round>,
  seed: u32,
) {
  set_time_limit(5m)
  var rng = random.new(seed)
  (steady, hauled) = work(rounds)
  counted = counted_hourly(steady.with_wild_weights(apart: 2, edit rng))
  expect counted.size == hauled.size
  for index, load in counted {
    real = hauled[index]
    if real.fate is :dump_missed {
      expect Hauled { ..load, counted_at: real.counted_at } == real
      expect is_beside_gap(load.counted_at, real.counted_at, steady)
    } else {
      expect load == real
    }
  }
}

// Of the readings from a truck's last bucket until its tray rises, it keeps only a few short runs.
fn Drive.glimpsed(take self, unheard: Span, edit rng: random.Rng) -> Drive {
  heard = List.filled_by(rng.below(4), _ => {
    start = unheard.start + rng.below(unheard.seconds())
    Span { start, end: start + 10 + rng.below(30) }
  })

  @readings.retain(((at, _)) => not unheard.has(at) or heard.any(span => span.has(at)))
  self
}

test "however little of a haul is heard, a reading between two of the same weight is outvoted" (
  drawn: Outing,
  seed: u32,
) {
  // Any lighter, and its last two buckets would have the same weight. A stop at a shovel after a
  // silence is one of README.md's limits.
  var outing = Outing { ..drawn, tonnes: max(drawn.tonnes, 140) }
  outing.crossings.retain(it => not (it.stops and plan.is_shovel(drawn_zones[it.zone])))

  var rng = random.new(seed)
  start = Drive { now: outing.offset }.travel(60, 0)
  unheard = Span {
    start: start.now + 80 + 10 * rng.below(6),
    end: outing.haul(start).now + 10 * rng.below(3),
  }

  drive = outing.drive_on(start).glimpsed(unheard, edit rng)
  real = counted_hourly(drive)
  expect real.map(load => load.tonnes) == [outing.weight()]
  for index in 1..drive.readings.size - 1 {
    if drive.readings[index - 1..=index + 1].any(it => it.1.payload != outing.weight()) { continue }
    [(last_at, _), (at, reading), (next_at, next)] =
      drive.readings[index - 1..=index + 1] else panic("there are three")

    // A truck that's unheard on its way to a shovel may really have another load.
    may_be_true = (plan.is_shovel(reading.zone) or plan.is_shovel(next.zone))
      and max(at - last_at, next_at - at) > 30
    for wild in [0, 40, 90, 110, 230, 400, 2_000].map(tonnes => Tonnes.units(tonnes * 10)) {
      // If it agrees with a bucket or the middle of the tip, those two outvote a true reading.
      near = drive.readings[max(index - 2, 0)..].first_items(5).map(it => it.1.payload)
      if wild > 0 and near.any(it => stints.is_same_weight(it, wild, capacity)) { continue }
      if may_be_true and wild <= 240 { continue }
      expect (at, wild, counted_hourly(drive.with_weight(wild, [at]))) == (at, wild, real)
    }
  }
}
