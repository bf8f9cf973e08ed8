// Long silences, as trips.stet and carryback.stet decide them.
import server/scenarios
import ./testing/drives { Drive, Place, loaded, on_first_haul, summary }
import ./testing/hourly { Offset, counted_hourly }
import ./testing/rounds { Change, Hauled, LoadTonnes, Share }
import ./testing/scenes { expect_tonnage }

test "a truck that's back from a long silence with another weight has another load" with scenarios {
  (standing, back_at) = each((0, "08:08:00"), (60, "08:09:00"))
  silent = on_first_haul(150).stand(standing, "ramp", 150).with_gap(7_200)
  expect_tonnage(silent.travel(300, 210).tip("waste", 0), [
    "null waste 1 210.0",
    "S1 dump_missed 150.0 {back_at}",
  ])
}

test "the same weight is the same load after a long silence only if the truck was standing"
    with scenarios {
  (standing, gap) = each((0, 901), (0, 900), (60, 7_200))
  silent = on_first_haul(200).stand(standing, "ramp", 200).with_gap(gap)
  expect_tonnage(
    silent.travel(300, 200).tip("waste", 0),
    if gap == 901 {
      ["null waste 1 200.0", "S1 dump_missed 200.0 06:23:01"]
    } else {
      ["S1 waste 1 200.0"]
    },
  )
}

test "a long silence that begins at a shovel doesn't split a load" {
  begun = Drive {}.stand(60, "S1", 100).travel(each(0, 20), 100, "S1").silent(7_200)
  expect summary(begun.travel(300, 200).tip("waste", 0)) == ["200.0 S1 waste"]
}

test "a load whose tip had begun before a long silence was dumped" {
  tipping = Drive {}.haul("S1", 150).raise_tray(20, "crusher", 150).silent(7_200)
  expect summary(tipping.stand(60, "crusher", 200).tip("crusher", 0))
    == ["150.0 S1 crusher", "200.0 ? crusher"]
  expect summary(tipping.stand(60, "crusher", 100).tip("crusher", 0)) == ["150.0 S1 crusher"]
}

test "a tray that was raised for nothing, before a long silence, gives a load no destination" {
  silent = loaded().raise_tray(20, "crusher", 200).travel(60, 200).silent(7_200)
  expect summary(silent.travel(300, 150).tip("waste", 0))
    == ["200.0 S1 dump_missed", "150.0 ? waste"]
}

test "a parked truck keeps a load that it has just been given, or that's seldom weighed" {
  just_loaded = Drive {}.travel(60, 0).load("stockpile").silent(7_200)
  expect summary(just_loaded.travel(300, 200).tip("waste", 0)) == ["200.0 ? waste"]

  var parked = loaded()
  wild_at = parked.now + 1_200 * each(0..5)
  for _ in 0..5 { parked = parked.stand(10, "yard", 200).with_gap(1_200) }
  drive = parked.travel(300, 200).tip("waste", 0).with_weight(each(0, 120, 350), [wild_at])
  expect summary(drive) == ["200.0 S1 waste"]
}

test "a parked load that's tipped as soon as it's heard again isn't split by a wild weight" {
  silent = loaded().stand(60, "ramp", 200).silent(7_200)
  drive = silent.travel(20, 200, "waste").dump("waste").travel(60, 0)
  expect summary(drive.with_weight(each(0, 350), [silent.now + each(0, 10)])) == ["200.0 S1 waste"]
}

type Gap = Int where 121 <= it <= 40_000

type Return = near(Change) | other(LoadTonnes)

// A truck falls silent on the haul, and comes back laden.
data Outage {
  offset: Offset,
  tonnes: LoadTonnes,
  from: Place,
  was_standing: Bool,
  gap: Gap,
  to: Place,
  weight: Return,
  left_share: Share,
} where from is not :shovel and to is not :shovel

fn Outage.work(self) -> (Drive, List<Hauled>) {
  first = mine.Tonnes.units(@tonnes * 10)
  second = match @weight {
    :near(change) => first + mine.Tonnes.units(change)
    :other(tonnes) => mine.Tonnes.units(tonnes * 10)
  }

  heard = Drive { now: @offset }.haul("S1", first).travel(60, first, @from.zone)
  silent = heard.stand(if @was_standing { 60 } else { 0 }, @from.zone, first).with_gap(@gap)
  back = silent.travel(60, second, @to.zone).travel(120, second)
  drive = back.tip("waste", mine.Tonnes.units(second.units * @left_share / 1_000))

  tipped = Hauled {
    tonnes: second,
    shovel: none,
    fate: :dumped("waste"),
    counted_at: back.now + 20,
  }

  missed = Hauled { tonnes: first, shovel: "S1", fate: :dump_missed, counted_at: silent.now }
  if @gap <= 900 or (@was_standing and (second - first).abs() < 18) {
    (back.tip("waste", 0), [Hauled { ..tipped, tonnes: first, shovel: "S1" }])
  } else {
    (drive, [missed, tipped])
  }
}

test "a load outlasts a long silence only if it was parked, and each has its own figures" (
  outage: Outage,
) {
  (drive, hauled) = Outage { ..outage, gap: each(outage.gap, 900, 901) }.work()
  expect counted_hourly(drive) == hauled
}

test "no burst of wild weights beside a long silence joins two loads, or splits one" {
  set_time_limit(2m)
  outage = Outage {
    offset: 0,
    tonnes: 150,
    from: each(Place.ramp, :dump_line),
    was_standing: each(false, true),
    gap: 1_000,
    to: :ramp,
    weight: :other(each(150, 200)),
    left_share: 0,
  }

  (steady, hauled) = outage.work()
  back = steady.readings.partition_point(((at, _)) => at < outage.gap)
  (wild, length) = (mine.Tonnes.units(each(0, 600, 3_500)), each(1..=3))
  for start in back - 6..back + 6 {
    // Two low weights before any silence say that the truck was empty.
    if wild == 0 and length > 1 and start < back <= start + length { continue }
    times = steady.readings[start..start + length].map(((at, _)) => at)
    expect (times, counted_hourly(steady.with_weight(wild, times))) == (times, hauled)
  }
}
