import random
import tasks
import server/scenarios
import ./history { History }
import ./loads { Load }
import ./spans { Span }
import ./testing/drives { Drive, capacity, from, plan, summary }
import ./testing/hourly { logbook_of }
import ./testing/rounds { Hauled, Round, work }
import ./testing/scenes { add_truck, after_driving, report, send, tonnage_rows }

// It has hauled 200 t from S1 for five minutes, and the time is 430.
fn hauling() -> Drive { Drive {}.haul("S1", 200) }

const first_load: Text = "200.0 S1 crusher"

test "the limit is half of the haul's median, even for an overloaded truck" {
  uneven = Drive {}.haul("S1", 280).stand(10, "ramp", 260).travel(600, 260).stand(10, "ramp", 350)
  arrived = uneven.stand(10, "crusher", 260)
  expect summary(arrived.tip("crusher", 129.9)) == ["260.0 S1 crusher"]
  expect summary(arrived.tip("crusher", 130)) == ["260.0 S1 aboard"]
}

test "a truck that's last heard at its tip has dumped" {
  tipped = hauling().raise_tray(20, "crusher", 200).raise_tray(20, "crusher", 60)
  expect summary(tipped.stand(each(0, 20, 3600), "crusher", 60)) == [first_load]
  expect summary(tipped.stand(20, "crusher", 60).silent(900).travel(300, 180).tip("waste", 60))
    == [first_load, "180.0 ? waste"]
}

test "two tips in one visit are one load, which weighs what was hauled" {
  stuck = hauling().raise_tray(20, "crusher", 200).travel(20, 80, "crusher")
  drive = stuck.stand(each(20, 900), "crusher", 80).tip("crusher", each(0, 40))
  expect summary(drive) == [first_load]
}

test "a tip in the dump next door is another visit" {
  stuck = hauling().raise_tray(20, "crusher", 200).stand(20, "crusher", 80)
  expect summary(stuck.tip("waste", 0)) == [first_load]
}

test "a weight that halves inside a dump was dumped there, even if the tray wasn't seen" {
  drive = hauling().stand(20, "crusher", 200).stand(20, "crusher", 60).travel(300, 60)
  expect summary(drive.tip("waste", 0)) == [first_load]
}

test "a truck that brings under half of its load back to a shovel has a missed dump" {
  at_shovel = Drive {}.load("S1")
  for back in [
    hauling().silent(900).stand(10, "S2", 60),
    hauling().stand(20, "pad", 200).stand(20, "pad", 60).travel(900, 60),
    at_shovel.silent(900).travel(900, 60),
  ] {
    expect summary(back.haul("S2", 180).tip("waste", 0))
      == ["200.0 S1 dump_missed", "180.0 S2 waste"]
  }
}

test "tipping out carryback gives a missed dump no destination" {
  drive = hauling().silent(each(60, 900)).travel(each(30, 600), 60).tip("waste", 0)
  expect summary(drive) == ["200.0 S1 dump_missed"]
}

test "carryback whose weight drops out and comes back isn't a load" {
  drive = hauling().tip("crusher", 60).travel(900, 0).travel(300, 60).tip("waste", 0)
  expect summary(drive) == [first_load]
}

test "a small load counts once carryback that weighed as much has gone" {
  stuck = hauling().tip("crusher", 90)
  for lighter in [stuck.tip("waste", 40), stuck.travel(200, 0), stuck.stand(30, "S2", 40)] {
    drive = lighter.stand(100, "S2", 90).travel(300, 90).tip("waste", 0)
    expect summary(drive) == [first_load, "90.0 S2 waste"]
  }
}

test "a truck that's first heard with carryback has all its loads counted" {
  var drive = Drive {}.travel(3000, 60)
  zone = each("S1", "stockpile")
  for _ in 0..3 { drive = drive.haul(zone, 200).tip("crusher", 60) }
  expect drive.loads().map(load => load.dump()) == ["crusher", "crusher", "crusher"]
}

test "a wild weight just before a silence doesn't make a load look like carryback" {
  drive = Drive {}.load("S1").stand(10, "S1", 2000).silent(300).travel(300, 200)
  expect summary(drive.tip("crusher", 0)) == [first_load]
}

test "a low weight that comes back on the haul is the same load" {
  drive = hauling().silent(each(0, 60, 600)).stand(300, "ramp", 60).stand(20, "ramp", 200)
  expect summary(drive.travel(300, 200).tip("crusher", 60)) == [first_load]
}

test "one reading for each phase is enough" {
  gap = each(50, 290)
  var drive = Drive {}
  for _ in 0..2 {
    drive = drive.stand(10, "S1", 200).silent(gap).travel(10, 200).silent(gap)
    drive = drive.raise_tray(10, "crusher", 60).silent(gap).travel(10, 60).silent(gap)
  }

  expect summary(drive) == [first_load, first_load]
}

test "a truck that's never clean has a fresh start in each cycle, so reports read little" {
  var drive = hauling().tip("crusher", 60)
  for _ in 0..5 { drive = drive.haul("S1", 200).tip("crusher", 60) }
  all = stints.condense(drive.readings, capacity)
  expect Set.of(fresh_starts(all, capacity, plan).map(index => all[index].first / 810)).size >= 5
}

test "carryback that seems a bucket heavier, away from any shovel, is still carryback" {
  for (gone, load) in [
    (hauling().tip("crusher", 60), first_load),
    (hauling().silent(900).travel(300, 60), "200.0 S1 dump_missed"),
  ] {
    parked = gone.stand(600, "yard", 60).stand(90, "yard", 80).stand(600, "yard", 60)
    expect summary(parked.travel(100, 60)) == [load]
  }
}

test "a high weight and a low one on the way to the shovel don't turn carryback into a load" {
  returning = hauling().tip("crusher", 70).travel(10, 900).travel(10, 0)
  expect summary(returning.stand(90, "S1", 70).travel(300, 70)) == [first_load]
}

test "an everyday trip is a plain dump, so the claim on those isn't empty" {
  tipped = hauling().raise_tray(20, "crusher", 200).raise_tray(20, "crusher", 60)
  all = stints.condense(tipped.travel(300, 60).stand(30, "S1", 60).readings, capacity)
  claim is_plain_dump(all, loaded: 2, away: 6, capacity, plan)
}

test "wild weights just before a lapse don't make the next load look like carryback" {
  waiting = Drive {}.travel(300, 0).stand(60, "S1-line", 0).with_weight(290, [320, 350])
  expect summary(waiting.silent(100).travel(300, 130).tip("crusher", 0)) == ["130.0 ? crusher"]
}

test "a parked truck whose scale gives noise is quick to mark" {
  set_time_limit(2m)
  var rng = random.new(1), drive = hauling()
  for at in drive.now..drive.now + 60_000 {
    payload = Tonnes.units(rng.below(20_000))
    drive.readings.push(
      (at, mine.Reading { speed: 0, payload, zone: "yard", is_tray_raised: false })
    )
  }

  expect tasks.isolated(limits: tasks.Limits { cpu: :total(3s) }, () => drive.loads()) succeeds
}

test "a load that comes out of a long silence has its own half" {
  heavier = Drive {}.haul("S1", 130).silent(7_200).travel(100, 200)
  expect summary(heavier.tip("waste", 99)) == ["130.0 S1 dump_missed", "200.0 ? waste"]
  lighter = hauling().travel(600, 200).silent(7_200).travel(400, 130)
  expect summary(lighter.tip("waste", 65)) == ["200.0 S1 dump_missed", "130.0 ? aboard"]
}

test "a truck whose zone sticks at a dump has each of its loads, whatever stays in its tray" {
  left = Tonnes.units(each(600, 900, 999))
  drive = hauling().tip("crusher", left).haul("S1", 200).tip("crusher", left)
  expect summary(drive.with_zone("waste", 0, drive.now)) == ["200.0 ? waste", "200.0 ? waste"]

  // It comes unstuck, at a stockpile, just before the first bucket.
  unstuck = drive.with_zone("waste", 0, 820).with_zone("stockpile", 830, 930)
  expect summary(unstuck) == ["200.0 ? waste", "200.0 ? crusher"]
}

// The first of two trips leaves `left` in the tray. Each takes 810 seconds.
fn two_trips(left: mine.Tonnes, clock: Str = "06:00:00", first_tip: Str = "crusher") -> Drive {
  from(clock).haul("S1", 200).tip(first_tip, left).haul("S2", 230).tip("waste", 0)
}

test "a load is dumped though under half of it sticks, and the truck is then empty" with scenarios {
  left = mine.Tonnes.units(each(300, 400, 600, 999))
  after_driving(two_trips(left), () => {
    expect tonnage_rows() == ["S1 crusher 1 200.0", "S2 waste 1 230.0"]
    reply = report("cycles")
    expect reply.int_at("cycles.1.seconds") == 810
    expect reply.json_at("cycles.1.phase_seconds")
      == `{"returning":320,"queuing":0,"loading":100,"hauling":300,"dumping":40,"stopped":50,"unobserved":0}`
  })
}

test "a truck that drives away with half of its load still has it aboard" with scenarios {
  after_driving(two_trips(100), () => { expect tonnage_rows() == ["S1 waste 1 200.0"] })
}

test "a truck that's never clean has all its loads counted" with scenarios {
  var drive = from("06:00:00")
  for _ in 0..10 { drive = drive.haul("S1", 200).tip("crusher", 60) }
  after_driving(drive, () => { expect tonnage_rows() == ["S1 crusher 10 2000.0"] })
}

test "a truck with only carryback queues for a shovel" with scenarios {
  after_driving(two_trips(40), () => {
    send(add_truck("B", "acme"), from("06:11:50").haul("S2", 200).tip("crusher", 0))
    reply = report("cycles", more: "&truck=A")
    expect reply.int_at("cycles.1.phase_seconds.queuing") == 30
    expect reply.int_at("cycles.1.phase_seconds.stopped") == 20
    shovels = report("shovels")
    expect shovels.text_at("shovels.1.id") == "S2"
    expect shovels.int_at("shovels.1.truck_seconds_queuing") == 30
  })
}

test "a load that leaves carryback outside a dump is unresolved" with scenarios {
  after_driving(two_trips(40, first_tip: "pad"), () => {
    expect tonnage_rows() == ["S2 waste 1 230.0", "S1 tipped_outside_dump 200.0 06:07:30"]
  })
}

// The second gap is too short to be a silence, and the truck is on the ramp at both its ends.
test "a load whose dump was missed is unresolved, though it left carryback" with scenarios {
  (last_lost, gone_by) = each(("06:10:20", "06:10:30"), ("06:08:20", "06:08:30"))
  after_driving(two_trips(40).withholding("06:07:10", last_lost), () => {
    expect tonnage_rows() == ["S2 waste 1 230.0", "S1 dump_missed 200.0 {gone_by}"]
  })
}

test "a load that leaves carryback counts in the shift when it was tipped" with scenarios {
  after_driving(two_trips(40, clock: "17:50:00"), () => {
    expect tonnage_rows() == ["S1 crusher 1 200.0"]
    expect tonnage_rows(at: "18:00:00") == ["S2 waste 1 230.0"]
  })
}

test "carryback that's tipped out later isn't a load" with scenarios {
  left: mine.Tonnes = each(60, 40)
  after_driving(from("06:00:00").haul("S1", 200).tip("crusher", left).tip("waste", 0), () => {
    expect tonnage_rows() == ["S1 crusher 1 200.0"]
  })
}

test "carryback that's heard between two silences isn't a load" {
  sticky = Drive {}.haul("S1", 200).tip("crusher", 60).travel(each(0, 60), 0).silent(300)
  expect summary(sticky.travel(40, 60).silent(300).travel(60, 0)) == ["200.0 S1 crusher"]
}

test "a wild weight just after a lapse doesn't hide the dump that was missed in it" {
  drive = Drive {}.haul("S1", 200).silent(80).travel(10, 200).travel(100, 60).tip("waste", 0)
  expect summary(drive) == ["200.0 S1 dump_missed"]
}

test "each load counts once, where and when it went, and what sticks changes no cycle" (
  rounds: List<Round>,
) {
  set_time_limit(20m)
  (sticky, hauled) = work(rounds)
  (clean, _) = work(rounds, scraped: capacity)
  (sticky_book, clean_book) = (logbook_of(sticky), logbook_of(clean))
  var counted = List<Load>()
  for start in 0..sticky.now by 3600 {
    hour = Span { start, end: start + 3600 }
    found = History.read(sticky_book, "T1", capacity, plan, hour)
    as_if_clean = History.read(clean_book, "T1", capacity, plan, hour)
    counted.append(found.loads.filter(load => hour.has(load.counted_at)))
    expect found.cycles_in(hour, []).map(cycle => (cycle.span, cycle.phases))
      == as_if_clean.cycles_in(hour, []).map(cycle => (cycle.span, cycle.phases))
    expect found.during(hour) == as_if_clean.during(hour)
  }

  expect counted.map(Hauled.new) == hauled
}
