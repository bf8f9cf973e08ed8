// These tests run the real server. Truck A carries 220 tonnes, and reports on 4 January 2027 from
// 06:00:00. Its first trip's tray rises at 06:08:30.
import server/scenarios
import ./testing/drives { Drive, from, second, trips_to_crusher }
import ./testing/scenes { after_driving, report, rows, settled, sign, tonnage_rows }

with scenarios

fn cycle_times() -> List<Text> { rows(report("cycles"), "cycles", ["counted_at"]) }

fn expect_one_load_to_crusher(drive: Drive, counted_at: Str = "06:08:30") {
  after_driving(drive, () => {
    expect tonnage_rows() == ["S1 crusher 1 200.0"]
    expect cycle_times() == [counted_at]
  })
}

test "a shovel's zone in one reading of a tip doesn't pay for the load twice" {
  expect_one_load_to_crusher(trips_to_crusher(1).in_zone("S1", "06:08:40", "06:08:40"))
}

test "one false tray signal, just before a truck drives past a shovel, doesn't split its load" {
  crossed: Text = each("waste", "ramp")
  drive = trips_to_crusher(1)
    .in_zone(crossed, "06:04:50", "06:05:10")
    .in_zone("S2", "06:05:20", "06:05:40")
  expect_one_load_to_crusher(drive.raised("06:05:10", "06:05:10"))
}

test "the loads of a truck whose GPS is out are unresolved, and can be settled and paid for" {
  times: List<Text> = ["06:19:00", "06:29:30", "06:40:00"]
  after_driving(trips_to_crusher(5).in_zone(none, "06:10:30", "06:41:50"), () => {
    expect tonnage_rows()
      == ["S1 crusher 2 400.0"] + times.map(at => "null tipped_outside_dump 200.0 {at}")
    expect cycle_times().size == 5
    expect sign().status() == 409

    for at in times { _ = settled("A", at, `"shovel":"S1","dump":"crusher"`) }
    expect sign().status() == 200
    expect rows(report("statement"), "lines", ["shovel", "dump", "loads", "tonnes"])
      == ["S1 crusher 5 1000.0"]
  })
}

test "a load counts though its zone sticks, or it's tipped where it was loaded" {
  from_s1: Text = "S1 tipped_outside_dump 200.0 06:19:00"
  cases: List<(Drive, Text)> = [
    (trips_to_crusher(2).in_zone("S1", "06:10:30", "06:20:50"), from_s1),
    (trips_to_crusher(1).trip("S1", 200, "S1"), from_s1),
    (trips_to_crusher(1).trip("ramp", 200, "ramp"), "null tipped_outside_dump 200.0 06:19:00"),
    (trips_to_crusher(1).trip("crusher", 200, "crusher"), "null crusher 1 200.0"),
  ]

  (drive, second_load) = cases[each(0..4)]
  after_driving(drive.trip("S1", 200, "crusher"), () => {
    expect tonnage_rows() == ["S1 crusher 2 400.0", second_load]
    expect cycle_times() == ["06:08:30", "06:19:00", "06:29:30"]
  })
}

test "a tray that stays up doesn't give the load to a dump where the truck only paused" {
  hauling = from("06:00:00")
    .travel(60, 0)
    .stand(30, "S1", 0)
    .stand(40, "S1", 100)
    .stand(60, "S1", 200)
    .travel(100, 200)
  crossed = if each(true, false) {
    hauling.stand(20, "waste", 200)
  } else {
    hauling.travel(20, 200, "waste")
  }

  drive = crossed.travel(180, 200).tip("crusher", 0).raised("06:04:10", "06:09:00")
  expect_one_load_to_crusher(drive, counted_at: "06:08:10")
}

test "a load that's tipped on the road isn't paid for, though the tray is still up in a dump" {
  tipped = trips_to_crusher(1).withholding("06:09:10", "06:10:20")
  drive = Drive { ..tipped.in_zone("ramp", "06:08:10", "06:09:00"), now: second("06:09:10") }
  after_driving(drive.travel_raised(60, 0).raise_tray(20, "waste", 0).travel(60, 0), () => {
    expect tonnage_rows() == ["S1 tipped_outside_dump 200.0 06:08:30"]
  })
}

test "one wild weight doesn't set the tonnes of a load whose haul wasn't heard" {
  unheard = trips_to_crusher(1).withholding("06:03:10", "06:08:10")
  expect_one_load_to_crusher(unheard.with_weight(each(400, 120, 40), [second("06:08:20")]))
}

test "a load that's heard in four readings between two silences is unresolved" {
  (lost_from, is_load) = each(("06:16:40", true), ("06:16:20", true), ("06:16:10", false))
  after_driving(
    trips_to_crusher(3).withholding("06:11:30", "06:15:30").withholding(lost_from, "06:20:50"),
    () => {
      missed: List<Text> = if is_load { ["null dump_missed 200.0 06:21:00"] } else { [] }
      expect tonnage_rows() == ["S1 crusher 2 400.0"] + missed
    },
  )
}

test "a load that's tipped in a dump's approach is unresolved" {
  after_driving(
    from("06:00:00").trip("S1", 200, "crusher-line").trip("S1", 200, "crusher-line"),
    () => {
      expect tonnage_rows()
        == ["S1 tipped_outside_dump 200.0 06:08:30", "S1 tipped_outside_dump 200.0 06:19:00"]
      expect rows(report("tonnage"), "unresolved", ["last_seen_in"])
        == ["crusher-line", "crusher-line"]
    },
  )
}
