import server/scenarios
import ./testing/drives { Drive, trips_to_crusher }
import ./testing/scenes { after_driving, cycle_times, report, rows, settled, sign, tonnage_rows }

test "the loads of a truck whose GPS is out are unresolved, and can be settled and paid for"
    with scenarios {
  times: List<Text> = ["06:19:00", "06:29:30", "06:40:00"]
  after_driving(trips_to_crusher(5).in_zone(none, "06:10:30", "06:41:50"), () => {
    expect tonnage_rows()
      == ["S1 crusher 2 400.0"] + times.map(at => "null tipped_outside_dump 200.0 {at}")
    expect cycle_times().size == 5
    expect sign().status() == 409

    for at in times { _ = settled("A", at, `"shovel":"S1","dump":"crusher"`) }
    expect sign().status() == 200
    expect rows(report("statement"), "lines", ["shovel", "dump", "loads", "tonnes"])
      == ["S1 crusher 5 1000.0"]
  })
}

test "a load counts though its zone sticks, or it's tipped where it was loaded" with scenarios {
  from_s1: Text = "S1 tipped_outside_dump 200.0 06:19:00"
  cases: List<(Drive, Text)> = [
    (trips_to_crusher(2).in_zone("S1", "06:10:30", "06:20:50"), from_s1),
    (trips_to_crusher(1).trip("S1", 200, "S1"), from_s1),
    (trips_to_crusher(1).trip("ramp", 200, "ramp"), "null tipped_outside_dump 200.0 06:19:00"),
    (trips_to_crusher(1).trip("crusher", 200, "crusher"), "null crusher 1 200.0"),
  ]

  (drive, second_load) = cases[each(0..4)]
  after_driving(drive.trip("S1", 200, "crusher"), () => {
    expect tonnage_rows() == ["S1 crusher 2 400.0", second_load]
    expect cycle_times() == ["06:08:30", "06:19:00", "06:29:30"]
  })
}

test "a load that's heard in four readings between two silences is unresolved" with scenarios {
  (lost_from, is_load) = each(("06:16:40", true), ("06:16:20", true), ("06:16:10", false))
  after_driving(
    trips_to_crusher(3).withholding("06:11:30", "06:15:30").withholding(lost_from, "06:20:50"),
    () => {
      missed: List<Text> = if is_load { ["null dump_missed 200.0 06:21:00"] } else { [] }
      expect tonnage_rows() == ["S1 crusher 2 400.0"] + missed
    },
  )
}
