// These tests run the real server. Truck A carries 220 tonnes, and reports on 4 January 2027 from
// 06:00:00. Its first trip's tray rises at 06:08:30.
import server/scenarios
import ./statements { settled, sign }
import ./testing/drives { Drive }
import ./testing/scenes { after_driving, dispatcher, from, on_the_day, second }

with scenarios

fn report(name: Str) -> json.Doc {
  json.parse(dispatcher().get("/{name}?at={on_the_day("06:00:00")}").body)
}

// The values of these fields, for each item of a list. A time is cut down to its clock.
fn rows(list: json.Node, fields: [Str]) -> List<Text> {
  list.items().map(item => {
    values = fields.map(field => item.at(field).json()).join(" ")
    values.replace("\"", "").replace("2027-01-04T", "").replace("Z", "")
  })
}

// The routes, and then the unresolved loads.
fn tonnage() -> List<Text> {
  reply = report("tonnage")
  rows(reply.at("routes"), ["shovel", "dump", "loads", "tonnes"])
    + rows(reply.at("unresolved"), ["shovel", "reason", "tonnes", "counted_at"])
}

fn cycle_times() -> List<Text> { rows(report("cycles").at("cycles"), ["counted_at"]) }

fn expect_one_load_to_crusher(drive: Drive, counted_at: Str = "06:08:30") {
  after_driving(drive, () => {
    expect tonnage() == ["S1 crusher 1 200.0"]
    expect cycle_times() == [counted_at]
  })
}

fn trips(count: Int) -> Drive {
  var drive = from("06:00:00")
  for _ in 0..count { drive = drive.trip("S1", 200, "crusher") }
  drive
}

fn Drive.in_zone(take self, zone: Text?, first: Str, last: Str) -> Drive {
  @with_zone(zone, second(first), second(last))
}

fn Drive.raised(take self, first: Str, last: Str) -> Drive {
  @with_tray_up(second(first), second(last))
}

test "a shovel's zone in one reading of a tip doesn't pay for the load twice" {
  expect_one_load_to_crusher(trips(1).in_zone("S1", "06:08:40", "06:08:40"))
}

test "one false tray signal, just before a truck drives past a shovel, doesn't split its load" {
  crossed: Text = each("waste", "ramp")
  drive = trips(1).in_zone(crossed, "06:04:50", "06:05:10").in_zone("S2", "06:05:20", "06:05:40")
  expect_one_load_to_crusher(drive.raised("06:05:10", "06:05:10"))
}

test "the loads of a truck whose GPS is out are unresolved, and can be settled and paid for" {
  times: List<Text> = ["06:19:00", "06:29:30", "06:40:00"]
  after_driving(trips(5).in_zone(none, "06:10:30", "06:41:50"), () => {
    expect tonnage()
      == ["S1 crusher 2 400.0"] + times.map(at => "null tipped_outside_dump 200.0 {at}")
    expect cycle_times().size == 5
    expect sign().status() == 409

    for at in times { _ = settled("A", at, `"shovel":"S1","dump":"crusher"`) }
    expect sign().status() == 200
    expect rows(report("statement").at("lines"), ["shovel", "dump", "loads", "tonnes"])
      == ["S1 crusher 5 1000.0"]
  })
}

test "a load counts though its zone sticks, or it's tipped where it was loaded" {
  from_s1: Text = "S1 tipped_outside_dump 200.0 06:19:00"
  cases: List<(Drive, Text)> = [
    (trips(2).in_zone("S1", "06:10:30", "06:20:50"), from_s1),
    (trips(1).trip("S1", 200, "S1"), from_s1),
    (trips(1).trip("ramp", 200, "ramp"), "null tipped_outside_dump 200.0 06:19:00"),
    (trips(1).trip("crusher", 200, "crusher"), "null crusher 1 200.0"),
  ]

  (drive, second_load) = cases[each(0..4)]
  after_driving(drive.trip("S1", 200, "crusher"), () => {
    expect tonnage() == ["S1 crusher 2 400.0", second_load]
    expect cycle_times() == ["06:08:30", "06:19:00", "06:29:30"]
  })
}

test "a tray that stays up doesn't give the load to a dump where the truck only paused" {
  hauling = from("06:00:00")
    .travel(60, 0)
    .stand(30, "S1", 0)
    .stand(40, "S1", 100)
    .stand(60, "S1", 200)
    .travel(100, 200)
  crossed = if each(true, false) {
    hauling.stand(20, "waste", 200)
  } else {
    hauling.travel(20, 200, "waste")
  }

  drive = crossed.travel(180, 200).tip("crusher", 0).raised("06:04:10", "06:09:00")
  expect_one_load_to_crusher(drive, counted_at: "06:08:10")
}

test "a load that's tipped on the road isn't paid for, though the tray is still up in a dump" {
  tipped = trips(1).missing("06:09:10", "06:10:20")
  drive = Drive { ..tipped.in_zone("ramp", "06:08:10", "06:09:00"), now: second("06:09:10") }
  after_driving(drive.travel_raised(60, 0).raise_tray(20, "waste", 0).travel(60, 0), () => {
    expect tonnage() == ["S1 tipped_outside_dump 200.0 06:08:30"]
  })
}

fn Drive.missing(take self, first: Str, last: Str) -> Drive {
  @without(second(first), second(last))
}

test "one wild weight doesn't set the tonnes of a load whose haul wasn't heard" {
  unheard = trips(1).missing("06:03:10", "06:08:10")
  expect_one_load_to_crusher(unheard.with_weight(each(400, 120, 40), [second("06:08:20")]))
}

test "a load that's heard in four readings between two silences is unresolved" {
  (lost_from, is_load) = each(("06:16:40", true), ("06:16:20", true), ("06:16:10", false))
  after_driving(trips(3).missing("06:11:30", "06:15:30").missing(lost_from, "06:20:50"), () => {
    missed: List<Text> = if is_load { ["null dump_missed 200.0 06:21:00"] } else { [] }
    expect tonnage() == ["S1 crusher 2 400.0"] + missed
  })
}
