// These tests run the real server. Truck A carries 220 tonnes, and reports on 4 January 2027 from
// 06:00:00. Its first trip's tray rises at 06:08:30.
import server/scenarios
import ./drives { Drive }
import ./main { dispatcher, send }
import ./statements { as_truck, from, on_the_day, register, second, with_mine }

with scenarios

fn report(name: Str) -> json.Doc {
  json.parse(dispatcher().get("/{name}?at={on_the_day("06:00:00")}").body)
}

// The values of these fields, for each item of a list. A time is cut down to its clock.
fn rows(list: json.Node, fields: [Str]) -> List<Text> {
  list.items().map(item => {
    values = fields.map(field => item.at(field).json()).join(" ")
    values.replace("\"", "").replace("2027-01-04T", "").replace("Z", "")
  })
}

// The routes, and then the unresolved loads.
fn tonnage() -> List<Text> {
  reply = report("tonnage")
  rows(reply.at("routes"), ["shovel", "dump", "loads", "tonnes"])
    + rows(reply.at("unresolved"), ["shovel", "reason", "tonnes", "counted_at"])
}

fn cycle_times() -> List<Text> { rows(report("cycles").at("cycles"), ["counted_at"]) }

fn after_driving(drive: Drive, scene: fn()) {
  with_mine(() => {
    register("A", "acme")
    send(as_truck("A"), drive)
    scene()
  })
}

fn expect_one_load_to_crusher(drive: Drive, counted_at: Str = "06:08:30") {
  after_driving(drive, () => {
    expect tonnage() == ["S1 crusher 1 200.0"]
    expect cycle_times() == [counted_at]
  })
}

fn trips(count: Int) -> Drive {
  var drive = from("06:00:00")
  for _ in 0..count { drive = drive.trip("S1", 200, "crusher") }
  drive
}

fn Drive.in_zone(take self, zone: Text?, first: Str, last: Str) -> Drive {
  @with_zone(zone, second(first), second(last))
}

fn Drive.raised(take self, first: Str, last: Str) -> Drive {
  @with_tray_up(second(first), second(last))
}

test "a shovel's zone in one reading of a tip doesn't pay for the load twice" {
  expect_one_load_to_crusher(trips(1).in_zone("S1", "06:08:40", "06:08:40"))
}

test "one false tray signal, just before a truck drives past a shovel, doesn't split its load" {
  crossed: Text = each("waste", "ramp")
  drive = trips(1).in_zone(crossed, "06:04:50", "06:05:10").in_zone("S2", "06:05:20", "06:05:40")
  expect_one_load_to_crusher(drive.raised("06:05:10", "06:05:10"))
}
