// What the tests that run the real server share. It runs on a simulated network, disk and clock,
// which starts at 09:00 on 1 March 2027.
import json
import time
import server/scenarios { Reply, TestClient, as_user }
import ../main
import ../mine
import ../spans { Second }
import ./drives { Drive, on_the_day }

// The shift that's under way began at 06:00.
pub const current_shift_start: Second = 1_803_880_800

const dispatcher_token: Str = "token-of-dee-for-tests"

pub fn with_server(scene: fn()) {
  scenarios.run(main.main, settings: ["DISPATCHERS=dee:{dispatcher_token}"], scene)
}

// Any other zone, such as the ramp, is unlisted.
pub fn add_zones() {
  for (name, zone) in [
    ("S1", `{"kind":"shovel"}`),
    ("S1-line", `{"kind":"approach","to":"S1"}`),
    ("S2", `{"kind":"shovel"}`),
    ("yard", `{"kind":"road"}`),
    ("crusher", `{"kind":"dump"}`),
    ("crusher-line", `{"kind":"approach","to":"crusher"}`),
    ("waste", `{"kind":"dump"}`),
  ] {
    expect dispatcher().put("/zones/{name}", zone).status() == 200
  }
}

pub fn with_mine(scene: fn()) {
  with_server(() => {
    add_zones()
    scene()
  })
}

// The mine has just acme's truck A, which has made this drive.
pub fn after_driving(drive: Drive, scene: fn()) {
  with_mine(() => {
    send(add_truck("A", "acme"), drive)
    scene()
  })
}

pub fn bearer(name: Str, token: Str) -> TestClient {
  as_user(name).with_header("authorization", "Bearer {token}")
}

// `kind` is "truck" or "contractor".
pub fn request_key(kind: Str, name: Str) -> Reply {
  dispatcher().post("/keys", json.object().object("holder", json.object().put(kind, name)).finish())
}

pub fn dispatcher() -> TestClient { bearer("dee", dispatcher_token) }

pub fn contractor(name: Str) -> TestClient {
  bearer(name, request_key("contractor", name).text_at("token"))
}

pub fn as_truck(name: Str) -> TestClient {
  bearer(name, request_key("truck", name).text_at("token"))
}

pub fn register(truck: Str, owner: Text?, capacity: mine.Capacity = 220) {
  form = json.object().put("capacity_tonnes", capacity).put("contractor", owner).finish()
  expect dispatcher().put("/trucks/{truck}", form).status() == 200
}

// Registers a truck of 220 tonnes, and returns a client that has its key.
pub fn add_truck(name: Str, owner: Text?) -> TestClient {
  register(name, owner)
  as_truck(name)
}

data Sent is json.Json {
  at: time.Timestamp,
  speed_kph: mine.Kph,
  payload_tonnes: mine.Tonnes,
  zone: Text?,
  tray_raised: Bool,
}

pub fn messages_of(drive: Drive) -> List<Text> {
  drive.readings.map(((at, reading)) => json.encode(Sent {
    at: spans.timestamp(at),
    speed_kph: reading.speed,
    payload_tonnes: reading.payload,
    zone: reading.zone,
    tray_raised: reading.is_tray_raised,
  }))
}

pub fn post_messages(truck: TestClient, messages: [Text]) -> Reply {
  truck.post("/readings", "\{\"readings\":[{messages.join(",")}]}")
}

pub fn send(truck: TestClient, drive: Drive) {
  for batch in messages_of(drive).chunks(1_000) {
    expect post_messages(truck, batch).int_at("rejected.size") == 0
  }
}

// The report on the shift that has this time on the day.
pub fn report(
  name: Str,
  client: TestClient = dispatcher(),
  at: Str = "06:00:00",
  more: Str = "",
) -> Reply {
  client.get("/{name}?at={on_the_day(at)}{more}")
}

// Each item of one of a reply's lists, as the values of these fields, or else of all its fields.
pub fn rows(reply: Reply, list: Str, fields: [Str] = []) -> List<Text> {
  json.parse(reply.body).at(list).items().map(item => {
    values = if fields.is_empty() {
      item.entries().map(field => field.value.json())
    } else {
      fields.map(field => item.at(field).json())
    }

    briefly(values.join(" ").replace("\"", ""))
  })
}

// Cuts each time on the day down to its clock.
pub fn briefly(row: Str) -> Text {
  row.split(' ')
    .map(word => word.strip_prefix("2027-01-04T")?.strip_suffix("Z") else word)
    .join(" ")
}

// The routes, and then the unresolved loads.
pub fn tonnage_rows(client: TestClient = dispatcher(), at: Str = "06:00:00") -> List<Text> {
  reply = report("tonnage", client, at)
  rows(reply, "routes", ["shovel", "dump", "loads", "tonnes"])
    + rows(reply, "unresolved", ["shovel", "reason", "tonnes", "counted_at"])
}

pub fn expect_tonnage(drive: Drive, expected: List<Text>) {
  after_driving(drive, () => { expect tonnage_rows() == expected })
}

pub fn statement(client: TestClient = dispatcher(), at: Str = "06:00:00", more: Str = "") -> Reply {
  report("statement", client, at, more)
}

pub fn statuses(reply: Reply) -> List<Text> { rows(reply, "settlements", ["status"]) }

// Rulings, as fields of a settlement.
pub const void: Str = `"void":true`
pub const to_waste: Str = `"dump":"waste"`
pub const from_s1: Str = `"shovel":"S1"`

pub fn settle(
  truck: Str,
  clock: Str,
  ruling: Str,
  by: TestClient = dispatcher(),
  note: Str = "radioed",
) -> Reply {
  load = "\"truck\":\"{truck}\",\"counted_at\":\"{on_the_day(clock)}\""
  by.post("/settlements", "\{{load},\"note\":\"{note}\",{ruling}}")
}

// Returns the settlement's id.
pub fn settled(truck: Str, clock: Str, ruling: Str) -> Text {
  reply = settle(truck, clock, ruling)
  expect reply.status() == 201
  reply.text_at("id")
}

pub fn withdraw(id: Str, by: TestClient = dispatcher()) -> Int {
  by.delete("/settlements/{id}").status()
}

pub fn sign(at: Str = "06:00:00", by: TestClient = dispatcher()) -> Reply {
  by.post("/statement/sign", json.object().put("at", on_the_day(at)).finish())
}

pub fn cycle_times() -> List<Text> { rows(report("cycles"), "cycles", ["counted_at"]) }

pub fn expect_one_load_to_crusher(drive: Drive, counted_at: Str = "06:08:30") {
  after_driving(drive, () => {
    expect tonnage_rows() == ["S1 crusher 1 200.0"]
    expect cycle_times() == [counted_at]
  })
}
