// These tests run the real server on a simulated network, disk and clock.
import json
import server/scenarios { Reply, TestClient, anonymous, as_user, kill, start }

with scenarios

const dispatcher_token: Str = "token-of-dee-for-tests"

fn with_server(scene: fn()) {
  scenarios.run(main, settings: ["DISPATCHERS=dee:{dispatcher_token}"], scene)
}

fn bearer(name: Str, token: Str) -> TestClient {
  as_user(name).with_header("authorization", "Bearer {token}")
}

fn dispatcher() -> TestClient { bearer("dee", dispatcher_token) }

fn add_zones() {
  for (name, zone) in [
    ("S1", `{"kind":"shovel"}`),
    ("S1-line", `{"kind":"approach","to":"S1"}`),
    ("crusher", `{"kind":"dump"}`),
    ("crusher-line", `{"kind":"approach","to":"crusher"}`),
  ] {
    expect dispatcher().put("/zones/{name}", zone).status() == 200
  }
}

test "zones outlast a crash, and strangers can't see them" {
  with_server(() => {
    add_zones()
    kill()
    start([])
    expect dispatcher().get("/zones").text_at("zones.S1-line.to") == "S1"
    expect anonymous().get("/zones").status() == 401
  })
}

test "an approach has to lead to a shovel or a dump" {
  with_server(() => {
    add_zones()
    for to in ["nowhere", "S1-line", "S1"] {
      approach = json.object().put("kind", "approach").put("to", to).finish()
      expect dispatcher().put("/zones/S1", approach).status() == 400
    }
  })
}

// `kind` is "truck" or "contractor".
fn issue_key(kind: Str, name: Str) -> Reply {
  dispatcher().post("/keys", json.object().object("holder", json.object().put(kind, name)).finish())
}

fn contractor(name: Str) -> TestClient {
  bearer(name, issue_key("contractor", name).text_at("token"))
}

fn put_truck(name: Str, owner: Str, capacity: Int = 200) {
  truck = json.object().put("capacity_tonnes", capacity).put("contractor", owner).finish()
  expect dispatcher().put("/trucks/{name}", truck).status() == 200
}

// Registers a truck, and returns a client that has its key.
fn add_truck(name: Str, owner: Str) -> TestClient {
  put_truck(name, owner)
  bearer(name, issue_key("truck", name).text_at("token"))
}

test "a contractor lists only their own trucks, until their key is revoked" {
  with_server(() => {
    truck = add_truck("T1", "acme")
    put_truck("T2", "bolt")
    expect dispatcher().put("/trucks/T3", `{"capacity_tonnes":90.5}`).status() == 200
    key = issue_key("contractor", "acme")
    acme = bearer("acme", key.text_at("token"))

    expect dispatcher().get("/trucks").int_at("trucks.size") == 3
    expect acme.get("/trucks").body
      == `{"trucks":[{"id":"T1","capacity_tonnes":200.0,"contractor":"acme"}]}`
    expect truck.get("/trucks").status() == 403
    expect acme.put("/trucks/T2", `{"capacity_tonnes":200,"contractor":"acme"}`).status() == 403
    expect not dispatcher().get("/keys").contains(key.text_at("token"))

    expect dispatcher().delete("/keys/{key.text_at("id")}").status() == 204
    expect acme.get("/trucks").status() == 401
  })
}

test "an unregistered truck gets no key" {
  with_server(() => { expect issue_key("truck", "T9").status() == 400 })
}

fn message(at: Str, payload: F64) -> Text {
  json.object()
    .put("at", at)
    .put("speed_kph", 0)
    .put("payload_tonnes", payload)
    .put("tray_raised", false)
    .finish()
}

fn post_messages(truck: TestClient, messages: [Text]) -> Reply {
  truck.post("/readings", "\{\"readings\":[{messages.join(",")}]}")
}

// The server's clock starts at 09:00 on 1 March 2027.
test "bad readings are rejected one by one, and the rest outlast a crash" {
  with_server(() => {
    truck = add_truck("T1", "acme")
    good = message("2027-03-01T08:00:00Z", 12.34)
    reply = post_messages(truck, [
      message("2027-03-01T10:00:00Z", 0.0),
      message("1970-01-01T00:00:09Z", 0.0),
      message("2027-03-01T08:00:01Z", -9999.0),
      good,
      message("2027-03-01T08:00:00.5Z", 50.0),
    ])
    expect reply.int_at("accepted") == 1
    expect List.filled_by(4, i => reply.text_at("rejected.{i}.reason"))
      == ["wrong_clock", "wrong_clock", "out_of_range", "conflicting"]

    kill()
    start([])
    expect post_messages(truck, [good]).body == `{"accepted":0,"repeated":1,"rejected":[]}`
  })
}

test "only a truck posts readings" {
  with_server(() => {
    for client in [dispatcher(), contractor("acme")] {
      expect post_messages(client, [message("2027-03-01T08:00:00Z", 0.0)]).status() == 403
    }
  })
}
