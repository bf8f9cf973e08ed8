import json
import server/access_test { Customer }
import server/request_search
import server/scenarios
import server/two_worlds
import ./testing/drives { Drive, from }
import ./testing/scenes {
  add_truck, add_zones, bearer, contractor, current_shift_start, dispatcher, messages_of,
  post_messages, register, request_key, rows, send, with_server,
}

with scenarios

test "a contractor lists only their own trucks, until their key is revoked" {
  with_server(() => {
    truck = add_truck("T1", "acme")
    register("T2", "bolt")
    expect dispatcher().put("/trucks/T3", `{"capacity_tonnes":90.5}`).status() == 200
    key = request_key("contractor", "acme")
    acme = bearer("acme", key.text_at("token"))

    expect dispatcher().get("/trucks").int_at("trucks.size") == 3
    expect acme.get("/trucks").body
      == `{"trucks":[{"id":"T1","capacity_tonnes":220.0,"contractor":"acme"}]}`
    expect truck.get("/trucks").status() == 403
    expect acme.put("/trucks/T2", `{"capacity_tonnes":200,"contractor":"acme"}`).status() == 403
    expect not dispatcher().get("/keys").contains(key.text_at("token"))

    expect dispatcher().delete("/keys/{key.text_at("id")}").status() == 204
    expect acme.get("/trucks").status() == 401
  })
}

test "only a truck posts readings" {
  with_server(() => {
    for client in [dispatcher(), contractor("acme")] {
      expect post_messages(client, messages_of(from("08:00:00").travel(10, 0))).status() == 403
    }
  })
}

// A contractor whose truck has a finished load and a settled one in the current shift, and a
// signed one in the last.
fn set_up_contractor(name: Str) -> Customer {
  add_zones()
  truck = add_truck("truck-of-{name}", name)
  send(
    truck,
    Drive { now: current_shift_start - 180 }.load("S1")
      .dump("crusher")
      .load("S1")
      .dump("crusher")
      .load("S1")
      .dump("pad")
      .travel(20, 0),
  )
  (owner, spare_key) = (contractor(name), request_key("contractor", name))
  expect owner.get("/cycles?truck=truck-of-{name}").int_at("cycles.size") == 2
  settlement = json.object()
    .put("truck", "truck-of-{name}")
    .put("counted_at", owner.get("/tonnage").text_at("unresolved.0.counted_at"))
    .put("note", "radioed in by {name}")
    .put("dump", "crusher")
    .finish()
  mistaken = dispatcher().post("/settlements", settlement).text_at("id")
  expect dispatcher().delete("/settlements/{mistaken}").status() == 204
  expect dispatcher().post("/settlements", settlement).status() == 201
  expect dispatcher().post("/statement/sign", `{"at":"2027-02-28T18:00:00Z"}`).status() == 200
  expect owner.get("/statement?at=2027-02-28T18:00:00Z&revision=1").status() == 200
  revoke = dispatcher().new_request("DELETE", "/keys/{spare_key.text_at("id")}", "")
  Customer {
    people: [owner, truck],
    staff: [dispatcher()],
    staff_only: [
      "/zones/*", "PUT /trucks/:id", "/keys/*", "/shovels", "/settlements/*", "/statement/sign",
    ],
    refused: [(owner, "/readings"), (truck, "GET /* except /healthz")],
    leavers: [(bearer("{name}-spare", spare_key.text_at("token")), revoke)],
  }
}

test "each route keeps contractors apart" {
  set_time_limit(5m)
  access_test.run(with_server, set_up_contractor)
}

// A finished load and an unresolved one. Each word that a scene sends is tried in each input, so
// this has as few readings as it can.
fn two_brief_loads(now: Int) -> Drive {
  var drive = Drive { now }
  for zone in ["crusher", "pad"] {
    drive = drive.stand(10, "S1", 200).silent(60).raise_tray(10, zone, 200).travel(10, 0)
  }

  drive
}

// The loads share a route and a shift, but no truck waits for the other, which it would be told.
test "a contractor can't tell what another's truck hauled" {
  set_time_limit(5m)
  two_worlds.run(with_server, worlds => {
    add_zones()
    (own, other) = (add_truck("T1", "acme"), add_truck("T2", "bolt"))
    send(own, two_brief_loads(current_shift_start + 1_000))
    reply = dispatcher().get("/tonnage")
    expect rows(reply, "routes") == ["S1 crusher 1 200.0"]
    expect rows(reply, "unresolved", ["reason", "tonnes"]) == ["tipped_outside_dump 200.0"]
    _ = worlds.secretly(
      owner: contractor("bolt"),
      outsiders: [contractor("acme")],
      () => post_messages(other, messages_of(two_brief_loads(current_shift_start))),
    )

    worlds.also_get(["/cycles?truck=T1", "/cycles?truck=T2"])
  })
}

test "a contractor can't tell that another has a truck" {
  set_time_limit(5m)
  two_worlds.run(with_server, worlds => {
    add_zones()
    own = add_truck("T1", "acme")
    send(own, two_brief_loads(current_shift_start))
    _ = worlds.secretly(
      owner: contractor("bolt"),
      outsiders: [contractor("acme")],
      () => dispatcher().put("/trucks/T2", `{"capacity_tonnes":200,"contractor":"bolt"}`),
    )

    worlds.also_get(["/cycles?truck=T2"])
  })
}

test "no sequence of requests breaks a rule" (seed: request_search.Seed) {
  request_search.run(with_server, seed, set_up_contractor)
}
