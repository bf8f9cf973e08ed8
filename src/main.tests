// These tests run the real server on a simulated network, disk and clock.
import json
import server/scenarios { Reply, TestClient, anonymous, as_user, kill, start }

with scenarios

const dispatcher_token: Str = "token-of-dee-for-tests"

fn with_server(scene: fn()) {
  scenarios.run(main, settings: ["DISPATCHERS=dee:{dispatcher_token}"], scene)
}

fn bearer(name: Str, token: Str) -> TestClient {
  as_user(name).with_header("authorization", "Bearer {token}")
}

fn dispatcher() -> TestClient { bearer("dee", dispatcher_token) }

fn add_zones() {
  for (name, zone) in [
    ("S1", `{"kind":"shovel"}`),
    ("S1-line", `{"kind":"approach","to":"S1"}`),
    ("crusher", `{"kind":"dump"}`),
    ("crusher-line", `{"kind":"approach","to":"crusher"}`),
  ] {
    expect dispatcher().put("/zones/{name}", zone).status() == 200
  }
}

test "zones outlast a crash, and strangers can't see them" {
  with_server(() => {
    add_zones()
    kill()
    start([])
    expect dispatcher().get("/zones").text_at("zones.S1-line.to") == "S1"
    expect anonymous().get("/zones").status() == 401
  })
}

test "an approach has to lead to a shovel or a dump" {
  with_server(() => {
    add_zones()
    for to in ["nowhere", "S1-line", "S1"] {
      approach = json.object().put("kind", "approach").put("to", to).finish()
      expect dispatcher().put("/zones/S1", approach).status() == 400
    }
  })
}
