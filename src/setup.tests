import server/scenarios { anonymous, kill, start }
import ./testing/drives { trips_to_crusher }
import ./testing/scenes { after_driving, dispatcher, report, request_key, with_mine, with_server }

with scenarios

test "zones outlast a crash, and strangers can't see them" {
  with_mine(() => {
    kill()
    start([])
    expect dispatcher().get("/zones").text_at("zones.S1-line.to") == "S1"
    expect anonymous().get("/zones").status() == 401
  })
}

test "an approach has to lead to a shovel or a dump" {
  with_mine(() => {
    for to in ["nowhere", "S1-line", "S1"] {
      approach = json.object().put("kind", "approach").put("to", to).finish()
      expect dispatcher().put("/zones/S1", approach).status() == 400
    }
  })
}

test "an unregistered truck gets no key" {
  with_server(() => { expect request_key("truck", "T9").status() == 400 })
}

test "a zone that's listed as a road is like one that isn't listed" {
  drive = trips_to_crusher(1).trip("ramp", 200, "ramp").stand(60, "ramp", 0)
  after_driving(drive, () => {
    names: List<Str> = ["tonnage", "cycles", "shovels"]
    unlisted = names.map(name => report(name).body)
    expect dispatcher().put("/zones/ramp", `{"kind":"road"}`).status() == 200
    expect names.map(name => report(name).body) == unlisted
  })
}
