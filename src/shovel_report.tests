import server/scenarios
import ./mine
import ./testing/drives { next_in_line, one_cycle, under_shovel }
import ./testing/scenes {
  add_truck, after_driving, contractor, current_shift_start, dispatcher, report, send, with_mine,
}

with scenarios

test "dispatchers see who waited for whom, on each side of a change of shift" {
  with_mine(() => {
    send(add_truck("T1", "acme"), one_cycle(current_shift_start - 700))
    send(add_truck("T2", "bolt"), next_in_line(current_shift_start - 700).travel(610, 200))

    before = dispatcher().get("/shovels?at=2027-02-28T18:00:00Z")
    expect before.json_at("verdict")
      == `{"held_up_by":"shovels","loading_seconds":240,"shovel_waited_seconds":100,"trucks_waited_seconds":180}`
    expect before.int_at("shovels.0.truck_seconds_queuing") == 120

    after = dispatcher().get("/shovels")
    expect after.text_at("verdict.held_up_by") == "trucks"
    expect after.json_at("shovels.0.periods.0")
      == `{"start":"2027-03-01T06:00:00Z","end":"2027-03-01T06:08:20Z","activity":"waiting_for_trucks"}`

    expect dispatcher().get("/shovels?at=2027-03-02T07:00:00Z").int_at("shovels.0.periods.size")
      == 0
    expect contractor("acme").get("/shovels").status() == 403
  })
}

test "a shovel that breaks down over a part load isn't waiting for trucks" {
  tonnes = mine.Tonnes.units(each(1_000, 1_649, 1_650))
  after_driving(under_shovel().stand(1_810, "S1", tonnes), () => {
    reply = report("shovels")
    expect reply.json_at("shovels.0.periods.2")
      == `{"start":"2027-01-04T06:01:30Z","end":"2027-01-04T06:03:30Z","activity":"loading"}`
    expect reply.text_at("shovels.0.periods.3.end") == "2027-01-04T06:31:30Z"
    if tonnes < 165 {
      expect reply.text_at("shovels.0.periods.3.activity") == "idle_with_trucks"
      expect reply.json_at("shovels.0.verdict")
        == `{"held_up_by":"shovels","loading_seconds":120,"shovel_waited_seconds":0,"trucks_waited_seconds":1710}`
    } else {
      expect reply.text_at("shovels.0.periods.3.activity") == "waiting_for_trucks"
      expect reply.json_at("shovels.0.verdict")
        == `{"held_up_by":"trucks","loading_seconds":120,"shovel_waited_seconds":1680,"trucks_waited_seconds":30}`
    }
  })
}
