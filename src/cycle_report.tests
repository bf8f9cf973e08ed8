import server/scenarios
import ./testing/drives { next_in_line, one_cycle, second }
import ./testing/scenes { add_truck, contractor, report, send, with_mine }

with scenarios

test "a contractor's cycle shows its queuing, but not the truck that it waited behind" {
  with_mine(() => {
    send(
      add_truck("T2", "bolt"),
      next_in_line(second("06:00:00")).travel(600, 200).dump("crusher").travel(10, 0),
    )
    bolt = contractor("bolt")
    expect report("cycles", bolt).int_at("cycles.0.phase_seconds.queuing") == 0

    send(add_truck("T1", "acme"), one_cycle(second("06:00:00")))
    reply = report("cycles", bolt)
    expect reply.int_at("cycles.size") == 1 and reply.text_at("cycles.0.truck") == "T2"
    expect reply.int_at("cycles.0.seconds") == 1260
    expect reply.json_at("cycles.0.phase_seconds")
      == `{"returning":300,"queuing":120,"loading":120,"hauling":600,"dumping":60,"stopped":60,"unobserved":0}`

    expect report("cycles", bolt, more: "&truck=T1").status() == 404
    expect report("cycles").int_at("cycles.size") == 2
    expect report("cycles", more: "&truck=T1").int_at("cycles.size") == 1
  })
}

test "a cycle keeps its queuing when the truck breaks down for days before it dumps" {
  with_mine(() => {
    days_ago = second("06:00:00") - 3 * 86_400
    send(add_truck("T1", "acme"), one_cycle(days_ago).travel(20_000, 0).fetch("S1").dump("crusher"))
    broken = next_in_line(days_ago).travel(60, 200).stand(10, "ramp", 200).silent(3 * 86_400)
    send(add_truck("T2", "acme"), broken.travel(60, 200).dump("crusher").travel(10, 0))
    reply = report("cycles")
    expect reply.int_at("cycles.size") == 1
      and reply.int_at("cycles.0.phase_seconds.queuing") == 120
  })
}
