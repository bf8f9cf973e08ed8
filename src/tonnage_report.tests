import server/scenarios { wait }
import ./testing/drives { Drive, from, one_cycle, second }
import ./testing/scenes {
  add_truck, after_driving, contractor, current_shift_start, dispatcher, report, rows, send,
  tonnage_rows, with_mine,
}

with scenarios

test "tonnage goes by route, and a contractor's is that of their own trucks" {
  with_mine(() => {
    send(add_truck("T1", "acme"), one_cycle(second("06:00:00")).fetch("S1").dump("waste"))
    send(add_truck("T2", "bolt"), one_cycle(second("06:03:20")).fetch("stockpile").dump("waste"))
    expect tonnage_rows() == ["S1 crusher 2 400.0", "S1 waste 1 200.0", "null waste 1 200.0"]
    expect tonnage_rows(contractor("acme")) == ["S1 crusher 1 200.0", "S1 waste 1 200.0"]
    expect tonnage_rows(contractor("cole")) == []
  })
}

test "a load that's dumped at the change of shift counts in just one" {
  offset = each(-1, 0)
  with_mine(() => {
    send(add_truck("T1", "acme"), one_cycle(second("18:00:00") + offset - 1050))
    counts = ["06:00:00", "18:00:00"].map(at => report("tonnage", at: at).int_at("routes.size"))
    expect counts == if offset < 0 { [1, 0] } else { [0, 1] }
  })
}

test "a load is unresolved until the messages from its dump turn up" {
  with_mine(() => {
    truck = add_truck("T1", "acme")
    send(truck, from("17:40:00").fetch("S1").silent(300).travel(60, 0))
    expect tonnage_rows() == []
    expect tonnage_rows(at: "18:00:00") == ["S1 dump_missed 200.0 18:02:30"]
    expect tonnage_rows(contractor("bolt"), "18:00:00") == []

    send(truck, one_cycle(second("17:40:00")))
    expect tonnage_rows() == ["S1 crusher 1 200.0"]
    expect tonnage_rows(at: "18:00:00") == []
  })
}

test "a load that's tipped in an unknown zone is unresolved until that's made a dump" {
  with_mine(() => {
    send(add_truck("T1", "acme"), from("06:00:00").fetch("S1").dump("pad").travel(60, 0))
    reply = report("tonnage")
    expect reply.text_at("unresolved.0.reason") == "tipped_outside_dump"
    expect reply.text_at("unresolved.0.last_seen_in") == "pad"

    expect dispatcher().put("/zones/pad", `{"kind":"dump"}`).status() == 200
    expect tonnage_rows() == ["S1 pad 1 200.0"]
  })
}

test "a load on its way becomes unresolved when its truck falls silent" {
  with_mine(() => {
    send(add_truck("T1", "acme"), Drive { now: current_shift_start + 3 * 3600 - 1050 }.fetch("S1"))
    expect dispatcher().get("/tonnage").int_at("unresolved.size") == 0
    wait(11m)
    expect dispatcher().get("/tonnage").text_at("unresolved.0.reason") == "aboard"
  })
}

test "a load that's tipped in a dump's approach is unresolved" {
  after_driving(
    from("06:00:00").trip("S1", 200, "crusher-line").trip("S1", 200, "crusher-line"),
    () => {
      expect tonnage_rows()
        == ["S1 tipped_outside_dump 200.0 06:08:30", "S1 tipped_outside_dump 200.0 06:19:00"]
      expect rows(report("tonnage"), "unresolved", ["last_seen_in"])
        == ["crusher-line", "crusher-line"]
    },
  )
}
