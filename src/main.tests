// These tests run the real server on a simulated network, disk and clock.
import tasks
import server/scenarios { start, wait }
import ./mine
import ./testing/drives { Drive, from, next_in_line, one_cycle, second }
import ./testing/scenes {
  add_truck, after_driving, contractor, current_shift_start, dispatcher, expect_tonnage, report,
  send, tonnage_rows, with_mine, with_server,
}

with scenarios

test "a contractor's cycle shows its queuing, but not the truck that it waited behind" {
  with_mine(() => {
    send(
      add_truck("T2", "bolt"),
      next_in_line(second("06:00:00")).travel(600, 200).dump("crusher").travel(10, 0),
    )
    bolt = contractor("bolt")
    expect report("cycles", bolt).int_at("cycles.0.phase_seconds.queuing") == 0

    send(add_truck("T1", "acme"), one_cycle(second("06:00:00")))
    reply = report("cycles", bolt)
    expect reply.int_at("cycles.size") == 1 and reply.text_at("cycles.0.truck") == "T2"
    expect reply.int_at("cycles.0.seconds") == 1260
    expect reply.json_at("cycles.0.phase_seconds")
      == `{"returning":300,"queuing":120,"loading":120,"hauling":600,"dumping":60,"stopped":60,"unobserved":0}`

    expect report("cycles", bolt, more: "&truck=T1").status() == 404
    expect report("cycles").int_at("cycles.size") == 2
    expect report("cycles", more: "&truck=T1").int_at("cycles.size") == 1
  })
}

test "a cycle keeps its queuing when the truck breaks down for days before it dumps" {
  with_mine(() => {
    days_ago = second("06:00:00") - 3 * 86_400
    send(add_truck("T1", "acme"), one_cycle(days_ago).travel(20_000, 0).fetch("S1").dump("crusher"))
    broken = next_in_line(days_ago).travel(60, 200).stand(10, "ramp", 200).silent(3 * 86_400)
    send(add_truck("T2", "acme"), broken.travel(60, 200).dump("crusher").travel(10, 0))
    reply = report("cycles")
    expect reply.int_at("cycles.size") == 1
      and reply.int_at("cycles.0.phase_seconds.queuing") == 120
  })
}

test "shifts follow the settings, and a time far outside them is refused" {
  with_server(() => {
    start(["TIME_ZONE=Australia/Perth", "SHIFT_STARTS=07:00,15:00,23:00"])
    expect dispatcher().get("/cycles").json_at("shift")
      == `{"start":"2027-03-01T07:00:00Z","end":"2027-03-01T15:00:00Z"}`
    for at in ["0000-01-01T00:00:00Z", "9999-12-31T23:59:59Z"] {
      expect dispatcher().get("/cycles?at={at}").status() == 400
    }
  })
}

test "tonnage goes by route, and a contractor's is that of their own trucks" {
  with_mine(() => {
    send(add_truck("T1", "acme"), one_cycle(second("06:00:00")).fetch("S1").dump("waste"))
    send(add_truck("T2", "bolt"), one_cycle(second("06:03:20")).fetch("stockpile").dump("waste"))
    expect tonnage_rows() == ["S1 crusher 2 400.0", "S1 waste 1 200.0", "null waste 1 200.0"]
    expect tonnage_rows(contractor("acme")) == ["S1 crusher 1 200.0", "S1 waste 1 200.0"]
    expect tonnage_rows(contractor("cole")) == []
  })
}

test "a load that's dumped at the change of shift counts in just one" {
  offset = each(-1, 0)
  with_mine(() => {
    send(add_truck("T1", "acme"), one_cycle(second("18:00:00") + offset - 1050))
    counts = ["06:00:00", "18:00:00"].map(at => report("tonnage", at: at).int_at("routes.size"))
    expect counts == if offset < 0 { [1, 0] } else { [0, 1] }
  })
}

test "a load is unresolved until the messages from its dump turn up" {
  with_mine(() => {
    truck = add_truck("T1", "acme")
    send(truck, from("17:40:00").fetch("S1").silent(300).travel(60, 0))
    expect tonnage_rows() == []
    expect tonnage_rows(at: "18:00:00") == ["S1 dump_missed 200.0 18:02:30"]
    expect tonnage_rows(contractor("bolt"), "18:00:00") == []

    send(truck, one_cycle(second("17:40:00")))
    expect tonnage_rows() == ["S1 crusher 1 200.0"]
    expect tonnage_rows(at: "18:00:00") == []
  })
}

test "a load that's tipped in an unknown zone is unresolved until that's made a dump" {
  with_mine(() => {
    send(add_truck("T1", "acme"), from("06:00:00").fetch("S1").dump("pad").travel(60, 0))
    reply = report("tonnage")
    expect reply.text_at("unresolved.0.reason") == "tipped_outside_dump"
    expect reply.text_at("unresolved.0.last_seen_in") == "pad"

    expect dispatcher().put("/zones/pad", `{"kind":"dump"}`).status() == 200
    expect tonnage_rows() == ["S1 pad 1 200.0"]
  })
}

test "a load on its way becomes unresolved when its truck falls silent" {
  with_mine(() => {
    send(add_truck("T1", "acme"), Drive { now: current_shift_start + 3 * 3600 - 1050 }.fetch("S1"))
    expect dispatcher().get("/tonnage").int_at("unresolved.size") == 0
    wait(11m)
    expect dispatcher().get("/tonnage").text_at("unresolved.0.reason") == "aboard"
  })
}

test "dispatchers see who waited for whom, on each side of a change of shift" {
  with_mine(() => {
    send(add_truck("T1", "acme"), one_cycle(current_shift_start - 700))
    send(add_truck("T2", "bolt"), next_in_line(current_shift_start - 700).travel(610, 200))

    before = dispatcher().get("/shovels?at=2027-02-28T18:00:00Z")
    expect before.json_at("verdict")
      == `{"held_up_by":"shovels","loading_seconds":240,"shovel_waited_seconds":100,"trucks_waited_seconds":180}`
    expect before.int_at("shovels.0.truck_seconds_queuing") == 120

    after = dispatcher().get("/shovels")
    expect after.text_at("verdict.held_up_by") == "trucks"
    expect after.json_at("shovels.0.periods.0")
      == `{"start":"2027-03-01T06:00:00Z","end":"2027-03-01T06:08:20Z","activity":"waiting_for_trucks"}`

    expect dispatcher().get("/shovels?at=2027-03-02T07:00:00Z").int_at("shovels.0.periods.size")
      == 0
    expect contractor("acme").get("/shovels").status() == 403
  })
}

// The first of two trips leaves `left` in the tray. Each takes 810 seconds.
fn two_trips(left: mine.Tonnes, clock: Str = "06:00:00", first_tip: Str = "crusher") -> Drive {
  from(clock).haul("S1", 200).tip(first_tip, left).haul("S2", 230).tip("waste", 0)
}

test "a load is dumped though under half of it sticks, and the truck is then empty" {
  left = mine.Tonnes.units(each(300, 400, 600, 999))
  after_driving(two_trips(left), () => {
    expect tonnage_rows() == ["S1 crusher 1 200.0", "S2 waste 1 230.0"]
    reply = report("cycles")
    expect reply.int_at("cycles.1.seconds") == 810
    expect reply.json_at("cycles.1.phase_seconds")
      == `{"returning":320,"queuing":0,"loading":100,"hauling":300,"dumping":40,"stopped":50,"unobserved":0}`
  })
}

test "a truck that drives away with half of its load still has it aboard" {
  after_driving(two_trips(100), () => { expect tonnage_rows() == ["S1 waste 1 200.0"] })
}

test "a truck that's never clean has all its loads counted" {
  var drive = from("06:00:00")
  for _ in 0..10 { drive = drive.haul("S1", 200).tip("crusher", 60) }
  after_driving(drive, () => { expect tonnage_rows() == ["S1 crusher 10 2000.0"] })
}

test "a truck with only carryback queues for a shovel" {
  after_driving(two_trips(40), () => {
    send(add_truck("B", "acme"), from("06:11:50").haul("S2", 200).tip("crusher", 0))
    reply = report("cycles", more: "&truck=A")
    expect reply.int_at("cycles.1.phase_seconds.queuing") == 30
    expect reply.int_at("cycles.1.phase_seconds.stopped") == 20
    shovels = report("shovels")
    expect shovels.text_at("shovels.1.id") == "S2"
    expect shovels.int_at("shovels.1.truck_seconds_queuing") == 30
  })
}

test "a load that leaves carryback outside a dump is unresolved" {
  after_driving(two_trips(40, first_tip: "pad"), () => {
    expect tonnage_rows() == ["S2 waste 1 230.0", "S1 tipped_outside_dump 200.0 06:07:30"]
  })
}

// The second gap is too short to be a silence, and the truck is on the ramp at both its ends.
test "a load whose dump was missed is unresolved, though it left carryback" {
  (last_lost, gone_by) = each(("06:10:20", "06:10:30"), ("06:08:20", "06:08:30"))
  after_driving(two_trips(40).withholding("06:07:10", last_lost), () => {
    expect tonnage_rows() == ["S2 waste 1 230.0", "S1 dump_missed 200.0 {gone_by}"]
  })
}

test "a load that leaves carryback counts in the shift when it was tipped" {
  after_driving(two_trips(40, clock: "17:50:00"), () => {
    expect tonnage_rows() == ["S1 crusher 1 200.0"]
    expect tonnage_rows(at: "18:00:00") == ["S2 waste 1 230.0"]
  })
}

test "carryback that's tipped out later isn't a load" {
  left: mine.Tonnes = each(60, 40)
  after_driving(from("06:00:00").haul("S1", 200).tip("crusher", left).tip("waste", 0), () => {
    expect tonnage_rows() == ["S1 crusher 1 200.0"]
  })
}

// It has stood empty at S1 for 30 seconds, and the time is 06:01:30.
fn under_shovel() -> Drive { from("06:00:00").travel(60, 0).stand(30, "S1", 0) }

fn hauling(tonnes: mine.Tonnes) -> Drive {
  half = mine.Tonnes.units(tonnes.units / 2)
  under_shovel().stand(40, "S1", half).stand(60, "S1", tonnes).travel(300, tonnes)
}

test "a truck that's back from a long silence with another weight has another load" {
  (standing, back_at) = each((0, "08:08:00"), (60, "08:09:00"))
  silent = hauling(150).stand(standing, "ramp", 150).with_gap(7_200)
  expect_tonnage(silent.travel(300, 210).tip("waste", 0), [
    "null waste 1 210.0",
    "S1 dump_missed 150.0 {back_at}",
  ])
}

test "the same weight is the same load after a long silence only if the truck was standing" {
  (standing, gap) = each((0, 901), (0, 900), (60, 7_200))
  silent = hauling(200).stand(standing, "ramp", 200).with_gap(gap)
  expect_tonnage(
    silent.travel(300, 200).tip("waste", 0),
    if gap == 901 {
      ["null waste 1 200.0", "S1 dump_missed 200.0 06:23:01"]
    } else {
      ["S1 waste 1 200.0"]
    },
  )
}

test "a load that only seems dumped in the crusher counts once, in waste" {
  raised = hauling(200).raise_tray(20, "crusher", 200)
  passed = [
    hauling(200).travel(30, 200, "crusher").travel(20, 0, "crusher"),
    raised.stand(20, "crusher", 0),
    raised.with_gap(180),
  ][each(0..3)]
  expect_tonnage(passed.travel(300, 200).tip("waste", 0), ["S1 waste 1 200.0"])
}

test "a load of the same weight, soon after a real dump, is another load" {
  tipped = hauling(200).stand(20, "crusher", 200).raise_tray(20, "crusher", 200)
  empty = tipped.raise_tray(20, "crusher", 0).travel(20, 0, "crusher").travel(60, 0)
  expect_tonnage(empty.stand(60, "pad", 200).travel(300, 200).tip("waste", 0), [
    "S1 crusher 1 200.0", "null waste 1 200.0",
  ])
}

test "a reading with no zone, in the middle of a loading, doesn't list the load twice" {
  half_full = under_shovel().stand(40, "S1", 100)
  lost = if each(true, false) {
    half_full.raise_tray(10, "S1", 100)
  } else {
    half_full.stand(10, "S1", 100).with_gap(180)
  }

  drive = lost.without_zone([half_full.now]).stand(60, "S1", 200).travel(300, 200)
  expect_tonnage(drive.tip("crusher", 0), ["S1 crusher 1 200.0"])
}

test "a shovel that breaks down over a part load isn't waiting for trucks" {
  tonnes = mine.Tonnes.units(each(1_000, 1_649, 1_650))
  after_driving(under_shovel().stand(1_810, "S1", tonnes), () => {
    reply = report("shovels")
    expect reply.json_at("shovels.0.periods.2")
      == `{"start":"2027-01-04T06:01:30Z","end":"2027-01-04T06:03:30Z","activity":"loading"}`
    expect reply.text_at("shovels.0.periods.3.end") == "2027-01-04T06:31:30Z"
    if tonnes < 165 {
      expect reply.text_at("shovels.0.periods.3.activity") == "idle_with_trucks"
      expect reply.json_at("shovels.0.verdict")
        == `{"held_up_by":"shovels","loading_seconds":120,"shovel_waited_seconds":0,"trucks_waited_seconds":1710}`
    } else {
      expect reply.text_at("shovels.0.periods.3.activity") == "waiting_for_trucks"
      expect reply.json_at("shovels.0.verdict")
        == `{"held_up_by":"trucks","loading_seconds":120,"shovel_waited_seconds":1680,"trucks_waited_seconds":30}`
    }
  })
}
