import tasks
import server/scenarios { power_loss, start }
import ./testing/drives { from, on_the_day }
import ./testing/outages { haul_with_outages, settle_outages, settled_lines, trips_of_a }
import ./testing/scenes {
  add_truck, as_truck, contractor, dispatcher, from_s1, register, report, rows, send, settle,
  settled, sign, statement, statuses, to_waste, void, with_mine, withdraw,
}

with scenarios

test "a statement has the loads with a dump as lines, and lists the incomplete ones" {
  with_mine(() => {
    haul_with_outages()
    reply = statement()
    expect reply.json_at("shift") == `{"start":"2027-01-04T06:00:00Z","end":"2027-01-04T18:00:00Z"}`
    expect rows(reply, "lines") == [
      "null C S2 crusher 1 220.0",
      "acme A null waste 1 190.0",
      "acme A S1 crusher 1 200.0",
      "bolt B S2 waste 1 180.0",
    ]
    expect rows(reply, "totals") == ["null 1 220.0", "acme 2 390.0", "bolt 1 180.0"]
    expect rows(reply, "incomplete") == ["06:21:00 A S1 null 210.0", "06:29:30 A null waste 190.0"]

    expect reply.json_at("lines.0")
      == `{"contractor":null,"truck":"C","shovel":"S2","dump":"crusher","loads":1,"tonnes":220.0}`
    expect reply.json_at("totals.0") == `{"contractor":null,"loads":1,"tonnes":220.0}`
    expect reply.json_at("incomplete.0")
      == `{"counted_at":"2027-01-04T06:21:00Z","truck":"A","shovel":"S1","dump":null,"tonnes":210.0}`
  })
}

test "a contractor's statement has only their own loads, and a truck gets none" {
  with_mine(() => {
    haul_with_outages()
    reply = statement(contractor("bolt"))
    expect rows(reply, "lines") == ["bolt B S2 waste 1 180.0"]
    expect rows(reply, "totals") == ["bolt 1 180.0"]
    expect rows(reply, "incomplete") == []
    _ = settle_outages()
    expect statuses(statement(contractor("bolt"))) == []
    expect statuses(statement(contractor("acme"))) == ["applied", "applied"]
    expect statement(as_truck("A")).status() == 403
  })
}

test "incomplete loads are in order of time and then truck, and leave out those aboard" {
  with_mine(() => {
    for (truck, clock) in [("A", "06:01:00"), ("C", "06:00:00"), ("B", "06:00:00")] {
      send(add_truck(truck, "acme"), from(clock).trip("S1", 200, "pad").haul("S1", 200))
    }

    expect rows(statement(), "incomplete")
      == ["06:08:30 B S1 null 200.0", "06:08:30 C S1 null 200.0", "06:09:30 A S1 null 200.0"]
  })
}

test "a shift isn't signed until it has ended, and each load has a dump" {
  with_mine(() => {
    haul_with_outages()
    expect sign().status() == 409
    expect statement().json_at("signed") == "null" and rows(statement(), "changes") == []
    expect statement(more: "&revision=1").status() == 404
    for (body, status) in [
      (`{"at":"2027-03-01T09:00:00Z"}`, 409),
      (`{"at":"9999-01-01T00:00:00Z"}`, 400),
      (`{}`, 400),
    ] {
      expect dispatcher().post("/statement/sign", body).status() == status
    }

    id = settled("A", "06:21:00", to_waste)
    reply = sign()
    expect reply.status() == 200 and reply.body == statement().body
    expect (reply.int_at("signed.revision"), reply.text_at("signed.by")) == (1, "dee")
    expect rows(reply, "incomplete") == ["06:29:30 A null waste 190.0"]

    expect withdraw(id) == 204
    expect sign().status() == 409 and rows(statement(), "lines") == rows(reply, "lines")
  })
}

// The shift is signed, and then A's second load turns out to have gone to the crusher.
fn sign_before_late_tip() {
  haul_with_outages()
  _ = settle_outages()
  expect sign().status() == 200
  send(as_truck("A"), trips_of_a().only("06:18:40", "06:20:50"))
}

test "signed lines outlast late readings and a restart, and signing again takes in the changes" {
  with_mine(() => {
    sign_before_late_tip()
    power_loss()
    start([])
    first = statement()
    expect first.int_at("signed.revision") == 1 and rows(first, "lines") == settled_lines
    expect rows(first, "totals") == ["null 1 220.0", "acme 3 600.0", "bolt 1 180.0"]
    expect statuses(first) == ["lapsed", "applied"]
    expect rows(first, "changes") == ["acme A S1 crusher 1 210.0", "acme A S1 waste -1 -210.0"]

    revised = sign()
    expect revised.int_at("signed.revision") == 2 and rows(revised, "changes") == []
    expect rows(revised, "lines")[1..3] == ["acme A S1 crusher 2 410.0", "acme A S1 waste 1 190.0"]
    expect sign().body == revised.body and statement().body == revised.body
    expect statement(more: "&revision=1").body == first.body
    for number in [3, 0, -1] { expect statement(more: "&revision={number}").status() == 404 }
  })
}

test "a void after signing is a change that only its contractor sees, until it's withdrawn" {
  with_mine(() => {
    sign_before_late_tip()
    expect sign().status() == 200
    id = settled("B", "06:08:30", void)
    expect rows(statement(), "changes") == ["bolt B S2 waste -1 -180.0"]
    expect rows(statement(contractor("acme")), "changes") == []
    expect not statement(contractor("acme")).contains(id)

    for client in [contractor("acme"), as_truck("A")] {
      expect settle("A", "06:08:30", void, client).status() == 403
      expect withdraw(id, client) == 403 and sign(by: client).status() == 403
    }

    expect withdraw(id) == 204
    expect statuses(statement()) == ["lapsed", "applied", "withdrawn"]
    expect rows(statement(), "changes") == []
  })
}

test "a truck that changes hands leaves its signed lines with the contractor who had it" {
  with_mine(() => {
    sign_before_late_tip()
    expect sign().status() == 200
    expect withdraw(settled("B", "06:08:30", void)) == 204
    register("B", "acme")
    (bolt, acme) = (statement(contractor("bolt")), statement(contractor("acme")))
    expect rows(bolt, "lines") == ["bolt B S2 waste 1 180.0"]
    expect rows(bolt, "totals") == ["bolt 1 180.0"]
    expect rows(bolt, "changes") == ["bolt B S2 waste -1 -180.0"]
    expect rows(acme, "lines") == ["acme A S1 crusher 2 410.0", "acme A S1 waste 1 190.0"]
    expect rows(acme, "changes") == ["acme B S2 waste 1 180.0"]
    expect statuses(bolt) == [] and statuses(acme) == ["lapsed", "applied", "withdrawn"]
  })
}

test "a load that moves between signed shifts is a change in each" {
  with_mine(() => {
    drive = from("17:50:00").trip("S1", 200, "crusher").travel(60, 0)
    send(add_truck("A", "acme"), drive.withholding("17:58:10", "18:00:20"))
    _ = settled("A", "18:00:30", `"dump":"crusher"`)
    line = "acme A S1 crusher 1 200.0"
    expect rows(sign(), "lines") == [] and rows(sign("18:00:00"), "lines") == [line]

    send(as_truck("A"), drive)
    (day, night) = (statement(), statement(at: "18:00:00"))
    expect rows(day, "lines") == [] and rows(day, "changes") == [line]
    expect rows(night, "lines") == [line]
    expect rows(night, "changes") == ["acme A S1 crusher -1 -200.0"]
  })
}

test "a signed statement keeps its times when the roster changes, and cuts its neighbors short" {
  with_mine(() => {
    sign_before_late_tip()
    signed = sign()
    start(["SHIFT_STARTS=07:00,19:00"])
    for at in ["06:00:00", "06:30:00", "12:00:00", "17:59:59"] {
      expect statement(at: at).body == signed.body and sign(at).body == signed.body
    }

    (before, after) = (statement(at: "05:00:00"), statement(at: "18:30:00"))
    expect before.json_at("shift")
      == `{"start":"2027-01-03T19:00:00Z","end":"2027-01-04T06:00:00Z"}`
    expect after.json_at("shift") == `{"start":"2027-01-04T18:00:00Z","end":"2027-01-04T19:00:00Z"}`
    for reply in [before, after] {
      expect reply.json_at("signed") == "null" and rows(reply, "lines") == []
      expect statuses(reply) == []
    }

    expect sign("18:30:00").json_at("shift") == after.json_at("shift")
    expect report("tonnage", at: "12:00:00").text_at("shift.start") == on_the_day("07:00:00")
  })
}

test "whatever fails while dispatchers race, a load is settled once and a signed revision is kept" {
  set_time_limit(5m)
  with_mine(() => {
    haul_with_outages()
    _ = settled("A", "06:21:00", to_waste)
    replies = simulate(() => tasks.map_index(4, which => {
      if which < 2 { sign() } else { settle("A", "06:29:30", from_s1) }
    }))

    power_loss()
    start([])
    for reply in replies[..2] {
      if reply.end is not :status(200) { continue }
      kept = statement(more: "&revision={reply.int_at("signed.revision")}")
      for part in ["lines", "totals", "signed"] { expect kept.json_at(part) == reply.json_at(part) }
    }

    created = replies[2..].filter(reply => reply.end is :status(201))
    retry = settle("A", "06:29:30", from_s1)
    expect created.size + (if retry.status() == 201 { 1 } else { 0 }) <= 1
    expect statuses(statement()) == ["applied", "applied"]

    // Only the first revision can lack the shovel, and none repeats the one before.
    latest = sign()
    was_signed_early = rows(statement(more: "&revision=1"), "lines") != settled_lines
    expect rows(latest, "lines") == settled_lines
    expect latest.int_at("signed.revision") == if was_signed_early { 2 } else { 1 }
  })
}
