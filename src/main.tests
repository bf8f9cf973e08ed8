// These tests run the real server on a simulated network, disk and clock.
import json
import tasks
import server/access_test { Customer }
import server/request_search
import server/scenarios { Reply, TestClient, anonymous, kill, start, wait }
import server/two_worlds
import ./mine
import ./testing/drives { Drive, from, second }
import ./testing/scenes {
  add_truck, add_zones, after_driving, bearer, contractor, current_shift_start, dispatcher,
  expect_tonnage, issue_key, messages_of, post_messages, register, report, rows, send, tonnage_rows,
  with_mine, with_server,
}

with scenarios

test "zones outlast a crash, and strangers can't see them" {
  with_mine(() => {
    kill()
    start([])
    expect dispatcher().get("/zones").text_at("zones.S1-line.to") == "S1"
    expect anonymous().get("/zones").status() == 401
  })
}

test "an approach has to lead to a shovel or a dump" {
  with_mine(() => {
    for to in ["nowhere", "S1-line", "S1"] {
      approach = json.object().put("kind", "approach").put("to", to).finish()
      expect dispatcher().put("/zones/S1", approach).status() == 400
    }
  })
}

test "a contractor lists only their own trucks, until their key is revoked" {
  with_server(() => {
    truck = add_truck("T1", "acme")
    register("T2", "bolt")
    expect dispatcher().put("/trucks/T3", `{"capacity_tonnes":90.5}`).status() == 200
    key = issue_key("contractor", "acme")
    acme = bearer("acme", key.text_at("token"))

    expect dispatcher().get("/trucks").int_at("trucks.size") == 3
    expect acme.get("/trucks").body
      == `{"trucks":[{"id":"T1","capacity_tonnes":220.0,"contractor":"acme"}]}`
    expect truck.get("/trucks").status() == 403
    expect acme.put("/trucks/T2", `{"capacity_tonnes":200,"contractor":"acme"}`).status() == 403
    expect not dispatcher().get("/keys").contains(key.text_at("token"))

    expect dispatcher().delete("/keys/{key.text_at("id")}").status() == 204
    expect acme.get("/trucks").status() == 401
  })
}

test "an unregistered truck gets no key" {
  with_server(() => { expect issue_key("truck", "T9").status() == 400 })
}

fn message(at: Str, payload: F64) -> Text {
  json.object()
    .put("at", at)
    .put("speed_kph", 0)
    .put("payload_tonnes", payload)
    .put("tray_raised", false)
    .finish()
}

// The server's clock starts at 09:00 on 1 March 2027.
test "bad readings are rejected one by one, and the rest outlast a crash" {
  with_server(() => {
    truck = add_truck("T1", "acme")
    good = message("2027-03-01T08:00:00Z", 12.34)
    reply = post_messages(truck, [
      message("2027-03-01T10:00:00Z", 0.0),
      message("1970-01-01T00:00:09Z", 0.0),
      message("2027-03-01T08:00:01Z", -9999.0),
      good,
      message("2027-03-01T08:00:00.5Z", 50.0),
    ])
    expect reply.int_at("accepted") == 1
    expect List.filled_by(4, i => reply.text_at("rejected.{i}.reason"))
      == ["wrong_clock", "wrong_clock", "out_of_range", "conflicting"]

    kill()
    start([])
    expect post_messages(truck, [good]).body == `{"accepted":0,"repeated":1,"rejected":[]}`
  })
}

test "a malformed reading is rejected by itself, each time that it's sent" {
  batch: List<Text> = [
    `{"at":"2027-03-01T06:00:00Z","speed_kph":0,"payload_tonnes":0,"tray_raised":false}`,
    `{"at":"2027-03-01T06:00:10Z","speed_kph":0,"payload_tonnes":0,"zone":"Haul Road 3","tray_raised":false}`,
    `{"at":"2027-03-01T06:00:20Z","speed_kph":0,"payload_tonnes":null,"tray_raised":false}`,
    `{"at":"soon","speed_kph":0,"payload_tonnes":0,"tray_raised":false}`,
    `{"at":"2027-03-01T06:00:40Z","speed_kph":0,"payload_tonnes":0,"tray_raised":false}`,
  ]
  rejected = `[{"at":"2027-03-01T06:00:10Z","reason":"malformed"},`
    + `{"at":"2027-03-01T06:00:20Z","reason":"malformed"},{"at":null,"reason":"malformed"}]`
  with_server(() => {
    truck = add_truck("T1", "acme")
    for counts in [(2, 0), (0, 2)] {
      reply = post_messages(truck, batch)
      expect reply.status() == 200
      expect (reply.int_at("accepted"), reply.int_at("repeated")) == counts
      expect reply.json_at("rejected") == rejected
    }
  })
}

// Each field of a reading, with a value that's right for it and one that's nearly so.
table Field      | good: Str                | near_miss: Str {
  at             | `"2027-03-01T06:00:09Z"` | `"2027-02-30T06:00:09Z"`
  speed_kph      | "0"                      | `"NaN"`
  payload_tonnes | "0"                      | `"12"`
  zone           | `"S1"`                   | `"S1 "`
  tray_raised    | "false"                  | "0"
}

type Flaw = left_out | null | misspelled | twice | near_miss | junk(Junk)
type Junk = blank | huge | list | object | half_a_character | deep

fn Junk.written(self) -> Text {
  match self {
    :blank => `""`
    :huge => "1e999"
    :list => "[0]"
    :object => `{"a":1,"a":2}`
    :half_a_character => `"\ud800"`
    :deep => "[".repeat(300) + "]".repeat(300)
  }
}

fn Field.with_flaw(self, flaw: Flaw) -> List<Text> {
  match flaw {
    :left_out | :null if self is :zone => [`"zone":7`]  // A reading needn't have a zone.
    :left_out => []
    :null => ["\"{@name}\":null"]
    :misspelled => ["\"{@name}s\":{@good}"]
    :twice => List.filled(2, "\"{@name}\":{@good}")
    :near_miss => ["\"{@name}\":{@near_miss}"]
    :junk(junk) => ["\"{@name}\":{junk.written()}"]
  }
}

fn reading_with(member: fn(Field) -> List<Text>?) -> Text {
  members = Field.all.flat_map(field => member(field) else ["\"{field.name}\":{field.good}"])
  "\{{members.join(",")}}"
}

// With so few times and weights, well-formed readings often repeat, conflict or are out of range.
type Few = Int where 0 <= it <= 2
type Entry = well_formed(Few, Few) | flawed(Field, Flaw) | not_a_reading(Junk)

fn Entry.written(self) -> Text {
  match self {
    :well_formed(second, size) => message("2027-03-01T06:00:0{second}Z", F64(size) * 1_500.0)
    :flawed(field, flaw) => reading_with(it => if it == field { it.with_flaw(flaw) } else { none })
    :not_a_reading(junk) => junk.written()
  }
}

data Rejected is json.Json { at: Text?, reason: Text }

// One truck sends the entries, and another just those that are well formed.
fn expect_only_malformed_lost(entries: [Entry]) {
  with_server(() => {
    (truck, other) = (add_truck("T1", "acme"), add_truck("T2", "acme"))
    good = entries.filter(entry => entry is :well_formed(_, _)).map(entry => entry.written())
    mixed = post_messages(truck, entries.map(entry => entry.written()))
    clean = post_messages(other, good)
    expect mixed.status() == 200
    for count in ["accepted", "repeated"] { expect mixed.int_at(count) == clean.int_at(count) }

    rejected = json.decode<List<Rejected>>(mixed.json_at("rejected"))
    expect rejected.filter(it => it.reason != "malformed")
      == json.decode<List<Rejected>>(clean.json_at("rejected"))
    expect rejected.filter(it => it.reason == "malformed").map(it => it.at is not none)
      == entries
        .filter(entry => entry is not :well_formed(_, _))
        .map(entry => entry is :flawed(field, flaw) and (field is not :at or flaw is :twice))

    // The same readings were stored for both, and none at the malformed ones' time.
    expect post_messages(truck, good).body == post_messages(other, good).body
    expect post_messages(truck, [reading_with(_ => none)]).int_at("accepted") == 1
  })
}

test "no malformed reading is stored, or changes what becomes of the others" (
  entries: List<Entry>,
) {
  expect_only_malformed_lost(entries)
}

test "each flaw in each field makes a reading malformed" {
  var flaws: List<Flaw> = [:left_out, :null, :misspelled, :twice, :near_miss]
  var entries: List<Entry> = [:well_formed(0, 0)]
  for junk in Junk.all {
    flaws.push(:junk(junk))
    entries.push(:not_a_reading(junk))
  }

  for field in Field.all { entries.append(flaws.map(flaw => Entry.flawed(field, flaw))) }

  expect_only_malformed_lost(entries + [:well_formed(1, 0)])
}

test "a batch that's malformed as a whole, or too long, is refused" {
  with_server(() => {
    truck = add_truck("T1", "acme")
    for body in [
      "",
      `{"readings":[{]}`,
      "[]",
      `{}`,
      `{"readings":null}`,
      `{"readings":{}}`,
      `{"readings":[],"readings":[]}`,
      `{"readings":[],"truck":"T1"}`,
    ] {
      expect (body, truck.post("/readings", body).status()) == (body, 400)
    }

    expect truck.post("/readings", `{"reading":[]}`).text_at("error") == "unknown_name"
    most = List.filled(1_000, message("2027-03-01T06:00:00Z", 0.0))
    expect post_messages(truck, most + ["null"]).status() == 400
    expect post_messages(truck, most).body == `{"accepted":1,"repeated":999,"rejected":[]}`
  })
}

test "only a truck posts readings" {
  with_server(() => {
    for client in [dispatcher(), contractor("acme")] {
      expect post_messages(client, [message("2027-03-01T08:00:00Z", 0.0)]).status() == 403
    }
  })
}

// It loads 330 seconds after `now`, and dumps after 1,050.
fn one_cycle(now: Int) -> Drive { Drive { now }.fetch("S1").dump("crusher").travel(60, 0) }

// It waits behind `one_cycle(now)` for all 120 seconds of its loading, and is then loaded.
fn next_in_line(now: Int) -> Drive {
  Drive { now }.travel(300, 0).stand(180, "S1-line", 0).load("S1")
}

test "a contractor's cycle shows its queuing, but not the truck that it waited behind" {
  with_mine(() => {
    send(
      add_truck("T2", "bolt"),
      next_in_line(second("06:00:00")).travel(600, 200).dump("crusher").travel(10, 0),
    )
    bolt = contractor("bolt")
    expect report("cycles", bolt).int_at("cycles.0.phase_seconds.queuing") == 0

    send(add_truck("T1", "acme"), one_cycle(second("06:00:00")))
    reply = report("cycles", bolt)
    expect reply.int_at("cycles.size") == 1 and reply.text_at("cycles.0.truck") == "T2"
    expect reply.int_at("cycles.0.seconds") == 1260
    expect reply.json_at("cycles.0.phase_seconds")
      == `{"returning":300,"queuing":120,"loading":120,"hauling":600,"dumping":60,"stopped":60,"unobserved":0}`

    expect report("cycles", bolt, more: "&truck=T1").status() == 404
    expect report("cycles").int_at("cycles.size") == 2
    expect report("cycles", more: "&truck=T1").int_at("cycles.size") == 1
  })
}

test "a cycle keeps its queuing when the truck breaks down for days before it dumps" {
  with_mine(() => {
    days_ago = second("06:00:00") - 3 * 86_400
    send(add_truck("T1", "acme"), one_cycle(days_ago).travel(20_000, 0).fetch("S1").dump("crusher"))
    broken = next_in_line(days_ago).travel(60, 200).stand(10, "ramp", 200).silent(3 * 86_400)
    send(add_truck("T2", "acme"), broken.travel(60, 200).dump("crusher").travel(10, 0))
    reply = report("cycles")
    expect reply.int_at("cycles.size") == 1
      and reply.int_at("cycles.0.phase_seconds.queuing") == 120
  })
}

test "shifts follow the settings, and a time far outside them is refused" {
  with_server(() => {
    start(["TIME_ZONE=Australia/Perth", "SHIFT_STARTS=07:00,15:00,23:00"])
    expect dispatcher().get("/cycles").json_at("shift")
      == `{"start":"2027-03-01T07:00:00Z","end":"2027-03-01T15:00:00Z"}`
    for at in ["0000-01-01T00:00:00Z", "9999-12-31T23:59:59Z"] {
      expect dispatcher().get("/cycles?at={at}").status() == 400
    }
  })
}

test "tonnage goes by route, and a contractor's is that of their own trucks" {
  with_mine(() => {
    send(add_truck("T1", "acme"), one_cycle(second("06:00:00")).fetch("S1").dump("waste"))
    send(add_truck("T2", "bolt"), one_cycle(second("06:03:20")).fetch("stockpile").dump("waste"))
    expect tonnage_rows() == ["S1 crusher 2 400.0", "S1 waste 1 200.0", "null waste 1 200.0"]
    expect tonnage_rows(contractor("acme")) == ["S1 crusher 1 200.0", "S1 waste 1 200.0"]
    expect tonnage_rows(contractor("cole")) == []
  })
}

test "a load that's dumped at the change of shift counts in just one" {
  offset = each(-1, 0)
  with_mine(() => {
    send(add_truck("T1", "acme"), one_cycle(second("18:00:00") + offset - 1050))
    counts = ["06:00:00", "18:00:00"].map(at => report("tonnage", at: at).int_at("routes.size"))
    expect counts == if offset < 0 { [1, 0] } else { [0, 1] }
  })
}

test "a load is unresolved until the messages from its dump turn up" {
  with_mine(() => {
    truck = add_truck("T1", "acme")
    send(truck, from("17:40:00").fetch("S1").silent(300).travel(60, 0))
    expect tonnage_rows() == []
    expect tonnage_rows(at: "18:00:00") == ["S1 dump_missed 200.0 18:02:30"]
    expect tonnage_rows(contractor("bolt"), "18:00:00") == []

    send(truck, one_cycle(second("17:40:00")))
    expect tonnage_rows() == ["S1 crusher 1 200.0"]
    expect tonnage_rows(at: "18:00:00") == []
  })
}

test "a load that's tipped in an unknown zone is unresolved until that's made a dump" {
  with_mine(() => {
    send(add_truck("T1", "acme"), from("06:00:00").fetch("S1").dump("pad").travel(60, 0))
    reply = report("tonnage")
    expect reply.text_at("unresolved.0.reason") == "tipped_outside_dump"
    expect reply.text_at("unresolved.0.last_seen_in") == "pad"

    expect dispatcher().put("/zones/pad", `{"kind":"dump"}`).status() == 200
    expect tonnage_rows() == ["S1 pad 1 200.0"]
  })
}

test "a load on its way becomes unresolved when its truck falls silent" {
  with_mine(() => {
    send(add_truck("T1", "acme"), Drive { now: current_shift_start + 3 * 3600 - 1050 }.fetch("S1"))
    expect dispatcher().get("/tonnage").int_at("unresolved.size") == 0
    wait(11m)
    expect dispatcher().get("/tonnage").text_at("unresolved.0.reason") == "aboard"
  })
}

test "dispatchers see who waited for whom, on each side of a change of shift" {
  with_mine(() => {
    send(add_truck("T1", "acme"), one_cycle(current_shift_start - 700))
    send(add_truck("T2", "bolt"), next_in_line(current_shift_start - 700).travel(610, 200))

    before = dispatcher().get("/shovels?at=2027-02-28T18:00:00Z")
    expect before.json_at("verdict")
      == `{"held_up_by":"shovels","loading_seconds":240,"shovel_waited_seconds":100,"trucks_waited_seconds":180}`
    expect before.int_at("shovels.0.truck_seconds_queuing") == 120

    after = dispatcher().get("/shovels")
    expect after.text_at("verdict.held_up_by") == "trucks"
    expect after.json_at("shovels.0.periods.0")
      == `{"start":"2027-03-01T06:00:00Z","end":"2027-03-01T06:08:20Z","activity":"waiting_for_trucks"}`

    expect dispatcher().get("/shovels?at=2027-03-02T07:00:00Z").int_at("shovels.0.periods.size")
      == 0
    expect contractor("acme").get("/shovels").status() == 403
  })
}

// The first of two trips leaves `left` in the tray. Each takes 810 seconds.
fn two_trips(left: mine.Tonnes, clock: Str = "06:00:00", first_tip: Str = "crusher") -> Drive {
  from(clock).haul("S1", 200).tip(first_tip, left).haul("S2", 230).tip("waste", 0)
}

test "a load is dumped though under half of it sticks, and the truck is then empty" {
  left = mine.Tonnes.units(each(300, 400, 600, 999))
  after_driving(two_trips(left), () => {
    expect tonnage_rows() == ["S1 crusher 1 200.0", "S2 waste 1 230.0"]
    reply = report("cycles")
    expect reply.int_at("cycles.1.seconds") == 810
    expect reply.json_at("cycles.1.phase_seconds")
      == `{"returning":320,"queuing":0,"loading":100,"hauling":300,"dumping":40,"stopped":50,"unobserved":0}`
  })
}

test "a truck that drives away with half of its load still has it aboard" {
  after_driving(two_trips(100), () => { expect tonnage_rows() == ["S1 waste 1 200.0"] })
}

test "a truck that's never clean has all its loads counted" {
  var drive = from("06:00:00")
  for _ in 0..10 { drive = drive.haul("S1", 200).tip("crusher", 60) }
  after_driving(drive, () => { expect tonnage_rows() == ["S1 crusher 10 2000.0"] })
}

test "a truck with only carryback queues for a shovel" {
  after_driving(two_trips(40), () => {
    send(add_truck("B", "acme"), from("06:11:50").haul("S2", 200).tip("crusher", 0))
    reply = report("cycles", more: "&truck=A")
    expect reply.int_at("cycles.1.phase_seconds.queuing") == 30
    expect reply.int_at("cycles.1.phase_seconds.stopped") == 20
    shovels = report("shovels")
    expect shovels.text_at("shovels.1.id") == "S2"
    expect shovels.int_at("shovels.1.truck_seconds_queuing") == 30
  })
}

test "a load that leaves carryback outside a dump is unresolved" {
  after_driving(two_trips(40, first_tip: "pad"), () => {
    expect tonnage_rows() == ["S2 waste 1 230.0", "S1 tipped_outside_dump 200.0 06:07:30"]
  })
}

// The second gap is too short to be a silence, and the truck is on the ramp at both its ends.
test "a load whose dump was missed is unresolved, though it left carryback" {
  (last_lost, gone_by) = each(("06:10:20", "06:10:30"), ("06:08:20", "06:08:30"))
  after_driving(two_trips(40).withholding("06:07:10", last_lost), () => {
    expect tonnage_rows() == ["S2 waste 1 230.0", "S1 dump_missed 200.0 {gone_by}"]
  })
}

test "a load that leaves carryback counts in the shift when it was tipped" {
  after_driving(two_trips(40, clock: "17:50:00"), () => {
    expect tonnage_rows() == ["S1 crusher 1 200.0"]
    expect tonnage_rows(at: "18:00:00") == ["S2 waste 1 230.0"]
  })
}

test "carryback that's tipped out later isn't a load" {
  left: mine.Tonnes = each(60, 40)
  after_driving(from("06:00:00").haul("S1", 200).tip("crusher", left).tip("waste", 0), () => {
    expect tonnage_rows() == ["S1 crusher 1 200.0"]
  })
}

// It has stood empty at S1 for 30 seconds, and the time is 06:01:30.
fn under_shovel() -> Drive { from("06:00:00").travel(60, 0).stand(30, "S1", 0) }

fn hauling(tonnes: mine.Tonnes) -> Drive {
  half = mine.Tonnes.units(tonnes.units / 2)
  under_shovel().stand(40, "S1", half).stand(60, "S1", tonnes).travel(300, tonnes)
}

test "a truck that's back from a long silence with another weight has another load" {
  (standing, back_at) = each((0, "08:08:00"), (60, "08:09:00"))
  silent = hauling(150).stand(standing, "ramp", 150).with_gap(7_200)
  expect_tonnage(silent.travel(300, 210).tip("waste", 0), [
    "null waste 1 210.0",
    "S1 dump_missed 150.0 {back_at}",
  ])
}

test "the same weight is the same load after a long silence only if the truck was standing" {
  (standing, gap) = each((0, 901), (0, 900), (60, 7_200))
  silent = hauling(200).stand(standing, "ramp", 200).with_gap(gap)
  expect_tonnage(
    silent.travel(300, 200).tip("waste", 0),
    if gap == 901 {
      ["null waste 1 200.0", "S1 dump_missed 200.0 06:23:01"]
    } else {
      ["S1 waste 1 200.0"]
    },
  )
}

test "a load that only seems dumped in the crusher counts once, in waste" {
  raised = hauling(200).raise_tray(20, "crusher", 200)
  passed = [
    hauling(200).travel(30, 200, "crusher").travel(20, 0, "crusher"),
    raised.stand(20, "crusher", 0),
    raised.with_gap(180),
  ][each(0..3)]
  expect_tonnage(passed.travel(300, 200).tip("waste", 0), ["S1 waste 1 200.0"])
}

test "a load of the same weight, soon after a real dump, is another load" {
  tipped = hauling(200).stand(20, "crusher", 200).raise_tray(20, "crusher", 200)
  empty = tipped.raise_tray(20, "crusher", 0).travel(20, 0, "crusher").travel(60, 0)
  expect_tonnage(empty.stand(60, "pad", 200).travel(300, 200).tip("waste", 0), [
    "S1 crusher 1 200.0", "null waste 1 200.0",
  ])
}

test "a reading with no zone, in the middle of a loading, doesn't list the load twice" {
  half_full = under_shovel().stand(40, "S1", 100)
  lost = if each(true, false) {
    half_full.raise_tray(10, "S1", 100)
  } else {
    half_full.stand(10, "S1", 100).with_gap(180)
  }

  drive = lost.without_zone([half_full.now]).stand(60, "S1", 200).travel(300, 200)
  expect_tonnage(drive.tip("crusher", 0), ["S1 crusher 1 200.0"])
}

test "a shovel that breaks down over a part load isn't waiting for trucks" {
  tonnes = mine.Tonnes.units(each(1_000, 1_649, 1_650))
  after_driving(under_shovel().stand(1_810, "S1", tonnes), () => {
    reply = report("shovels")
    expect reply.json_at("shovels.0.periods.2")
      == `{"start":"2027-01-04T06:01:30Z","end":"2027-01-04T06:03:30Z","activity":"loading"}`
    expect reply.text_at("shovels.0.periods.3.end") == "2027-01-04T06:31:30Z"
    if tonnes < 165 {
      expect reply.text_at("shovels.0.periods.3.activity") == "idle_with_trucks"
      expect reply.json_at("shovels.0.verdict")
        == `{"held_up_by":"shovels","loading_seconds":120,"shovel_waited_seconds":0,"trucks_waited_seconds":1710}`
    } else {
      expect reply.text_at("shovels.0.periods.3.activity") == "waiting_for_trucks"
      expect reply.json_at("shovels.0.verdict")
        == `{"held_up_by":"trucks","loading_seconds":120,"shovel_waited_seconds":1680,"trucks_waited_seconds":30}`
    }
  })
}

// A third of a cycle's readings, which are interleaved with the other two thirds.
fn post_third(truck: TestClient, which: Int) -> Reply {
  all = messages_of(one_cycle(second("06:00:00")))
  post_messages(truck, List.filled_by(all.size / 3, index => all[index * 3 + which]))
}

test "whatever fails while batches race, accepted readings are kept and the load counts once" {
  set_time_limit(5m)
  with_mine(() => {
    truck = add_truck("T1", "acme")
    replies = simulate(() => tasks.map_index(3, which => post_third(truck, which)))
    for which, reply in replies {
      retry = post_third(truck, which)
      expect retry.status() == 200
      if reply.end is :status(200) { expect retry.int_at("accepted") == 0 }
    }

    expect tonnage_rows() == ["S1 crusher 1 200.0"]
    expect report("cycles").json_at("cycles.0.phase_seconds")
      == `{"returning":300,"queuing":0,"loading":120,"hauling":600,"dumping":60,"stopped":30,"unobserved":0}`
  })
}

// A contractor whose truck has a finished load and a settled one in the current shift, and a
// signed one in the last.
fn set_up_contractor(name: Str) -> Customer {
  add_zones()
  truck = add_truck("truck-of-{name}", name)
  send(
    truck,
    Drive { now: current_shift_start - 180 }.load("S1")
      .dump("crusher")
      .load("S1")
      .dump("crusher")
      .load("S1")
      .dump("pad")
      .travel(20, 0),
  )
  (owner, spare_key) = (contractor(name), issue_key("contractor", name))
  expect owner.get("/cycles?truck=truck-of-{name}").int_at("cycles.size") == 2
  settlement = json.object()
    .put("truck", "truck-of-{name}")
    .put("counted_at", owner.get("/tonnage").text_at("unresolved.0.counted_at"))
    .put("note", "radioed in by {name}")
    .put("dump", "crusher")
    .finish()
  mistaken = dispatcher().post("/settlements", settlement).text_at("id")
  expect dispatcher().delete("/settlements/{mistaken}").status() == 204
  expect dispatcher().post("/settlements", settlement).status() == 201
  expect dispatcher().post("/statement/sign", `{"at":"2027-02-28T18:00:00Z"}`).status() == 200
  expect owner.get("/statement?at=2027-02-28T18:00:00Z&revision=1").status() == 200
  revoke = dispatcher().new_request("DELETE", "/keys/{spare_key.text_at("id")}", "")
  Customer {
    people: [owner, truck],
    staff: [dispatcher()],
    staff_only: [
      "/zones/*", "PUT /trucks/:id", "/keys/*", "/shovels", "/settlements/*", "/statement/sign",
    ],
    refused: [(owner, "/readings"), (truck, "GET /* except /healthz")],
    leavers: [(bearer("{name}-spare", spare_key.text_at("token")), revoke)],
  }
}

test "each route keeps contractors apart" {
  set_time_limit(5m)
  access_test.run(with_server, set_up_contractor)
}

// A finished load and an unresolved one. Each word that a scene sends is tried in each input, so
// this has as few readings as it can.
fn two_brief_loads(now: Int) -> Drive {
  var drive = Drive { now }
  for zone in ["crusher", "pad"] {
    drive = drive.stand(10, "S1", 200).silent(60).raise_tray(10, zone, 200).travel(10, 0)
  }

  drive
}

// The loads share a route and a shift, but no truck waits for the other, which it would be told.
test "a contractor can't tell what another's truck hauled" {
  set_time_limit(5m)
  two_worlds.run(with_server, worlds => {
    add_zones()
    (own, other) = (add_truck("T1", "acme"), add_truck("T2", "bolt"))
    send(own, two_brief_loads(current_shift_start + 1_000))
    reply = dispatcher().get("/tonnage")
    expect rows(reply, "routes") == ["S1 crusher 1 200.0"]
    expect rows(reply, "unresolved", ["reason", "tonnes"]) == ["tipped_outside_dump 200.0"]
    _ = worlds.secretly(
      owner: contractor("bolt"),
      outsiders: [contractor("acme")],
      () => post_messages(other, messages_of(two_brief_loads(current_shift_start))),
    )

    worlds.also_get(["/cycles?truck=T1", "/cycles?truck=T2"])
  })
}

test "a contractor can't tell that another has a truck" {
  set_time_limit(5m)
  two_worlds.run(with_server, worlds => {
    add_zones()
    own = add_truck("T1", "acme")
    send(own, two_brief_loads(current_shift_start))
    _ = worlds.secretly(
      owner: contractor("bolt"),
      outsiders: [contractor("acme")],
      () => dispatcher().put("/trucks/T2", `{"capacity_tonnes":200,"contractor":"bolt"}`),
    )

    worlds.also_get(["/cycles?truck=T2"])
  })
}

test "no sequence of requests breaks a rule" (seed: request_search.Seed) {
  request_search.run(with_server, seed, set_up_contractor)
}
