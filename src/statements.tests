// These tests run the real server. Their trucks carry 220 tonnes, and report on 4 January 2027.
import random
import tasks
import server/scenarios { Reply, TestClient, power_loss, start }
import ./plain_statements { Model, Truck, heading }
import ./testing/drives { Drive, from, on_the_day, second }
import ./testing/scenes {
  add_truck, after_driving, as_truck, briefly, contractor, dispatcher, register, report, rows, send,
  settle, settled, sign, with_mine, withdraw,
}

with scenarios

fn trips_of_a() -> Drive {
  from("06:00:00").trip("S1", 200, "crusher").trip("S1", 210, "crusher").trip("S1", 190, "waste")
}

// A's second tip and its third loading are withheld.
fn haul_with_outages() {
  heard = trips_of_a().withholding("06:18:40", "06:20:50").withholding("06:22:00", "06:24:00")
  send(add_truck("A", "acme"), heard)
  send(add_truck("B", "bolt"), from("06:00:00").trip("S2", 180, "waste"))
  send(add_truck("C", none), from("07:00:00").trip("S2", 220, "crusher"))
}

fn statement(client: TestClient = dispatcher(), at: Str = "06:00:00", more: Str = "") -> Reply {
  report("statement", client, at, more)
}

test "a statement has the loads with a dump as lines, and lists the incomplete ones" {
  with_mine(() => {
    haul_with_outages()
    reply = statement()
    expect reply.json_at("shift") == `{"start":"2027-01-04T06:00:00Z","end":"2027-01-04T18:00:00Z"}`
    expect rows(reply, "lines") == [
      "null C S2 crusher 1 220.0",
      "acme A null waste 1 190.0",
      "acme A S1 crusher 1 200.0",
      "bolt B S2 waste 1 180.0",
    ]
    expect rows(reply, "totals") == ["null 1 220.0", "acme 2 390.0", "bolt 1 180.0"]
    expect rows(reply, "incomplete") == ["06:21:00 A S1 null 210.0", "06:29:30 A null waste 190.0"]

    expect reply.json_at("lines.0")
      == `{"contractor":null,"truck":"C","shovel":"S2","dump":"crusher","loads":1,"tonnes":220.0}`
    expect reply.json_at("totals.0") == `{"contractor":null,"loads":1,"tonnes":220.0}`
    expect reply.json_at("incomplete.0")
      == `{"counted_at":"2027-01-04T06:21:00Z","truck":"A","shovel":"S1","dump":null,"tonnes":210.0}`
  })
}

test "a contractor's statement has only their own loads, and a truck gets none" {
  with_mine(() => {
    haul_with_outages()
    reply = statement(contractor("bolt"))
    expect rows(reply, "lines") == ["bolt B S2 waste 1 180.0"]
    expect rows(reply, "totals") == ["bolt 1 180.0"]
    expect rows(reply, "incomplete") == []
    _ = settle_outages()
    expect statuses(statement(contractor("bolt"))) == []
    expect statuses(statement(contractor("acme"))) == ["applied", "applied"]
    expect statement(as_truck("A")).status() == 403
  })
}

test "incomplete loads are in order of time and then truck, and leave out those aboard" {
  with_mine(() => {
    for (truck, clock) in [("A", "06:01:00"), ("C", "06:00:00"), ("B", "06:00:00")] {
      send(add_truck(truck, "acme"), from(clock).trip("S1", 200, "pad").haul("S1", 200))
    }

    expect rows(statement(), "incomplete")
      == ["06:08:30 B S1 null 200.0", "06:08:30 C S1 null 200.0", "06:09:30 A S1 null 200.0"]
  })
}

const void: Str = `"void":true`
const to_waste: Str = `"dump":"waste"`
const from_s1: Str = `"shovel":"S1"`

fn settle_outages() -> List<Text> {
  [settled("A", "06:21:00", to_waste), settled("A", "06:29:30", from_s1)]
}

const settled_lines: List<Text> = [
  "null C S2 crusher 1 220.0",
  "acme A S1 crusher 1 200.0",
  "acme A S1 waste 2 400.0",
  "bolt B S2 waste 1 180.0",
]

fn observed_reports() -> List<Text> {
  ["tonnage", "cycles", "shovels"].map(name => report(name).body)
}

test "settlements complete a statement, and change no other report" {
  with_mine(() => {
    haul_with_outages()
    before = observed_reports()
    ids = settle_outages()
    reply = statement()
    expect rows(reply, "lines") == settled_lines
    expect rows(reply, "totals") == ["null 1 220.0", "acme 3 600.0", "bolt 1 180.0"]
    expect rows(reply, "incomplete") == []
    expect observed_reports() == before
    for index, sent in [
      `"counted_at":"2027-01-04T06:21:00Z","note":"radioed","dump":"waste"`,
      `"counted_at":"2027-01-04T06:29:30Z","note":"radioed","shovel":"S1"`,
    ] {
      at = reply.text_at("settlements.{index}.at")
      expect at.starts_with("2027-03-01T09:0")
      expect reply.json_at("settlements.{index}")
        == "\{\"id\":\"{ids[index]}\",\"truck\":\"A\",{sent},\"by\":\"dee\",\"at\":\"{at}\",\"status\":\"applied\"}"
    }
  })
}

test "a settlement is refused if it's ill-formed, then for no load, and then for a conflict" {
  with_mine(() => {
    haul_with_outages()
    _ = settle_outages()
    send(as_truck("C"), from("07:10:30").haul("S1", 200))
    for (truck, clock, ruling, status) in [
      ("A", "06:21:00", to_waste, 409),
      ("A", "06:29:30", from_s1, 409),
      ("A", "06:21:00", void, 409),
      ("A", "06:08:30", to_waste, 409),
      ("A", "06:08:30", from_s1, 409),
      ("C", "07:17:30", void, 409),  // It's aboard.
      ("A", "06:08:31", to_waste, 404),
      ("A", "06:08:30.000001", void, 404),
      ("Z", "06:08:30", void, 404),
      ("A", "06:21:00", `"dump":"S1"`, 400),
      ("A", "06:21:00", `"void":true,"dump":"waste"`, 400),
      ("Z", "06:08:31", `"shovel":"waste"`, 400),
      ("Z", "06:08:31", `"dump":"ramp"`, 400),
      ("Z", "06:08:31", `"void":false`, 400),
      ("A", "soon", void, 400),
    ] {
      expect (clock, ruling, settle(truck, clock, ruling).status()) == (clock, ruling, status)
    }

    for (length, status) in [(0, 400), (201, 400), (200, 201)] {
      expect settle("B", "06:08:30", void, note: "é".repeat(length)).status() == status
    }
  })
}

test "a load that's settled with only a shovel still lacks its dump" {
  with_mine(() => {
    send(add_truck("A", "acme"), from("06:00:00").trip("stockpile", 200, "pad"))
    _ = settled("A", "06:08:30", from_s1)
    expect rows(statement(), "incomplete") == ["06:08:30 A S1 null 200.0"]
    expect rows(statement(), "lines") == []
  })
}

test "a settlement's dump is checked when it's made, and kept if that zone's use changes" {
  after_driving(
    from("06:00:00").trip("S1", 200, "crusher-line").trip("S1", 200, "crusher-line"),
    () => {
      expect settle("A", "06:08:30", to_waste).status() == 201
      expect dispatcher().put("/zones/waste", `{"kind":"road"}`).status() == 200
      expect settle("A", "06:19:00", to_waste).status() == 400

      reply = statement()
      expect rows(reply, "lines") == ["acme A S1 waste 1 200.0"] and statuses(reply) == ["applied"]
      expect rows(reply, "incomplete") == ["06:19:00 A S1 null 200.0"]
    },
  )
}

// A comes out of a long silence already tipping another load, so both count at 07:00:00.
fn haul_two_in_one_second() {
  back = from("06:00:00").haul("S1", 150).with_gap(3_180).raise_tray(40, "crusher", 210)
  send(add_truck("A", "acme"), back.raise_tray(20, "crusher", 0).travel(60, 0))
}

test "two loads that count in the same second can both be settled" {
  with_mine(() => {
    haul_two_in_one_second()
    expect rows(statement(), "incomplete")
      == ["07:00:00 A S1 null 150.0", "07:00:00 A null crusher 210.0"]

    rulings: List<Str> = [from_s1, to_waste]
    for ruling in each(rulings, rulings.reversed()) { _ = settled("A", "07:00:00", ruling) }
    expect rows(statement(), "lines") == ["acme A S1 crusher 1 210.0", "acme A S1 waste 1 150.0"]
  })
}

test "a void goes to the earlier of two loads in one second, and to the later if it's sent again" {
  with_mine(() => {
    haul_two_in_one_second()
    first = settled("A", "07:00:00", void)
    expect rows(statement(), "incomplete") == ["07:00:00 A null crusher 210.0"]

    _ = settled("A", "07:00:00", void)
    expect rows(statement(), "incomplete") == [] and rows(statement(), "lines") == []
    expect settle("A", "07:00:00", void).status() == 409

    // That leaves just the later one void.
    expect withdraw(first) == 204
    expect rows(statement(), "incomplete") == ["07:00:00 A S1 null 150.0"]
    expect rows(statement(), "lines") == []
  })
}

fn statuses(reply: Reply) -> List<Text> { rows(reply, "settlements", ["status"]) }

test "a settlement follows its load to another time, until an observed dump outranks it" {
  with_mine(() => {
    haul_with_outages()
    _ = settle_outages()
    send(as_truck("A"), trips_of_a().only("06:20:50", "06:20:50"))
    tonnage = report("tonnage")
    expect tonnage.text_at("unresolved.0.reason") == "dump_missed"
    expect tonnage.text_at("unresolved.0.counted_at") == on_the_day("06:20:50")
    expect statuses(statement()) == ["applied", "applied"]
    expect rows(statement(), "lines") == settled_lines
    expect settle("A", "06:20:50", void).status() == 409

    send(as_truck("A"), trips_of_a().only("06:18:40", "06:20:50"))
    expect statuses(statement()) == ["lapsed", "applied"]
    expect rows(statement(contractor("acme")), "lines")
      == ["acme A S1 crusher 2 410.0", "acme A S1 waste 1 190.0"]
  })
}

test "a void lapses if its load's shovel, dump or time changes" {
  (clock, first, last) =
    each(("06:21:00", "06:20:50", "06:20:50"), ("06:29:30", "06:22:00", "06:24:00"))
  with_mine(() => {
    haul_with_outages()
    _ = settled("A", clock, void)
    expect statement().json_at("settlements.0.void") == "true"
    expect statuses(statement()) == ["applied"] and statement().int_at("incomplete.size") == 1
    send(as_truck("A"), trips_of_a().only(first, last))
    expect statuses(statement()) == ["lapsed"]
  })
}

fn long_haul() -> Drive { from("06:00:00").trip("S1", 200, "waste", haul: 1_600) }

test "a load that was listed as two counts once when the readings between turn up" {
  settles_both = each(true, false)
  with_mine(() => {
    send(add_truck("A", "acme"), long_haul().withholding("06:08:10", "06:24:40"))
    expect rows(statement(), "incomplete")
      == ["06:24:50 A S1 null 200.0", "06:30:10 A null waste 200.0"]

    _ = settled("A", "06:24:50", void)
    if settles_both {
      _ = settled("A", "06:30:10", from_s1)
      expect rows(statement(), "lines") == ["acme A S1 waste 1 200.0"]
    }

    send(as_truck("A"), long_haul())
    expect rows(statement(), "lines") == ["acme A S1 waste 1 200.0"]
    expect statuses(statement()) == List.filled(if settles_both { 2 } else { 1 }, "lapsed")
  })
}

test "a settlement doesn't apply while its load turns out to be still aboard" {
  with_mine(() => {
    drive = from("06:00:00").trip("S1", 200, "pad", haul: 1_600)
    send(
      add_truck("A", "acme"),
      drive.only("06:00:00", "06:29:00").withholding("06:08:10", "06:24:40"),
    )
    _ = settled("A", "06:24:50", to_waste)
    send(as_truck("A"), drive.only("06:00:00", "06:29:00"))
    expect rows(statement(), "lines") == [] and statuses(statement()) == ["lapsed"]

    send(as_truck("A"), drive)
    expect rows(statement(), "lines") == ["acme A S1 waste 1 200.0"]
  })
}

test "a settlement is listed for the shift that it was made for, and for its load's" {
  with_mine(() => {
    drive = from("17:50:00").trip("S1", 200, "crusher").travel(60, 0)
    send(add_truck("A", "acme"), drive.withholding("17:58:10", "18:00:20"))
    _ = settled("A", "18:00:30", to_waste)
    expect statuses(statement()) == []

    send(as_truck("A"), drive.only("17:59:50", "18:00:20"))
    expect rows(statement(), "lines") == ["acme A S1 waste 1 200.0"]
    expect rows(statement(at: "18:00:00"), "lines") == []
    for at in ["06:00:00", "18:00:00"] {
      expect statuses(statement(at: at)) == ["applied"]
      expect statuses(statement(contractor("bolt"), at)) == []
    }

    send(as_truck("A"), drive)
    for at in ["06:00:00", "18:00:00"] { expect statuses(statement(at: at)) == ["lapsed"] }
  })
}

test "a withdrawn settlement stays listed, and its load can be settled again" {
  with_mine(() => {
    haul_with_outages()
    ids = settle_outages()
    expect [ids[0], ids[0], "unknown"].map(id => withdraw(id)) == [204, 204, 404]
    expect rows(statement(), "incomplete") == ["06:21:00 A S1 null 210.0"]

    _ = settled("A", "06:21:00", to_waste)
    expect statuses(statement()) == ["withdrawn", "applied", "applied"]
    expect rows(statement(), "lines") == settled_lines
  })
}

test "none of several settlements applies to one load, until the others are withdrawn" {
  with_mine(() => {
    drive = from("06:00:00").trip("S1", 200, "pad", haul: 1_600)
    send(add_truck("A", "acme"), drive.withholding("06:08:10", "06:24:40"))
    ids = [settled("A", "06:24:50", to_waste), settled("A", "06:30:10", `"dump":"crusher"`)]
    send(as_truck("A"), drive)
    expect statuses(statement()) == ["lapsed", "lapsed"]
    expect rows(statement(), "incomplete") == ["06:30:10 A S1 null 200.0"]

    expect withdraw(ids[1]) == 204
    expect statuses(statement()) == ["applied", "withdrawn"]
    expect rows(statement(), "lines") == ["acme A S1 waste 1 200.0"]
  })
}

test "a shift isn't signed until it has ended, and each load has a dump" {
  with_mine(() => {
    haul_with_outages()
    expect sign().status() == 409
    expect statement().json_at("signed") == "null" and rows(statement(), "changes") == []
    expect statement(more: "&revision=1").status() == 404
    for (body, status) in [
      (`{"at":"2027-03-01T09:00:00Z"}`, 409),
      (`{"at":"9999-01-01T00:00:00Z"}`, 400),
      (`{}`, 400),
    ] {
      expect dispatcher().post("/statement/sign", body).status() == status
    }

    id = settled("A", "06:21:00", to_waste)
    reply = sign()
    expect reply.status() == 200 and reply.body == statement().body
    expect (reply.int_at("signed.revision"), reply.text_at("signed.by")) == (1, "dee")
    expect rows(reply, "incomplete") == ["06:29:30 A null waste 190.0"]

    expect withdraw(id) == 204
    expect sign().status() == 409 and rows(statement(), "lines") == rows(reply, "lines")
  })
}

// The shift is signed, and then A's second load turns out to have gone to the crusher.
fn sign_before_late_tip() {
  haul_with_outages()
  _ = settle_outages()
  expect sign().status() == 200
  send(as_truck("A"), trips_of_a().only("06:18:40", "06:20:50"))
}

test "signed lines outlast late readings and a restart, and signing again takes in the changes" {
  with_mine(() => {
    sign_before_late_tip()
    power_loss()
    start([])
    first = statement()
    expect first.int_at("signed.revision") == 1 and rows(first, "lines") == settled_lines
    expect rows(first, "totals") == ["null 1 220.0", "acme 3 600.0", "bolt 1 180.0"]
    expect statuses(first) == ["lapsed", "applied"]
    expect rows(first, "changes") == ["acme A S1 crusher 1 210.0", "acme A S1 waste -1 -210.0"]

    revised = sign()
    expect revised.int_at("signed.revision") == 2 and rows(revised, "changes") == []
    expect rows(revised, "lines")[1..3] == ["acme A S1 crusher 2 410.0", "acme A S1 waste 1 190.0"]
    expect sign().body == revised.body and statement().body == revised.body
    expect statement(more: "&revision=1").body == first.body
    for number in [3, 0, -1] { expect statement(more: "&revision={number}").status() == 404 }
  })
}

test "a void after signing is a change that only its contractor sees, until it's withdrawn" {
  with_mine(() => {
    sign_before_late_tip()
    expect sign().status() == 200
    id = settled("B", "06:08:30", void)
    expect rows(statement(), "changes") == ["bolt B S2 waste -1 -180.0"]
    expect rows(statement(contractor("acme")), "changes") == []
    expect not statement(contractor("acme")).contains(id)

    for client in [contractor("acme"), as_truck("A")] {
      expect settle("A", "06:08:30", void, client).status() == 403
      expect withdraw(id, client) == 403 and sign(by: client).status() == 403
    }

    expect withdraw(id) == 204
    expect statuses(statement()) == ["lapsed", "applied", "withdrawn"]
    expect rows(statement(), "changes") == []
  })
}

test "a truck that changes hands leaves its signed lines with the contractor who had it" {
  with_mine(() => {
    sign_before_late_tip()
    expect sign().status() == 200
    expect withdraw(settled("B", "06:08:30", void)) == 204
    register("B", "acme")
    (bolt, acme) = (statement(contractor("bolt")), statement(contractor("acme")))
    expect rows(bolt, "lines") == ["bolt B S2 waste 1 180.0"]
    expect rows(bolt, "totals") == ["bolt 1 180.0"]
    expect rows(bolt, "changes") == ["bolt B S2 waste -1 -180.0"]
    expect rows(acme, "lines") == ["acme A S1 crusher 2 410.0", "acme A S1 waste 1 190.0"]
    expect rows(acme, "changes") == ["acme B S2 waste 1 180.0"]
    expect statuses(bolt) == [] and statuses(acme) == ["lapsed", "applied", "withdrawn"]
  })
}

test "a load that moves between signed shifts is a change in each" {
  with_mine(() => {
    drive = from("17:50:00").trip("S1", 200, "crusher").travel(60, 0)
    send(add_truck("A", "acme"), drive.withholding("17:58:10", "18:00:20"))
    _ = settled("A", "18:00:30", `"dump":"crusher"`)
    line = "acme A S1 crusher 1 200.0"
    expect rows(sign(), "lines") == [] and rows(sign("18:00:00"), "lines") == [line]

    send(as_truck("A"), drive)
    (day, night) = (statement(), statement(at: "18:00:00"))
    expect rows(day, "lines") == [] and rows(day, "changes") == [line]
    expect rows(night, "lines") == [line]
    expect rows(night, "changes") == ["acme A S1 crusher -1 -200.0"]
  })
}

test "a signed statement keeps its times when the roster changes, and cuts its neighbors short" {
  with_mine(() => {
    sign_before_late_tip()
    signed = sign()
    start(["SHIFT_STARTS=07:00,19:00"])
    for at in ["06:00:00", "06:30:00", "12:00:00", "17:59:59"] {
      expect statement(at: at).body == signed.body and sign(at).body == signed.body
    }

    (before, after) = (statement(at: "05:00:00"), statement(at: "18:30:00"))
    expect before.json_at("shift")
      == `{"start":"2027-01-03T19:00:00Z","end":"2027-01-04T06:00:00Z"}`
    expect after.json_at("shift") == `{"start":"2027-01-04T18:00:00Z","end":"2027-01-04T19:00:00Z"}`
    for reply in [before, after] {
      expect reply.json_at("signed") == "null" and rows(reply, "lines") == []
      expect statuses(reply) == []
    }

    expect sign("18:30:00").json_at("shift") == after.json_at("shift")
    expect report("tonnage", at: "12:00:00").text_at("shift.start") == on_the_day("07:00:00")
  })
}

test "whatever fails while dispatchers race, a load is settled once and a signed revision is kept" {
  set_time_limit(5m)
  with_mine(() => {
    haul_with_outages()
    _ = settled("A", "06:21:00", to_waste)
    replies = simulate(() => tasks.map_index(4, which => {
      if which < 2 { sign() } else { settle("A", "06:29:30", from_s1) }
    }))

    power_loss()
    start([])
    for reply in replies[..2] {
      if reply.end is not :status(200) { continue }
      kept = statement(more: "&revision={reply.int_at("signed.revision")}")
      for part in ["lines", "totals", "signed"] { expect kept.json_at(part) == reply.json_at(part) }
    }

    created = replies[2..].filter(reply => reply.end is :status(201))
    retry = settle("A", "06:29:30", from_s1)
    expect created.size + (if retry.status() == 201 { 1 } else { 0 }) <= 1
    expect statuses(statement()) == ["applied", "applied"]

    // Only the first revision can lack the shovel, and none repeats the one before.
    latest = sign()
    was_signed_early = rows(statement(more: "&revision=1"), "lines") != settled_lines
    expect rows(latest, "lines") == settled_lines
    expect latest.int_at("signed.revision") == if was_signed_early { 2 } else { 1 }
  })
}

// A mine whose trucks work across the change of shift, and a model that's told all that it is.
data Trial {
  rng: random.Rng,
  model: Model = Model {},
  drives: List<(TestClient, Drive)> = [],  // with every reading, for each of the model's trucks
  ids: List<Text> = [],                    // of the model's settlements
  signed: List<(Text, Reply)> = [],        // each revision's query, and the reply to its signing
}

const owners: List<Text?> = ["acme", "bolt", none]

fn Trial.add_drawn_truck(edit self, name: Str) {
  var drive = from("17:20:00").silent(@rng.below(600))
  for _ in 0..5 {
    (shovel, dump) =
      (["S1", "S2", "pad"][@rng.below(3)], ["crusher", "waste", "pad"][@rng.below(3)])
    tonnes = Tonnes.units(1_500 + @rng.below(500))
    drive = drive.trip(shovel, tonnes, dump, haul: [300, 300, 1_600][@rng.below(3)])
  }

  var heard = copy drive
  for _ in 0..4 {
    lost_at = drive.readings[@rng.below(drive.readings.size)].0
    heard = heard.without(lost_at, lost_at + @rng.below(1_200))
  }

  owner = owners[@rng.below(3)]
  register(name, owner, drives.capacity)
  client = as_truck(name)
  send(client, heard)
  @drives.push((client, drive))
  @model.trucks.push(Truck { name, owner, heard })
}

fn Trial.hear_late(edit self, index: Int) {
  (client, drive) = @drives[index]
  late = drive.readings[@rng.below(drive.readings.size)..].first_items(@rng.below(150))
  send(client, Drive { readings: late })
  edit heard = @model.trucks[index].heard.readings
  heard = (heard + late).sorted_by(it => it.0)
  heard.dedup()
}

fn Trial.settle(edit self, truck: Truck) {
  found = truck.heard.loads()
  load = @rng.choice(found) else return
  shovel: Text? = if @rng.below(if load.shovel is none { 2 } else { 8 }) == 0 { "S2" } else { none }
  dump: Text? = if (load.dump() is none) == (@rng.below(8) > 0) { "waste" } else { none }
  form = json.object()
    .put("truck", truck.name)
    .put("counted_at", timestamp(load.counted_at))
    .put("note", "radioed")
    .put("void", shovel is none and dump is none)
    .put("shovel", shovel)
    .put("dump", dump)
  reply = dispatcher().post("/settlements", form.finish())
  expect reply.status() == @model.settle(truck, load.counted_at, shovel, dump)
  if reply.status() == 201 { @ids.push(reply.text_at("id")) }
}

fn shift_of(reply: Reply) -> Span {
  shift = json.decode<Map<Text, Timestamp>>(reply.json_at("shift")).values()
  Span { start: shift[0].moment().seconds(), end: shift[1].moment().seconds() }
}

fn Trial.sign(edit self, at: Str) {
  before = statement(at: at)
  reply = sign(at)
  expect reply.status() == if @model.owed(shift_of(before), none).lacks_dump { 409 } else { 200 }
  if reply.status() == 409 { return }
  number = reply.int_at("signed.revision")
  is_first = before.json_at("signed") == "null"
  expect number
    == if is_first {
      1
    } else {
      before.int_at("signed.revision") + min(before.int_at("changes.size"), 1)
    }

  expect rows(reply, "changes") == []
  @signed.push(("at={on_the_day(at)}&revision={number}", reply))
}

fn Trial.act(edit self) {
  index = @rng.below(@model.trucks.size)
  match @rng.below(16) {
    0..=3 => @hear_late(index)
    4..=6 => @sign(["17:25:00", "17:55:00", "18:30:00"][@rng.below(3)])
    7 => {
      if @ids.is_empty() { return }
      which = @rng.below(@ids.size)
      expect withdraw(@ids[which]) == 204
      @model.made[which].is_withdrawn = true
    }
    8 => {
      edit truck = @model.trucks[index]
      truck.owner = owners[@rng.below(3)]
      register(truck.name, truck.owner, drives.capacity)
    }
    9 => start(["SHIFT_STARTS={["06:00,18:00", "17:45,18:20", "12:00"][@rng.below(3)]}"])
    else => @settle(@model.trucks[index])
  }
}

fn lines_in(reply: Reply, list: Str) -> List<Line> { json.decode<List<Line>>(reply.json_at(list)) }

fn expect_owed(reply: Reply, owed: plain_statements.Owed) {
  var found = plain_statements.Owed { lacks_dump: owed.lacks_dump, statuses: statuses(reply) }
  for line in lines_in(reply, "lines") + lines_in(reply, "changes") {
    key = heading(line.contractor, line.truck, line.shovel, line.dump)
    found.loads.get_or_insert(key, 0) += line.loads
    found.tenths.get_or_insert(key, 0) += line.tonnes.units
  }

  found.loads.retain((_, count) => count != 0)
  found.tenths.retain((_, tenths) => tenths != 0)
  found.incomplete = rows(reply, "incomplete").sorted()
  expect found
    == plain_statements.Owed { ..owed, incomplete: owed.incomplete.map(row => briefly(row)) }
}

fn Trial.check(self, acme: TestClient) {
  var at = second("17:00:00")
  while at < second("21:00:00") {
    path: Text = "/statement?at={timestamp(at)}"
    reply = dispatcher().get(path)
    shift = shift_of(reply)
    expect shift.start == at or at == second("17:00:00")
    expect_owed(reply, @model.owed(shift, none))
    expect_owed(acme.get(path), @model.owed(shift, "acme"))
    at = shift.end
  }

  for (query, signed) in @signed {
    (reply, own) = (dispatcher().get("/statement?{query}"), acme.get("/statement?{query}"))
    for part in ["shift", "lines", "totals", "signed"] {
      expect reply.json_at(part) == signed.json_at(part)
    }

    expect_owed(reply, @model.owed(shift_of(reply), none))
    for list in ["lines", "totals", "changes"] {
      expect rows(own, list) == rows(reply, list).filter(row => row.starts_with("acme "))
    }
  }
}

test "whatever arrives or is decided, lines plus changes count each load once, and signed ones stay" (
  seed: u32,
) {
  set_time_limit(5m)
  with_mine(() => {
    var trial = Trial { rng: random.new(seed) }
    for name in ["A", "B"] { trial.add_drawn_truck(name) }
    acme = contractor("acme")
    for _ in 0..4 {
      for _ in 0..10 { trial.act() }
      trial.check(acme)
    }
  })
}

test "a settlement lapses if what it was made for turns out not to be a load" {
  with_mine(() => {
    haul_with_outages()
    _ = settle_outages()
    register("A", "acme", capacity: 1_000)
    expect statuses(statement()) == ["lapsed", "lapsed"]
    expect rows(statement(contractor("acme")), "lines") == []
  })
}
