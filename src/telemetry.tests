import tasks
import server/scenarios { Reply, TestClient, kill, start }
import ./testing/drives { on_the_day, one_cycle, second }
import ./testing/scenes {
  add_truck, messages_of, post_messages, report, rows, tonnage_rows, with_mine, with_server,
}

with scenarios

fn message(at: Str, payload: F64, speed: F64 = 0.0) -> Text {
  json.object()
    .put("at", at)
    .put("speed_kph", speed)
    .put("payload_tonnes", payload)
    .put("tray_raised", false)
    .finish()
}

test "bad readings are rejected one by one, and the rest outlast a crash" {
  with_server(() => {
    truck = add_truck("T1", "acme")
    good = message("2027-03-01T08:00:00Z", 12.34)
    reply = post_messages(truck, [
      message("2027-03-01T10:00:00Z", 0.0),
      message("1970-01-01T00:00:09Z", 0.0),
      message("2027-03-01T08:00:01Z", -9999.0),
      good,
      message("2027-03-01T08:00:00.5Z", 50.0),
    ])
    expect reply.int_at("accepted") == 1
    expect List.filled_by(4, i => reply.text_at("rejected.{i}.reason"))
      == ["wrong_clock", "wrong_clock", "out_of_range", "conflicting"]

    kill()
    start([])
    expect post_messages(truck, [good]).body == `{"accepted":0,"repeated":1,"rejected":[]}`
  })
}

test "a speed may be up to 200 km/h either way, and a weight up to 2,000 tonnes" {
  with_server(() => {
    reply = post_messages(add_truck("A", "acme"), [
      message(on_the_day("06:00:00"), 0.0, speed: 200.0),
      message(on_the_day("06:00:10"), 0.0, speed: -200.0),
      message(on_the_day("06:00:20"), 0.0, speed: 200.1),
      message(on_the_day("06:00:30"), 2_000.0),
      message(on_the_day("06:00:40"), 2_000.1),
    ])
    expect reply.int_at("accepted") == 3
    expect rows(reply, "rejected") == ["06:00:20 out_of_range", "06:00:40 out_of_range"]
  })
}

test "a reading is repeated if its weight is the same to a tenth, and otherwise conflicts" {
  with_server(() => {
    truck = add_truck("A", "acme")
    replies = [12.34, 12.3, 12.4].map(payload => {
      post_messages(truck, [message(on_the_day("06:00:00"), payload)]).body
    })

    expect replies == [
      `{"accepted":1,"repeated":0,"rejected":[]}`,
      `{"accepted":0,"repeated":1,"rejected":[]}`,
      `{"accepted":0,"repeated":0,"rejected":[{"at":"2027-01-04T06:00:00Z","reason":"conflicting"}]}`,
    ]
  })
}

test "a malformed reading is rejected by itself, each time that it's sent" {
  batch: List<Text> = [
    `{"at":"2027-03-01T06:00:00Z","speed_kph":0,"payload_tonnes":0,"tray_raised":false}`,
    `{"at":"2027-03-01T06:00:10Z","speed_kph":0,"payload_tonnes":0,"zone":"Haul Road 3","tray_raised":false}`,
    `{"at":"2027-03-01T06:00:20Z","speed_kph":0,"payload_tonnes":null,"tray_raised":false}`,
    `{"at":"soon","speed_kph":0,"payload_tonnes":0,"tray_raised":false}`,
    `{"at":"2027-03-01T06:00:40Z","speed_kph":0,"payload_tonnes":0,"tray_raised":false}`,
  ]
  rejected = `[{"at":"2027-03-01T06:00:10Z","reason":"malformed"},`
    + `{"at":"2027-03-01T06:00:20Z","reason":"malformed"},{"at":null,"reason":"malformed"}]`
  with_server(() => {
    truck = add_truck("T1", "acme")
    for counts in [(2, 0), (0, 2)] {
      reply = post_messages(truck, batch)
      expect reply.status() == 200
      expect (reply.int_at("accepted"), reply.int_at("repeated")) == counts
      expect reply.json_at("rejected") == rejected
    }
  })
}

// Each field of a reading, with a value that's right for it and one that's nearly so.
table Field      | good: Str                | near_miss: Str {
  at             | `"2027-03-01T06:00:09Z"` | `"2027-02-30T06:00:09Z"`
  speed_kph      | "0"                      | `"NaN"`
  payload_tonnes | "0"                      | `"12"`
  zone           | `"S1"`                   | `"S1 "`
  tray_raised    | "false"                  | "0"
}

type Flaw = left_out | null | misspelled | twice | near_miss | junk(Junk)
type Junk = blank | huge | list | object | half_a_character | deep

fn Junk.written(self) -> Text {
  match self {
    :blank => `""`
    :huge => "1e999"
    :list => "[0]"
    :object => `{"a":1,"a":2}`
    :half_a_character => `"\ud800"`
    :deep => "[".repeat(300) + "]".repeat(300)
  }
}

fn Field.with_flaw(self, flaw: Flaw) -> List<Text> {
  match flaw {
    :left_out | :null if self is :zone => [`"zone":7`]  // A reading needn't have a zone.
    :left_out => []
    :null => ["\"{@name}\":null"]
    :misspelled => ["\"{@name}s\":{@good}"]
    :twice => List.filled(2, "\"{@name}\":{@good}")
    :near_miss => ["\"{@name}\":{@near_miss}"]
    :junk(junk) => ["\"{@name}\":{junk.written()}"]
  }
}

fn reading_with(member: fn(Field) -> List<Text>?) -> Text {
  members = Field.all.flat_map(field => member(field) else ["\"{field.name}\":{field.good}"])
  "\{{members.join(",")}}"
}

// With so few times and weights, well-formed readings often repeat, conflict or are out of range.
type Few = Int where 0 <= it <= 2
type Item = well_formed(Few, Few) | flawed(Field, Flaw) | not_a_reading(Junk)

fn Item.written(self) -> Text {
  match self {
    :well_formed(second, size) => message("2027-03-01T06:00:0{second}Z", F64(size) * 1_500.0)
    :flawed(field, flaw) => reading_with(it => if it == field { it.with_flaw(flaw) } else { none })
    :not_a_reading(junk) => junk.written()
  }
}

data Rejected is json.Json { at: Text?, reason: Text }

// One truck sends the items, and another just those that are well formed.
fn expect_only_malformed_lost(items: [Item]) {
  with_server(() => {
    (truck, other) = (add_truck("T1", "acme"), add_truck("T2", "acme"))
    good = items.filter(item => item is :well_formed(_, _)).map(item => item.written())
    mixed = post_messages(truck, items.map(item => item.written()))
    clean = post_messages(other, good)
    expect mixed.status() == 200
    for count in ["accepted", "repeated"] { expect mixed.int_at(count) == clean.int_at(count) }

    rejected = json.decode<List<Rejected>>(mixed.json_at("rejected"))
    expect rejected.filter(it => it.reason != "malformed")
      == json.decode<List<Rejected>>(clean.json_at("rejected"))
    expect rejected.filter(it => it.reason == "malformed").map(it => it.at is not none)
      == items
        .filter(item => item is not :well_formed(_, _))
        .map(item => item is :flawed(field, flaw) and (field is not :at or flaw is :twice))

    // The same readings were stored for both, and none at the malformed ones' time.
    expect post_messages(truck, good).body == post_messages(other, good).body
    expect post_messages(truck, [reading_with(_ => none)]).int_at("accepted") == 1
  })
}

test "no malformed reading is stored, or changes what becomes of the others" (items: List<Item>) {
  expect_only_malformed_lost(items)
}

test "each flaw in each field makes a reading malformed" {
  var flaws: List<Flaw> = [:left_out, :null, :misspelled, :twice, :near_miss]
  var items: List<Item> = [:well_formed(0, 0)]
  for junk in Junk.all {
    flaws.push(:junk(junk))
    items.push(:not_a_reading(junk))
  }

  for field in Field.all { items.append(flaws.map(flaw => Item.flawed(field, flaw))) }

  expect_only_malformed_lost(items + [:well_formed(1, 0)])
}

test "a batch that's malformed as a whole, or too long, is refused" {
  with_server(() => {
    truck = add_truck("T1", "acme")
    for body in [
      "",
      `{"readings":[{]}`,
      "[]",
      `{}`,
      `{"readings":null}`,
      `{"readings":{}}`,
      `{"readings":[],"readings":[]}`,
      `{"readings":[],"truck":"T1"}`,
    ] {
      expect (body, truck.post("/readings", body).status()) == (body, 400)
    }

    expect truck.post("/readings", `{"reading":[]}`).text_at("error") == "unknown_name"
    most = List.filled(1_000, message("2027-03-01T06:00:00Z", 0.0))
    expect post_messages(truck, most + ["null"]).status() == 400
    expect post_messages(truck, most).body == `{"accepted":1,"repeated":999,"rejected":[]}`
  })
}

// A third of a cycle's readings, which are interleaved with the other two thirds.
fn post_third(truck: TestClient, which: Int) -> Reply {
  all = messages_of(one_cycle(second("06:00:00")))
  post_messages(truck, List.filled_by(all.size / 3, index => all[index * 3 + which]))
}

test "whatever fails while batches race, accepted readings are kept and the load counts once" {
  set_time_limit(5m)
  with_mine(() => {
    truck = add_truck("T1", "acme")
    replies = simulate(() => tasks.map_index(3, which => post_third(truck, which)))
    for which, reply in replies {
      retry = post_third(truck, which)
      expect retry.status() == 200
      if reply.end is :status(200) { expect retry.int_at("accepted") == 0 }
    }

    expect tonnage_rows() == ["S1 crusher 1 200.0"]
    expect report("cycles").json_at("cycles.0.phase_seconds")
      == `{"returning":300,"queuing":0,"loading":120,"hauling":600,"dumping":60,"stopped":30,"unobserved":0}`
  })
}
