// The route by which a truck posts its readings.
import error
import json { Json }
import time { Timestamp }
import server/http { Request, Response, SignedIn }
import server/rules
import server/verbs { Verbs }
import ./access
import ./mine { Kph, Name, Reading, Tonnes }
import ./spans { Second, earliest_time }
import ./state { database }

const max_batch = 1_000
const max_clock_error = 5m
const max_speed = 200.0
const max_payload = 2_000.0

pub fn add_routes(edit router: http.Router<Text>) {
  // A truck may drive out of range without retrying, so a write is finished even if it hangs up.
  router.with(http.Options { max_body: 1 << 20, slow: :finish }, group => {
    group.write("POST /readings", post_readings)
  })

  router.background(renew_pages)
}

fn renew_pages() {
  var reached: (Text, Second)? = ("", 0)  // Every truck's name comes after this.
  while reached is some(after) {
    reached = database.change(rules.no_caller(), (state, _) => state.logbook.renew_pages(after))
  }
}

data Message is Json {
  at: Timestamp,
  speed_kph: F64,
  payload_tonnes: F64,
  zone: Name?,
  tray_raised: Bool,
}

type Entry = well_formed(Message) | malformed(at: Timestamp?)

fn Entry.new(sent: json.Node) -> Entry {
  message = sent.decode_strict<Message>(accepts_non_finite: false) catch _ {
    return :malformed(sent.at("at").decode_strict<Timestamp?>() catch _ { none })
  }

  :well_formed(message)
}

// The router's own parser would refuse the whole body if one reading repeated a field.
fn read_batch(body: [u8]) -> List<Entry> {
  options = json.Options { allow_duplicates: true, keep_deeper_raw: true, from_request: true }
  batch = json.parse_with(body, options)
  for member in batch.root().entries() {
    if member.name == "readings" { continue }
    unknown = error.bad_request("isn't a known field", code: "unknown_name")
    fail error.with_field(unknown, member.name)
  }

  error.check(batch.root().entries().count() <= 1, "readings: appears twice")
  batch.at("readings").list(max_items: max_batch, sent => Entry(sent))
}

type Fault = malformed | wrong_clock | out_of_range | conflicting
data Rejection { at: Timestamp?, reason: Fault }
Rejection is Json { writes_null = true }
data Receipt is Json { accepted: Int = 0, repeated: Int = 0, rejected: List<Rejection> = [] }

// A truck reverses, and an empty tray can weigh less than nothing, so both numbers may be negative.
fn Message.to_reading(self, now: Moment) -> (Second, Reading) {
  at = @at.moment()
  if at.seconds() < earliest_time or at > now + max_clock_error { fail Fault.wrong_clock }
  if not (@speed_kph.abs() <= max_speed and @payload_tonnes.abs() <= max_payload) {
    fail Fault.out_of_range
  }

  speed = Kph.from_float(@speed_kph, :half_even) else panic("the speed is in range")
  payload = Tonnes.from_float(@payload_tonnes, :half_even) else panic("the payload is in range")
  (at.seconds(), Reading { speed, payload, zone: @zone, is_tray_raised: @tray_raised })
}

// A bad reading is rejected by itself, so that it doesn't cost a truck the rest of its backlog.
fn post_readings(caller: SignedIn<Text>, request: Request, body: http.Body) -> Response {
  entries = read_batch(body.bytes)
  database.write(request, caller, (state, tx) => {
    truck = access.sending_truck(state, tx)
    capacity = state.trucks.get(truck)?.capacity else panic("a truck with a key is registered")
    var receipt = Receipt {}, readings = List<(Second, Reading)>()
    for entry in entries {
      match entry {
        :malformed(at) => receipt.rejected.push(Rejection { at, reason: :malformed })
        :well_formed(message) => readings.push(message.to_reading(tx.now)) catch reason {
          receipt.rejected.push(Rejection { at: message.at, reason })
        }
      }
    }

    for index, filing in state.logbook.add(truck, capacity, readings) {
      match filing {
        :added => receipt.accepted += 1
        :repeated => receipt.repeated += 1
        :conflicting => {
          at = spans.timestamp(readings[index].0)
          receipt.rejected.push(Rejection { at, reason: :conflicting })
        }
      }
    }

    http.json_of(200, receipt)
  })
}
