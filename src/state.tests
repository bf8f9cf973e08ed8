// These tests break each rule in `State.rules` on purpose, since the routes never do.

import ./spans
import ./testing/writes { is_allowed }

test "only a dispatcher changes zones, trucks and keys" {
  expect is_allowed("k1", _ => {})
  expect not is_allowed("k1", state => state.zones.put("S1", :shovel))
  expect not is_allowed("k1", state => state.trucks.put("T1", Truck {
    capacity: 9,
    contractor: none,
  }))

  expect not is_allowed("k1", state => state.keys.remove("k1"))
}

fn add_reading(edit state: State, truck: Str) {
  reading = mine.Reading { speed: 0, payload: 0, zone: none, is_tray_raised: false }
  _ = state.logbook.add(truck, 200, [(5, reading)])
}

test "a reading is added by its own truck" {
  expect is_allowed("k1", state => add_reading(edit state, "T1"))
  expect not is_allowed("k1", state => add_reading(edit state, "T2"))
  expect not is_allowed("", state => add_reading(edit state, "T1"))
}

test "a reading is never removed" {
  var before = State {}
  add_reading(edit before, "T1")
  expect not Logbook().only_adds_to(before.logbook, "T1")
}

const settled = settlements.Settlement {
  truck: "T1",
  counted_at: 9,
  last_laden_at: 5,
  ruling: :fill_in(settlements.Ends { shovel: none, dump: "waste" }),
  note: "radioed in",
  by: "dee",
  at: 20,
}

test "only a dispatcher changes settlements" {
  expect not is_allowed("k1", state => state.settlements.add("s1", settled))
}

fn sign(edit state: State) {
  state.ledger.sign(spans.Span { start: 0, end: 9 }, [], "dee", 20)
}

test "only a dispatcher signs" { expect not is_allowed("k1", state => sign(edit state)) }
