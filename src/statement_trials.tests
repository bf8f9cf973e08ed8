// Compares the server's statements with the model in plain_statements.tests.
import json
import random
import time { Timestamp }
import server/scenarios { Reply, TestClient, start }
import ./lines { Line }
import ./mine { Tonnes }
import ./plain_statements { Model, Truck, heading }
import ./spans { Span, timestamp }
import ./testing/drives { Drive, from, on_the_day, second }
import ./testing/scenes {
  as_truck, briefly, contractor, dispatcher, register, rows, send, sign, statement, statuses,
  with_mine, withdraw,
}

with scenarios

// A mine whose trucks work across the change of shift, and a model that's told all that it is.
data Trial {
  rng: random.Rng,
  model: Model = Model {},
  drives: List<(TestClient, Drive)> = [],  // with every reading, for each of the model's trucks
  ids: List<Text> = [],                    // of the model's settlements
  signed: List<(Text, Reply)> = [],        // each revision's query, and the reply to its signing
}

const owners: List<Text?> = ["acme", "bolt", none]

fn Trial.add_drawn_truck(edit self, name: Str) {
  var drive = from("17:20:00").silent(@rng.below(600))
  for _ in 0..5 {
    (shovel, dump) =
      (["S1", "S2", "pad"][@rng.below(3)], ["crusher", "waste", "pad"][@rng.below(3)])
    tonnes = Tonnes.units(1_500 + @rng.below(500))
    drive = drive.trip(shovel, tonnes, dump, haul: [300, 300, 1_600][@rng.below(3)])
  }

  var heard = copy drive
  for _ in 0..4 {
    lost_at = drive.readings[@rng.below(drive.readings.size)].0
    heard = heard.without(lost_at, lost_at + @rng.below(1_200))
  }

  owner = owners[@rng.below(3)]
  register(name, owner, drives.capacity)
  client = as_truck(name)
  send(client, heard)
  @drives.push((client, drive))
  @model.trucks.push(Truck { name, owner, heard })
}

fn Trial.hear_late(edit self, index: Int) {
  (client, drive) = @drives[index]
  late = drive.readings[@rng.below(drive.readings.size)..].first_items(@rng.below(150))
  send(client, Drive { readings: late })
  edit heard = @model.trucks[index].heard.readings
  heard = (heard + late).sorted_by(it => it.0)
  heard.dedup()
}

fn Trial.settle(edit self, truck: Truck) {
  found = truck.heard.loads()
  load = @rng.choice(found) else return
  shovel: Text? = if @rng.below(if load.shovel is none { 2 } else { 8 }) == 0 { "S2" } else { none }
  dump: Text? = if (load.dump() is none) == (@rng.below(8) > 0) { "waste" } else { none }
  form = json.object()
    .put("truck", truck.name)
    .put("counted_at", timestamp(load.counted_at))
    .put("note", "radioed")
    .put("void", shovel is none and dump is none)
    .put("shovel", shovel)
    .put("dump", dump)
  reply = dispatcher().post("/settlements", form.finish())
  expect reply.status() == @model.settle(truck, load.counted_at, shovel, dump)
  if reply.status() == 201 { @ids.push(reply.text_at("id")) }
}

fn shift_of(reply: Reply) -> Span {
  shift = json.decode<Map<Text, Timestamp>>(reply.json_at("shift")).values()
  Span { start: shift[0].moment().seconds(), end: shift[1].moment().seconds() }
}

fn Trial.sign(edit self, at: Str) {
  before = statement(at: at)
  reply = sign(at)
  expect reply.status() == if @model.owed(shift_of(before), none).lacks_dump { 409 } else { 200 }
  if reply.status() == 409 { return }
  number = reply.int_at("signed.revision")
  is_first = before.json_at("signed") == "null"
  expect number
    == if is_first {
      1
    } else {
      before.int_at("signed.revision") + min(before.int_at("changes.size"), 1)
    }

  expect rows(reply, "changes") == []
  @signed.push(("at={on_the_day(at)}&revision={number}", reply))
}

fn Trial.act(edit self) {
  index = @rng.below(@model.trucks.size)
  match @rng.below(16) {
    0..=3 => @hear_late(index)
    4..=6 => @sign(["17:25:00", "17:55:00", "18:30:00"][@rng.below(3)])
    7 => {
      if @ids.is_empty() { return }
      which = @rng.below(@ids.size)
      expect withdraw(@ids[which]) == 204
      @model.made[which].is_withdrawn = true
    }
    8 => {
      edit truck = @model.trucks[index]
      truck.owner = owners[@rng.below(3)]
      register(truck.name, truck.owner, drives.capacity)
    }
    9 => start(["SHIFT_STARTS={["06:00,18:00", "17:45,18:20", "12:00"][@rng.below(3)]}"])
    else => @settle(@model.trucks[index])
  }
}

fn lines_in(reply: Reply, list: Str) -> List<Line> { json.decode<List<Line>>(reply.json_at(list)) }

fn expect_owed(reply: Reply, owed: plain_statements.Owed) {
  var found = plain_statements.Owed { lacks_dump: owed.lacks_dump, statuses: statuses(reply) }
  for line in lines_in(reply, "lines") + lines_in(reply, "changes") {
    key = heading(line.contractor, line.truck, line.shovel, line.dump)
    found.loads.get_or_insert(key, 0) += line.loads
    found.tenths.get_or_insert(key, 0) += line.tonnes.units
  }

  found.loads.retain((_, count) => count != 0)
  found.tenths.retain((_, tenths) => tenths != 0)
  found.incomplete = rows(reply, "incomplete").sorted()
  expect found
    == plain_statements.Owed { ..owed, incomplete: owed.incomplete.map(row => briefly(row)) }
}

fn Trial.check(self, acme: TestClient) {
  var at = second("17:00:00")
  while at < second("21:00:00") {
    path: Text = "/statement?at={timestamp(at)}"
    reply = dispatcher().get(path)
    shift = shift_of(reply)
    expect shift.start == at or at == second("17:00:00")
    expect_owed(reply, @model.owed(shift, none))
    expect_owed(acme.get(path), @model.owed(shift, "acme"))
    at = shift.end
  }

  for (query, signed) in @signed {
    (reply, own) = (dispatcher().get("/statement?{query}"), acme.get("/statement?{query}"))
    for part in ["shift", "lines", "totals", "signed"] {
      expect reply.json_at(part) == signed.json_at(part)
    }

    expect_owed(reply, @model.owed(shift_of(reply), none))
    for list in ["lines", "totals", "changes"] {
      expect rows(own, list) == rows(reply, list).filter(row => row.starts_with("acme "))
    }
  }
}

test "whatever arrives or is decided, lines plus changes count each load once, and signed ones stay" (
  seed: u32,
) {
  set_time_limit(5m)
  with_mine(() => {
    var trial = Trial { rng: random.new(seed) }
    for name in ["A", "B"] { trial.add_drawn_truck(name) }
    acme = contractor("acme")
    for _ in 0..4 {
      for _ in 0..10 { trial.act() }
      trial.check(acme)
    }
  })
}
