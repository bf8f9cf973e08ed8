import json { Json }
import random
import server/scenarios { Reply, TestClient }
import ./testing/drives { Drive, from, second }
import ./testing/scenes {
  add_truck, as_truck, contractor, dispatcher, report, rows, send, settled, sign, with_mine,
}

with scenarios

fn get_cycles(client: TestClient = dispatcher(), at: Str = "06:00:00", more: Str = "") -> Reply {
  report("cycles", client, at, more)
}

// Each cycle's truck, its seconds, and its route's count and median.
fn figures(reply: Reply) -> List<Text> {
  rows(reply, "cycles", ["truck", "seconds", "route_cycles", "route_median_seconds"])
}

fn to_crusher(clock: Str, hauls: [Int]) -> Drive {
  var drive = from(clock)
  for haul in hauls { drive = drive.trip("S1", 200, "crusher", haul) }
  drive
}

fn add_a_and_b() {
  send(add_truck("A", "acme"), to_crusher("06:00:00", [300, 400, 320]))
  send(add_truck("B", "bolt"), to_crusher("07:00:00", [500, 900]))
}

fn add_c() {
  drive = from("08:00:00").trip("S1", 200, "waste").trip("S2", 200, "crusher")
  send(add_truck("C", none), drive.trip("S1", 200, "crusher"))
}

// A's, B's and C's cycles, when those from S1 to crusher have these figures.
fn figures_of_three(usual: Str) -> List<Text> {
  ["A 550", "A 730", "A 650", "B 750", "B 1230"].map(cycle => "{cycle} {usual}")
    + ["C 550 1 550", "C 630 1 630", "C 630 {usual}"]
}

test "a cycle is shown beside the whole fleet's on its route, even if one truck is picked" {
  with_mine(() => {
    add_a_and_b()
    expect figures(get_cycles())
      == ["A 550 5 730", "A 730 5 730", "A 650 5 730", "B 750 5 730", "B 1230 5 730"]
    expect figures(get_cycles(more: "&truck=B")) == ["B 750 5 730", "B 1230 5 730"]
  })
}

test "a route is a shovel and a dump, and an even count takes the lower middle" {
  with_mine(() => {
    add_a_and_b()
    add_c()
    expect figures(get_cycles()) == figures_of_three("6 650")
  })
}

test "late readings put a cycle on a route, and settling, voiding and signing change nothing" {
  with_mine(() => {
    add_a_and_b()
    add_c()
    whole = to_crusher("09:00:00", [600, 600])
    no_tip = whole.without(second("09:13:10"), second("09:15:20"))
    send(add_truck("D", none), no_tip.without(second("09:16:30"), second("09:18:30")))
    before = get_cycles()
    expect figures(before) == figures_of_three("6 650") + ["D 930 null null", "D 850 null null"]

    _ = settled("D", "09:15:30", `"dump":"crusher"`)
    _ = settled("D", "09:29:00", `"shovel":"S1"`)
    _ = settled("B", "07:32:20", `"void":true`)
    expect sign().status() == 200
    expect get_cycles().body == before.body

    send(as_truck("D"), whole)
    expect figures(get_cycles()) == figures_of_three("8 730") + ["D 850 8 730", "D 930 8 730"]
  })
}

test "a cycle counts in the shift where it's listed, with its unobserved seconds" {
  with_mine(() => {
    drive = to_crusher("17:40:00", [700, 300])
    send(add_truck("A", "acme"), drive.without(second("17:45:00"), second("17:49:50")))
    expect figures(get_cycles()) == ["A 950 1 950"]
    expect get_cycles().int_at("cycles.0.phase_seconds.unobserved") == 310
    expect figures(get_cycles(at: "18:00:00")) == ["A 630 1 630"]
  })
}

// The fleet's median is 730, which would tell bolt the time of one of A's cycles.
test "a contractor's route figures are from all their own trucks, and no others" {
  with_mine(() => {
    add_a_and_b()
    (acme, bolt) = (contractor("acme"), contractor("bolt"))
    expect figures(get_cycles(acme)) == ["A 550 3 650", "A 730 3 650", "A 650 3 650"]
    before = get_cycles(bolt)
    expect figures(before) == ["B 750 2 750", "B 1230 2 750"]

    add_c()
    send(add_truck("E", "acme"), to_crusher("10:00:00", [310]))
    expect figures(get_cycles(acme, more: "&truck=E")) == ["E 560 4 560"]
    expect get_cycles(bolt).body == before.body
  })
}

data Listed is Json {
  truck: Text,
  shovel: Text?,
  dump: Text?,
  seconds: Int,
  route_cycles: Int?,
  route_median_seconds: Int?,
}

fn listed_in(reply: Reply) -> List<Listed> { json.decode<List<Listed>>(reply.json_at("cycles")) }

// Works out the two figures from the listed cycles, as someone with a spreadsheet would.
fn expect_spreadsheet_agrees(all: [Listed]) {
  for cycle in all {
    if cycle.shovel is none or cycle.dump is none {
      expect cycle.route_cycles is none and cycle.route_median_seconds is none
      continue
    }

    alike = all.filter(other => other.shovel == cycle.shovel and other.dump == cycle.dump)
    var middle = alike.map(other => other.seconds).sorted()
    while middle.size > 2 { middle = middle[1..middle.size - 1] }
    expect cycle.route_cycles == alike.size and cycle.route_median_seconds == middle[0]
  }
}

// Trips around the change of shift. Some have the same length, and some lack a shovel or a dump.
fn drawn_drive(edit rng: random.Rng) -> Drive {
  var drive = from("17:25:00").silent(rng.below(600))
  for _ in 0..rng.below(8) {
    shovel = ["S1", "S1", "S2", "pad"][rng.below(4)]
    dump = ["crusher", "crusher", "waste", "pad"][rng.below(4)]
    drive = drive.trip(shovel, 200, dump, haul: 100 + 50 * rng.below(5))
  }

  lost_at = second("17:25:00") + rng.below(3_600)
  drive.without(lost_at, lost_at + rng.below(600))
}

test "whatever is hauled, route figures follow from the caller's own list, whichever truck is picked" (
  seed: u32,
) {
  set_time_limit(5m)
  with_mine(() => {
    var rng = random.new(seed)
    owners: List<(Text, Text?)> = [("A", "acme"), ("B", "acme"), ("C", "bolt"), ("D", none)]
    for (truck, owner) in owners { send(add_truck(truck, owner), drawn_drive(edit rng)) }
    for client in [dispatcher(), contractor("acme")] {
      for at in ["06:00:00", "18:00:00"] {
        all = listed_in(get_cycles(client, at))
        expect_spreadsheet_agrees(all)
        expect listed_in(get_cycles(client, at, "&truck=B")) == all.filter(it => it.truck == "B")
      }
    }
  })
}
