// Making and withdrawing a settlement, and how it follows its load as late readings change that.
import server/scenarios
import ./testing/drives { Drive, from, on_the_day }
import ./testing/outages { haul_with_outages, settle_outages, settled_lines, trips_of_a }
import ./testing/scenes {
  add_truck, after_driving, as_truck, contractor, dispatcher, from_s1, register, report, rows, send,
  settle, settled, statement, statuses, to_waste, void, with_mine, withdraw,
}

with scenarios

fn observed_reports() -> List<Text> {
  ["tonnage", "cycles", "shovels"].map(name => report(name).body)
}

test "settlements complete a statement, and change no other report" {
  with_mine(() => {
    haul_with_outages()
    before = observed_reports()
    ids = settle_outages()
    reply = statement()
    expect rows(reply, "lines") == settled_lines
    expect rows(reply, "totals") == ["null 1 220.0", "acme 3 600.0", "bolt 1 180.0"]
    expect rows(reply, "incomplete") == []
    expect observed_reports() == before
    for index, sent in [
      `"counted_at":"2027-01-04T06:21:00Z","note":"radioed","dump":"waste"`,
      `"counted_at":"2027-01-04T06:29:30Z","note":"radioed","shovel":"S1"`,
    ] {
      at = reply.text_at("settlements.{index}.at")
      expect at.starts_with("2027-03-01T09:0")
      expect reply.json_at("settlements.{index}")
        == "\{\"id\":\"{ids[index]}\",\"truck\":\"A\",{sent},\"by\":\"dee\",\"at\":\"{at}\",\"status\":\"applied\"}"
    }
  })
}

test "a settlement is refused if it's ill-formed, then for no load, and then for a conflict" {
  with_mine(() => {
    haul_with_outages()
    _ = settle_outages()
    send(as_truck("C"), from("07:10:30").haul("S1", 200))
    for (truck, clock, ruling, status) in [
      ("A", "06:21:00", to_waste, 409),
      ("A", "06:29:30", from_s1, 409),
      ("A", "06:21:00", void, 409),
      ("A", "06:08:30", to_waste, 409),
      ("A", "06:08:30", from_s1, 409),
      ("C", "07:17:30", void, 409),  // It's aboard.
      ("A", "06:08:31", to_waste, 404),
      ("A", "06:08:30.000001", void, 404),
      ("Z", "06:08:30", void, 404),
      ("A", "06:21:00", `"dump":"S1"`, 400),
      ("A", "06:21:00", `"void":true,"dump":"waste"`, 400),
      ("Z", "06:08:31", `"shovel":"waste"`, 400),
      ("Z", "06:08:31", `"dump":"ramp"`, 400),
      ("Z", "06:08:31", `"void":false`, 400),
      ("A", "soon", void, 400),
    ] {
      expect (clock, ruling, settle(truck, clock, ruling).status()) == (clock, ruling, status)
    }

    for (length, status) in [(0, 400), (201, 400), (200, 201)] {
      expect settle("B", "06:08:30", void, note: "é".repeat(length)).status() == status
    }
  })
}

test "a load that's settled with only a shovel still lacks its dump" {
  with_mine(() => {
    send(add_truck("A", "acme"), from("06:00:00").trip("stockpile", 200, "pad"))
    _ = settled("A", "06:08:30", from_s1)
    expect rows(statement(), "incomplete") == ["06:08:30 A S1 null 200.0"]
    expect rows(statement(), "lines") == []
  })
}

test "a settlement's dump is checked when it's made, and kept if that zone's use changes" {
  after_driving(
    from("06:00:00").trip("S1", 200, "crusher-line").trip("S1", 200, "crusher-line"),
    () => {
      expect settle("A", "06:08:30", to_waste).status() == 201
      expect dispatcher().put("/zones/waste", `{"kind":"road"}`).status() == 200
      expect settle("A", "06:19:00", to_waste).status() == 400

      reply = statement()
      expect rows(reply, "lines") == ["acme A S1 waste 1 200.0"] and statuses(reply) == ["applied"]
      expect rows(reply, "incomplete") == ["06:19:00 A S1 null 200.0"]
    },
  )
}

// A comes out of a long silence already tipping another load, so both count at 07:00:00.
fn haul_two_in_one_second() {
  back = from("06:00:00").haul("S1", 150).with_gap(3_180).raise_tray(40, "crusher", 210)
  send(add_truck("A", "acme"), back.raise_tray(20, "crusher", 0).travel(60, 0))
}

test "two loads that count in the same second can both be settled" {
  with_mine(() => {
    haul_two_in_one_second()
    expect rows(statement(), "incomplete")
      == ["07:00:00 A S1 null 150.0", "07:00:00 A null crusher 210.0"]

    rulings: List<Str> = [from_s1, to_waste]
    for ruling in each(rulings, rulings.reversed()) { _ = settled("A", "07:00:00", ruling) }
    expect rows(statement(), "lines") == ["acme A S1 crusher 1 210.0", "acme A S1 waste 1 150.0"]
  })
}

test "a void goes to the earlier of two loads in one second, and to the later if it's sent again" {
  with_mine(() => {
    haul_two_in_one_second()
    first = settled("A", "07:00:00", void)
    expect rows(statement(), "incomplete") == ["07:00:00 A null crusher 210.0"]

    _ = settled("A", "07:00:00", void)
    expect rows(statement(), "incomplete") == [] and rows(statement(), "lines") == []
    expect settle("A", "07:00:00", void).status() == 409

    // That leaves just the later one void.
    expect withdraw(first) == 204
    expect rows(statement(), "incomplete") == ["07:00:00 A S1 null 150.0"]
    expect rows(statement(), "lines") == []
  })
}

test "a withdrawn settlement stays listed, and its load can be settled again" {
  with_mine(() => {
    haul_with_outages()
    ids = settle_outages()
    expect [ids[0], ids[0], "unknown"].map(id => withdraw(id)) == [204, 204, 404]
    expect rows(statement(), "incomplete") == ["06:21:00 A S1 null 210.0"]

    _ = settled("A", "06:21:00", to_waste)
    expect statuses(statement()) == ["withdrawn", "applied", "applied"]
    expect rows(statement(), "lines") == settled_lines
  })
}

test "a settlement follows its load to another time, until an observed dump outranks it" {
  with_mine(() => {
    haul_with_outages()
    _ = settle_outages()
    send(as_truck("A"), trips_of_a().only("06:20:50", "06:20:50"))
    tonnage = report("tonnage")
    expect tonnage.text_at("unresolved.0.reason") == "dump_missed"
    expect tonnage.text_at("unresolved.0.counted_at") == on_the_day("06:20:50")
    expect statuses(statement()) == ["applied", "applied"]
    expect rows(statement(), "lines") == settled_lines
    expect settle("A", "06:20:50", void).status() == 409

    send(as_truck("A"), trips_of_a().only("06:18:40", "06:20:50"))
    expect statuses(statement()) == ["lapsed", "applied"]
    expect rows(statement(contractor("acme")), "lines")
      == ["acme A S1 crusher 2 410.0", "acme A S1 waste 1 190.0"]
  })
}

test "a void lapses if its load's shovel, dump or time changes" {
  (clock, first, last) =
    each(("06:21:00", "06:20:50", "06:20:50"), ("06:29:30", "06:22:00", "06:24:00"))
  with_mine(() => {
    haul_with_outages()
    _ = settled("A", clock, void)
    expect statement().json_at("settlements.0.void") == "true"
    expect statuses(statement()) == ["applied"] and statement().int_at("incomplete.size") == 1
    send(as_truck("A"), trips_of_a().only(first, last))
    expect statuses(statement()) == ["lapsed"]
  })
}

fn long_haul() -> Drive { from("06:00:00").trip("S1", 200, "waste", haul: 1_600) }

test "a load that was listed as two counts once when the readings between turn up" {
  settles_both = each(true, false)
  with_mine(() => {
    send(add_truck("A", "acme"), long_haul().withholding("06:08:10", "06:24:40"))
    expect rows(statement(), "incomplete")
      == ["06:24:50 A S1 null 200.0", "06:30:10 A null waste 200.0"]

    _ = settled("A", "06:24:50", void)
    if settles_both {
      _ = settled("A", "06:30:10", from_s1)
      expect rows(statement(), "lines") == ["acme A S1 waste 1 200.0"]
    }

    send(as_truck("A"), long_haul())
    expect rows(statement(), "lines") == ["acme A S1 waste 1 200.0"]
    expect statuses(statement()) == List.filled(if settles_both { 2 } else { 1 }, "lapsed")
  })
}

test "a settlement doesn't apply while its load turns out to be still aboard" {
  with_mine(() => {
    drive = from("06:00:00").trip("S1", 200, "pad", haul: 1_600)
    send(
      add_truck("A", "acme"),
      drive.only("06:00:00", "06:29:00").withholding("06:08:10", "06:24:40"),
    )
    _ = settled("A", "06:24:50", to_waste)
    send(as_truck("A"), drive.only("06:00:00", "06:29:00"))
    expect rows(statement(), "lines") == [] and statuses(statement()) == ["lapsed"]

    send(as_truck("A"), drive)
    expect rows(statement(), "lines") == ["acme A S1 waste 1 200.0"]
  })
}

test "a settlement is listed for the shift that it was made for, and for its load's" {
  with_mine(() => {
    drive = from("17:50:00").trip("S1", 200, "crusher").travel(60, 0)
    send(add_truck("A", "acme"), drive.withholding("17:58:10", "18:00:20"))
    _ = settled("A", "18:00:30", to_waste)
    expect statuses(statement()) == []

    send(as_truck("A"), drive.only("17:59:50", "18:00:20"))
    expect rows(statement(), "lines") == ["acme A S1 waste 1 200.0"]
    expect rows(statement(at: "18:00:00"), "lines") == []
    for at in ["06:00:00", "18:00:00"] {
      expect statuses(statement(at: at)) == ["applied"]
      expect statuses(statement(contractor("bolt"), at)) == []
    }

    send(as_truck("A"), drive)
    for at in ["06:00:00", "18:00:00"] { expect statuses(statement(at: at)) == ["lapsed"] }
  })
}

test "none of several settlements applies to one load, until the others are withdrawn" {
  with_mine(() => {
    drive = from("06:00:00").trip("S1", 200, "pad", haul: 1_600)
    send(add_truck("A", "acme"), drive.withholding("06:08:10", "06:24:40"))
    ids = [settled("A", "06:24:50", to_waste), settled("A", "06:30:10", `"dump":"crusher"`)]
    send(as_truck("A"), drive)
    expect statuses(statement()) == ["lapsed", "lapsed"]
    expect rows(statement(), "incomplete") == ["06:30:10 A S1 null 200.0"]

    expect withdraw(ids[1]) == 204
    expect statuses(statement()) == ["applied", "withdrawn"]
    expect rows(statement(), "lines") == ["acme A S1 waste 1 200.0"]
  })
}

test "a settlement lapses if what it was made for turns out not to be a load" {
  with_mine(() => {
    haul_with_outages()
    _ = settle_outages()
    register("A", "acme", capacity: 1_000)
    expect statuses(statement()) == ["lapsed", "lapsed"]
    expect rows(statement(contractor("acme")), "lines") == []
  })
}
