import server/scenarios
import ./mine
import ./testing/drives { Drive, Step, trips_to_crusher }
import ./testing/scenes { after_driving, report, rows }

fn cycles_of(drive: Drive) -> List<Cycle> { cut(0, drive.loads(), drive.timeline()) }

test "a cycle runs from dump to dump" {
  drive = Drive {}.fetch("S1").dump("crusher").fetch("S2").dump("waste").fetch("S1")
  expect cycles_of(drive).map(cycle => (cycle.span.start, cycle.span.end))
    == [(0, 1110), (1110, 2220)]
  for cycle in cycles_of(drive) {
    expect cycle.phases
      == PhaseSeconds { returning: 300, stopped: 30, loading: 120, hauling: 600, dumping: 60 }
  }
}

test "a few missed messages are bridged, and a silence or a breakdown is shown as such" {
  patchy = Drive {}.load("S1").travel(10, 200).silent(60).travel(10, 200).silent(590)
  drive = patchy.stand(900, "ramp", 200).dump("waste").travel(10, 0)
  expect cycles_of(drive).map(cycle => cycle.phases)
    == [PhaseSeconds { loading: 120, hauling: 70, unobserved: 600, stopped: 900, dumping: 60 }]
}

test "a truck is hauling while its weight drops out" {
  drive = Drive {}.load("S1").travel(60, 200).travel(60, 0).travel(60, 200).dump("waste")
  expect cycles_of(drive)[0].phases.hauling == 180
}

test "whatever a truck reports, its stretches are in order and each dump is in its cycle" (
  steps: List<Step>,
) {
  drive = Drive {}.follow(steps)
  timeline = drive.timeline()
  expect every i in 1..timeline.size { timeline[i - 1].span.end <= timeline[i].span.start }
  for cycle in cycles_of(drive) {
    expect cycle.span.start <= cycle.load.carried.start <= cycle.load.counted_at <= cycle.span.end
  }
}

test "a truck is stopped below 2 km/h, forward or in reverse" with scenarios {
  (tenths, hauling, stopped) = each((19, 240, 110), (20, 300, 50), (-20, 300, 50))
  after_driving(
    trips_to_crusher(1).at_speed(mine.Kph.units(tenths), "06:05:00", "06:05:50"),
    () => {
      reply = report("cycles")
      expect rows(reply, "cycles", ["seconds"]) == ["550"]
      expect json.decode<PhaseSeconds>(reply.json_at("cycles.0.phase_seconds"))
        == PhaseSeconds { returning: 60, loading: 100, hauling, dumping: 40, stopped }
    },
  )
}
