// The routes that give a shift's figures.
import error
import json { Json }
import settings
import time { Timestamp }
import server/http { Request, SignedIn, Staff }
import server/verbs { Verbs }
import ./access
import ./cycles { Cycle, PhaseSeconds }
import ./mine { Tonnes }
import ./shifts { Roster }
import ./shovels { Activity, Shovel, Verdict }
import ./spans { Span, earliest_time, timestamp }
import ./state { database }
import ./survey
import ./tonnage { Haul, Route }
import ./loads

const latest_time = 32_503_680_000  // the start of 3000

pub fn add_routes(edit router: http.Router<Text>) {
  router.read("GET /cycles", list_cycles)
  router.read("GET /tonnage", show_tonnage)
  router.read("GET /shovels", show_shovels)
}

// The shift that has the time `at`, or else the one that's under way.
fn shift_at(at: Timestamp?) -> Span {
  second = (at?.moment() else Clock.now()).seconds()
  error.check(earliest_time <= second < latest_time, "at has to be in the years 2000 to 2999")
  settings.Given<Roster>.get().shift_at(second)
}

data ShiftReply { start: Timestamp, end: Timestamp }

fn ShiftReply.new(shift: Span) -> ShiftReply {
  ShiftReply { start: timestamp(shift.start), end: timestamp(shift.end) }
}

data CycleQuery is http.Query { at: Timestamp?, truck: Text? }

data CycleReply {
  truck: Text,
  shovel: Text?,
  dump: Text?,
  tonnes: Tonnes,
  counted_at: Timestamp,
  start: Timestamp,
  end: Timestamp,
  seconds: Int,
  phase_seconds: PhaseSeconds,
}

CycleReply is Json { writes_null = true }

fn CycleReply.new(truck: Str, cycle: Cycle) -> CycleReply {
  claim result.phase_seconds.total() == result.seconds

  CycleReply {
    truck,
    shovel: cycle.load.shovel,
    dump: cycle.load.dump(),
    tonnes: cycle.load.tonnes,
    counted_at: timestamp(cycle.load.counted_at),
    start: timestamp(cycle.span.start),
    end: timestamp(cycle.span.end),
    seconds: cycle.span.seconds(),
    phase_seconds: cycle.phases,
  }
}

data CycleList is Json { shift: ShiftReply, cycles: List<CycleReply> }

fn list_cycles(caller: SignedIn<Text>, request: Request, query: CycleQuery) -> CycleList {
  shift = shift_at(query.at)
  database.read(request, state => {
    var by_truck = survey.cycles_in(state, access.viewer_for(state, caller), shift)
    if query.truck is some(truck) {
      by_truck.retain(entry => entry.truck == truck)
      if by_truck.is_empty() { fail error.not_found("there's no such truck") }
    }

    replies = by_truck.flat_map(entry => entry.cycles.map(cycle => CycleReply(entry.truck, cycle)))
    CycleList { shift: ShiftReply(shift), cycles: replies }
  })
}

data ShiftQuery is http.Query { at: Timestamp? }

data UnresolvedReply {
  truck: Text,
  shovel: Text?,
  tonnes: Tonnes,
  reason: loads.Fate,
  counted_at: Timestamp,
  last_seen_at: Timestamp,
  last_seen_in: Text?,
}

UnresolvedReply is Json { writes_null = true }

fn UnresolvedReply.new(haul: Haul) -> UnresolvedReply {
  UnresolvedReply {
    truck: haul.truck,
    shovel: haul.load.shovel,
    tonnes: haul.load.tonnes,
    reason: haul.load.fate,
    counted_at: timestamp(haul.load.counted_at),
    last_seen_at: timestamp(haul.load.last_seen_at),
    last_seen_in: haul.load.last_seen_in,
  }
}

data TonnageReply is Json {
  shift: ShiftReply,
  routes: List<Route>,
  unresolved: List<UnresolvedReply>,
}

fn show_tonnage(caller: SignedIn<Text>, request: Request, query: ShiftQuery) -> TonnageReply {
  (shift, now) = (shift_at(query.at), Clock.now().seconds())
  database.read(request, state => {
    hauls = survey.hauls_in(state, access.viewer_for(state, caller), shift, now)
    tally = tonnage.tally(hauls, shift)
    TonnageReply {
      shift: ShiftReply(shift),
      routes: tally.routes,
      unresolved: tally.unresolved.map(UnresolvedReply.new),
    }
  })
}

data PeriodReply { start: Timestamp, end: Timestamp, activity: Activity }

data ShovelReply {
  id: Text,
  verdict: Verdict,
  truck_seconds_queuing: Int,
  periods: List<PeriodReply>,
}

fn ShovelReply.new(shovel: Shovel) -> ShovelReply {
  ShovelReply {
    id: shovel.name,
    verdict: shovels.judge(shovel.periods),
    truck_seconds_queuing: shovel.truck_seconds_queuing,
    periods: shovel.periods.map(period => PeriodReply {
      start: timestamp(period.span.start),
      end: timestamp(period.span.end),
      activity: period.activity,
    }),
  }
}

data ShovelList is Json { shift: ShiftReply, verdict: Verdict, shovels: List<ShovelReply> }

fn show_shovels(caller: Staff<Text>, request: Request, query: ShiftQuery) -> ShovelList {
  shift = shift_at(query.at)
  so_far = shift.until(max(Clock.now().seconds(), shift.start))
  database.read(request, state => {
    found = survey.shovels_in(state, caller, so_far)
    ShovelList {
      shift: ShiftReply(shift),
      verdict: shovels.judge(found.flat_map(shovel => shovel.periods)),
      shovels: found.map(ShovelReply.new),
    }
  })
}
