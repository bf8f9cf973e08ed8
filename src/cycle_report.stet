// The route that lists a shift's cycles.
import error
import json { Json }
import time { Timestamp }
import server/http { Request, SignedIn }
import server/verbs { Verbs }
import ./access { is_reader, may_read }
import ./cycles { Cycle, PhaseSeconds }
import ./mine { Tonnes }
import ./route_times { RouteTimes, Usual }
import ./shift_requests { ShiftReply, shift_asked_for }
import ./spans { Span, timestamp }
import ./state { State, database }
import ./survey

pub fn add_routes(edit router: http.Router<Text>) { router.read("GET /cycles", list_cycles) }

data CycleQuery is http.Query { at: Timestamp?, truck: Text? }

data CycleReply {
  truck: Text,
  shovel: Text?,
  dump: Text?,
  tonnes: Tonnes,
  counted_at: Timestamp,
  start: Timestamp,
  end: Timestamp,
  seconds: Int,
  phase_seconds: PhaseSeconds,
  route_cycles: Int?,
  route_median_seconds: Int?,
}

CycleReply is Json { writes_null = true }

fn CycleReply.new(truck: Str, cycle: Cycle, usual: Usual?) -> CycleReply {
  claim result.phase_seconds.total() == result.seconds

  CycleReply {
    truck,
    shovel: cycle.load.shovel,
    dump: cycle.load.dump(),
    tonnes: cycle.load.tonnes,
    counted_at: timestamp(cycle.load.counted_at),
    start: timestamp(cycle.span.start),
    end: timestamp(cycle.span.end),
    seconds: cycle.span.seconds(),
    phase_seconds: cycle.phases,
    route_cycles: usual?.cycles,
    route_median_seconds: usual?.median_seconds,
  }
}

data CycleList is Json { shift: ShiftReply, cycles: List<CycleReply> }

fn list_cycles(caller: SignedIn<Text>, request: Request, query: CycleQuery) -> CycleList {
  shift = shift_asked_for(query.at)
  database.read(request, state => cycle_list(state, caller, shift, query.truck))
}

fn cycle_list(state: State, caller: SignedIn<Text>, shift: Span, only: Text?) -> CycleList {
  // Another contractor's truck is refused just as one that doesn't exist is.
  claim succeeds
    == (is_reader(state, caller)
      and if only is some(truck) {
        state.trucks.row(truck) is not none and may_read(state, caller, truck)
      })

  claim if succeeds {
    every cycle in result.cycles { may_read(state, caller, cycle.truck) }
  }

  // Route figures are from every truck that the caller may see and no other, whichever is picked.
  claim if succeeds {
    any survey.cycles_in(_, _, span) returned all {
      span == shift
        and every truck: Text {
          all.map(entry => entry.truck).has(truck)
            == (state.trucks.row(truck) is not none and may_read(state, caller, truck))
        }
        and every reply in result.cycles { has_route_figures(reply, all.flat_map(it => it.cycles)) }
    }
  }

  claim if succeeds {
    every one in result.cycles {
      every other in result.cycles {
        if one.shovel == other.shovel and one.dump == other.dump {
          one.route_cycles == other.route_cycles
            and one.route_median_seconds == other.route_median_seconds
        }
      }
    }
  }

  claim if succeeds {
    any survey.cycles_in(_, _, span) returned all {
      span == shift
        and result.cycles == replies_for(
          all.filter(entry => only is none or only == some(entry.truck)),
          times_of(all),
        )
    }
  }

  // A contractor's route times are from their own trucks. The fleet's would give away others'.
  visible = survey.cycles_in(state, access.viewer_for(state, caller), shift)
  times = times_of(visible)
  by_truck = visible.filter(entry => only is none or only == some(entry.truck))
  if only is not none and by_truck.is_empty() { fail error.not_found("there's no such truck") }
  replies = replies_for(by_truck, times)
  spec fleet = visible.flat_map(it => it.cycles)
  prove times.are_from(fleet)
  prove every reply in replies {
    any cycle in fleet { shows(reply, cycle) }
  }

  prove every reply in replies { has_route_figures(reply, fleet) }
  CycleList { shift: ShiftReply(shift), cycles: replies }
}

fn times_of(by_truck: [survey.TruckCycles]) -> RouteTimes {
  RouteTimes(by_truck.flat_map(entry => entry.cycles))
}

fn replies_for(by_truck: [survey.TruckCycles], times: RouteTimes) -> List<CycleReply> {
  claim result.size == by_truck.sum(entry => entry.cycles.size)
  claim every reply in result {
    usual = times.on(reply.shovel, reply.dump)
    reply.route_cycles == usual?.cycles and reply.route_median_seconds == usual?.median_seconds
  }

  claim every reply in result {
    any entry in by_truck {
      entry.truck == reply.truck and any cycle in entry.cycles { shows(reply, cycle) }
    }
  }

  by_truck.flat_map(
    entry => entry.cycles.map(cycle => CycleReply(entry.truck, cycle, times.usual_for(cycle)))
  )
}

spec fn shows(reply: CycleReply, cycle: Cycle) -> Bool {
  reply.shovel == cycle.load.shovel
    and reply.dump == cycle.load.dump()
    and reply.seconds == cycle.span.end - cycle.span.start
    and reply.tonnes == cycle.load.tonnes
    and reply.phase_seconds == cycle.phases
}

spec fn has_route_figures(reply: CycleReply, all: [Cycle]) -> Bool {
  (some(shovel), some(dump)) = (reply.shovel, reply.dump)
    else return reply.route_cycles is none and reply.route_median_seconds is none
  lengths = route_times.lengths_on(all, shovel, dump)
  reply.route_cycles is some(count)
    and count == lengths.size
    and reply.route_median_seconds is some(median)
    and route_times.is_median(median, lengths)
}
