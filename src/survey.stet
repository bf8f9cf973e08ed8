// Gathers a shift's figures from the trucks' histories. Reports reach the logbook only through
// here.
import server/http
import ./access { Viewer }
import ./cycles { Cycle }
import ./history { History }
import ./mine { Plan }
import ./phases { Stretch }
import ./queues
import ./spans { Second, Span }
import ./state { State }
import ./tonnage { Haul }
import ./shovels

// Waits that are this close together share one reading of the fleet's logbook.
const nearby_seconds = 3_600

// A load is unresolved once its truck has been silent for more than this many seconds.
const max_silence_aboard = 600

fn plan_of(state: State) -> Plan { Plan { zones: state.zones.all().to_map() } }

// Every truck's stretches, cut off at the ends of `span`.
fn fleet_during(state: State, plan: Plan, span: Span) -> List<Stretch> {
  state.trucks.all().to_list().flat_map(((id, truck)) => {
    History.read(state.logbook, id, truck.capacity, plan, span).during(span)
  })
}

pub data TruckCycles { truck: Text, cycles: List<Cycle> }

pub fn cycles_in(state: State, viewer: Viewer, shift: Span) -> List<TruckCycles> {
  claim every entry in result { viewer.is_entitled_to(state, entry.truck) }

  plan = plan_of(state)
  histories = viewer.trucks(state)
    .map(((id, truck)) => (id, History.read(state.logbook, id, truck.capacity, plan, shift)))

  // Any truck may have been the one ahead, and a cycle's waits may have been long before its shift.
  waits = histories.flat_map(((_, history)) => history.waits_of_cycles_in(shift))
  occupancy = spans.union(waits, bridging: nearby_seconds)
    .flat_map(span => fleet_during(state, plan, span).filter(queues.occupies_site))
    .sorted_by(stretch => stretch.span.start)

  histories.map(((truck, history)) => TruckCycles {
    truck,
    cycles: history.cycles_in(shift, occupancy),
  })
}

// The loads that count in the shift, in order. That leaves out those that are still on their way.
pub fn hauls_in(state: State, viewer: Viewer, shift: Span, now: Second) -> List<Haul> {
  claim every haul in result { viewer.is_entitled_to(state, haul.truck) }

  plan = plan_of(state)
  var hauls = List<Haul>()
  for (id, truck) in viewer.trucks(state) {
    for load in History.read(state.logbook, id, truck.capacity, plan, shift).loads {
      is_on_its_way = load.fate is :aboard and now - load.last_seen_at <= max_silence_aboard
      if shift.has(load.counted_at) and not is_on_its_way { hauls.push(Haul { truck: id, load }) }
    }
  }

  hauls.sorted_by(haul => haul.load.counted_at)
}

// These figures mix every contractor's trucks, so they're for dispatchers only.
pub fn shovels_in(state: State, _dispatcher: http.Staff<Text>, span: Span) -> List<shovels.Shovel> {
  plan = plan_of(state)
  with_lead = Span { start: span.start - shovels.max_wait_seconds, end: span.end }
  fleet = fleet_during(state, plan, with_lead).sorted_by(stretch => stretch.span.start)
  marked = queues.mark(fleet, fleet.filter(queues.occupies_site))
  shovels.study(plan.zones.keys().filter(name => plan.is_shovel(name)), marked, span)
}
