// Gathers a shift's figures from the trucks' histories. Reports reach the logbook only through
// here.
import ./access { Viewer }
import ./cycles { Cycle }
import ./history { History }
import ./mine { Plan }
import ./phases { Stretch }
import ./queues
import ./spans { Span }
import ./state { State }

// Waits that are this close together share one reading of the fleet's logbook.
const nearby_seconds = 3_600

fn plan_of(state: State) -> Plan { Plan { zones: state.zones.all().to_map() } }

// Every truck's stretches, cut off at the ends of `span`.
fn fleet_during(state: State, plan: Plan, span: Span) -> List<Stretch> {
  state.trucks.all().to_list().flat_map(((id, truck)) => {
    History.read(state.logbook, id, truck.capacity, plan, span).during(span)
  })
}

pub data TruckCycles { truck: Text, cycles: List<Cycle> }

pub fn cycles_in(state: State, viewer: Viewer, shift: Span) -> List<TruckCycles> {
  claim every entry in result { viewer.is_entitled_to(state, entry.truck) }

  plan = plan_of(state)
  histories = viewer.trucks(state)
    .map(((id, truck)) => (id, History.read(state.logbook, id, truck.capacity, plan, shift)))

  // Any truck may have been the one ahead, and a cycle's waits may have been long before its shift.
  waits = histories.flat_map(((_, history)) => history.waits_of_cycles_in(shift))
  occupancy = spans.union(waits, bridging: nearby_seconds)
    .flat_map(span => fleet_during(state, plan, span).filter(queues.occupies_site))
    .sorted_by(stretch => stretch.span.start)

  histories.map(((truck, history)) => TruckCycles {
    truck,
    cycles: history.cycles_in(shift, occupancy),
  })
}
