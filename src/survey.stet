// Gathers a shift's figures from the trucks' histories. Reports reach the logbook only through
// here.
import server/http
import ./access { Viewer }
import ./cycles { Cycle }
import ./dockets { Docket, Listing }
import ./history { History }
import ./loads { Load }
import ./mine { Plan }
import ./phases { Stretch }
import ./queues
import ./settlements { Settlement }
import ./spans { Second, Span }
import ./state { State }
import ./tonnage { Haul }
import ./shovels

// Waits that are this close together share one reading of the fleet's logbook.
const nearby_seconds = 3_600

// A load is unresolved once its truck has been silent for more than this many seconds.
const max_silence_aboard = 600

fn plan_of(state: State) -> Plan { Plan { zones: state.zones.all().to_map() } }

// Every truck's stretches, cut off at the ends of `span`.
fn fleet_during(state: State, plan: Plan, span: Span) -> List<Stretch> {
  state.trucks.all().to_list().flat_map(((id, truck)) => {
    History.read(state.logbook, id, truck.capacity, plan, span).during(span)
  })
}

// One history for each truck that the viewer may see, which was read from that truck's own pages.
fn histories_for(state: State, viewer: Viewer, plan: Plan, shift: Span) -> List<(Text, History)> {
  claim viewer.sees_just(state, result.map(entry => entry.0))
  claim every entry in result {
    any History.read(_, truck, _, _, span) returned history {
      truck == entry.0 and span == shift and identical(history, entry.1)
    }
  }

  trucks = viewer.trucks(state)
  var histories = List<(Text, History)>()
  for done, (id, truck) in trucks {
    invariant histories.map(entry => entry.0) == trucks[..done].map(entry => entry.0)

    histories.push((id, History.read(state.logbook, id, truck.capacity, plan, shift)))
  }

  histories
}

pub data TruckCycles { truck: Text, cycles: List<Cycle> }

pub fn cycles_in(state: State, viewer: Viewer, shift: Span) -> List<TruckCycles> {
  claim every entry in result { viewer.is_entitled_to(state, entry.truck) }
  claim viewer.sees_just(state, result.map(entry => entry.truck))
  claim any histories_for(_, _, _, span) returned histories {
    span == shift and result.size == histories.size and every i, (truck, history) in histories {
      result[i].truck == truck
        and result[i].cycles.map(cycle => cycle.load) == history.finished_in(shift)
    }
  }

  plan = plan_of(state)
  histories = histories_for(state, viewer, plan, shift)

  // Any truck may have been the one ahead, and a cycle's waits may have been long before its shift.
  waits = histories.flat_map(((_, history)) => history.waits_of_cycles_in(shift))
  occupancy = spans.union(waits, bridging: nearby_seconds)
    .flat_map(span => fleet_during(state, plan, span).filter(queues.occupies_site))
    .sorted_by(stretch => stretch.span.start)

  histories.map(((truck, history)) => TruckCycles {
    truck,
    cycles: history.cycles_in(shift, occupancy),
  })
}

// The loads that count in the shift, in order. That leaves out those that are still on their way.
pub fn hauls_in(state: State, viewer: Viewer, shift: Span, now: Second) -> List<Haul> {
  claim every haul in result { viewer.is_entitled_to(state, haul.truck) }
  claim every haul in result { shift.start <= haul.load.counted_at < shift.end }
  claim any histories_for(_, _, _, span) returned histories {
    span == shift
      and is_permutation(result, histories.flat_map(entry => due_from(entry, shift, now)))
  }

  hauls_among(histories_for(state, viewer, plan_of(state), shift), shift, now)
}

// What a shift's report owes for one truck: each load that counts in it, unless that's aboard and
// was seen in the last ten minutes.
spec fn due_from(entry: (Text, History), shift: Span, now: Second) -> List<Haul> {
  entry.1.loads
    .filter(
      load => shift.start <= load.counted_at < shift.end
        and (load.fate is not :aboard or load.last_seen_at + 600 < now)
    )
    .map(load => Haul { truck: entry.0, load })
}

fn hauls_among(histories: [(Text, History)], shift: Span, now: Second) -> List<Haul> {
  claim is_permutation(result, histories.flat_map(entry => due_from(entry, shift, now)))
  claim every haul in result {
    any entry in histories { entry.0 == haul.truck }
  }

  var hauls = List<Haul>()
  for entry in histories { hauls.append(hauls_of(entry, shift, now)) }

  hauls.sorted_by(haul => haul.load.counted_at)
}

fn hauls_of(entry: (Text, History), shift: Span, now: Second) -> List<Haul> {
  claim result == due_from(entry, shift, now)

  (truck, history) = entry
  var hauls = List<Haul>()
  for load in history.loads {
    is_on_its_way = load.fate is :aboard and now - load.last_seen_at <= max_silence_aboard
    if shift.has(load.counted_at) and not is_on_its_way { hauls.push(Haul { truck, load }) }
  }

  hauls
}

// A docket for each load that counts in the shift, even if it's still aboard.
pub fn dockets_in(state: State, viewer: Viewer, shift: Span) -> List<Docket> {
  claim every docket in result { is_docket_of(docket, state, docket.truck) }
  claim every docket in result {
    viewer.is_entitled_to(state, docket.truck) and viewer.may_see(docket.contractor)
  }

  claim any histories_for(_, _, _, span) returned histories {
    span == shift and result.map(haul_on) == histories.flat_map(entry => counted_from(entry, shift))
  }

  histories = histories_for(state, viewer, plan_of(state), shift)
  var found = List<Docket>()
  for done, entry in histories {
    invariant found.map(haul_on) == histories[..done].flat_map(it => counted_from(it, shift))

    found.append(dockets_of(state, entry, shift))
  }

  found
}

spec fn haul_on(docket: Docket) -> Haul { Haul { truck: docket.truck, load: docket.load } }

spec fn counted_from(entry: (Text, History), shift: Span) -> List<Haul> {
  entry.1.loads
    .filter(load => shift.start <= load.counted_at < shift.end)
    .map(load => Haul { truck: entry.0, load })
}

fn dockets_of(state: State, entry: (Text, History), shift: Span) -> List<Docket> {
  claim result.map(haul_on) == counted_from(entry, shift)
  claim every docket in result { is_docket_of(docket, state, entry.0) }

  (truck, history) = entry
  var found = List<Docket>()
  for load in history.loads {
    if shift.has(load.counted_at) { found.push(docket_for(state, truck, load)) }
  }

  found
}

spec fn is_docket_of(docket: Docket, state: State, truck: Text) -> Bool {
  docket.truck == truck
    and state.trucks.row(truck) is some(row)
    and docket.contractor == row.contractor
    and every entry in docket.settlements { entry.1.truck == truck }
}

// The settlements that follow the shift's loads, which are in `found`, and any others that were
// made for it. They're oldest first.
pub fn settlements_in(state: State, viewer: Viewer, shift: Span, found: [Docket]) -> List<Listing> {
  proved require every docket in found {
    every entry in docket.settlements { viewer.is_entitled_to(state, entry.1.truck) }
  }

  claim every listing in result { viewer.is_entitled_to(state, listing.settlement.truck) }

  var listings = found.flat_map(docket => docket.listings())
  listed = Set.of(listings.map(listing => listing.id))
  others = state.settlements.made_for(shift).filter(((id, _)) => not listed.has(id))
  for (truck, _) in viewer.trucks(state) {
    listings.append(trace_loads(state, truck, others.filter(entry => entry.1.truck == truck)))
  }

  listings.sorted_by(listing => listing.id)
}

// Lists some of one truck's settlements, whose loads may have moved to any shift or ceased to be.
// They share one reading of its logbook, since that can be slow if its sensors flicker.
fn trace_loads(state: State, truck: Str, made: [(Text, Settlement)]) -> List<Listing> {
  claim every listing in result {
    any entry in made { entry.1 == listing.settlement }
  }

  times = made.filter(entry => not entry.1.is_withdrawn).map(entry => entry.1.last_laden_at)
  near: List<Docket> = match (times.min(), times.max()) {
    (some(first), some(last)) => dockets_around(state, truck, Span { start: first, end: last + 1 })
    else => []
  }

  made.map(((id, settlement)) => Listing {
    id,
    settlement,
    status: dockets.status_among(near, settlement),
  })
}

pub fn dockets_counted_at(
  state: State,
  _dispatcher: http.Staff<Text>,
  truck: Str,
  at: Second,
) -> List<Docket> {
  dockets_around(state, truck, Span { start: at, end: at + 1 })
    .filter(docket => docket.load.counted_at == at)
}

// Any load that counted in the span, or was aboard, is among these and is as its shift has it. The
// others may be cut short.
fn dockets_around(state: State, truck: Str, span: Span) -> List<Docket> {
  capacity = state.trucks.get(truck)?.capacity else return []
  History.read(state.logbook, truck, capacity, plan_of(state), span).loads
    .map(load => docket_for(state, truck, load))
}

fn docket_for(state: State, truck: Str, load: Load) -> Docket {
  claim result.load == load and is_docket_of(result, state, truck)

  registered = state.trucks.get(truck) else panic("a truck with a load is registered")
  Docket {
    contractor: registered.contractor,
    truck,
    load,
    settlements: state.settlements.following(truck, load),
  }
}

// These figures mix every contractor's trucks, so they're for dispatchers only.
pub fn shovels_in(state: State, _dispatcher: http.Staff<Text>, span: Span) -> List<shovels.Shovel> {
  plan = plan_of(state)
  with_lead = Span { start: span.start - shovels.max_wait_seconds, end: span.end }
  fleet = fleet_during(state, plan, with_lead).sorted_by(stretch => stretch.span.start)
  marked = queues.mark(fleet, fleet.filter(queues.occupies_site))
  shovels.study(plan.zones.keys().filter(name => plan.is_shovel(name)), marked, span)
}
