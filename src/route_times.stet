// Works out how long a cycle usually takes on each route.
import ./cycles { Cycle }

// An observed shovel, and an observed dump.
type Route = (Text, Text)

fn route_of(cycle: Cycle) -> Route? { (try cycle.load.shovel, try cycle.load.dump()) }

pub data Usual { cycles: Int, median_seconds: Int }

fn Usual.new(lengths: [Int]) -> Usual {
  require not lengths.is_empty()

  Usual { cycles: lengths.size, median_seconds: lengths.sorted()[(lengths.size - 1) / 2] }
}

pub type RouteTimes { by_route: Map<Route, Usual> }

pub fn RouteTimes.new(all: [Cycle]) -> RouteTimes {
  var lengths = Map<Route, List<Int>>()
  for cycle in all {
    route = route_of(cycle) else continue
    lengths.get_or_insert(route, []).push(cycle.span.seconds())
  }

  RouteTimes { by_route: Map.of(lengths.entry_list(), entry => (entry.key, Usual(entry.value))) }
}

// It's none if the cycle lacks a shovel or a dump.
pub fn RouteTimes.usual_for(self, cycle: Cycle) -> Usual? { @by_route.get(try route_of(cycle)) }
