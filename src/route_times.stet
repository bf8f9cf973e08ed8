// Works out how long a cycle usually takes on each route.
import ./cycles { Cycle }

// An observed shovel, and an observed dump.
type Route = (Text, Text)

fn route_of(cycle: Cycle) -> Route? { (try cycle.load.shovel, try cycle.load.dump()) }

pub data Usual { cycles: Int, median_seconds: Int }

// The seconds of each cycle that went from this shovel to this dump.
pub spec fn lengths_on(all: [Cycle], shovel: Text, dump: Text) -> [Int] {
  all
    .filter(it => it.load.shovel == some(shovel) and it.load.fate is :dumped(to) and to == dump)
    .map(it => it.span.end - it.span.start)
}

// Under half are shorter, and at most half are longer. So of a middle two, it's the lower.
pub spec fn is_median(median: Int, lengths: [Int]) -> Bool {
  2 * lengths.count(it => it < median) < lengths.size
    and 2 * lengths.count(it => it > median) <= lengths.size
}

fn Usual.new(lengths: [Int]) -> Usual {
  require not lengths.is_empty()
  claim result.cycles == lengths.size and is_median(result.median_seconds, lengths)

  Usual { cycles: lengths.size, median_seconds: lengths.sorted()[(lengths.size - 1) / 2] }
}

pub type RouteTimes { by_route: Map<Route, Usual> }

pub spec fn RouteTimes.on(self, shovel: Text?, dump: Text?) -> Usual? {
  @by_route.get((try shovel, try dump))
}

pub spec fn RouteTimes.are_from(self, all: [Cycle]) -> Bool {
  every shovel: Text, dump: Text {
    lengths = lengths_on(all, shovel, dump)
    match @on(shovel, dump) {
      some(usual) => usual.cycles == lengths.size and is_median(usual.median_seconds, lengths)
      none => lengths.size == 0
    }
  }
}

pub fn RouteTimes.new(all: [Cycle]) -> RouteTimes {
  claim result.are_from(all)

  var by_route = Map<Route, Usual>()
  for route, lengths in lengths_by_route(all) { by_route[route] = Usual(lengths) }

  RouteTimes { by_route }
}

fn lengths_by_route(all: [Cycle]) -> Map<Route, List<Int>> {
  claim every shovel: Text, dump: Text {
    (result.get((shovel, dump)) else []) == lengths_on(all, shovel, dump)
  }

  var lengths = Map<Route, List<Int>>()
  for done, cycle in all {
    invariant every shovel: Text, dump: Text {
      (lengths.get((shovel, dump)) else []) == lengths_on(all[..done], shovel, dump)
    }

    route = route_of(cycle) else continue
    lengths.get_or_insert(route, []).push(cycle.span.seconds())
  }

  lengths
}

// It's none if the cycle lacks a shovel or a dump.
pub fn RouteTimes.usual_for(self, cycle: Cycle) -> Usual? {
  claim result == @on(cycle.load.shovel, cycle.load.dump())

  @by_route.get(try route_of(cycle))
}
