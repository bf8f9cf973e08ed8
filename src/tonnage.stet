// Adds up a shift's loads by route.
import json
import ./loads { Load }
import ./mine { Tonnes }

pub data Haul { truck: Text, load: Load }

// The shovel is none if the loading was missed.
pub data Route { shovel: Text?, dump: Text, loads: Int, tonnes: Tonnes }
pub Route is json.Json { writes_null = true }

pub data Tally { routes: List<Route>, unresolved: List<Haul> }

pub fn tally(hauls: [Haul]) -> Tally {
  claim are_routes_of(result.routes, hauls)
  claim result.unresolved == hauls.filter(haul => haul.load.fate is not :dumped(_))

  Tally { routes: by_route(hauls), unresolved: hauls.filter(haul => haul.load.dump() is none) }
}

// Each delivered load has a route, no route is listed twice or unused, and a route's figures are
// those of just the loads that went from its shovel to its dump.
pub spec fn are_routes_of(routes: [Route], hauls: [Haul]) -> Bool {
  every haul in hauls {
    if haul.load.fate is :dumped(_) {
      any route in routes { took(haul, route.shovel, route.dump) }
    }
  }
    and every j, route in routes {
      route.loads > 0
        and route.loads == hauls.count(haul => took(haul, route.shovel, route.dump))
        and route.tonnes.units == hauls.sum(haul => units_on(haul, route.shovel, route.dump))
        and every i in 0..j {
          routes[i].shovel != route.shovel or routes[i].dump != route.dump
        }
    }
}

spec fn took(haul: Haul, shovel: Text?, dump: Text) -> Bool {
  haul.load.shovel == shovel and haul.load.fate is :dumped(place) and place == dump
}

spec fn units_on(haul: Haul, shovel: Text?, dump: Text) -> Int {
  if took(haul, shovel, dump) { haul.load.tonnes.units } else { 0 }
}

fn by_route(hauls: [Haul]) -> List<Route> {
  claim are_routes_of(result, hauls)

  var routes = List<Route>()
  for done, haul in hauls {
    invariant are_routes_of(routes, hauls[..done])

    load = haul.load
    dump = load.dump() else continue
    match routes.find_where(route => route.shovel == load.shovel and route.dump == dump) {
      some(index) => {
        routes[index].loads += 1
        routes[index].tonnes += load.tonnes
      }
      none => routes.push(Route { shovel: load.shovel, dump, loads: 1, tonnes: load.tonnes })
    }
  }

  routes
}
