// The routes by which dispatchers describe the mine.
import error
import json { Json }
import server/http { Request, Response, Staff }
import server/verbs { Verbs }
import ./mine { Name, Zone }
import ./state { database }

pub fn add_routes(edit router: http.Router<Text>) {
  // allow(mass-assignment): a dispatcher sets all of a zone.
  router.write("PUT /zones/:id", put_zone)
  router.read("GET /zones", list_zones)
}

fn put_zone(caller: Staff<Text>, request: Request, id: Name, zone: Zone) -> Response {
  database.write(request, caller, (state, _) => {
    if zone is :approach(approach) {
      leads_to_site = approach.to != id and state.zones.get(approach.to) is some(:shovel | :dump)
      error.check(leads_to_site, "an approach has to lead to a shovel or a dump")
    }

    state.zones.put(id, zone)
    http.json_of(200, zone)
  })
}

data ZoneList is Json { zones: Map<Text, Zone> }

fn list_zones(_: Staff<Text>, request: Request) -> ZoneList {
  database.read(request, state => ZoneList { zones: state.zones.all().to_map() })
}
