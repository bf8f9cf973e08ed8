// The routes by which dispatchers describe the mine, and give out keys.
import codec
import error
import json { Json }
import server/auth
import server/http { Request, Response, SignedIn, Staff }
import server/verbs { Verbs }
import ./access
import ./mine { Capacity, Name, Truck, Zone }
import ./state { Holder, Key, State, database }

pub fn add_routes(edit router: http.Router<Text>) {
  // allow(mass-assignment): a dispatcher sets all of a zone.
  router.write("PUT /zones/:id", put_zone)
  router.read("GET /zones", list_zones)
  router.write("PUT /trucks/:id", put_truck)
  router.read("GET /trucks", list_trucks)
  router.write("POST /keys", issue_key)
  router.read("GET /keys", list_keys)
  router.write("DELETE /keys/:id", revoke_key)
}

fn put_zone(caller: Staff<Text>, request: Request, id: Name, zone: Zone) -> Response {
  database.write(request, caller, (state, _) => {
    if zone is :approach(approach) {
      leads_to_site = approach.to != id and state.zones.get(approach.to) is some(:shovel | :dump)
      error.check(leads_to_site, "an approach has to lead to a shovel or a dump")
    }

    state.zones.put(id, zone)
    http.json_of(200, zone)
  })
}

data ZoneList is Json { zones: Map<Text, Zone> }

fn list_zones(_: Staff<Text>, request: Request) -> ZoneList {
  database.read(request, state => ZoneList { zones: state.zones.all().to_map() })
}

data TruckForm is Json { capacity_tonnes: Capacity, contractor: Name? }

data TruckReply { id: Text, capacity_tonnes: Capacity, contractor: Name? }
TruckReply is Json { writes_null = true }

fn TruckReply.new(id: Str, truck: Truck) -> TruckReply {
  TruckReply { id, capacity_tonnes: truck.capacity, contractor: truck.contractor }
}

fn put_truck(caller: Staff<Text>, request: Request, id: Name, form: TruckForm) -> Response {
  database.write(request, caller, (state, _) => {
    truck = Truck { capacity: form.capacity_tonnes, contractor: form.contractor }
    state.trucks.put(id, truck)
    http.json_of(200, TruckReply(id, truck))
  })
}

data TruckList is Json { trucks: List<TruckReply> }

fn list_trucks(caller: SignedIn<Text>, request: Request) -> TruckList {
  database.read(request, state => truck_list(state, caller))
}

fn truck_list(state: State, caller: SignedIn<Text>) -> TruckList {
  claim succeeds == access.is_reader(state, caller)
  claim if succeeds {
    result.trucks
      == state.trucks.entries()
        .filter(entry => access.may_read(state, caller, entry.0))
        .map(((id, truck)) => TruckReply {
          id,
          capacity_tonnes: truck.capacity,
          contractor: truck.contractor,
        })
  }

  visible = access.viewer_for(state, caller).trucks(state)
  TruckList { trucks: visible.map(((id, truck)) => TruckReply(id, truck)) }
}

data KeyForm is Json { holder: Holder }
data KeyReply is Json { id: Text, holder: Holder }

// Only the token's hash is saved, so this is the one time that it's shown.
fn issue_key(caller: Staff<Text>, request: Request, form: KeyForm) -> Response {
  database.write(request, caller, (state, tx) => {
    if form.holder is :truck(truck) {
      error.check(state.trucks.has(truck), "there's no such truck")
    }

    (id, token) = (tx.new_id(), auth.new_token())
    state.keys.insert(id, Key { hash: codec.hex(token.hash), holder: form.holder })
    http.json_of(201, KeyReply { id, holder: form.holder }).with_token("token", token)
  })
}

data KeyList is Json { keys: List<KeyReply> }

fn list_keys(_: Staff<Text>, request: Request) -> KeyList {
  database.read(request, state => {
    KeyList {
      keys: state.keys.all().map(row => KeyReply { id: row.key(), holder: row.value().holder }),
    }
  })
}

fn revoke_key(caller: Staff<Text>, request: Request, id: Str) -> Response {
  database.write(request, caller, (state, _) => {
    if not state.keys.has(id) { fail error.not_found() }
    state.keys.remove(id)
    http.empty(204)
  })
}
