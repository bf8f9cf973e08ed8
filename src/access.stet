// Who may see what. Routes that are only for dispatchers take a `Staff`, and the rest ask here.
import error
import server/http { SignedIn, Staff }
import server/saved_state
import ./mine { Truck }
import ./state { State, dispatcher_role }

// Someone who may read figures.
pub check Viewer { pub readonly role: Role }
pub type Role = dispatcher | contractor(Text)

// Dispatchers may, and so may whoever has a key that was issued to the truck's contractor.
pub spec fn may_read(state: State, caller: SignedIn<Text>, truck: Str) -> Bool {
  caller.role >= dispatcher_role
    or (state.keys.row(caller.id)?.holder is some(:contractor(holder))
      and state.trucks.row(truck) is some(row)
      and row.contractor is some(owner)
      and owner == holder)
}

// Dispatchers may read every line, and a contractor those that bear their name.
pub spec fn may_read_line(state: State, caller: SignedIn<Text>, name: Text?) -> Bool {
  caller.role >= dispatcher_role
    or (state.keys.row(caller.id)?.holder is some(:contractor(holder))
      and name is some(owner)
      and owner == holder)
}

pub spec fn is_reader(state: State, caller: SignedIn<Text>) -> Bool {
  caller.role >= dispatcher_role or state.keys.row(caller.id)?.holder is some(:contractor(_))
}

pub fn viewer_for(state: State, caller: SignedIn<Text>) -> Viewer {
  claim succeeds == is_reader(state, caller)
  claim if succeeds {
    every truck: Text {
      result.is_entitled_to(state, truck) == may_read(state, caller, truck)
    }
  }

  claim if succeeds {
    match result.role {
      :dispatcher => caller.role >= dispatcher_role
      :contractor(name) =>
        state.keys.row(caller.id)?.holder is some(:contractor(holder)) and holder == name
    }
  }

  if caller.role >= dispatcher_role { return Viewer { role: :dispatcher } }
  some(:contractor(name)) = state.keys.get(caller.id)?.holder
    else fail error.forbidden("only dispatchers and contractors can read figures")
  Viewer { role: :contractor(name) }
}

pub fn dispatcher_view(_dispatcher: Staff<Text>) -> Viewer { Viewer { role: :dispatcher } }

pub spec fn Viewer.is_entitled_to(self, state: State, truck: Str) -> Bool {
  match @role {
    :dispatcher => true
    :contractor(name) =>
      state.trucks.row(truck) is some(row) and row.contractor is some(owner) and owner == name
  }
}

// `ids` are the names of all the trucks that the viewer may see, and no others, each once.
pub spec fn Viewer.sees_just(self, state: State, ids: [Text]) -> Bool {
  every id: Text {
    ids.has(id) == (state.trucks.row(id) is not none and @is_entitled_to(state, id))
  }
    and every j, id in ids {
      every i in 0..j { ids[i] != id }
    }
}

pub fn Viewer.trucks(self, state: State) -> List<(Text, Truck)> {
  claim every entry in result { @is_entitled_to(state, entry.0) }
  claim @sees_just(state, result.map(entry => entry.0))
  claim result == state.trucks.entries().filter(entry => @is_entitled_to(state, entry.0))

  state.trucks.all().to_list().filter(((_, truck)) => @may_see(truck.contractor))
}

// Whether the viewer may see a truck or a line that bears this name, which is none for the mine's.
pub fn Viewer.may_see(self, contractor: Text?) -> Bool {
  match @role {
    :dispatcher => true
    :contractor(name) => contractor is some(owner) and owner == name
  }
}

// A truck is known by its key alone, so it can't post under another's name.
pub fn sending_truck(state: State, tx: saved_state.Tx) -> Text {
  state.truck_with_key(tx.user_id) else fail error.forbidden("only a truck can post readings")
}
