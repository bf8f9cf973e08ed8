// A slow model of what a statement owes, which reads each truck's whole drive every time. It shares
// only the finding of loads with the server.
import ./loads { Load }
import ./spans { Second, Span, timestamp }
import ./testing/drives { Drive }

pub data Truck { name: Text, owner: Text?, heard: Drive }

// `load` is as it was when the settlement was made. One that gives neither zone is a void.
pub data Made { truck: Text, load: Load, shovel: Text?, dump: Text?, is_withdrawn: Bool = false }

pub data Model { trucks: List<Truck> = [], made: List<Made> = [] }

fn Made.follows(self, truck: Str, load: Load) -> Bool {
  not @is_withdrawn
    and @truck == truck
    and load.carried.start <= @load.last_seen_at <= load.last_seen_at
}

// What a statement says of a load.
pub data Outcome { shovel: Text?, dump: Text?, is_void: Bool = false }

fn observed(load: Load) -> Outcome { Outcome { shovel: load.shovel, dump: load.dump() } }

pub fn Model.outcome(self, truck: Str, load: Load) -> Outcome {
  following = @made.filter(made => made.follows(truck, load))
  if following.size != 1 or load.fate is :aboard { return observed(load) }
  made = following[0]
  is_as_it_was = observed(made.load) == observed(load) and made.load.counted_at == load.counted_at
  Outcome {
    shovel: load.shovel else made.shovel,
    dump: load.dump() else made.dump,
    is_void: made.shovel is none and made.dump is none and is_as_it_was,
  }
}

// Returns the status that the server should reply with.
pub fn Model.settle(
  edit self,
  truck: Truck,
  counted_at: Second,
  shovel: Text?,
  dump: Text?,
) -> Int {
  named = truck.heard.loads().filter(load => load.counted_at == counted_at)
  for load in named {
    if load.fate is :aboard or @made.any(made => made.follows(truck.name, load)) { continue }
    if (shovel is none or load.shovel is none) and (dump is none or load.dump() is none) {
      @made.push(Made { truck: truck.name, load, shovel, dump })
      return 201
    }
  }

  if named.is_empty() { 404 } else { 409 }
}

pub fn heading(contractor: Text?, truck: Str, shovel: Text?, dump: Text?) -> Text {
  "{contractor else "null"} {truck} {shovel else "null"} {dump else "null"}"
}

// The loads and tenths of a tonne under each heading, the incomplete loads, and each settlement's
// status.
pub data Owed {
  loads: Map<Text, Int> = Map(),
  tenths: Map<Text, Int> = Map(),
  incomplete: List<Text> = [],
  lacks_dump: Bool = false,
  statuses: List<Text> = [],
}

// `reader` is a contractor, or none for a dispatcher.
pub fn Model.owed(self, shift: Span, reader: Text?) -> Owed {
  var owed = Owed {}
  visible = @trucks.filter(truck => reader is none or truck.owner == reader)
  hauled =
    visible.flat_map(truck => truck.heard.loads().map(load => (truck.name, truck.owner, load)))
  for (truck, owner, load) in hauled {
    outcome = @outcome(truck, load)
    if not shift.has(load.counted_at) or outcome.is_void or load.fate is :aboard { continue }
    if outcome.dump is none {
      owed.lacks_dump = true
    } else {
      key = heading(owner, truck, outcome.shovel, outcome.dump)
      owed.loads.get_or_insert(key, 0) += 1
      owed.tenths.get_or_insert(key, 0) += load.tonnes.units
    }

    if outcome.shovel is none or outcome.dump is none {
      ends = "{outcome.shovel else "null"} {outcome.dump else "null"}"
      owed.incomplete.push("{timestamp(load.counted_at)} {truck} {ends} {load.tonnes}")
    }
  }

  for made in @made {
    followed = hauled.filter(((truck, _, load)) => made.follows(truck, load)).map(it => it.2)
    is_listed = shift.has(made.load.counted_at) or followed.any(load => shift.has(load.counted_at))
    if not is_listed or not visible.any(truck => truck.name == made.truck) { continue }
    has_effect = followed.any(load => @outcome(made.truck, load) != observed(load))
    owed.statuses.push(
      if made.is_withdrawn { "withdrawn" } else if has_effect { "applied" } else { "lapsed" }
    )
  }

  owed.incomplete.sort()
  owed
}
