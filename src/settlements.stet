// What dispatchers have decided about doubtful loads.
import server/store
import ./loads { Load }
import ./spans { Second, Span }

// Where a load came from and went, as far as that's known.
pub data Ends { shovel: Text?, dump: Text? }

pub type Ruling = fill_in(Ends) | void(observed: Ends)

// Late readings can change any of a load's figures, or join it to another, so it has no lasting
// name. A settlement follows whichever load was aboard its truck at `last_laden_at`.
pub data Settlement {
  truck: Text,
  counted_at: Second,  // as it was when the settlement was made
  last_laden_at: Second,
  ruling: Ruling,
  note: Text,
  by: Text,
  at: Second,
  is_withdrawn: Bool = false,
}

pub fn observed_ends(load: Load) -> Ends { Ends { shovel: load.shovel, dump: load.dump() } }

// Whether it would change anything, if it were the load's only settlement.
pub fn Settlement.affects(self, load: Load) -> Bool {
  if load.fate is :aboard { return false }
  match @ruling {
    :void(observed) => observed == observed_ends(load) and @counted_at == load.counted_at
    :fill_in(given) => (given.shovel is not none and load.shovel is none)
      or (given.dump is not none and load.dump() is none)
  }
}

data SettlementIndexes { last_laden: store.Index<(Text, Second)>, made_for: store.Index<Second> }

SettlementIndexes is store.Indexes<Text, Settlement> {
  fn add_keys(edit self, _id: Text, settlement: Settlement) {
    if not settlement.is_withdrawn {
      @last_laden.add((settlement.truck, settlement.last_laden_at))
    }

    @made_for.add(settlement.counted_at)
  }
}

// Later settlements have ids that sort later.
pub type Register {
  by_id: store.Table<Text, Settlement, store.OnDisk, SettlementIndexes> = store.Table(),
}

pub Register is store.Tables

pub fn Register.new() -> Register { Register {} }

pub fn Register.add(edit self, id: Str, take settlement: Settlement) {
  @by_id.insert(id, settlement)
}

// Returns false if there's no such settlement.
pub fn Register.withdraw(edit self, id: Str) -> Bool {
  @by_id.update(id, settlement => { settlement.is_withdrawn = true })
}

// A withdrawn settlement follows no load.
pub fn Register.following(self, truck: Str, load: Load) -> List<(Text, Settlement)> {
  claim every entry in result { entry.1.truck == truck }

  aboard = load.time_aboard()
  @by_id
    .all_by(it => it.last_laden)
    .from((truck, aboard.start))
    .before((truck, aboard.end))
    .to_list()
    .filter(entry => entry.1.truck == truck)  // A proof can't see into an index on disk.
}

pub fn Register.made_for(self, shift: Span) -> List<(Text, Settlement)> {
  @by_id.all_by(it => it.made_for).from(shift.start).before(shift.end).to_list()
}

pub fn Register.is_unchanged_since(self, before: Register) -> Bool {
  @by_id.all_changes(before.by_id, (_, _, _) => false)
}
