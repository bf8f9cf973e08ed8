// The stored data, and the rules that every change to it has to pass.
import error
import json
import server/saved_state { Tx }
import server/store
import ./ledger { Ledger }
import ./logbook { Logbook }
import ./mine { Name, Truck, Zone }
import ./settlements { Register }

pub const dispatcher_role = 1

// A bearer token that a dispatcher has issued. Whoever sends it is signed in under the key's id.
pub data Key { hash: Text, holder: Holder }
pub type Holder = truck(Name) | contractor(Name)
pub Holder is json.Json

pub data KeyIndexes { hash: store.Index<Text> }

pub KeyIndexes is store.Indexes<Text, Key> {
  fn add_keys(edit self, _id: Text, key: Key) { @hash.add_unique(key.hash) }
}

pub type State {
  pub zones: store.Table<Text, Zone> = store.Table(),
  pub trucks: store.Table<Text, Truck> = store.Table(),
  pub keys: store.Table<Text, Key, store.InMemory, KeyIndexes> = store.Table(),
  pub logbook: Logbook = Logbook(),
  pub settlements: Register = Register(),
  pub ledger: Ledger = Ledger(),
}

pub State is store.Tables

pub const database = saved_state.Database<State>.new()

pub fn State.truck_with_key(self, key_id: Str) -> Text? {
  if @keys.get(key_id)?.holder is some(:truck(truck)) { truck } else { none }
}

pub State is saved_state.Stored {
  // A key may be revoked while a request that used it is waiting to write.
  fn check_caller(self, user: saved_state.AppUser, _now: Moment) {
    if user.key_hash is not none and not @keys.has(user.id) {
      fail error.new(401, code: "key_revoked")
    }
  }

  fn rules(before: State, after: State, edit tx: Tx) {
    // A new table won't compile until it's listed here.
    State { zones, trucks, keys, logbook, settlements, ledger } = after

    is_dispatcher = tx.role >= dispatcher_role
    set_up_by_dispatcher = zones.all_changes(before.zones, (_, _, _) => is_dispatcher)
      and trucks.all_changes(before.trucks, (_, _, _) => is_dispatcher)
      and keys.all_changes(before.keys, (_, _, _) => is_dispatcher)
    tx.guard_rule("only a dispatcher changes zones, trucks and keys", set_up_by_dispatcher)

    only_adds_own = logbook.only_adds_to(before.logbook, before.truck_with_key(tx.user_id))
    tx.guard_rule("a reading is added by its own truck, and never changed", only_adds_own)
    tx.guard_rule("a page says what its readings say", logbook.keeps_pages_true(before.logbook))

    settled_by_dispatcher = is_dispatcher or settlements.is_unchanged_since(before.settlements)
    tx.guard_rule("only a dispatcher changes settlements", settled_by_dispatcher)

    signed_by_dispatcher = is_dispatcher or ledger.is_unchanged_since(before.ledger)
    tx.guard_rule("only a dispatcher signs", signed_by_dispatcher)
    tx.guard_rule("a signed revision is never lost or changed", ledger.only_adds_to(before.ledger))
  }
}
