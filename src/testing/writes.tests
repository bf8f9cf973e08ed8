// Tries an edit of the stored data against `State.rules`.
import server/saved_state
import ../state { Key, State }
import ./drives { Drive, capacity }

// Whether the holder of the key `key_id` may make this edit. Truck T1 has the key k1, and two pages
// of readings.
pub fn is_allowed(key_id: Str, make_edit: fn(edit State)) -> Bool {
  var before = State {}
  before.keys.put("k1", Key { hash: "1", holder: :truck("T1") })
  _ = before.logbook.add("T1", capacity, Drive {}.fetch("S1").readings)
  var after = copy before, tx = saved_state.fake_tx(key_id, Moment.epoch())
  make_edit(edit after)
  saved_state.run_rules(before, after, edit tx)
  tx.broken_rule is none
}
