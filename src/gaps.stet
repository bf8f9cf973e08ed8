// What a truck may have done between its last reading in one stint and its first in the next.
import ./mine { Plan }
import ./stints { Stint }

// A silence of more than this many seconds has room for a dump and another loading.
const max_haul_silence = 900

pub fn may_hide_dump(last: Stint, next: Stint, plan: Plan) -> Bool {
  last.is_tray_raised or plan.is_dump(last.zone) or last.has_lapse_until(next)
}

// Whether this is a long silence, after which a laden truck may have another load.
pub fn may_hide_cycle(last: Stint, next: Stint, plan: Plan) -> Bool {
  next.first - last.last > max_haul_silence and not plan.is_shovel(last.zone)
}

// Whether a truck that's laden after such a silence has the load that it had before.
//
// Two steps ask, and each compares the weights by what it knows. trips.stet decides whether there
// are two loads, so it puts the readings to a vote against the weight on the haul. carryback.stet
// comes before any trip is cut or weighed, so it goes by the last stint's weight, and decides only
// which load's half applies.
pub fn keeps_load(last: Stint, has_same_weight: Bool) -> Bool {
  last.is_stopped and has_same_weight
}
