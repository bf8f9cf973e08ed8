// What a truck may have done between its last reading in one stint and its first in the next.
import ./mine { Plan }
import ./stints { Stint }

// A silence of more than this many seconds has room for a dump and another loading.
const max_haul_silence = 900

pub fn may_hide_dump(last: Stint, next: Stint, plan: Plan) -> Bool {
  last.is_tray_raised or plan.is_dump(last.zone) or last.has_lapse_until(next)
}

pub fn may_hide_cycle(last: Stint, next: Stint, plan: Plan) -> Bool {
  next.first - last.last > max_haul_silence and not plan.is_shovel(last.zone)
}
