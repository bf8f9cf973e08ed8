// Terms and lemmas for the proofs of the claims on `mark`.
part of carryback

// `found` has the stint in which the truck drove away from each plain dump before `end`.
spec fn has_plain_dumps(
  found: [Int],
  stints: [Stint],
  end: Int,
  capacity: Capacity,
  plan: Plan,
) -> Bool {
  every loaded in 0..stints.size {
    every away in 0..end {
      if is_plain_dump(stints, loaded, away, capacity, plan) { found.has(away) }
    }
  }
}

// This is so at each fresh start, and never on the way to a plain dump.
spec fn breaks_haul(stints: [Stint], index: Int, capacity: Capacity) -> Bool {
  not (0 < index < stints.size)
    or not stints[index - 1].is_laden
    or (stints[index].payload.units - stints[index - 1].payload.units) * 100 >= capacity.units * 9
}

proof fn dumps_in_part(
  stints: [Stint],
  start: Int,
  end: Int,
  found: [Int],
  capacity: Capacity,
  plan: Plan,
) {
  require 0 <= start <= end <= stints.size, breaks_haul(stints, start, capacity)
  require has_plain_dumps(found, stints[start..end], end - start, capacity, plan)
  claim every loaded in 0..stints.size {
    every away in start..end {
      if is_plain_dump(stints, loaded, away, capacity, plan) { found.has(away - start) }
    }
  }
}

// Each weight that it has taken for the load's is a load's, and a bucket more than the carryback.
spec fn Tray.is_valid(self) -> Bool {
  most = @heaviest else return @hauled_at.is_empty()
  @is_load(most)
    and every weight, count in @hauled_at { count > 0 and weight <= most and @is_load(weight) }
}

spec fn Tray.is_load(self, weight: Tonnes) -> Bool {
  weight.units * 4 >= @capacity.units
    and (weight.units - @carryback.units) * 100 >= @capacity.units * 9
}

// The first `count` stints account for its load and its carryback.
spec fn Tray.is_from(self, stints: [Stint], count: Int) -> Bool {
  0 <= @unseen_from <= count <= stints.size
    and (@carryback.units <= 0
      or any i in 0..count { @carryback.units * 2 < stints[i].payload.units })
    and (if @heaviest is some(most) {
      any i in 0..@unseen_from { most <= stints[i].payload }
    })
}

spec fn Tray.lead_over(self, left: Int) -> Int {
  @hauled_at.entry_list().sum(it => if left * 2 < it.key.units { it.value } else { -it.value })
}

spec fn Tray.takes_for_under_half(self, left: Int) -> Bool {
  most = @heaviest else return false
  (@hauled_seconds >= 60 or left * 100 < @capacity.units * 60)
    and if @hauled_at.is_empty() { left * 2 < most.units } else { @lead_over(left) >= 0 }
}

// If the truck drove away from a tip with `left`, that would be taken for carryback. It's so too if
// the load was itself taken for carryback.
spec fn Tray.expects(self, left: Int) -> Bool {
  if @heaviest is not none { return @takes_for_under_half(left) }
  max(left * 200, @capacity.units * 25) < @carryback.units * 100 + @capacity.units * 15
}
