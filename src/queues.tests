import ./testing/drives { Drive, Step }

fn marked_beside(drive: Drive, others: [Drive]) -> List<Stretch> {
  fleet = drive.timeline() + others.flat_map(other => other.timeline())
  mark(drive.timeline(), fleet.sorted_by(it => it.span.start))
}

fn queues_of(drive: Drive, others: [Drive]) -> List<(Int, Int)> {
  marked_beside(drive, others)
    .filter(it => it.phase is :queuing)
    .map(it => (it.span.start, it.span.end))
}

// It loads from 330 to 450, and dumps from 1,050 to 1,110.
fn ahead() -> Drive { Drive {}.fetch("S1").dump("crusher").travel(60, 0) }

test "a stop is queuing just while the site is occupied" {
  expect queues_of(Drive {}.stand(2000, each("S1", "S1-line"), 0), [ahead()]) == [(330, 450)]
  expect queues_of(Drive {}.load("S2").stand(2000, "crusher-line", 200), [ahead()])
    == [(1050, 1110)]
}

test "no other stop is queuing" {
  expect queues_of(ahead(), []) == []
  expect queues_of(Drive {}.stand(2000, each("ramp", "S2", "crusher-line"), 0), [ahead()]) == []
  expect queues_of(Drive {}.travel(2000, 0, "S1-line"), [ahead()]) == []
  expect queues_of(Drive {}.load("S1").travel(10, 200).stand(2000, "S1-line", 200), [ahead()]) == []

  at_idle_shovel = Drive {}.stand(2000, "S1", 0)
  expect queues_of(at_idle_shovel, [at_idle_shovel]) == []
}

test "marking matches a look at each moment" (
  own: List<Step>,
  second: List<Step>,
  third: List<Step>,
) {
  drive = Drive {}.follow(own).stand(3000, "S1-line", 0)
  others = [Drive {}.follow(second), Drive {}.follow(third)]
  fleet = others.flat_map(other => other.timeline())
  marked = marked_beside(drive, others)
  for stretch in drive.timeline() {
    for at in stretch.span.start..stretch.span.end by 10 {
      is_held_up = stretch.phase is :stopped
        and stretch.site is not none
        and fleet.any(
          it => it.span.has(at) and it.site == stretch.site and it.phase is :loading | :dumping
        )
      expect marked.filter(it => it.span.has(at)).map(it => it.phase)
        == [if is_held_up { :queuing } else { stretch.phase }]
    }
  }
}
