import ./mine { Tonnes }
import ./queues
import ./testing/drives { Drive, Step }

fn periods_of(trucks: [Drive], end: Int) -> List<Period> {
  fleet = trucks.flat_map(it => it.timeline()).sorted_by(it => it.span.start)
  study(["S1"], queues.mark(fleet, fleet), Span { start: 0, end })[0].periods
}

fn changes(trucks: [Drive], end: Int) -> Text {
  periods_of(trucks, end).map(it => "{it.span.start} {it.activity}").join(", ")
}

// It only shows that the network is up.
fn far_off() -> Drive { Drive {}.travel(9_000, 0) }

test "a shovel's time is divided by who waited for whom" {
  first = Drive {}.load("S1").travel(600, 200)
  second = Drive {}.travel(60, 0).stand(90, "S1-line", 0).load("S1").travel(600, 200)
  expect changes([first, second, far_off()], 5_000)
    == "0 loading, 60 loading_with_queue, 120 idle_with_trucks, 150 loading, "
      + "270 waiting_for_trucks, 3870 out_of_use"
}

test "missed messages aren't blamed on the trucks" {
  lost_at_shovel = Drive {}.stand(30, "S1", 0).silent(300).travel(600, 200)
  expect changes([lost_at_shovel, far_off()], 900)
    == "0 idle_with_trucks, 20 unobserved, 330 waiting_for_trucks"

  before_outage = Drive {}.load("S1").travel(70, 200)
  expect changes([before_outage], 900) == "0 loading, 120 waiting_for_trucks, 180 unobserved"
}

test "one truck can't keep a shovel busy, and a broken shovel holds up its trucks" {
  alone = Drive {}.fetch("S1").dump("crusher").fetch("S1")
  expect judge(periods_of([alone], 2_000)).held_up_by == :trucks
  expect judge(periods_of([alone, Drive {}.stand(2_000, "S1-line", 0)], 2_000)).held_up_by
    == :shovels
}

test "nothing holds up a shovel whose trucks come just in time, or one that's out of use" {
  trucks = List.filled_by(5, turn => Drive { now: turn * 125 }.load("S1").travel(600, 200))
  expect judge(periods_of(trucks, 620)).held_up_by == :neither
  expect judge(periods_of([far_off()], 620)).held_up_by == :neither
}

test "a shovel that breaks down in the middle of a load holds up its truck" {
  stuck = Drive {}.stand(30, "S1", 50).stand(3_000, "S1", 100).stand(30, "S1", 200).travel(600, 200)
  expect changes([stuck], 3_600)
    == "0 loading, 150 idle_with_trucks, 3030 loading, 3060 waiting_for_trucks"
  expect judge(periods_of([stuck], 3_600)).held_up_by == :shovels
}

test "a shovel is loading while it tops up another's part load" {
  half_full = Drive {}.stand(60, "S2", 100).travel(300, 100).stand(40, "S1-line", 100)
  expect changes([half_full.stand(60, "S1", 200).travel(600, 200)], 900)
    == "0 out_of_use, 360 idle_with_trucks, 400 loading, 460 waiting_for_trucks"
}

fn waits_for_trucks(drive: Drive) -> List<Span> {
  periods_of([drive], drive.now).filter(it => it.activity is :waiting_for_trucks).map(it => it.span)
}

type PartLoad = Int where 0 <= it < 1_500  // in tenths of a tonne

// Fifty seconds of one weight is more than a burst of wild ones.
test "a shovel never waits for trucks while one stands there with room, whatever else that did" (
  before: List<Step>,
  weight: PartLoad,
  after: List<Step>,
) {
  (arrived, tonnes, seconds) = (Drive {}.follow(before), Tonnes.units(weight), each(50, 600))
  stood = if each(false, true) {
    arrived.raise_tray(seconds, "S1", tonnes)
  } else {
    arrived.stand(seconds, "S1", tonnes)
  }

  stand = Span { start: arrived.now, end: stood.now }
  expect waits_for_trucks(stood.follow(after)).filter_map(it => it.overlap(stand)) == []
}

test "no burst of wild weights makes a part load full, or a full one part loaded" {
  (tonnes, wild) = each((100, 350), (100, 0), (200, 100), (200, 0))
  steady =
    Drive {}.stand(600, "S1", Tonnes.units(tonnes * 10)).travel(300, Tonnes.units(tonnes * 10))
  length = each(1..=3)

  // Two empty weights under a shovel say that the truck is ready for another load.
  if (tonnes, wild) == (200, 0) and length > 1 { return }
  for start in 120..=600 - length * 10 by 10 {
    times = List.filled_by(length, index => start + index * 10)
    expect (times, waits_for_trucks(steady.with_weight(Tonnes.units(wild * 10), times)))
      == (times, waits_for_trucks(steady))
  }
}

test "a truck with room waits for a shovel only in its zone, unless another bucket comes" {
  drive = Drive {}.stand(60, "S1", 100).stand(600, "S1-line", 100).travel(300, 100)
  expect changes([drive], 900) == "0 loading, 60 waiting_for_trucks"
}
