import ./testing/drives { Drive, loaded, summary }

test "a weight that goes inside a dump was dumped there, even if the tray wasn't seen" {
  arrived = loaded().stand(20, "crusher", 200).silent(each(60, 600))
  expect summary(arrived.stand(20, "crusher", 0)) == ["200.0 S1 crusher"]
}

test "a destination is never guessed" {
  expect summary(loaded().silent(600).travel(60, 0)) == ["200.0 S1 dump_missed"]
  expect summary(loaded().stand(60, "crusher", 200).silent(600).travel(60, 0))
    == ["200.0 S1 dump_missed"]
  expect summary(loaded().dump("ramp").travel(60, 0)) == ["200.0 S1 tipped_outside_dump"]
  expect summary(loaded().silent(900).load("S2")) == ["200.0 S1 dump_missed", "200.0 S2 aboard"]
}

test "a dump gets no load that was seen to be tipped somewhere else" {
  for drive in [
    loaded().dump("pad").raise_tray(10, "pad", 0).travel_raised(20, 0, "waste"),
    loaded().raise_tray(20, "pad", 200).silent(100).travel(20, 0, "waste"),
    loaded().travel(20, 200, "crusher").silent(60).raise_tray(30, "pad", 0),
  ] {
    expect summary(drive.travel(300, 0)) == ["200.0 S1 tipped_outside_dump"]
  }
}

test "a load that went between two dumps is credited to neither" {
  drive = loaded().travel(20, 200, "crusher").silent(100).travel(20, 0, "waste").travel(300, 0)
  expect summary(drive) == ["200.0 S1 dump_missed"]
}

test "a tray that's up all the way isn't dumping until it's in the dump" {
  drive = Drive {}.load("S1").travel_raised(600, 200).dump("crusher").travel(60, 0)
  expect drive.loads().map(it => (it.counted_at, it.dumping?.end)) == [(720, some(780))]
}

const places: List<Text> = ["pad", "crusher", "waste"]

// The truck drives through `before`, tips in `place`, and drives on through `after`. Its tray may
// be up on the way in or out, and a lapse may hide either end of the tip, or all of it.
test "wherever a truck tips, its load goes to that place or is unresolved" {
  (before, place, after) = (places[each(0..3)], places[each(0..3)], places[each(0..3)])
  (comes_raised, leaves_raised) = (each(false, true), each(false, true))
  (lost_first, lost_last) = each((0, 0), (1110, 1160), (1170, 1220), (1110, 1210))

  var drive = loaded()
  drive = if comes_raised {
    drive.travel_raised(60, 200, before)
  } else {
    drive.travel(60, 200, before)
  }

  drive = drive.stand(40, place, 200).raise_tray(20, place, 200).raise_tray(50, place, 0)
  drive = if leaves_raised { drive.travel_raised(60, 0, after) } else { drive.travel(60, 0, after) }
  found = drive.travel(300, 0).without(lost_first, lost_last).loads()
  expect found.size == 1

  // If all of the tip was lost, a dump on just one side of it is the best sign that there is.
  is_unseen = lost_last - lost_first == 100
  if is_unseen {
    if before != after and not [before, after].has("pad") { expect found[0].dump() is none }
  } else if place == "pad" {
    expect found[0].fate == :tipped_outside_dump
  } else {
    expect found[0].fate == :dumped(place)
    if before != place { expect found[0].counted_at >= 1110 }
  }
}
