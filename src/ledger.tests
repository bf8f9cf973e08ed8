const day = Span { start: 600, end: 1_800 }

test "a signed revision can't be lost or changed" {
  var before = Ledger()
  before.sign(day, [], "dee", 2_000)
  var added = copy before, lost = copy before, changed = copy before
  added.sign(Span { start: 0, end: 600 }, [], "dee", 2_000)
  lost.revisions.remove((day.start, 1))
  expect changed.revisions.update((day.start, 1), revision => { revision.by = "eve" })
  expect added.only_adds_to(before)
  expect not lost.only_adds_to(before) and not changed.only_adds_to(before)
}

test "a draft is overtaken only by other lines that were signed after it was made" {
  line = Line { contractor: none, truck: "A", shovel: none, dump: "waste", loads: 1, tonnes: 200 }
  var ledger = Ledger()
  expect not ledger.is_overtaken(day, [], drafted_after: 0)
  ledger.sign(day, [line], "dee", 2_000)
  expect ledger.is_overtaken(day, [], drafted_after: 0)
  expect not ledger.is_overtaken(day, [line], drafted_after: 0)
  expect not ledger.is_overtaken(day, [], drafted_after: 1)
}

type Time = Int where 0 <= it < 100
type Length = Int where 1 <= it <= 40

// A roster whose shifts all have one length.
data Times { length: Length, offset: Time }

fn Times.shift_in(self, ledger: Ledger, at: Second) -> Span {
  start = at - (at - @offset).floor_mod(@length)
  ledger.shift_at(at, Span { start, end: start + @length })
}

fn Times.all_shifts_in(self, ledger: Ledger) -> List<Span> {
  List.filled_by(100, at => @shift_in(ledger, at))
}

test "however shift times change, each second is in one shift, and signed ones keep theirs" (
  signings: List<(Times, Time)>,
  today: Times,
) {
  var ledger = Ledger(), signed = List<Span>()
  for (times, at) in signings {
    before = times.all_shifts_in(ledger)
    ledger.sign(before[at], [], "dee", 200)
    signed.push(before[at])
    expect times.all_shifts_in(ledger) == before
  }

  shifts = today.all_shifts_in(ledger)
  for at, shift in shifts {
    expect shift.has(at)
    expect shifts[max(shift.start, 0)..min(shift.end, 100)].all(other => other == shift)
    expect signed.all(span => span == shift or not span.has(at))
    for edge in [shift.start, shift.end] {
      is_rostered = (edge - today.offset).floor_mod(today.length) == 0
      expect is_rostered or signed.any(span => edge == span.start or edge == span.end)
    }
  }
}
