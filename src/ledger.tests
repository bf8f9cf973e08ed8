const day = Span { start: 600, end: 1_800 }

test "a signed revision can't be lost or changed" {
  var before = Ledger()
  before.sign(day, [], "dee", 2_000)
  var added = copy before, lost = copy before, changed = copy before
  added.sign(Span { start: 0, end: 600 }, [], "dee", 2_000)
  lost.revisions.remove((day.start, 1))
  expect changed.revisions.update((day.start, 1), revision => { revision.by = "eve" })
  expect added.only_adds_to(before)
  expect not lost.only_adds_to(before) and not changed.only_adds_to(before)
}
