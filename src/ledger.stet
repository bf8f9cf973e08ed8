// The signed revisions of each shift's statement.
import server/store
import ./lines { Line }
import ./spans { Second, Span }

// It has every contractor's lines.
pub data Revision { shift_end: Second, lines: List<Line>, by: Text, at: Second }

// Revisions go by their shift's start, and are numbered from 1.
pub type Ledger { revisions: store.Table<(Second, Int), Revision, store.OnDisk> = store.Table() }

pub Ledger is store.Tables

pub fn Ledger.new() -> Ledger { Ledger {} }

// The shift whose statement has the time `at`, given the roster's. Shift times may have changed, so
// a signed shift keeps its own, and the roster's is cut short where it meets one.
pub fn Ledger.shift_at(self, at: Second, rostered: Span) -> Span {
  var shift = rostered
  if @revisions.all().through(at).reversed().limit(1).to_list() is [((start, _), last)] {
    if at < last.shift_end { return Span { start, end: last.shift_end } }
    shift.start = max(shift.start, last.shift_end)
  }

  if @revisions.all().after(at).limit(1).keys() is [(next_start, _)] {
    shift = shift.until(next_start)
  }

  shift
}

pub fn Ledger.revision(self, shift: Span, number: Int) -> Revision? {
  @revisions.get((shift.start, number))
}

// That's 0 until the shift is signed.
pub fn Ledger.latest_number(self, shift: Span) -> Int { @revisions.count_under(shift.start) }

fn Ledger.is_signed_as(self, shift: Span, today: [Line]) -> Bool {
  @revision(shift, @latest_number(shift)) is some(signed)
    and lines.changes(signed.lines, today).is_empty()
}

// Whether other lines have been signed since revision `drafted_after`. They may be newer than
// these.
pub fn Ledger.is_overtaken(self, shift: Span, drafted: [Line], drafted_after: Int) -> Bool {
  @latest_number(shift) != drafted_after and not @is_signed_as(shift, drafted)
}

// Adds the shift's next revision, unless its latest has just these lines.
pub fn Ledger.sign(edit self, shift: Span, today: [Line], by: Str, at: Second) {
  if @is_signed_as(shift, today) { return }
  @revisions.insert((shift.start, @latest_number(shift) + 1), Revision {
    shift_end: shift.end,
    lines: today,
    by,
    at,
  })
}

pub fn Ledger.is_unchanged_since(self, before: Ledger) -> Bool {
  @revisions.all_changes(before.revisions, (_, _, _) => false)
}

pub fn Ledger.only_adds_to(self, before: Ledger) -> Bool {
  @revisions.all_old_rows(before.revisions, _ => false)
}
