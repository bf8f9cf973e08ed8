// The routes for a shift's statement, by which contractors are paid.
import error
import json { Json }
import time { Timestamp }
import server/http { Request, Response, SignedIn, Staff }
import server/verbs { Verbs }
import ./access { Viewer, is_reader, may_read, may_read_line }
import ./dockets { Docket, Listing }
import ./ledger { Revision }
import ./lines { Line, Total, loads_under, units_under }
import ./logbook
import ./mine { Tonnes }
import ./shift_requests { ShiftReply, rostered_shift, time_asked_for }
import ./spans { Second, Span, timestamp }
import ./state { State, database }
import ./survey

pub fn add_routes(edit router: http.Router<Text>) {
  router.read("GET /statement", show_statement)
  router.write("POST /statement/sign", sign_statement)
}

data IncompleteReply {
  counted_at: Timestamp,
  truck: Text,
  shovel: Text?,
  dump: Text?,
  tonnes: Tonnes,
}

IncompleteReply is Json { writes_null = true }

fn IncompleteReply.new(docket: Docket) -> IncompleteReply {
  IncompleteReply {
    counted_at: timestamp(docket.load.counted_at),
    truck: docket.truck,
    shovel: docket.shovel(),
    dump: docket.dump(),
    tonnes: docket.load.tonnes,
  }
}

// A field that wasn't sent is left out.
data SettlementReply is Json {
  id: Text,
  truck: Text,
  counted_at: Timestamp,
  note: Text,
  void: Bool? = none,
  shovel: Text? = none,
  dump: Text? = none,
  by: Text,
  at: Timestamp,
  status: dockets.Status,
}

fn SettlementReply.new(listing: Listing) -> SettlementReply {
  settlement = listing.settlement
  reply = SettlementReply {
    id: listing.id,
    truck: settlement.truck,
    counted_at: timestamp(settlement.counted_at),
    note: settlement.note,
    by: settlement.by,
    at: timestamp(settlement.at),
    status: listing.status,
  }

  match settlement.ruling {
    :void(_) => SettlementReply { ..reply, void: true }
    :fill_in(given) => SettlementReply { ..reply, shovel: given.shovel, dump: given.dump }
  }
}

data SignedReply { revision: Int, by: Text, at: Timestamp }

data Statement {
  shift: ShiftReply,
  lines: List<Line>,
  totals: List<Total>,
  incomplete: List<IncompleteReply>,
  settlements: List<SettlementReply>,
  signed: SignedReply? = none,
  changes: List<Line> = [],
}

Statement is Json { writes_null = true }

// The statement as it would be today if the shift had never been signed.
fn draft_for(state: State, viewer: Viewer, shift: Span) -> Statement {
  claim any survey.dockets_in(_, _, span) returned all {
    span == shift and result.lines == dockets.lines_of(all)
  }

  claim every line in result.lines { viewer.may_see(line.contractor) }
  claim lines.are_totals_of(result.totals, result.lines) and result.changes.is_empty()
  claim every load in result.incomplete { viewer.is_entitled_to(state, load.truck) }

  found = survey.dockets_in(state, viewer, shift)
  today = dockets.lines_of(found)
  Statement {
    shift: ShiftReply(shift),
    lines: today,
    totals: lines.totals(today),
    incomplete: found
      .filter(docket => docket.is_incomplete())
      .sorted_by(docket => (docket.load.counted_at, docket.truck))
      .map(IncompleteReply.new),
    settlements: survey.settlements_in(state, viewer, shift, found).map(SettlementReply.new),
  }
}

// A signed line stays with the contractor whose name it bears, whoever has its truck now.
fn as_signed(draft: Statement, viewer: Viewer, number: Int, revision: Revision) -> Statement {
  claim result.lines == revision.lines.filter(line => viewer.may_see(line.contractor))
  claim lines.are_totals_of(result.totals, result.lines)
  claim result.incomplete == draft.incomplete and result.settlements == draft.settlements
  claim every change in result.changes {
    viewer.may_see(change.contractor)
      or any line in draft.lines { line.contractor == change.contractor }
  }

  claim every like: Line {
    loads_under(result.lines, like) + loads_under(result.changes, like)
        == loads_under(draft.lines, like)
      and units_under(result.lines, like) + units_under(result.changes, like)
        == units_under(draft.lines, like)
  }

  own = revision.lines.filter(line => viewer.may_see(line.contractor))
  Statement {
    ..draft,
    lines: own,
    totals: lines.totals(own),
    signed: SignedReply { revision: number, by: revision.by, at: timestamp(revision.at) },
    changes: lines.changes(own, draft.lines),
  }
}

// The answer holds for as long as the server runs, since signing a shift moves no shift's ends.
fn statement_shift(request: Request, at: Timestamp?) -> Span {
  second = time_asked_for(at)
  rostered = rostered_shift(second)
  database.read(request, state => state.ledger.shift_at(second, rostered))
}

data StatementQuery is http.Query { at: Timestamp?, revision: Int? }

fn show_statement(caller: SignedIn<Text>, request: Request, query: StatementQuery) -> Statement {
  shift = statement_shift(request, query.at)
  database.read(request, state => statement_for(state, caller, shift, query.revision))
}

fn statement_for(state: State, caller: SignedIn<Text>, shift: Span, wanted: Int?) -> Statement {
  claim if succeeds { is_reader(state, caller) }
  claim if is_reader(state, caller) and wanted is none { succeeds }
  claim before logbook.Logbook.excerpt(_, truck, _, _, _, _) { may_read(state, caller, truck) }
  claim if succeeds {
    every line in result.lines { may_read_line(state, caller, line.contractor) }
      and every line in result.changes { may_read_line(state, caller, line.contractor) }
      and lines.are_totals_of(result.totals, result.lines)
      and every load in result.incomplete { may_read(state, caller, load.truck) }
      and every settlement in result.settlements { may_read(state, caller, settlement.truck) }
  }

  viewer = access.viewer_for(state, caller)
  number = wanted else state.ledger.latest_number(shift)
  match state.ledger.revision(shift, number) {
    some(revision) => as_signed(draft_for(state, viewer, shift), viewer, number, revision)
    none if wanted is none => draft_for(state, viewer, shift)
    none => fail error.not_found("there's no such revision")
  }
}

data SigningForm is Json { at: Timestamp }

// Reading a whole fleet can take longer than a change may, and trucks' posts would wait for it. So
// the draft is made first, and whatever arrives before it's saved counts as a change.
fn sign_statement(caller: Staff<Text>, request: Request, form: SigningForm) -> Response {
  shift = statement_shift(request, form.at)
  (draft, drafted_after) = database.read(request, state => {
    (draft_for(state, access.dispatcher_view(caller), shift), state.ledger.latest_number(shift))
  })

  database.write(request, caller, (state, tx) => {
    viewer = access.dispatcher_view(caller)
    is_stale = state.ledger.is_overtaken(shift, draft.lines, drafted_after)
    current = if is_stale { draft_for(state, viewer, shift) } else { draft }
    check_can_sign(current, shift, tx.now.seconds())
    state.ledger.sign(shift, current.lines, tx.user_id, tx.now.seconds())

    number = state.ledger.latest_number(shift)
    revision = state.ledger.revision(shift, number) else panic("the shift is signed")
    http.json_of(200, as_signed(current, viewer, number, revision))
  })
}

fn check_can_sign(draft: Statement, shift: Span, now: Second) {
  if now < shift.end {
    fail error.conflict("the shift hasn't ended", code: "shift_not_ended")
  }

  if draft.incomplete.any(load => load.dump is none) {
    fail error.conflict("a load still lacks its dump", code: "incomplete")
  }
}
