// The routes for a shift's statement, by which contractors are paid.
import json { Json }
import time { Timestamp }
import server/http { Request, SignedIn }
import server/verbs { Verbs }
import ./access { Viewer }
import ./dockets { Docket, Listing }
import ./lines { Line, Total }
import ./mine { Tonnes }
import ./reports { ShiftReply }
import ./spans { Span, timestamp }
import ./state { State, database }
import ./survey

pub fn add_routes(edit router: http.Router<Text>) { router.read("GET /statement", show_statement) }

data IncompleteReply {
  counted_at: Timestamp,
  truck: Text,
  shovel: Text?,
  dump: Text?,
  tonnes: Tonnes,
}

IncompleteReply is Json { writes_null = true }

fn IncompleteReply.new(docket: Docket) -> IncompleteReply {
  IncompleteReply {
    counted_at: timestamp(docket.load.counted_at),
    truck: docket.truck,
    shovel: docket.shovel(),
    dump: docket.dump(),
    tonnes: docket.load.tonnes,
  }
}

// A field that wasn't sent is left out.
data SettlementReply is Json {
  id: Text,
  truck: Text,
  counted_at: Timestamp,
  note: Text,
  void: Bool? = none,
  shovel: Text? = none,
  dump: Text? = none,
  by: Text,
  at: Timestamp,
  status: dockets.Status,
}

fn SettlementReply.new(listing: Listing) -> SettlementReply {
  settlement = listing.settlement
  reply = SettlementReply {
    id: listing.id,
    truck: settlement.truck,
    counted_at: timestamp(settlement.counted_at),
    note: settlement.note,
    by: settlement.by,
    at: timestamp(settlement.at),
    status: listing.status,
  }

  match settlement.ruling {
    :void(_) => SettlementReply { ..reply, void: true }
    :fill_in(given) => SettlementReply { ..reply, shovel: given.shovel, dump: given.dump }
  }
}

data Statement is Json {
  shift: ShiftReply,
  lines: List<Line>,
  totals: List<Total>,
  incomplete: List<IncompleteReply>,
  settlements: List<SettlementReply>,
}

fn unsigned_statement(state: State, viewer: Viewer, shift: Span) -> Statement {
  found = survey.dockets_in(state, viewer, shift)
  today = dockets.lines_of(found)
  Statement {
    shift: ShiftReply(shift),
    lines: today,
    totals: lines.totals(today),
    incomplete: found
      .filter(docket => docket.is_incomplete())
      .sorted_by(docket => (docket.load.counted_at, docket.truck))
      .map(IncompleteReply.new),
    settlements: survey.settlements_in(state, viewer, shift, found).map(SettlementReply.new),
  }
}

data StatementQuery is http.Query { at: Timestamp? }

fn show_statement(caller: SignedIn<Text>, request: Request, query: StatementQuery) -> Statement {
  shift = reports.shift_at(query.at)
  database.read(
    request,
    state => unsigned_statement(state, access.viewer_for(state, caller), shift),
  )
}
