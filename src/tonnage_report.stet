// The route that gives a shift's tonnage, and its unresolved loads.
import json { Json }
import time { Timestamp }
import server/http { Request, SignedIn }
import server/verbs { Verbs }
import ./access { is_reader, may_read }
import ./logbook
import ./mine { Tonnes }
import ./shift_requests { ShiftQuery, ShiftReply, shift_asked_for }
import ./spans { Second, Span, timestamp }
import ./state { State, database }
import ./survey
import ./tonnage { Haul, Route }
import ./unloadings { Fate }

pub fn add_routes(edit router: http.Router<Text>) { router.read("GET /tonnage", show_tonnage) }

data UnresolvedReply {
  truck: Text,
  shovel: Text?,
  tonnes: Tonnes,
  reason: Fate,
  counted_at: Timestamp,
  last_seen_at: Timestamp,
  last_seen_in: Text?,
}

UnresolvedReply is Json { writes_null = true }

fn UnresolvedReply.new(haul: Haul) -> UnresolvedReply {
  UnresolvedReply {
    truck: haul.truck,
    shovel: haul.load.shovel,
    tonnes: haul.load.tonnes,
    reason: haul.load.fate,
    counted_at: timestamp(haul.load.counted_at),
    last_seen_at: timestamp(haul.load.last_seen_at),
    last_seen_in: haul.load.last_seen_in,
  }
}

data TonnageReply is Json {
  shift: ShiftReply,
  routes: List<Route>,
  unresolved: List<UnresolvedReply>,
}

fn show_tonnage(caller: SignedIn<Text>, request: Request, query: ShiftQuery) -> TonnageReply {
  (shift, now) = (shift_asked_for(query.at), Clock.now().seconds())
  database.read(request, state => tonnage_reply(state, caller, shift, now))
}

fn tonnage_reply(state: State, caller: SignedIn<Text>, shift: Span, now: Second) -> TonnageReply {
  claim succeeds == is_reader(state, caller)

  // Nothing is even read of another contractor's trucks, so no total can include them.
  claim before logbook.Logbook.excerpt(_, truck, _, _, _, _) { may_read(state, caller, truck) }
  claim if succeeds {
    every load in result.unresolved { may_read(state, caller, load.truck) }
  }

  claim if succeeds {
    any survey.hauls_in(_, _, span, _) returned hauls {
      span == shift
        and tonnage.are_routes_of(result.routes, hauls)
        and result.unresolved
          == hauls.filter(haul => haul.load.fate is not :dumped(_)).map(UnresolvedReply.new)
    }
  }

  hauls = survey.hauls_in(state, access.viewer_for(state, caller), shift, now)
  tally = tonnage.tally(hauls)
  TonnageReply {
    shift: ShiftReply(shift),
    routes: tally.routes,
    unresolved: tally.unresolved.map(UnresolvedReply.new),
  }
}
