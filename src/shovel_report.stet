// The route that shows whether trucks or shovels held up a shift's production.
import json { Json }
import time { Timestamp }
import server/http { Request, Staff }
import server/verbs { Verbs }
import ./shift_requests { ShiftQuery, ShiftReply, shift_asked_for }
import ./shovels { Activity, Shovel, Verdict }
import ./spans { timestamp }
import ./state { database }
import ./survey

pub fn add_routes(edit router: http.Router<Text>) { router.read("GET /shovels", show_shovels) }

data PeriodReply { start: Timestamp, end: Timestamp, activity: Activity }

data ShovelReply {
  id: Text,
  verdict: Verdict,
  truck_seconds_queuing: Int,
  periods: List<PeriodReply>,
}

fn ShovelReply.new(shovel: Shovel) -> ShovelReply {
  ShovelReply {
    id: shovel.name,
    verdict: shovels.judge(shovel.periods),
    truck_seconds_queuing: shovel.truck_seconds_queuing,
    periods: shovel.periods.map(period => PeriodReply {
      start: timestamp(period.span.start),
      end: timestamp(period.span.end),
      activity: period.activity,
    }),
  }
}

data ShovelList is Json { shift: ShiftReply, verdict: Verdict, shovels: List<ShovelReply> }

fn show_shovels(caller: Staff<Text>, request: Request, query: ShiftQuery) -> ShovelList {
  shift = shift_asked_for(query.at)
  so_far = shift.until(max(Clock.now().seconds(), shift.start))
  database.read(request, state => {
    found = survey.shovels_in(state, caller, so_far)
    ShovelList {
      shift: ShiftReply(shift),
      verdict: shovels.judge(found.flat_map(shovel => shovel.periods)),
      shovels: found.map(ShovelReply.new),
    }
  })
}
