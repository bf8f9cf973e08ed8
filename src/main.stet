// A service that cuts haul truck telemetry into cycles. NOTES.md has the rules that it keeps.
//
// telemetry.stet files each reading in the logbook, which also keeps them condensed into stints.
// Settlements and signed revisions are stored too. Everything else is worked out when it's asked
// for, so a late reading has no totals to correct:
//
//     stints -> wild_weights -> lost_zones -> carryback -> trips -> laden_trips
//     laden_trips -> loadings, tips -> unloadings -> jitter -> loads
//     loads -> tonnage
//           -> phases -> queues -> cycles, shovels
//           -> dockets -> lines
//     cycles -> route_times
//
// No step imports a later one. The rules that several of them share are in stints, gaps, trip_ends
// and weighing. history.stet runs the steps for one truck, and survey.stet for the fleet. The three
// `_report` modules and statements.stet reply.

import codec
import cores
import settings
import system
import server/auth
import server/config
import server/http
import server/saved_state
import server/saved_state_disk
import ./cycle_report
import ./settling
import ./setup
import ./shifts
import ./shovel_report
import ./state { database, dispatcher_role }
import ./statements
import ./telemetry
import ./tonnage_report

fn add_routes(edit router: http.Router<Text>) {
  setup.add_routes(edit router)
  telemetry.add_routes(edit router)
  cycle_report.add_routes(edit router)
  tonnage_report.add_routes(edit router)
  shovel_report.add_routes(edit router)
  settling.add_routes(edit router)
  statements.add_routes(edit router)
  router.health("/healthz", () => true)
}

fn sign_in(request: http.SignInRequest, dispatchers: config.Tokens) -> auth.SignIn<Text> {
  if auth.verify_token(request.bearer(), dispatchers) is some(proof) {
    return auth.by_proof(proof, dispatcher_role)
  }

  auth.by_hash(request.bearer(), hash => {
    (id, _) = database.state().keys.find(it => it.hash, codec.hex(hash)) else return :unknown
    :found(id, 0)
  })
}

fn main() {
  system.private_file_modes()  // so that this machine's other users can't read what it saves
  host = settings.host("HOST") else "127.0.0.1"
  port = settings.port("PORT") else 8080
  dispatchers = config.tokens_from_env("DISPATCHERS")
  roster = shifts.Roster.from_settings()
  http_config = http.Config { max_body: 65_536, staff_role: dispatcher_role, logged_params: ["id"] }

  // Check the settings first, since opening the data may upgrade it, and that can't be undone.
  http_config.validate(host)
  with saved_state.Store = saved_state_disk.open(database), settings.Given = settings.give(roster) {
    cores.each(config.core_count(port), _ => {
      http.serve(
        host,
        port,
        http_config,
        request => sign_in(request, dispatchers),
        http.coded_errors,
        add_routes,
        store: database.upkeep(),
      )
    })
  }
}
