// Runs the built server: a fleet posts a whole shift in the largest batches, the server is killed,
// and the reports still have every load. Two loads in three leave carryback. Then the shift is
// signed, and every load is voided.
import exec
import json { Json }
import settings
import time
import unix
import web

const truck_count = 20
const cycle_seconds = 1_200
const shift_start = 1_767_247_200  // 2026-01-01T06:00:00Z
const load_count = truck_count * 36

data Reading is Json {
  at: time.Timestamp,
  speed_kph: Int,
  payload_tonnes: Int,
  zone: Text,
  tray_raised: Bool,
}

data Batch is Json { readings: List<Reading> }
data Issued is Json { token: Text }

// Starts the server, and waits until it says that it's ready.
fn start(token: Str) -> exec.Child {
  program = settings.program("PROGRAM") else panic("PROGRAM isn't set")
  options = exec.Start {
    output: :pipe,
    error: :inherit,
    overrides: exec.any_environment(),
    env: [exec.Variable { name: "DISPATCHERS", value: "dee:{token}" }],
  }

  :started(server) = exec.start(program, options) else panic("the server didn't start")
  if Exec.stream(server, :output)?.next() is none { panic("the server didn't start") }
  server
}

fn reading_at(second: Int) -> Reading {
  into_cycle = second % cycle_seconds
  is_moving = into_cycle is 120..=719 | 780..=1_199
  jitter = second * 7 % 11 - 5
  carryback = second / cycle_seconds % 3 * 40
  Reading {
    at: time.Timestamp.of(Moment.from_seconds(shift_start + second)),
    speed_kph: if is_moving { 30 } else { 0 },
    payload_tonnes: jitter + if into_cycle < 750 { 200 } else { carryback },
    zone: if is_moving { "r".repeat(64) } else if into_cycle < 120 { "S1" } else { "crusher" },
    tray_raised: into_cycle is 720..=779,
  }
}

fn put(api: web.Client, path: Url, body: Str) {
  _ = api.request(path, web.Request { method: "PUT", body: :bytes("application/json", body) })
}

fn post_shift(api: web.Client, url: Url, name: Str) {
  put(api, "/trucks/{name}", `{"capacity_tonnes":200}`)
  form = json.object().object("holder", json.object().put("truck", name)).finish()
  token = api.post_json<Issued>("/keys", form).token
  truck = web.Client { site: web.site(url), auth: web.bearer_from_secret(copy token, url) }
  for readings in List.filled_by(12 * 3600 / 2, index => reading_at(index * 2)).chunks(1_000) {
    _ = truck.post_json<json.RawJson>("/readings", json.encode(Batch { readings }))
  }
}

fn void_load(api: web.Client, cycle: json.Node) {
  form = json.object()
    .put("truck", cycle.at("truck").text())
    .put("counted_at", cycle.at("counted_at").text())
    .put("note", "é".repeat(200))
    .put("void", true)
  _ = api.post_json<json.RawJson>("/settlements", form.finish())
}

fn check_route_figures(cycle: json.Node) {
  if cycle.at("route_cycles").int() != load_count { panic("a route's count of cycles is wrong") }
  if cycle.at("route_median_seconds").int() != cycle_seconds { panic("a route's median is wrong") }
}

fn check_voided_statement(api: web.Client) {
  statement = json.parse(api.get("/statement?at=2026-01-01T06:00:00Z").body)
  if statement.at("totals").item(0).at("loads").int() != load_count {
    panic("the signed total is wrong")
  }

  changed = statement.at("changes").items().map(line => line.at("loads").int()).sum()
  if changed != -load_count { panic("the changes are wrong") }
  if statement.at("settlements").items().count() != load_count {
    panic("the count of settlements is wrong")
  }
}

fn main() {
  url = settings.url("URL") else panic("URL isn't set")
  token: Text = "token-of-dee-for-tests"
  api = web.Client { site: web.site(url), auth: web.bearer_from_secret(copy token, url) }
  var server = start(token)
  put(api, "/zones/S1", `{"kind":"shovel"}`)
  put(api, "/zones/crusher", `{"kind":"dump"}`)
  for number in 0..truck_count { post_shift(api, url, "T{number}") }

  _ = exec.stop(server, :kill, 0s)
  server = start(token)
  tonnage = json.parse(api.get("/tonnage?at=2026-01-01T06:00:00Z").body)
  if tonnage.at("routes").item(0).at("loads").int() != load_count {
    panic("the count of loads is wrong")
  }

  cycles = json.parse(api.get("/cycles?at=2026-01-01T06:00:00Z").body)
  if cycles.at("cycles").items().count() != load_count { panic("the count of cycles is wrong") }
  for cycle in cycles.at("cycles").items() { check_route_figures(cycle) }

  shovels = json.parse(api.get("/shovels?at=2026-01-01T06:00:00Z").body)
  if shovels.at("verdict").at("held_up_by").text() != "trucks" { panic("the verdict is wrong") }

  _ = api.post_json<json.RawJson>("/statement/sign", `{"at":"2026-01-01T06:00:00Z"}`)
  for cycle in cycles.at("cycles").items() { void_load(api, cycle) }

  _ = exec.stop(server, :kill, 0s)
  server = start(token)
  check_voided_statement(api)

  // On Windows, :term is a kill.
  stopped = exec.stop(server, :term, 10s)
  if stopped is not :exited(0) and Process.system() is not :windows {
    panic("the server didn't stop cleanly")
  }
}
