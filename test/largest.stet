// Runs the largest hunt that the limits allow through the built server, over real sockets and
// files.
import exec
import json
import settings
import tasks
import web

const builds = 5000
const max_running = 500
const consoles = 10
const culprit = 3217

// Starts the server, and waits until it says that it's ready.
fn start() -> exec.Child {
  program = settings.program("PROGRAM") else panic("PROGRAM isn't set")
  options = exec.Start { output: :pipe, overrides: exec.any_environment() }
  :started(server) = exec.start(program, options) else panic("the server didn't start")
  if Exec.stream(server, :output)?.next() is none { panic("the server didn't start") }
  server
}

data Hunt is json.Json { id: Text }
data Hunts is json.Json { hunts: List<Hunt> }
data Trial is json.Json { id: Text, build: Int }
data Build is json.Json { build: Int }
data Builds is json.Json { builds: List<Build> }
data Results is json.Json { passes: Int, crashes: Int }
data Suspect is json.Json { first_build: Int, last_build: Int }
data Report is json.Json { status: Text, results: Results, suspects: List<Suspect> }

// A high rate spreads the running trials over the most builds, which makes planning slowest.
fn open_hunt(api: web.Client) -> Text {
  body = json.object()
    .put("title", "🎮".repeat(200))
    .put("crash_rate", 0.9)
    .put("first_build", 1)
    .put("last_build", builds)
    .finish()
  api.post_json<Hunt>("/hunts", body).id
}

// Returns none if the server refuses with the given status.
fn claim_trial(api: web.Client, hunt: Str, refusal: u16) -> Trial? {
  call = web.Request { method: "POST", body: :json(`{"console":"bench"}`) }
  reply = api.send("/hunts/{hunt}/trials", call)
  if reply.status() == refusal { return none }
  json.decode<Trial>(reply.require_success(call).body)
}

fn run_trial(api: web.Client, trial: Trial) {
  body =
    json.object().put("outcome", if trial.build >= culprit { "crash" } else { "pass" }).finish()
  _ = api.request("/trials/{trial.id}/result", web.Request { method: "PUT", body: :json(body) })
}

// The best of many tries, so that other work on the machine doesn't count.
fn least_time<E>(call: fn() fails E) -> Duration {
  var least = forever
  for _ in 0..30 {
    started = Clock.monotonic()
    call()
    least = min(least, Clock.monotonic() - started)
  }

  least
}

// Every write waits for a claim, and consoles that are refused keep asking.
fn check_refusals_are_quick(api: web.Client, full_hunt: Str) {
  refusal = least_time(() => {
    if claim_trial(api, full_hunt, 429) is not none { panic("a full hunt took a claim") }
  })

  report = least_time(() => { _ = api.get_json<Report>("/hunts/{full_hunt}") })

  if refusal > report * 3 {
    panic("a refusal takes {refusal}, and a whole report only {report}")
  }
}

fn main() {
  url = settings.url("URL") else panic("URL isn't set")
  api = web.Client { site: web.site(url) }
  var server = start()

  for _ in 0..100 { _ = open_hunt(api) }
  if api.get_json<Hunts>("/hunts?limit=100").hunts.size != 100 { panic("a hunt is missing") }

  // The consoles ask together until the hunt is full.
  hunt = open_hunt(api)
  claimed = tasks.map_index(consoles, _ => {
    var trials = List<Trial>()
    while claim_trial(api, hunt, 429) is some(trial) { trials.push(trial) }
    trials
  })

  if claimed.sum(trials => trials.size) != max_running { panic("the limit on trials is wrong") }
  check_refusals_are_quick(api, hunt)
  if api.get_json<Builds>("/hunts/{hunt}/builds").builds.size != builds {
    panic("a build is missing")
  }

  if api.get_json<Report>("/hunts/{hunt}?suspects={builds}").suspects.size != builds {
    panic("a suspect is missing")
  }

  // Two consoles send each result at about the same time, and one then finishes the hunt.
  _ = tasks.map_index(2 * consoles, n => {
    for trial in claimed[n / 2] { run_trial(api, trial) }
  })

  var trial_count = max_running
  while claim_trial(api, hunt, 409) is some(trial) {
    run_trial(api, trial)
    trial_count += 1
    if trial_count > 2 * max_running { panic("the hunt doesn't end") }
  }

  _ = exec.stop(server, :kill, 0s)
  server = start()
  report = api.get_json<Report>("/hunts/{hunt}")
  if report.results.passes + report.results.crashes != trial_count { panic("the count is wrong") }
  if report.status != "found"
      or report.suspects[0] != (Suspect { first_build: culprit, last_build: culprit }) {
    panic("the culprit wasn't found")
  }

  if exec.stop(server, :term, 10s) is not :exited(0) { panic("the server didn't stop cleanly") }
}
