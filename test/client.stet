// What the scripts share, to drive the built server through the largest hunt.
import exec
import json
import settings
import web

pub const builds = 5000
const culprit = 3217

// Starts the server, and waits until it says that it's ready.
pub fn start() -> exec.Child {
  program = settings.program("PROGRAM") else panic("PROGRAM isn't set")
  options = exec.Start { output: :pipe, overrides: exec.any_environment() }
  :started(server) = exec.start(program, options) else panic("the server didn't start")
  if Exec.stream(server, :output)?.next() is none { panic("the server didn't start") }
  server
}

pub data Hunt is json.Json { id: Text }
pub data Hunts is json.Json { hunts: List<Hunt> }
pub data Trial is json.Json { id: Text, build: Int }
pub data Build is json.Json { build: Int }
pub data Builds is json.Json { builds: List<Build> }
pub data Results is json.Json { passes: Int, crashes: Int }
pub data Suspect is json.Json { first_build: Int, last_build: Int }
pub data Report is json.Json { status: Text, results: Results, suspects: List<Suspect> }

// A high rate spreads the running trials over the most builds, which makes planning slowest.
pub fn open_hunt(api: web.Client) -> Text {
  body = json.object()
    .put("title", "🎮".repeat(200))
    .put("crash_rate", 0.9)
    .put("first_build", 1)
    .put("last_build", builds)
    .finish()
  api.post_json<Hunt>("/hunts", body).id
}

// Returns none if the server refuses with the given status.
pub fn claim_trial(api: web.Client, hunt: Str, refusal: u16, console: Str = "bench") -> Trial? {
  call = web.Request { method: "POST", body: :json(json.object().put("console", console).finish()) }
  reply = api.send("/hunts/{hunt}/trials", call)
  if reply.status() == refusal { return none }
  json.decode<Trial>(reply.require_success(call).body)
}

pub fn run_trial(api: web.Client, trial: Trial) {
  send_result(api, trial, if trial.build >= culprit { "crash" } else { "pass" })
}

pub fn send_result(api: web.Client, trial: Trial, outcome: Str) {
  body = json.object().put("outcome", outcome).finish()
  _ = api.request("/trials/{trial.id}/result", web.Request { method: "PUT", body: :json(body) })
}

// The best of many tries, so that other work on the machine doesn't count.
fn least_time<E>(call: fn() fails E) -> Duration {
  var least = forever
  for _ in 0..30 {
    started = Clock.monotonic()
    call()
    least = min(least, Clock.monotonic() - started)
  }

  least
}

// Every write waits for a claim, and consoles that are refused keep asking.
pub fn check_refusals_are_quick(api: web.Client, hunt: Str, status: u16, console: Str = "bench") {
  refusal = least_time(() => {
    if claim_trial(api, hunt, status, console) is not none { panic("a claim wasn't refused") }
  })

  report = least_time(() => { _ = api.get_json<Report>("/hunts/{hunt}") })

  if refusal > report * 3 {
    panic("a refusal takes {refusal}, and a whole report only {report}")
  }
}

pub fn expect_culprit(report: Report) {
  if report.status != "found"
      or report.suspects[0] != (Suspect { first_build: culprit, last_build: culprit }) {
    panic("the culprit wasn't found")
  }
}
