// What the scripts share, to drive the built server through the largest hunt.
import exec
import json
import settings
import web

pub const builds = 5000
const culprit = 3217

// Starts the server, and waits until it says that it's ready.
pub fn start() -> exec.Child {
  program = settings.program("PROGRAM") else panic("PROGRAM isn't set")
  options = exec.Start { output: :pipe, overrides: exec.any_environment() }
  :started(server) = exec.start(program, options) else panic("the server didn't start")
  if Exec.stream(server, :output)?.next() is none { panic("the server didn't start") }
  server
}

pub data Hunt is json.Json { id: Text }
pub data Hunts is json.Json { hunts: List<Hunt> }
data Claim is json.Json { console: Text, installed: Int? }
pub data Trial is json.Json { id: Text, build: Int }
pub data Build is json.Json { build: Int, usable: Bool, results: Results }
pub data Builds is json.Json { builds: List<Build> }
pub data Results is json.Json { passes: Int, crashes: Int, unusable: Int }
pub data Suspect is json.Json { first_build: Int, last_build: Int }
pub data Exclusion is json.Json { id: Text }

pub data Report is json.Json {
  status: Text,
  results: Results,
  results_set_aside: Int,
  suspects: List<Suspect>,
}

// A high rate spreads the running trials over the most builds, which makes planning slowest.
pub fn open_hunt(api: web.Client) -> Text {
  body = json.object()
    .put("title", "🎮".repeat(200))
    .put("crash_rate", 0.9)
    .put("first_build", 1)
    .put("last_build", builds)
    .finish()
  api.post_json<Hunt>("/hunts", body).id
}

// Returns none if the server refuses with the given status.
pub fn claim_trial(
  api: web.Client,
  hunt: Str,
  refusal: u16,
  console: Str = "bench",
  installed: Int? = none,
) -> Trial? {
  call = web.Request { method: "POST", body: :json(json.encode(Claim { console, installed })) }
  reply = api.send("/hunts/{hunt}/trials", call)
  if reply.status() == refusal { return none }
  json.decode<Trial>(reply.require_success(call).body)
}

pub fn run_trial(api: web.Client, trial: Trial) {
  send_result(api, trial, if trial.build >= culprit { "crash" } else { "pass" })
}

pub fn send_result(api: web.Client, trial: Trial, outcome: Str) {
  body = json.object().put("outcome", outcome).finish()
  _ = api.request("/trials/{trial.id}/result", web.Request { method: "PUT", body: :json(body) })
}

// The best of many tries, so that other work on the machine doesn't count.
fn least_time<E>(call: fn() fails E) -> Duration {
  var least = forever
  for _ in 0..30 {
    started = Clock.monotonic()
    call()
    least = min(least, Clock.monotonic() - started)
  }

  least
}

// Every write waits for a claim, and consoles that are refused keep asking.
pub fn check_refusals_are_quick(api: web.Client, hunt: Str, status: u16, console: Str = "bench") {
  refusal = least_time(() => {
    if claim_trial(api, hunt, status, console) is not none { panic("a claim wasn't refused") }
  })

  report = least_time(() => { _ = api.get_json<Report>("/hunts/{hunt}") })

  if refusal > report * 3 {
    panic("a refusal takes {refusal}, and a whole report only {report}")
  }
}

// Excludes the hunt's only console, which has this many results, and then lifts that.
pub fn check_exclusion(api: web.Client, hunt: Str, console: Str, result_count: Int) {
  report_path: Url = "/hunts/{hunt}?suspects={builds}"
  before = api.request(report_path, web.Request {}).body
  body = json.object().put("console", console).put("reason", "🔧".repeat(500)).finish()
  exclusion = api.post_json<Exclusion>("/hunts/{hunt}/exclusions", body)

  report = api.get_json<Report>(report_path)
  if report.status != "searching" or report.suspects.size != builds {
    panic("the hunt didn't go on")
  }

  if report.results_set_aside != result_count { panic("the count set aside is wrong") }
  nothing = Results { passes: 0, crashes: 0, unusable: 0 }
  listed = api.get_json<Builds>("/hunts/{hunt}/builds").builds
  if not listed.all(build => build.usable and build.results == nothing) {
    panic("a result still counts")
  }

  check_refusals_are_quick(api, hunt, 409, console)

  _ = api.request("/exclusions/{exclusion.id}/lift", web.Request { method: "POST" })
  if api.request(report_path, web.Request {}).body != before {
    panic("the report didn't come back")
  }
}

pub fn expect_culprit(report: Report) {
  if report.status != "found"
      or report.suspects[0] != (Suspect { first_build: culprit, last_build: culprit }) {
    panic("the culprit wasn't found")
  }
}
