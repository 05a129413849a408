// What the scenes share. A scene runs the real server on a simulated network, disk and clock, and
// each of the other files in this folder has the scenes of one feature.
import json
import server/scenarios { Reply, TestClient, anonymous, power_loss, start }
import /src/evidence { Outcome }
import /src/main
import /src/views

pub fn with_server(scene: fn()) { scenarios.run(main.main, scene) }

// Cuts the server's power, and starts it again.
pub fn restart() {
  power_loss()
  start([])
}

// Hunts. Each constant is the `fields` of one.

pub const one_build = `"first_build":7,"last_build":7,"crash_rate":0.5`
pub const two_builds = `"first_build":1,"last_build":2,"crash_rate":0.5`
pub const three_builds = `"first_build":1,"last_build":3,"crash_rate":0.5`
pub const hundred_builds = `"first_build":1,"last_build":100,"crash_rate":0.5`

// In these, the crash nearly always happens, so the best trials halve the range.
pub const easy_hunt = `"first_build":101,"last_build":500,"crash_rate":0.999999`
pub const four_easy_builds = `"first_build":1,"last_build":4,"crash_rate":0.999999`

// `fields` is the JSON for everything but the title.
pub fn post_hunt(fields: Str, title: Str = "Crash on waking") -> Reply {
  anonymous().post("/hunts", "\{\"title\":{json.quote(title)},{fields}}")
}

// Returns the new hunt's path, which is the `hunt` that the other helpers take.
pub fn open(fields: Str) -> Text { "/hunts/{post_hunt(fields).text_at("id")}" }

// Returns a hunt that console a has found to be builds 1 to 2, as it couldn't run build 1.
pub fn found_by_one_console() -> Text {
  hunt = open(two_builds)
  expect report(claim_from(hunt, "a"), "unusable").int_at("build") == 1
  expect report(claim_from(hunt, "a"), "crash").int_at("build") == 2
  expect leader_of(hunt) == (1, 2)
    and anonymous().get(hunt).int_at("suspects.0.builds_in_doubt") == 1
  expect status_of(hunt) == "found" and refusal(hunt, "a") == "found"
  hunt
}

// What consoles do.

// A client that sends the same idempotency key with every request.
pub fn keyed_client() -> TestClient { anonymous().with_header("idempotency-key", "key-1") }

pub fn claim_from(hunt: Str, console: Str = "bench-1") -> Reply {
  anonymous().post("{hunt}/trials", json.object().put("console", console).finish())
}

pub fn claim_on(hunt: Str, console: Str, installed: Int) -> Reply {
  body = json.object().put("console", console).put("installed", installed).finish()
  anonymous().post("{hunt}/trials", body)
}

// Returns the code of the 409 that the console's claim gets.
pub fn refusal(hunt: Str, console: Str) -> Text { conflict_code(claim_from(hunt, console)) }

pub fn report(trial: Reply, outcome: Str) -> Reply { report_by_id(trial.text_at("id"), outcome) }

pub fn report_by_id(id: Str, outcome: Str) -> Reply {
  anonymous().put("/trials/{id}/result", json.object().put("outcome", outcome).finish())
}

// The console claims with this build installed, has to be handed it, and reports the outcome.
pub fn run_installed(hunt: Str, console: Str, build: Int, outcome: Str) -> Reply {
  trial = report(claim_on(hunt, console, build), outcome)
  expect trial.int_at("build") == build
  trial
}

// The consoles take turns to claim a trial and report it until all are refused, which has to be
// within `limit` trials. Returns the build of each trial.
pub fn run_until_refused(
  hunt: Str,
  consoles: [Str],
  limit: Int = 1000,
  outcome_of: fn(Int) -> Outcome,
) -> List<Int> {
  var builds = List<Int>()
  loop {
    before = builds.size
    for console in consoles {
      trial = claim_from(hunt, console)
      if trial.status() != 201 { continue }
      builds.push(trial.int_at("build"))
      expect builds.size <= limit
      expect report(trial, outcome_of(trial.int_at("build")).name).status() == 200
    }

    if builds.size == before { return builds }
  }
}

// The outcome of a trial, if nothing can run the ranges in `broken`, and every other build crashes
// from the culprit on.
pub fn true_outcome(build: Int, culprit: Int, broken: [(Int, Int)] = []) -> Outcome {
  if broken.any(((first, last)) => first <= build <= last) { return :unusable }
  if build >= culprit { :crash } else { :pass }
}

// What engineers do.

pub fn close(hunt: Str) -> Reply { anonymous().post("{hunt}/close", "") }

// `kind` is "trial" or "console".
pub fn exclude(hunt: Str, kind: Str, target: Str, reason: Str = "Faulty") -> Reply {
  body = json.object().put(kind, target).put("reason", reason).finish()
  anonymous().post("{hunt}/exclusions", body)
}

pub fn exclude_trial(hunt: Str, trial: Reply, reason: Str = "Faulty") -> Reply {
  exclude(hunt, "trial", trial.text_at("id"), reason)
}

pub fn lift(exclusion: Reply) -> Reply { lift_by_id(exclusion.text_at("id")) }

pub fn lift_by_id(id: Str) -> Reply { anonymous().post("/exclusions/{id}/lift", "") }

// Reading a hunt, or a reply.

pub fn status_of(hunt: Str) -> Text { anonymous().get(hunt).text_at("status") }

// Returns the first suspect's first and last builds.
pub fn leader_of(hunt: Str) -> (Int, Int) {
  shown = anonymous().get(hunt)
  (shown.int_at("suspects.0.first_build"), shown.int_at("suspects.0.last_build"))
}

pub fn builds_of(hunt: Str) -> List<views.BuildView> {
  json.decode<views.BuildList>(anonymous().get("{hunt}/builds").body).builds
}

// Returns, for each of the hunt's builds, whether it's usable and whether it's in doubt.
pub fn standings_of(hunt: Str) -> List<(Bool, Bool)> {
  builds_of(hunt).map(build => (build.usable, build.in_doubt))
}

// Follows a list through its pages of one item, and returns each item's `field`.
pub fn paged(hunt: Str, list: Str, field: Str, query: Str = "") -> List<Text> {
  var values = List<Text>(), cursor = ""
  loop {
    page = anonymous().get("{hunt}/{list}?limit=1&from={cursor}&{query}")
    if page.int_at("{list}.size") == 0 and cursor == "" { return [] }
    expect page.int_at("{list}.size") == 1
    values.push(page.text_at("{list}.0.{field}"))
    if page.json_at("next") == "null" { return values }
    cursor = page.text_at("next")
  }
}

pub fn conflict_code(reply: Reply) -> Text {
  expect reply.status() == 409
  reply.text_at("error")
}

pub fn float_at(reply: Reply, path: Str) -> F64 { json.decode<F64>(reply.json_at(path)) }
