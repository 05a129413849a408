// Takes generated steps on both the server and the plain model, and compares their answers.
import json
import server/scenarios { Reply, anonymous, move_clock }
import /src/evidence { Outcome }
import ./helpers {
  claim_from, claim_on, close, conflict_code, exclude, float_at, leader_of, lift_by_id, open,
  report, report_by_id, restart, with_server,
}
import ./plain_hunt { Counts, PlainExclusion, PlainHunt, PlainTrial }

with scenarios

fn counts_at(reply: Reply, path: Str) -> Counts? { json.decode<Counts?>(reply.json_at(path)) }

fn expect_same_builds(hunt: Str, model: PlainHunt) {
  shown = anonymous().get("{hunt}/builds")
  expect shown.int_at("builds.size") == model.builds.size
  for n, build in model.builds {
    at = "builds.{n}"
    expect shown.int_at("{at}.build") == build
    expect float_at(shown, "{at}.probability").is_near(model.probability(build, build), 1e-9)
    expect shown.json_at("{at}.ruled_out") == "{model.is_ruled_out(build)}"
    expect shown.json_at("{at}.usable") == "{model.is_usable(build)}"
    expect shown.json_at("{at}.in_doubt") == "{model.is_in_doubt(build)}"
    expect counts_at(shown, "{at}.results") == model.counts(build, build)
    expect shown.int_at("{at}.running") == model.running(build)
  }
}

fn expect_same_report(hunt: Str, model: PlainHunt) {
  shown = anonymous().get(hunt)
  newest = model.builds[model.builds.size - 1]
  expect counts_at(shown, "results") == model.counts(0, newest)
  expect shown.int_at("running") == model.builds.sum(build => model.running(build))
  expect float_at(shown, "estimated_crash_rate").is_near(model.estimated_rate(), 1e-9)
  expect (shown.json_at("closed_at") != "null") == model.is_closed
  expect json.decode<Int?>(shown.json_at("earliest_crash")) == model.earliest_crash()

  var ranked = List<(Int, Int)>(), ahead = 1.0
  for rank in 0..shown.int_at("suspects.size") {
    at = "suspects.{rank}"
    (first, last) = (shown.int_at("{at}.first_build"), shown.int_at("{at}.last_build"))
    probability = float_at(shown, "{at}.probability")
    expect probability.is_near(model.probability(first, last), 1e-9) and probability <= ahead
    expect shown.int_at("{at}.builds_in_doubt")
      == model.builds.count(build => first <= build <= last and model.is_in_doubt(build))
    expect counts_at(shown, "{at}.evidence.own_builds") == model.counts(first, last)
    expect counts_at(shown, "{at}.evidence.later_builds") == model.counts(last + 1, newest)
    expect counts_at(shown, "{at}.evidence.previous_build")
      == if first == model.builds[0] { none } else { some(model.counts(first - 1, first - 1)) }
    ranked.push((first, last))
    ahead = probability
  }

  expect ranked.sorted() == model.suspects() and shown.int_at("suspect_count") == ranked.size
  status = shown.text_at("status")
  expect status == model.status(ranked[0].0, ranked[0].1)
  expect anonymous().get("/hunts").text_at("hunts.0.status") == status
}

fn expect_same_set_aside(hunt: Str, model: PlainHunt) {
  expect anonymous().get(hunt).int_at("results_set_aside") == model.results_set_aside()
  trials = anonymous().get("{hunt}/trials")
  expect trials.int_at("trials.size") == model.trials.size
  for n, trial in model.trials {
    expect trials.json_at("trials.{n}.set_aside") == "{model.is_set_aside(trial)}"
    expect json.decode<Text?>(trials.json_at("trials.{n}.outcome")) == trial.outcome
  }

  exclusions = anonymous().get("{hunt}/exclusions")
  expect exclusions.int_at("exclusions.size") == model.exclusions.size
  for n, exclusion in model.exclusions {
    expect exclusions.text_at("exclusions.{n}.id") == exclusion.id
    expect (exclusions.json_at("exclusions.{n}.lifted_at") != "null") == exclusion.is_lifted
  }
}

fn expect_same_consoles(hunt: Str, model: PlainHunt) {
  shown = anonymous().get("{hunt}/consoles")
  expect shown.int_at("consoles.size") == model.consoles().size
  for n, console in model.consoles().sorted() {
    (at, own) = ("consoles.{n}", model.of_console(console))
    expect shown.text_at("{at}.console") == console
    expect shown.json_at("{at}.excluded") == "{model.excludes(console)}"
    expect shown.int_at("{at}.running") == own.builds.sum(build => own.counted().running(build))
    expect counts_at(shown, "{at}.results") == own.counts(0, own.builds[own.builds.size - 1])
    expect shown.int_at("{at}.results_set_aside") == own.results_set_aside()
    expect json.decode<Int?>(shown.json_at("{at}.earliest_crash")) == own.earliest_crash()
  }
}

fn claim_in_both(hunt: Str, edit model: PlainHunt, console: Str, installed: Int? = none) {
  (first, last) = leader_of(hunt)
  status = model.counted().status(first, last)
  allowed = model.counted().allowed_builds(console, first, last)
  reply = if installed is some(own) {
    claim_on(hunt, console, own)
  } else {
    claim_from(hunt, console)
  }

  if model.is_closed {
    expect conflict_code(reply) == "closed"
  } else if model.excludes(console) {
    expect conflict_code(reply) == "excluded"
  } else if allowed.is_empty() {
    has_ended = status == "found" or status == "stuck"
    expect conflict_code(reply) == if has_ended { status } else { "nothing_to_run" }
  } else {
    expect reply.status() == 201
    build = reply.int_at("build")
    if installed is some(own) and model.counted().stays_on(console, own, first, last) {
      expect build == own
    } else {
      expect allowed.has(build)
    }

    model.trials.push(PlainTrial { id: reply.text_at("id"), build, console })
  }
}

// `back` counts from the newest trial, and wraps around.
fn report_in_both(edit model: PlainHunt, back: Int, outcome: Str) {
  if model.trials.is_empty() { return }
  edit trial = model.trials[(-1 - back).floor_mod(model.trials.size)]
  reply = report_by_id(trial.id, outcome)
  if trial.outcome is none { trial.outcome = outcome }
  expect reply.status() == if trial.outcome == outcome { 200 } else { 409 }
}

fn exclude_in_both(hunt: Str, edit model: PlainHunt, kind: Str, target: Str) {
  reply = exclude(hunt, kind, target)
  if not model.trials.any(trial => trial.id == target or trial.console == target) {
    expect reply.status() == 404
  } else if model.excludes(target) {
    expect reply.status() == 409
  } else {
    expect reply.status() == 201
    model.exclusions.push(PlainExclusion { id: reply.text_at("id"), target })
  }
}

fn lift_in_both(edit model: PlainHunt, back: Int) {
  if model.exclusions.is_empty() { return }
  edit exclusion = model.exclusions[(-1 - back).floor_mod(model.exclusions.size)]
  expect lift_by_id(exclusion.id).status() == 200
  exclusion.is_lifted = true
}

type Bench = a | b | c

type Installed = Int where 10 <= it <= 16  // The hunt's builds, and one past each end.

// A console that runs a trial claims it and reports at once.
type Step =
  | claim_one(Bench)
  | claim_installed(Bench, Installed)
  | run_one(Bench, Outcome)
  | run_installed(Bench, Installed, Outcome)
  | send(u8, Outcome)
  | exclude_trial(u8)
  | exclude_console(Bench)
  | lift(u8)
  | wait_40_minutes
  | restart

type Steps = List<Step> where it.size <= 36

// The hunt is closed before the step at `close_at`, if it gets that far.
test "the replies agree with a plain model" (steps: Steps, close_at: u8, is_cautious: Bool) {
  set_time_limit(120s)
  with_server(() => {
    // Another hunt has the same builds, and mustn't leak into this one.
    other = open(`"first_build":11,"last_build":15,"crash_rate":0.5`)
    _ = claim_from(other)
    _ = report(claim_from(other, "a"), "unusable")
    _ = report(claim_from(other), "crash")
    _ = claim_from(other, "b")
    expect exclude(other, "console", "b").status() == 201
    other_results = anonymous().get(other).json_at("results")

    // Two suspects can both meet the lower one, and a suspect can land exactly on it.
    confidence = if is_cautious { 0.912345 } else { 0.4 }
    var model = PlainHunt { builds: [11, 12, 13, 14, 15], crash_rate: 0.6, confidence }
    hunt = open(`"first_build":11,"last_build":15,"crash_rate":0.6,"confidence":` + "{confidence}")
    expect_same_report(hunt, model)
    for n, step in steps {
      if n == close_at {
        expect close(hunt).status() == 200
        model.is_closed = true
      }

      match step {
        :claim_one(console) => claim_in_both(hunt, edit model, console.name)
        :run_one(console, outcome) => {
          claim_in_both(hunt, edit model, console.name)
          report_in_both(edit model, 0, outcome.name)
        }
        :claim_installed(console, build) => claim_in_both(hunt, edit model, console.name, build)
        :run_installed(console, build, outcome) => {
          claim_in_both(hunt, edit model, console.name, build)
          report_in_both(edit model, 0, outcome.name)
        }
        :send(back, outcome) => report_in_both(edit model, back, outcome.name)
        :exclude_trial(back) => if not model.trials.is_empty() {
          id = model.trials[(-1 - Int(back)).floor_mod(model.trials.size)].id
          exclude_in_both(hunt, edit model, "trial", id)
        }
        :exclude_console(console) => exclude_in_both(hunt, edit model, "console", console.name)
        :lift(back) => lift_in_both(edit model, back)
        :wait_40_minutes => {
          move_clock(40m)
          for edit trial in model.trials { trial.minutes_old += 40 }
        }
        :restart => restart()
      }

      expect_same_builds(hunt, model.counted())
      expect_same_report(hunt, model.counted())
      expect_same_set_aside(hunt, model)
      expect_same_consoles(hunt, model)
    }

    expect anonymous().get(other).json_at("results") == other_results
  })
}

// What a build has had before console a goes on alone.
type Past = untried | passed_by_b_only | failed_by_a | failed_by_b | failed_by_both

fn Past.results(self) -> List<(Text, Text)> {
  match self {
    :untried => []
    :passed_by_b_only => [("b", "pass"), ("a", "unusable")]
    :failed_by_a => [("a", "unusable")]
    :failed_by_b => [("b", "unusable")]
    :failed_by_both => [("a", "unusable"), ("b", "unusable")]
  }
}

type Culprit = Int where 1 <= it <= 6

test "a console that is left alone is freed in the end, and just when the plain model says" (
  pasts: [Past; 5],
  culprit: Culprit,
) {
  set_time_limit(120s)
  with_server(() => {
    var model = PlainHunt { builds: [1, 2, 3, 4, 5, 6], crash_rate: 0.5, confidence: 0.9 }
    hunt = open(`"first_build":1,"last_build":6,"crash_rate":0.5,"confidence":0.9`)
    var sent = List<Text>()
    for n, past in pasts {
      for (console, outcome) in past.results() {
        claim_in_both(hunt, edit model, console, n + 1)
        sent.push(outcome)
      }
    }

    // Build 6 has crashed, since a hunt whose crash never shows up goes on until it's closed.
    claim_in_both(hunt, edit model, "c", 6)
    sent.push("crash")
    for back, outcome in sent.reversed() { report_in_both(edit model, back, outcome) }
    loop {
      trials = model.trials.size
      claim_in_both(hunt, edit model, "a")
      if model.trials.size == trials { break }
      expect trials < 100
      has_crashed = model.trials[trials].build >= culprit
      report_in_both(edit model, 0, if has_crashed { "crash" } else { "pass" })
    }
  })
}
