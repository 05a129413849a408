// These tests call lab.stet with no server, which is quick enough for long, generated histories.
import json
import random
import ./hunt { Chance, Hunt, Settings }
import ./views

const start = Moment.epoch()

type Bench = a | b | c

// Has one hunt, "h".
fn new_state(first_build: Build = 11, last_build: Build = 14, crash_rate: Chance = 0.3) -> State {
  settings = Settings { title: "Wake", first_build, last_build, crash_rate }
  var state = State {}
  state.hunts.insert("h", Hunt { settings, opened_at: start })
  state
}

// The console claims as many trials as may be running.
fn make_busy(edit state: State, console: Bench) {
  for n in 0..max_running {
    _ = claim_trial(edit state, "t{n}", "h", console.name, start)
  }
}

type Answer = build(Build) | refused(u16, Text)

// Returns the build that the console's claim would get, or the status and code of its refusal.
fn answer_to(state: State, console: Bench, installed: Build? = none) -> Answer {
  var after = copy state
  trial = claim_trial(edit after, "new", "h", console.name, start, installed) catch e {
    return :refused(e.status, e.code)
  }

  :build(trial.build)
}

// Returns the hunt's report, apart from `results_set_aside`, and its builds.
fn shown(state: State) -> Text {
  json.encode(views.HuntReport { ..views.hunt_report(state, "h", 4, start), results_set_aside: 0 })
    + json.encode(views.build_list(state, "h", start))
}

// The limit on running trials, and the order of refusals.

test "a hunt that is full of running trials takes more once they expire" {
  var state = new_state()
  make_busy(edit state, :a)
  expect claim_trial(edit state, "t", "h", "a", start + 1h - 1ms) fails error.Error {
    status: 429,
    ..,
  }

  expect claim_trial(edit state, "t", "h", "a", start + 1h).expires_at == start + 2h
}

test "a console with nothing to run is told first that the hunt is busy or closed" {
  var state = new_state(last_build: 11)
  for (console, outcome) in [("a", Outcome.pass), ("b", Outcome.unusable)] {
    _ = claim_trial(edit state, console, "h", console, start)
    _ = record_result(edit state, console, outcome, start)
  }

  expect answer_to(state, :b) == :refused(409, "nothing_to_run")
  make_busy(edit state, :a)
  expect answer_to(state, :b) == :refused(429, "busy")
  _ = close_hunt(edit state, "h", start)
  expect answer_to(state, :b) == :refused(409, "closed")
}

test "a second word waits while the hunt is busy, and the first console is still told why it ended" {
  var state = new_state(last_build: 11)
  make_busy(edit state, :a)
  _ = claim_trial(edit state, "late", "h", "a", start + 1h)
  _ = record_result(edit state, "late", :unusable, start + 1h)

  // These are asked at the start again, as if the clock had been set back.
  expect answer_to(state, :a) == :refused(409, "stuck")
  expect answer_to(state, :b) == :refused(429, "busy")
}

// The order of results.

// Returns what the hunt shows once trials that were all running at once on these consoles have
// these outcomes, which arrive in the given order.
fn shown_after(results: [(Bench, Outcome)], order: [Int]) -> Text {
  var state = new_state()
  for n, (console, _) in results {
    _ = claim_trial(edit state, "t{n}", "h", console.name, start)
  }

  for n in order { _ = record_result(edit state, "t{n}", results[n].1, start) }
  expect views.hunt_report(state, "h", 1, start).results_set_aside == 0
  shown(state)
}

test "the report is the same however the results are shuffled or repeated" (
  given: [(Bench, Outcome)],
  seed: u64,
) {
  results = given.first_items(30)
  in_order = List.filled_by(results.size, n => n)
  var shuffled = in_order + in_order, rng = random.new(seed)
  rng.shuffle(edit shuffled)
  expect shown_after(results, shuffled) == shown_after(results, in_order)
}

// Votes.

// The console runs a trial for each of these outcomes, or stops when it is refused.
data Shift { console: Bench, outcomes: [Outcome; 3] }

// The console's results for the build, read from the trials.
fn results_of(state: State, console: Bench, build: Int) -> List<Outcome> {
  state.trials.all()
    .values()
    .filter(trial => trial.console == console.name and trial.build == build)
    .filter_map(trial => trial.report?.outcome)
}

fn mostly_fails(results: [Outcome]) -> Bool {
  2 * results.count(outcome => outcome is :unusable) > results.size
}

test "a console that fails a build isn't sent back, and counts just once" (shifts: [Shift]) {
  var state = new_state()
  for n, shift in shifts.first_items(20) {
    for turn, outcome in shift.outcomes {
      id = "t{n}-{turn}"
      trial = claim_trial(edit state, id, "h", shift.console.name, start) catch _ { break }
      expect not mostly_fails(results_of(state, shift.console, trial.build))
      _ = record_result(edit state, id, outcome, start)

      for shown in views.build_list(state, "h", start).builds {
        ballots = Bench.all.map(console => results_of(state, console, shown.build))
        failing = ballots.count(results => mostly_fails(results))
        working = ballots.count(results => not results.is_empty()) - failing
        expect shown.usable == (working >= failing)
      }
    }
  }
}

type Position = Int where 0 <= it < 8

// A lab in which every trial of a bad build crashes, and nothing can run the broken builds.
data Lab { culprit: Position, is_broken: [Bool; 8] }

// Returns false if the console is refused.
fn Lab.run_trial(self, edit state: State, console: Bench, has_bad_disk: Bool = false) -> Bool {
  id = "t{state.trials.size()}"
  build = claim_trial(edit state, id, "h", console.name, start).build catch _ { return false }
  outcome: Outcome = if has_bad_disk or @is_broken[build] {
    :unusable
  } else if build >= @culprit {
    :crash
  } else {
    :pass
  }

  _ = record_result(edit state, id, outcome, start)
  true
}

// Console b's disk only works on some of its turns. The other two then finish the hunt.
test "a bad disk never widens the suspect that a hunt ends with" (
  lab: Lab,
  turns: [(Bench, Bool)],
) {
  var state = new_state(first_build: 0, last_build: 7, crash_rate: 0.999999)
  for (console, works) in turns.first_items(40) {
    _ = lab.run_trial(edit state, console, has_bad_disk: console is :b and not works)
  }

  while lab.run_trial(edit state, :a) or lab.run_trial(edit state, :c) {
    expect state.trials.size() < 80
  }

  report = views.hunt_report(state, "h", 1, start)
  (first, last) = (report.suspects[0].first_build, report.suspects[0].last_build)
  expect first <= lab.culprit <= last
  expect lab.is_broken[first..last].all(is_broken => is_broken)
  expect report.hunt.value.status == if lab.is_broken[last] { :stuck } else { :found }
}

// Exclusions.

// A number picks one of the trials or exclusions, and wraps around.
type Event = send(u8, Outcome) | exclude_trial(u8) | exclude_console(Bench) | lift(u8)

// Returns a state that only has the trials that no standing exclusion names, and has never had an
// exclusion.
fn without_excluded(state: State) -> State {
  named = state.exclusions.all().values().filter(it => it.lifted_at is none).map(it => it.target)
  var alone = new_state()
  for (id, trial) in state.trials.all().to_list() {
    if named.has(:trial(id)) or named.has(:console(trial.console)) { continue }
    alone.trials.insert(id, Trial { ..trial, report: none, has_own_exclusion: false })
    if trial.report is some(report) { _ = record_result(edit alone, id, report.outcome, start) }
  }

  alone
}

test "a hunt shows just what its other trials alone would give" (
  consoles: [Bench; 8],
  events: [Event],
) {
  var state = new_state(), made = List<Text>()
  for n, console in consoles {
    _ = claim_trial(edit state, "t{n}", "h", console.name, start)
  }

  for n, event in events.first_items(40) {
    // A refusal has to change nothing, which is checked like any other event.
    {
      match event {
        :send(pick, outcome) => _ = record_result(edit state, "t{pick % 8}", outcome, start)
        :exclude_trial(pick) =>
          _ = exclude(edit state, "e{n}", "h", :trial("t{pick % 8}"), "Faulty", start)
        :exclude_console(console) =>
          _ = exclude(edit state, "e{n}", "h", :console(console.name), "Faulty", start)
        :lift(pick) => if not made.is_empty() {
          _ = lift(edit state, made[Int(pick) % made.size], start)
        }
      }
    } catch e {
      expect e.status == 404 or e.status == 409
    }

    made = state.exclusions.all().keys()
    expect shown(state) == shown(without_excluded(state))
  }
}

test "lifting may take a hunt past its limit of running trials" {
  var state = new_state()
  make_busy(edit state, :a)
  _ = exclude(edit state, "e", "h", :trial("t0"), "Hung", start)
  _ = claim_trial(edit state, "extra", "h", "b", start)
  _ = lift(edit state, "e", start)
  expect views.hunt_report(state, "h", 1, start).running == max_running + 1
  expect answer_to(state, :b) == :refused(429, "busy")
}

// The trials aren't planned, as that's too slow here. slow/bad_disk.stet does it through the
// server.
test "one exclusion sets aside a console that failed every build of the largest hunt" {
  set_time_limit(120s)
  var state = new_state(first_build: 1, last_build: 5000, crash_rate: 0.5)
  untried = shown(state)
  for build in 1..=5000 {
    trial = Trial { hunt: "h", build, console: "b", claimed_at: start, expires_at: start + 1h }
    state.trials.insert("t{build}", trial)
    _ = record_result(edit state, "t{build}", :unusable, start)
  }

  before = shown(state)
  expect answer_to(state, :b) == :refused(409, "stuck")
  _ = exclude(edit state, "e", "h", :console("b"), "Bad disk", start)
  expect shown(state) == untried
  expect views.hunt_report(state, "h", 1, start).results_set_aside == 5000
  _ = lift(edit state, "e", start)
  expect shown(state) == before
}

// Installed builds.

type Installed = Int where 10 <= it <= 15  // The hunt's builds, and one past each end.

// The console claims a few trials with this build installed, and may report the last.
data Visit { console: Bench, installed: Installed, claims: ClaimCount, outcome: Outcome? }

type ClaimCount = Int where 1 <= it <= 4

test "`installed` only changes the answer to that build, and for at most three trials" (
  visits: [Visit],
) {
  var state = new_state()
  for visit in visits.first_items(15) {
    Visit { console, installed, .. } = visit
    for turn in 1..=visit.claims {
      (plain, given) = (answer_to(state, console), answer_to(state, console, installed))
      if given != plain {
        expect plain is :build(_) and given == :build(installed)
        own = state.trials.all().values().filter(trial => trial.console == console.name)
        expect own.count(trial => trial.build == installed) < 3
      }

      id = "t{state.trials.size()}"
      _ = claim_trial(edit state, id, "h", console.name, start, installed) catch _ { break }
      if turn == visit.claims and visit.outcome is some(outcome) {
        _ = record_result(edit state, id, outcome, start)
      }
    }
  }
}

// Detours.

const branch_builds = 200

type BranchBuild = Int where 1 <= it <= branch_builds
type ConsoleCount = Int where 1 <= it <= 3

// Nothing can run the builds from `first_broken` to `last_broken`. The others crash from the
// culprit on, either always or on every third trial of each.
data Branch {
  first_broken: BranchBuild,
  last_broken: BranchBuild,
  culprit: BranchBuild,
  is_intermittent: Bool,
}

fn Branch.is_broken(self, build: Int) -> Bool { @first_broken <= build <= @last_broken }

// The consoles take turns until all are refused. Returns the build of each trial.
fn Branch.run_hunt(self, edit state: State, consoles: ConsoleCount) -> List<Int> {
  var tried = List<Int>()
  loop {
    before = tried.size
    for console in Bench.all[..consoles] {
      id = "t{tried.size}"
      build = claim_trial(edit state, id, "h", console.name, start).build catch _ { continue }
      tried.push(build)
      is_due = not @is_intermittent or tried.count(other => other == build) % 3 == 0
      outcome: Outcome = if build >= @culprit and is_due { :crash } else { :pass }
      _ = record_result(edit state, id, if @is_broken(build) { :unusable } else { outcome }, start)
    }

    if tried.size == before { return tried }
    expect tried.size < 5 * branch_builds
  }
}

test "wherever a branch was broken, few of its builds are tried unless the culprit is among them" (
  ends: [BranchBuild; 2],
  culprit: BranchBuild,
  is_intermittent: Bool,
  consoles: ConsoleCount,
) {
  set_time_limit(120s)
  (first_broken, last_broken) = (min(ends[0], ends[1]), max(ends[0], ends[1]))
  branch = Branch { first_broken, last_broken, culprit, is_intermittent }

  // Passes alone take very long to end a hunt, so scenes/detours.tests has an example where nothing
  // can crash.
  if branch.is_broken(culprit) and branch.is_broken(branch_builds) { return }
  var state = new_state(1, branch_builds, crash_rate: if is_intermittent { 0.3 } else { 0.9 })
  tried = branch.run_hunt(edit state, consoles)

  // A handful of neighbors and a bisection of each end are enough, and the builds that do run
  // mustn't be tried without end instead.
  (wasted, ran) =
    (tried.filter(it => branch.is_broken(it)), tried.count(it => not branch.is_broken(it)))
  if not first_broken <= culprit <= last_broken + 1 { expect wasted.size <= 20 * consoles }
  expect ran <= if is_intermittent { 500 } else { 30 }

  for shown in views.build_list(state, "h", start).builds {
    expect shown.usable == not wasted.has(shown.build)
  }

  report = views.hunt_report(state, "h", 1, start)
  (first, last) = (report.suspects[0].first_build, report.suspects[0].last_build)
  for build in first..last { expect wasted.has(build) }
  expect report.hunt.value.status is :found
  if is_intermittent { return }

  // A long run meets the confidence before its first few builds have been tried.
  if branch.is_broken(culprit) { expect last == last_broken + 1 } else { expect last == culprit }
}
