// A plain model of a hunt, which model.tests compares the server with. It's written from README.md
// and NOTES.md, and shares no code or types with the server.
import json { Json }

pub data PlainTrial {
  id: Text,
  build: Int,
  console: Text,
  outcome: Text? = none,
  minutes_old: Int = 0,
}

// `target` is a trial's id or a console's name, which the tests keep apart.
pub data PlainExclusion { id: Text, target: Text, is_lifted: Bool = false }

pub data PlainHunt {
  builds: List<Int>,
  crash_rate: F64,
  confidence: F64,
  is_closed: Bool = false,
  trials: List<PlainTrial> = [],
  exclusions: List<PlainExclusion> = [],
}

pub fn PlainHunt.excludes(self, target: Str) -> Bool {
  @exclusions.any(exclusion => exclusion.target == target and not exclusion.is_lifted)
}

pub fn PlainHunt.is_set_aside(self, trial: PlainTrial) -> Bool {
  @excludes(trial.id) or @excludes(trial.console)
}

// The hunt as if it had only ever had the trials that aren't set aside. The functions below know
// nothing of exclusions, so ask them about this.
pub fn PlainHunt.counted(self) -> PlainHunt {
  PlainHunt { ..self, trials: @trials.filter(trial => not @is_set_aside(trial)) }
}

pub fn PlainHunt.results_set_aside(self) -> Int {
  @trials.count(trial => trial.outcome is not none and @is_set_aside(trial))
}

// The hunt as if it had only ever had this console's trials.
pub fn PlainHunt.of_console(self, console: Str) -> PlainHunt {
  PlainHunt { ..self, trials: @trials.filter(trial => trial.console == console) }
}

pub data Counts is Json { passes: Int, crashes: Int, unusable: Int }

// The results of the builds from `first` to `last`.
pub fn PlainHunt.counts(self, first: Int, last: Int) -> Counts {
  outcomes =
    @trials.filter(trial => first <= trial.build <= last).filter_map(trial => trial.outcome)
  Counts {
    passes: outcomes.count(outcome => outcome == "pass"),
    crashes: outcomes.count(outcome => outcome == "crash"),
    unusable: outcomes.count(outcome => outcome == "unusable"),
  }
}

// Those that have claimed trials.
pub fn PlainHunt.consoles(self) -> List<Text> { Set.of(@trials.map(trial => trial.console)).keys() }

fn PlainHunt.own_results(self, console: Str, build: Int) -> List<Text> {
  @trials
    .filter(trial => trial.console == console and trial.build == build)
    .filter_map(trial => trial.outcome)
}

fn PlainHunt.rejects(self, console: Str, build: Int) -> Bool {
  results = @own_results(console, build)
  2 * results.count(outcome => outcome == "unusable") > results.size
}

fn PlainHunt.rejecters(self, build: Int) -> Int {
  @consoles().count(console => @rejects(console, build))
}

pub fn PlainHunt.is_usable(self, build: Int) -> Bool {
  voters = @consoles().count(console => not @own_results(console, build).is_empty())
  not 2 * @rejecters(build) > voters
}

pub fn PlainHunt.is_in_doubt(self, build: Int) -> Bool {
  not @is_usable(build) and @rejecters(build) == 1
}

// The builds from `first` to `last` that are in doubt and haven't crashed.
fn PlainHunt.unsettled(self, first: Int, last: Int) -> List<Int> {
  @builds
    .filter(build => first <= build <= last)
    .filter(build => @is_in_doubt(build) and @counts(build, build).crashes == 0)
}

pub fn PlainHunt.earliest_crash(self) -> Int? {
  @builds.filter(build => @counts(build, build).crashes > 0).min()
}

pub fn PlainHunt.is_ruled_out(self, build: Int) -> Bool { @counts(0, build - 1).crashes > 0 }

pub fn PlainHunt.running(self, build: Int) -> Int {
  @trials.count(trial => trial.build == build and trial.outcome is none and trial.minutes_old < 60)
}

// Supposes that this build is the culprit, and takes the results one at a time. Returns how likely
// they all were, and the rate at which they then suggest that bad builds crash.
fn PlainHunt.suppose(self, culprit: Int) -> (F64, F64) {
  var likelihood = 1.0, crashes = 1.0, runs = 1.0 / @crash_rate
  for trial in @trials {
    has_crashed = trial.outcome == "crash"
    if not has_crashed and trial.outcome != "pass" { continue }
    crash_chance = if trial.build >= culprit { crashes / runs } else { 0.0 }
    likelihood *= if has_crashed { crash_chance } else { 1.0 - crash_chance }
    if trial.build >= culprit { runs += 1.0 }
    if has_crashed { crashes += 1.0 }
  }

  (likelihood, crashes / runs)
}

// The probability that the culprit is one of the builds from `first` to `last`.
pub fn PlainHunt.probability(self, first: Int, last: Int) -> F64 {
  @builds.filter(build => first <= build <= last).sum(build => @suppose(build).0)
    / @builds.sum(build => @suppose(build).0)
}

pub fn PlainHunt.estimated_rate(self) -> F64 {
  @builds.sum(build => @probability(build, build) * @suppose(build).1)
}

// Each suspect's first and last build. Builds are one suspect if they have the same usable builds
// before them, since every trial that can be run then says the same about them.
pub fn PlainHunt.suspects(self) -> List<(Int, Int)> {
  possible = @builds.filter(build => not @is_ruled_out(build))
  possible
    .chunks_by(build => possible.count(other => other < build and @is_usable(other)))
    .map(run => (run[0], run[run.size - 1]))
}

fn PlainHunt.meets_confidence(self, probability: F64) -> Bool {
  @confidence - probability < @confidence / 1e9
}

// The status, if the likeliest suspect is the builds from `first` to `last`.
pub fn PlainHunt.status(self, first: Int, last: Int) -> Str {
  if not @meets_confidence(@probability(first, last)) { return "searching" }
  if @consoles().size >= 2 and not @unsettled(first, last).is_empty() { return "confirming" }
  if @counts(first, last).crashes > 0 { return "found" }
  can_be_run = @builds.any(build => first <= build <= last and @is_usable(build))
  if can_be_run { "confirming" } else { "stuck" }
}

// Whether the build may be handed to the console, if it isn't ruled out.
fn PlainHunt.may_be_handed(self, console: Str, build: Int) -> Bool {
  (@is_usable(build) or @is_in_doubt(build)) and not @rejects(console, build)
}

// Take the earliest crash, with the unbroken run just before it that the console may not be handed.
// This is whether those together meet the confidence, but no suspect would even with every earlier
// build ruled out.
fn PlainHunt.is_dead_end_for(self, console: Str) -> Bool {
  crash = @earliest_crash() else return false
  var start = crash
  while @builds.has(start - 1) and not @may_be_handed(console, start - 1) { start -= 1 }
  without_earlier = PlainHunt { ..self, builds: @builds.filter(build => build >= start) }
  @meets_confidence(@probability(start, crash))
    and not without_earlier.suspects()
      .any(((first, last)) => @meets_confidence(without_earlier.probability(first, last)))
}

// The builds that the console may be given, for the same suspect. With none, it has to be refused.
pub fn PlainHunt.allowed_builds(self, console: Str, first: Int, last: Int) -> List<Int> {
  if @status(first, last) == "searching" {
    if @is_dead_end_for(console) { return [] }
    possible = @builds.filter(build => not @is_ruled_out(build))
    handed = possible.filter(build => @may_be_handed(console, build))

    // The newest of them can't tell any suspects apart.
    return if handed.all(build => build == possible.last()) { [] } else { handed }
  }

  var wanted = @unsettled(first, last)
  if @is_usable(last) and @counts(last, last).crashes == 0 { wanted.push(last) }
  wanted.filter(build => not @rejects(console, build))
}

// Whether a console that isn't refused has to be given the build that it has installed, for the
// same suspect.
pub fn PlainHunt.stays_on(self, console: Str, build: Int, first: Int, last: Int) -> Bool {
  @builds.has(build)
    and not @is_ruled_out(build)
    and @may_be_handed(console, build)
    and @status(first, last) == "searching"
    and @trials.count(trial => trial.console == console and trial.build == build) < 3
    and @counts(build, build).crashes == 0
}
