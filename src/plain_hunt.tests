// A plain model of a hunt, which main.tests compares the server with. It's written from README.md
// and NOTES.md, and shares no code or types with the server.
import json { Json }

pub data PlainTrial { id: Text, build: Int, outcome: Text? = none, minutes_old: Int = 0 }

pub data PlainHunt {
  builds: List<Int>,
  crash_rate: F64,
  confidence: F64,
  is_closed: Bool = false,
  trials: List<PlainTrial> = [],
}

pub data Counts is Json { passes: Int, crashes: Int, unusable: Int }

// The results of the builds from `first` to `last`.
pub fn PlainHunt.counts(self, first: Int, last: Int) -> Counts {
  outcomes =
    @trials.filter(trial => first <= trial.build <= last).filter_map(trial => trial.outcome)
  Counts {
    passes: outcomes.count(outcome => outcome == "pass"),
    crashes: outcomes.count(outcome => outcome == "crash"),
    unusable: outcomes.count(outcome => outcome == "unusable"),
  }
}

pub fn PlainHunt.is_usable(self, build: Int) -> Bool {
  counts = @counts(build, build)
  not counts.unusable > counts.passes + counts.crashes
}

pub fn PlainHunt.is_ruled_out(self, build: Int) -> Bool { @counts(0, build - 1).crashes > 0 }

pub fn PlainHunt.running(self, build: Int) -> Int {
  @trials.count(trial => trial.build == build and trial.outcome is none and trial.minutes_old < 60)
}

// Supposes that this build is the culprit, and takes the results one at a time. Returns how likely
// they all were, and the rate at which they then suggest that bad builds crash.
fn PlainHunt.suppose(self, culprit: Int) -> (F64, F64) {
  var likelihood = 1.0, crashes = 1.0, runs = 1.0 / @crash_rate
  for trial in @trials {
    has_crashed = trial.outcome == "crash"
    if not has_crashed and trial.outcome != "pass" { continue }
    crash_chance = if trial.build >= culprit { crashes / runs } else { 0.0 }
    likelihood *= if has_crashed { crash_chance } else { 1.0 - crash_chance }
    if trial.build >= culprit { runs += 1.0 }
    if has_crashed { crashes += 1.0 }
  }

  (likelihood, crashes / runs)
}

// The probability that the culprit is one of the builds from `first` to `last`.
pub fn PlainHunt.probability(self, first: Int, last: Int) -> F64 {
  @builds.filter(build => first <= build <= last).sum(build => @suppose(build).0)
    / @builds.sum(build => @suppose(build).0)
}

pub fn PlainHunt.estimated_rate(self) -> F64 {
  @builds.sum(build => @probability(build, build) * @suppose(build).1)
}

// Each suspect's first and last build. Builds are one suspect if they have the same usable builds
// before them, since every trial that can be run then says the same about them.
pub fn PlainHunt.suspects(self) -> List<(Int, Int)> {
  possible = @builds.filter(build => not @is_ruled_out(build))
  possible
    .chunks_by(build => possible.count(other => other < build and @is_usable(other)))
    .map(run => (run[0], run[run.size - 1]))
}

// The status, if the likeliest suspect is the builds from `first` to `last`.
pub fn PlainHunt.status(self, first: Int, last: Int) -> Str {
  if @probability(first, last) < @confidence { return "searching" }
  if @counts(first, last).crashes > 0 { return "found" }
  can_be_run = @builds.any(build => first <= build <= last and @is_usable(build))
  if can_be_run { "confirming" } else { "stuck" }
}
