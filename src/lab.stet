// What consoles and engineers do to the stored data.
import error
import ./evidence { Outcome }
import ./exclusion { Exclusion, Reason, Target }
import ./hunt { Build, Hunt }
import ./planner { Situation }
import ./state { State }
import ./suspects
import ./trial { ConsoleName, Report, Trial }

// Planning takes longer with each running trial, and other writes wait for it.
pub const max_running = 500

// Saves a new trial under `id`, of the build that the console has installed if it should stay on
// that, and otherwise of the one that the hunt most needs tried.
pub fn claim_trial(
  edit state: State,
  id: Str,
  hunt_id: Str,
  console: ConsoleName,
  now: Moment,
  installed: Build? = none,
) -> Trial {
  // These are the only reasons to refuse, so any other claim is accepted. None of them depends on
  // `installed`.
  claim match (old state).hunts.row(hunt_id) {
    none => fails error.Error { status: 404, .. }
    some(hunt) => {
      findings = (old state).findings_of(hunt_id, hunt.settings)
      outlook = suspects.outlook(hunt.settings, findings)
      rejected = (old state).rejected_by(hunt_id, hunt.settings, console)
      can_help = not Situation(hunt.settings, findings, rejected).choices().is_empty()
      if hunt.closed_at is not none {
        fails error.Error { status: 409, code: "closed", .. }
      } else if (old state).excludes_console(hunt_id, console) {
        fails error.Error { status: 409, code: "excluded", .. }
      } else if outlook.status is :found and not can_help {
        fails error.Error { status: 409, code: "found", .. }
      } else if outlook.status is :stuck and not can_help {
        fails error.Error { status: 409, code: "stuck", .. }
      } else if (old state).running_ids(hunt_id, now).size >= max_running {
        fails error.Error { status: 429, code: "busy", .. }
      } else if not can_help {
        fails error.Error { status: 409, code: "nothing_to_run", .. }
      } else {
        succeeds
      }
    }
  }

  // Consoles that are refused keep asking, so they mustn't hold up the other writes by planning.
  claim if fails { Situation.next_build never called }

  claim if succeeds { state.may_be_handed(hunt_id, result.build, console) }

  // The build is the installed one if the console stays on it. Otherwise it's the planner's choice,
  // given this hunt's results and its running trials.
  claim if succeeds and state.hunts.row(hunt_id) is some(hunt) {
    findings = (old state).findings_of(hunt_id, hunt.settings)
    rejected = (old state).rejected_by(hunt_id, hunt.settings, console)
    running = (old state).running_by_build(hunt_id, hunt.settings, now)
    if installed is some(build)
        and suspects.outlook(hunt.settings, findings).status is :searching
        and (old state).trial_count(hunt_id, build, console) < 3
        and (old state).stored_tally(hunt_id, build).crashes == 0
        and (old state).may_be_handed(hunt_id, build, console) {
      result.build == build
    } else {
      situation = Situation(hunt.settings, findings, rejected)
      situation.next_build(situation.choices(), running) == result.build - hunt.settings.first_build
    }
  }

  // The console is told of the trial that was saved, and nothing else changes.
  claim if succeeds {
    state.trials.row(id) == result
      and result.hunt == hunt_id
      and result.console == console
      and result.report is none
      and result.claimed_at == now
      and state.hunts.row(hunt_id) is some(hunt)
      and result.expires_at == now + Duration.from_seconds(hunt.settings.trial_seconds)
  }

  claim state.trials.differs_only_at((old state).trials, id)
  claim identical(state, State { ..old state, trials: state.trials })

  admission = admit(state, hunt_id, console, now)

  // The store names a build by its number, and the planner by its position. Without this step, the
  // proof that a console stays on its build takes a long search.
  spec known = admission.situation
  prove if installed is some(build) and state.may_be_handed(hunt_id, build, console) {
    every position in 0..build - known.settings.first_build {
      state.stored_tally(hunt_id, known.settings.first_build + position).crashes == 0
        and known.findings.tallies[position].crashes == 0
    }
  }

  trial = Trial {
    hunt: hunt_id,
    build: choose_build(state, admission, hunt_id, console, installed),
    console,
    claimed_at: now,
    expires_at: now + Duration.from_seconds(admission.situation.settings.trial_seconds),
  }

  state.trials.insert(id, trial)
  trial
}

// What was worked out on the way to accepting a claim. Its build is chosen from this.
type Admission { situation: Situation, choices: List<Size>, running: List<Size> }
  claim @choices == @situation.choices()

// Fails with the first reason to refuse the claim, if there is one. It isn't told `installed`, so
// that can only change the build.
fn admit(state: State, hunt_id: Str, console: Str, now: Moment) -> Admission {
  hunt = error.found(state.hunts.get(hunt_id))
  if hunt.closed_at is not none { fail error.conflict("This hunt is closed.", code: "closed") }
  if state.excludes_console(hunt_id, console) {
    fail error.conflict("This console is excluded from this hunt.", code: "excluded")
  }

  findings = state.findings_of(hunt_id, hunt.settings)
  rejected = state.rejected_by(hunt_id, hunt.settings, console)
  situation = Situation(hunt.settings, findings, rejected)
  choices = situation.choices()

  // A hunt that one console has ended may still want another's word.
  if choices.is_empty() {
    match situation.outlook.status {
      :found => fail error.conflict("This hunt has found its culprit.", code: "found")
      :stuck => fail error.conflict("This hunt's likeliest builds are all unusable.", code: "stuck")
      :searching | :confirming => {}
    }
  }

  running = state.running_by_build(hunt_id, hunt.settings, now)
  if running.sum() >= max_running {
    fail error.new(429, "This hunt has all the running trials that it can.", code: "busy")
  }

  if choices.is_empty() {
    fail error.conflict("This console can run no build that would help.", code: "nothing_to_run")
  }

  Admission { situation, choices, running }
}

// Returns the installed build if the console should stay on it, and otherwise the planner's choice.
fn choose_build(
  state: State,
  admission: Admission,
  hunt_id: Str,
  console: Str,
  installed: Build?,
) -> Build {
  Admission { situation, choices, running } = admission
  first_build = situation.settings.first_build
  if installed is some(build)
      and situation.should_stay(build - first_build, state.trial_count(hunt_id, build, console)) {
    return build
  }

  position =
    situation.next_build(choices, running) else panic("a console that has choices gets a build")
  first_build + position
}

// Saves a trial's result, however late it is, and counts it unless the trial is set aside. Sending
// the same result again changes nothing.
pub fn record_result(edit state: State, id: Str, outcome: Outcome, now: Moment) -> Trial {
  claim succeeds
    == ((old state).trials.row(id) is some(was) and (was.report?.outcome else outcome) == outcome)
  claim if succeeds {
    state.trials.row(id) == result and result.report?.outcome == outcome
  }

  claim state.trials.differs_only_at((old state).trials, id)

  var trial = error.found(state.trials.get(id))
  if trial.report is some(report) {
    if report.outcome == outcome { return trial }
    fail error.conflict("This trial already has another result.", code: "already_reported")
  }

  trial.report = Report { outcome, reported_at: now }
  state.update_trial(id, trial)
  trial
}

// Stops the hunt from handing out trials. The results of those it has handed out still count.
pub fn close_hunt(edit state: State, id: Str, now: Moment) -> Hunt {
  claim succeeds == ((old state).hunts.row(id) is not none)
  claim if succeeds {
    state.hunts.row(id) == result and result.closed_at is not none
  }

  claim state.hunts.differs_only_at((old state).hunts, id)

  var hunt = error.found(state.hunts.get(id))
  if hunt.closed_at is none {
    hunt.closed_at = now
    state.hunts.put(id, hunt)
  }

  hunt
}

// Saves a new exclusion under `id`, and sets aside what it names.
pub fn exclude(
  edit state: State,
  id: Str,
  hunt_id: Str,
  target: Target,
  reason: Reason,
  now: Moment,
) -> Exclusion {
  // These are the only reasons to refuse, so a closed hunt takes exclusions too.
  claim if (old state).hunts.row(hunt_id) is none or not is_in_hunt(old state, hunt_id, target) {
    fails error.Error { status: 404, .. }
  } else if (old state).excludes(hunt_id, target) {
    fails error.Error { status: 409, .. }
  } else {
    succeeds
  }

  claim if succeeds {
    state.exclusions.row(id) == result
      and result == Exclusion { hunt: hunt_id, target, reason, made_at: now }
  }

  claim state.exclusions.differs_only_at((old state).exclusions, id)

  if not state.hunts.has(hunt_id) or not is_in_hunt(state, hunt_id, target) {
    fail error.not_found()
  }

  if state.excludes(hunt_id, target) {
    fail error.conflict("An exclusion of this already stands.", code: "already_excluded")
  }

  exclusion = Exclusion { hunt: hunt_id, target, reason, made_at: now }
  state.exclusions.insert(id, exclusion)
  state.apply_exclusion(exclusion)
  exclusion
}

// Whether the trial is one of the hunt's, or the console has claimed one of them.
fn is_in_hunt(state: State, hunt_id: Str, target: Target) -> Bool {
  claim result == any id: Text {
    state.trials.row(id) is some(trial)
      and trial.hunt == hunt_id
      and (target == :trial(id) or target == :console(trial.console))
  }

  match target {
    :trial(id) => state.trials.get(id)?.hunt == hunt_id
    :console(name) => state.trials.count_by(it => it.console, (hunt_id, name)) > 0
  }
}

// Makes what the exclusion names count again, unless another exclusion still sets it aside.
pub fn lift(edit state: State, id: Str, now: Moment) -> Exclusion {
  claim succeeds == ((old state).exclusions.row(id) is not none)
  claim if succeeds and (old state).exclusions.row(id) is some(was) {
    state.exclusions.row(id) == result
      and result == Exclusion { ..was, lifted_at: was.lifted_at else now }
  }

  claim state.exclusions.differs_only_at((old state).exclusions, id)

  var exclusion = error.found(state.exclusions.get(id))
  if exclusion.stands() {
    exclusion.lifted_at = now
    state.exclusions.put(id, exclusion)
    state.apply_exclusion(exclusion)
  }

  exclusion
}
