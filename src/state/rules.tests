// These tests break the rules in `State.rules` on purpose, so that it's noticed if one is weakened.
import /src/trial { Report }

fn trial_with(outcome: Outcome?, build: Int = 1) -> Trial {
  at = Moment.epoch()
  report = outcome.map(it => Report { outcome: it, reported_at: at })
  Trial { hunt: "h", build, console: "bench", claimed_at: at, expires_at: at, report }
}

fn State.put_ballot(edit self, key: BallotKey, ballot: Tally) {
  save_ballot(edit @ballots, key, ballot)
  @refresh_votes([key])
}

// Has one hunt, "h", of builds 1 to 4. Build 1 has a trial that passed and one that runs.
fn sample_state() -> State {
  var state = State {}
  settings = Settings { title: "Wake", first_build: 1, last_build: 4, crash_rate: 0.5 }
  state.hunts.insert("h", Hunt { settings, opened_at: Moment.epoch() })
  state.trials.insert("passed", trial_with(:pass))
  state.trials.insert("running", trial_with(none))
  state.tallies.insert(("h", 1), Tally { passes: 1 })
  state.put_ballot(("h", 1, "bench"), Tally { passes: 1 })
  state
}

// Returns whether the rules allow this change.
fn State.allows(self, change: fn(edit State)) -> Bool {
  var after = copy self, tx = saved_state.fake_tx("", Moment.epoch())
  change(edit after)
  saved_state.run_rules(self, after, edit tx)
  tx.broken_rule is none
}

fn allows(change: fn(edit State)) -> Bool { sample_state().allows(change) }

fn State.allows_trial(self, build: Int, hunt: Str = "h") -> Bool {
  @allows(state => state.trials.insert("new", Trial { ..trial_with(none, build), hunt }))
}

fn State.set_closed_at(edit self, closed_at: Moment?) {
  _ = @hunts.update("h", hunt => hunt.closed_at = closed_at)
}

// The ballots are kept right, so that they're never the reason for a refusal.
fn allows_result(id: Str, trial: Trial, counted_for: Int, tally: Tally) -> Bool {
  allows(state => {
    state.trials.put(id, trial)
    state.tallies.put(("h", counted_for), tally)
    state.backfill_ballots([("h", 1, "bench"), ("h", 2, "bench")])
  })
}

test "a result is counted once, as what it is, and for its own build" {
  expect allows_result("running", trial_with(:crash), 1, Tally { passes: 1, crashes: 1 })
  expect not allows_result("running", trial_with(:crash), 1, Tally { passes: 1, crashes: 2 })
  expect not allows_result("running", trial_with(:crash), 2, Tally { crashes: 1 })
  expect not allows_result("running", trial_with(:unusable), 1, Tally { passes: 2 })
  expect not allows_result("running", trial_with(each(Outcome.all)), 1, Tally { passes: 1 })
}

// Returns whether the running trial may end as unusable, with this ballot for a console.
fn allows_ballot(console: Str, ballot: Tally) -> Bool {
  allows(state => {
    state.trials.put("running", trial_with(:unusable))
    state.tallies.put(("h", 1), Tally { passes: 1, unusable: 1 })
    state.put_ballot(("h", 1, console), ballot)
  })
}

test "a result is counted once, as what it is, and for its own console" {
  expect allows_ballot("bench", Tally { passes: 1, unusable: 1 })
  expect not allows_ballot("bench", Tally { passes: 1 })
  expect not allows_ballot("bench", Tally { passes: 1, unusable: 2 })
  expect not allows_ballot("bench", Tally { passes: 2, unusable: 1 })
  expect not allows_ballot("bench", Tally { passes: 1, crashes: 1, unusable: 1 })
  expect not allows_ballot("other", Tally { unusable: 1 })
}

test "an old result can be given its ballot, but no other" {
  var state = sample_state()
  state.ballots.clear()
  state.votes.clear()
  expect state.allows(it => it.put_ballot(("h", 1, "bench"), Tally { passes: 1 }))
  expect not state.allows(it => it.put_ballot(("h", 1, "bench"), Tally { unusable: 1 }))
  expect not state.allows(it => it.put_ballot(("h", 1, "other"), Tally { passes: 1 }))
}

test "a ballot is counted with those for the same build of the same hunt" {
  var state = sample_state()
  state.put_ballot(("g", 1, "bench"), Tally { unusable: 1 })
  state.put_ballot(("h", 2, "bench"), Tally { unusable: 1 })
  state.put_ballot(("h", 1, "other"), Tally { unusable: 9 })
  expect state.votes.get(("h", 1)) == Vote { consoles: 2, rejections: 1 }
  state.put_ballot(("h", 1, "other"), Tally { passes: 9, unusable: 9 })
  expect state.votes.get(("h", 1)) == Vote { consoles: 2, rejections: 0 }
}

test "a vote never differs from its ballots" {
  expect not allows(state => state.votes.put(("h", 1), Vote { consoles: 1, rejections: 1 }))
  expect not allows(state => state.votes.remove(("h", 1)))
  expect not allows(state => {
    state.trials.insert("new", Trial { ..trial_with(:pass), console: "other" })
    state.tallies.put(("h", 1), Tally { passes: 2 })
    state.ballots.put(("h", 1, "other"), Tally { passes: 1 })
  })
}

test "a trial is never changed or removed" {
  expect not allows_result("passed", trial_with(:crash), 1, Tally { crashes: 1 })
  expect not allows_result("passed", trial_with(none), 1, Tally {})
  expect not allows_result("running", trial_with(:pass, build: 2), 2, Tally { passes: 1 })
  expect not allows(state => state.trials.remove("running"))
}

test "a hunt keeps its settings" {
  expect not allows(state => {
    _ = state.hunts.update("h", hunt => hunt.settings.first_build = 0)
  })

  expect not allows(state => state.hunts.remove("h"))
}

test "a hunt can be closed, but not reopened or closed anew" {
  expect allows(state => state.set_closed_at(Moment.epoch()))
  var closed = sample_state()
  closed.set_closed_at(Moment.epoch())
  expect not closed.allows(state => state.set_closed_at(none))
  expect not closed.allows(state => state.set_closed_at(Moment.epoch() + 1s))
}

test "a new trial is of a build in an open hunt's range" {
  var state = sample_state()
  expect [0, 1, 2, 3, 4, 5].filter(build => state.allows_trial(build)) == [1, 2, 3, 4]
  expect not state.allows_trial(1, hunt: "unknown")
  state.set_closed_at(Moment.epoch())
  expect not state.allows_trial(1)
}

test "a new trial isn't of a build that is unusable or ruled out" {
  var state = sample_state()
  state.put_ballot(("h", 2, "other"), Tally { unusable: 1 })
  expect state.allows_trial(2)  // It's in doubt.
  state.put_ballot(("h", 2, "third"), Tally { unusable: 1 })
  state.tallies.insert(("h", 3), Tally { crashes: 1 })
  state.tallies.insert(("g", 1), Tally { crashes: 1 })  // Another hunt's crash rules nothing out.
  expect [1, 2, 3, 4].filter(build => state.allows_trial(build)) == [1, 3]
}

test "a new trial isn't of a usable build that its own console rejects" {
  var state = sample_state()
  for (build, rejecter, runner) in [(2, "bench", "other"), (3, "other", "bench")] {
    state.put_ballot(("h", build, rejecter), Tally { unusable: 1 })
    state.put_ballot(("h", build, runner), Tally { passes: 1 })
  }

  expect [1, 2, 3, 4].filter(build => state.allows_trial(build)) == [1, 3, 4]
}

test "a crash rules out a trial that is added in the same change" {
  expect not allows(state => {
    state.trials.put("running", trial_with(:crash))
    state.tallies.put(("h", 1), Tally { passes: 1, crashes: 1 })
    state.put_ballot(("h", 1, "bench"), Tally { passes: 1, crashes: 1 })
    state.trials.insert("new", trial_with(none, build: 2))
  })
}

// Saves an exclusion, and does nothing about it.
fn State.add_exclusion(edit self, target: Target) -> Exclusion {
  exclusion = Exclusion { hunt: "h", target, reason: "Faulty", made_at: Moment.epoch() }
  @exclusions.insert("e", exclusion)
  exclusion
}

fn State.exclude(edit self, target: Target) {
  exclusion = @add_exclusion(target)
  @apply_exclusion(exclusion)
}

test "a trial is marked just when an exclusion names it" {
  marked = Trial { ..trial_with(none), has_own_exclusion: true }
  expect allows(state => state.exclude(:trial("running")))
  expect not allows(state => { _ = state.add_exclusion(:trial(each("running", "unknown"))) })
  expect not allows(state => state.trials.put(each("running", "new"), marked))
  var excluded = sample_state()
  excluded.exclude(:trial("running"))
  expect not excluded.allows(state => state.trials.put("running", trial_with(none)))
}

test "an excluded result leaves its build's tally, its console's ballot and the vote" {
  target = each(Target.trial("passed"), Target.console("bench"))
  expect allows(state => state.exclude(target))
  expect not allows(state => { _ = state.add_exclusion(target) })
  expect not allows(state => {
    state.exclude(target)
    match each(0..3) {
      0 => state.tallies.put(("h", 1), Tally { passes: 1 })
      1 => state.put_ballot(("h", 1, "bench"), Tally { passes: 1 })
      else => {
        state.ballots.put(("h", 1, "bench"), Tally {})
        state.votes.put(("h", 1), Vote { consoles: 1 })
      }
    }
  })
}

fn State.set_lifted_at(edit self, lifted_at: Moment?) {
  _ = @exclusions.update("e", exclusion => exclusion.lifted_at = lifted_at)
  @apply_exclusion(@exclusions.get("e") else panic("there's an exclusion"))
}

test "an exclusion can be lifted once, and is never changed or removed" {
  var state = sample_state()
  state.exclude(each(Target.trial("passed"), Target.console("bench")))
  expect state.allows(it => it.set_lifted_at(Moment.epoch()))
  expect not state.allows(it => {
    _ = it.exclusions.update("e", exclusion => exclusion.reason = "Another")
  })

  state.set_lifted_at(Moment.epoch())
  expect not state.allows(it => it.set_lifted_at(each(none, some(Moment.epoch() + 1s))))
  expect not state.allows(it => it.exclusions.remove("e"))
}

test "excluding a console changes no other count, and lifting that brings its own back" {
  expect not allows(state => {
    state.exclude(:console("bench"))
    match each(0..5) {
      0 => state.tallies.put(("h", 2), Tally { crashes: 1 })
      1 => state.tallies.put(("h", 5), Tally { crashes: 1 })
      2 => state.tallies.put(("g", 1), Tally { crashes: 1 })
      3 => state.put_ballot(("h", 1, "other"), Tally { passes: 1 })
      else => state.trials.insert("new", Trial { ..trial_with(:pass), console: "other" })
    }
  })

  var state = sample_state()
  state.exclude(:console("bench"))
  expect not state.allows(it => {
    _ = it.exclusions.update("e", exclusion => exclusion.lifted_at = Moment.epoch())
  })
}

test "an excluded console gets no trial, and its late result isn't counted" {
  var state = sample_state()
  state.exclude(:console("bench"))
  expect not state.allows_trial(1)
  expect state.allows(it => it.trials.put("running", trial_with(:crash)))
  expect not state.allows(it => {
    it.trials.put("running", trial_with(:crash))
    it.move_counts(("h", 1, "bench"), Tally {}, Tally { crashes: 1 })
    it.refresh_votes([("h", 1, "bench")])
  })
}

test "an excluded console's late result doesn't let a change move another console's counts" {
  var state = sample_state()
  state.exclude(:console("bench"))
  expect not state.allows(it => {
    it.trials.put("running", trial_with(:crash))
    it.trials.insert("new", Trial { ..trial_with(:pass), console: "other" })
    if each(false, true) {
      it.move_counts(("h", 1, "other"), Tally {}, Tally { passes: 1 })
      it.refresh_votes([("h", 1, "other")])
    }
  })
}
