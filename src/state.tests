// These tests break the rules in `State.rules` on purpose, so that it's noticed if one is weakened.
import ./trial { Report }

fn trial_with(outcome: Outcome?, build: Int = 1) -> Trial {
  at = Moment.epoch()
  report = outcome.map(it => Report { outcome: it, reported_at: at })
  Trial { hunt: "h", build, console: "bench", claimed_at: at, expires_at: at, report }
}

// Returns whether the rules allow this change to a hunt with a trial that passed and one that runs.
fn allows(change: fn(edit State)) -> Bool {
  var before = State {}
  settings = Settings { title: "Wake", first_build: 1, last_build: 2, crash_rate: 0.5 }
  before.hunts.insert("h", Hunt { settings, opened_at: Moment.epoch() })
  before.trials.insert("passed", trial_with(:pass))
  before.trials.insert("running", trial_with(none))
  before.tallies.insert(("h", 1), Tally { passes: 1 })
  var after = copy before, tx = saved_state.fake_tx("", Moment.epoch())
  change(edit after)
  saved_state.run_rules(before, after, edit tx)
  tx.broken_rule is none
}

fn allows_result(id: Str, trial: Trial, counted_for: Int, tally: Tally) -> Bool {
  allows(state => {
    state.trials.put(id, trial)
    state.tallies.put(("h", counted_for), tally)
  })
}

test "a result is counted once, as what it is, and for its own build" {
  expect allows_result("running", trial_with(:crash), 1, Tally { passes: 1, crashes: 1 })
  expect not allows_result("running", trial_with(:crash), 1, Tally { passes: 1, crashes: 2 })
  expect not allows_result("running", trial_with(:crash), 2, Tally { crashes: 1 })
  expect not allows_result("running", trial_with(:unusable), 1, Tally { passes: 2 })
  expect not allows_result("running", trial_with(each(Outcome.all)), 1, Tally { passes: 1 })
}

test "a trial is never changed or removed" {
  expect not allows_result("passed", trial_with(:crash), 1, Tally { crashes: 1 })
  expect not allows_result("passed", trial_with(none), 1, Tally {})
  expect not allows_result("running", trial_with(:pass, build: 2), 2, Tally { passes: 1 })
  expect not allows(state => state.trials.remove("running"))
}

test "a hunt keeps its settings" {
  expect not allows(state => {
    _ = state.hunts.update("h", hunt => hunt.settings.first_build = 0)
  })

  expect not allows(state => state.hunts.remove("h"))
}

test "a hunt can be closed" {
  expect allows(state => {
    _ = state.hunts.update("h", hunt => hunt.closed_at = Moment.epoch())
  })
}
