// These tests start the real server on data that has no ballots.
import system
import server/saved_state
import server/scenarios { anonymous, becomes_true, kill, run_command, start }
import server/store
import ./evidence { Outcome, Tally }
import ./hunt { Build, Hunt, Settings }
import ./main
import ./scenes/helpers { claim_from, claim_on, exclude, lift, standings_of, status_of }
import ./trial { ConsoleName, Report }

with scenarios

data OldTrial {
  hunt: Text,
  build: Build,
  console: ConsoleName,
  claimed_at: Moment,
  expires_at: Moment,
  report: Report? = none,
}

// The tables of the first release.
type OldState {
  hunts: store.Table<Text, Hunt> = store.Table(),
  trials: store.Table<Text, OldTrial> = store.Table(),
  tallies: store.Table<(Text, Int), Tally> = store.Table(),
}

OldState is store.Tables

OldState is saved_state.Stored {
  fn rules(_before: OldState, _after: OldState, edit _tx: saved_state.Tx) {}
}

const old_hunt = "/hunts/h"

const old_trials: List<(Int, Text, Outcome?)> = [
  (1, "a", :pass),
  (1, "b", :unusable),
  (1, "b", :unusable),
  (2, "a", :unusable),
  (2, "b", :unusable),
  (3, "b", :unusable),
  (3, "c", none),
  (4, "a", :crash),
]

// Saves the hunt "h", of builds 1 to 4, as the first release would have.
fn save_old_hunt() {
  old_database = saved_state.Database<OldState>.new()
  with saved_state.Store = old_database.open() {
    old_database.change(rules.no_caller(), (state, tx) => {
      settings = Settings { title: "Wake", first_build: 1, last_build: 4, crash_rate: 0.999999 }
      state.hunts.insert("h", Hunt { settings, opened_at: tx.now })
      for n, (build, console, outcome) in old_trials {
        report = outcome.map(it => Report { outcome: it, reported_at: tx.now })
        trial = OldTrial {
          hunt: "h",
          build,
          console,
          claimed_at: tx.now,
          expires_at: tx.now,
          report,
        }

        state.trials.insert("t{n}", trial)
        tally = state.tallies.get(("h", build)) else Tally {}
        state.tallies.put(("h", build), tally.with_outcome(outcome else continue))
      }
    })
  }
}

fn old_or_new_release() -> u8 {
  if Env.get("RELEASE") != "old" { return main.main() }
  save_old_hunt() catch e { panic("the old data wasn't saved: {e}") }
  0
}

fn with_old_data(scene: fn()) {
  scenarios.run(old_or_new_release, autostart: false, () => {
    expect run_command("RELEASE=old").exit_code == 0
    scene()
  })
}

test "whatever fails as the server starts, old results get their ballots" {
  set_time_limit(120s)
  with_old_data(() => {
    simulate(() => start([]))

    // In a simulation, `start` may return before the server listens.
    expect becomes_true(1m, () => anonymous().get("/healthz").end is :status(200))
    expect anonymous().get(old_hunt).int_at("results.unusable") == 5
    expect standings_of(old_hunt) == [(true, false), (false, false), (false, true), (true, false)]

    // Build 3 is in doubt, and it was console b that rejected it.
    expect status_of(old_hunt) == "confirming"
    expect claim_from(old_hunt, "b").status() == 409
    expect claim_from(old_hunt, "a").int_at("build") == 3
  })
}

test "old trials count toward the three of an installed build" {
  with_old_data(() => {
    start([])

    // Without console b, the hunt is searching. Console a has had one trial of build 1.
    _ = exclude(old_hunt, "console", "b")
    expect status_of(old_hunt) == "searching"
    builds = List.filled_by(3, _ => claim_on(old_hunt, "a", 1).int_at("build"))
    expect builds.map(build => build == 1) == [true, true, false]
  })
}

test "old results can be set aside, and the next start doesn't bring them back" {
  with_old_data(() => {
    start([])
    expect anonymous().get("{old_hunt}/exclusions").int_at("exclusions.size") == 0
    before = anonymous().get(old_hunt)
    expect before.int_at("results_set_aside") == 0
    made = [exclude(old_hunt, "console", "b"), exclude(old_hunt, "trial", "t7")]
    kill()
    start([])
    expect standings_of(old_hunt) == [(true, false), (false, true), (true, false), (true, false)]
    expect anonymous().get(old_hunt).int_at("results_set_aside") == 5
    for exclusion in made { _ = lift(exclusion) }
    expect anonymous().get(old_hunt).body == before.body
  })
}
