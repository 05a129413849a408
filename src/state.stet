// The stored data, and the rules that every change to it follows.
import server/saved_state { Tx }
import server/store
import ./evidence { Outcome, Tally }
import ./hunt { Hunt, Settings }
import ./trial { Trial }

pub type State {
  pub hunts: store.Table<Text, Hunt> = store.Table(),
  pub trials: store.Table<Text, Trial, store.InMemory, TrialIndexes> = store.Table(),
  pub tallies: store.Table<(Text, Int), Tally> = store.Table(),  // by hunt and build
}

pub State is store.Tables

pub const database = saved_state.Database<State>.new()

pub data TrialIndexes {
  pub hunt: store.Index<Text>,
  pub build: store.Index<(Text, Int)>,       // by hunt and build
  pub awaited: store.Index<(Text, Moment)>,  // those with no report, by hunt and expiry
}

TrialIndexes is store.Indexes<Text, Trial> {
  fn add_keys(edit self, _id: Text, trial: Trial) {
    @hunt.add(trial.hunt)
    @build.add((trial.hunt, trial.build))
    if trial.report is none { @awaited.add((trial.hunt, trial.expires_at)) }
  }
}

// A build has no row until its first result.
pub spec fn State.stored_tally(self, hunt_id: Str, build: Int) -> Tally {
  @tallies.row((hunt_id, build)) else Tally {}
}

// Returns a tally for each of the hunt's builds, oldest first.
pub fn State.tallies_of(self, hunt_id: Str, settings: Settings) -> List<Tally> {
  claim result.size == settings.build_count()
  claim every build in settings.first_build..=settings.last_build {
    result[build - settings.first_build] == @stored_tally(hunt_id, build)
  }

  List.filled_by(settings.build_count(), position => {
    @tallies.get((hunt_id, settings.first_build + position)) else Tally {}
  })
}

// Returns how many trials are running on each of the hunt's builds, oldest first.
pub fn State.running_by_build(self, hunt_id: Str, settings: Settings, now: Moment) -> List<Size> {
  var running = List.filled(settings.build_count(), Size(0))
  for row in @trials.all_by(it => it.awaited).under(hunt_id).after((hunt_id, now)) {
    running[row.value().build - settings.first_build] += 1
  }

  running
}

pub State is saved_state.Stored {
  fn rules(before: State, after: State, edit tx: Tx) {
    State { hunts, trials, tallies: _ } = after

    hunts_are_fixed = hunts.all_changes(before.hunts, (_, old_hunt, new_hunt) => {
      was = old_hunt else return true
      now = new_hunt else return false
      now == was or Hunt { ..now, closed_at: none } == was
    })

    kept_hunts = tx.keeps_rule("a hunt only changes by being closed", hunts_are_fixed)
    proved require kept_hunts

    results_are_final = trials.all_changes(before.trials, (_, old_trial, new_trial) => {
      was = old_trial else return true
      now = new_trial else return false
      now == was or Trial { ..now, report: none } == was
    })

    kept_results =
      tx.keeps_rule("a trial only changes by getting its one result", results_are_final)
    proved require kept_results

    counted_once = counts_match(before, after, :pass, tally => tally.passes)
      and counts_match(before, after, :crash, tally => tally.crashes)
      and counts_match(before, after, :unusable, tally => tally.unusable)
    kept_counts = tx.keeps_rule("each result is counted once, for its own build", counted_once)
    proved require kept_counts
  }
}

// Whether each build's `count` has moved by as much as its number of trials with this outcome.
inline fn counts_match(
  before: State,
  after: State,
  outcome: Outcome,
  count: fn(Tally) -> Int,
) -> Bool {
  after.trials.totals_match(
    before.trials,
    key: trial => (copy trial.hunt, Int(trial.build)),
    amount: trial => if trial.report?.outcome == outcome { 1 } else { 0 },
    totals: after.tallies,
    totals_before: before.tallies,
    total: count,
  )
}
