// The stored data: its tables and their indexes. The parts in state/ read it, keep its counts up to
// date and hold the rules for changing it.
import server/saved_state { Tx }
import server/store
import ./evidence { Outcome, Tally }
import ./exclusion { Exclusion, Target }
import ./findings { Findings }
import ./hunt { Hunt, Settings }
import ./trial { Trial }
import ./vote { Vote, is_rejection }

part state/builds, state/consoles, state/exclusions, state/running
part state/backfill, state/counts, state/rules

pub type State {
  pub hunts: store.Table<Text, Hunt> = store.Table(),
  pub trials: Trials = store.Table(),
  pub exclusions: Exclusions = store.Table(),

  // The rest only count the results that aren't set aside.
  pub tallies: store.Table<(Text, Int), Tally> = store.Table(),  // by hunt and build
  pub ballots: Ballots = store.Table(),

  // By hunt and build. Counting the ballots of every build would be too slow for each request.
  pub votes: store.Table<(Text, Int), Vote> = store.Table(),
}

pub State is store.Tables

pub const database = saved_state.Database<State>.new()

pub type Trials = store.Table<Text, Trial, store.InMemory, TrialIndexes>

pub data TrialIndexes {
  pub hunt: store.Index<Text>,
  pub build: store.Index<(Text, Int)>,  // by hunt and build
  pub console: store.Index<(Text, Text)>,  // by hunt and console
  pub outcome: store.Index<(Text, Text)>,  // by hunt and outcome
  pub console_outcome: store.Index<(Text, Text, Text)>,  // by hunt, console and outcome
  pub crash: store.Index<(Text, Text, Int)>,  // those that crashed, by hunt, console and build

  // Those that have a result and that an exclusion names, by hunt and console.
  pub excluded_result: store.Index<(Text, Text)>,

  // These leave out the trials that an exclusion names.
  pub claimer: store.Index<(Text, Text)>,            // by hunt and console
  pub attempt: store.Index<(Text, Int, Text)>,       // by hunt, build and console
  pub awaited: store.Index<(Text, Moment)>,          // those with no report, by hunt and expiry
  pub ballot: store.Index<(Text, Int, Text, Text)>,  // by hunt, build, console and outcome
}

TrialIndexes is store.Indexes<Text, Trial> {
  fn add_keys(edit self, _id: Text, trial: Trial) {
    @hunt.add(trial.hunt)
    @build.add((trial.hunt, trial.build))
    @console.add((trial.hunt, trial.console))
    if trial.report is some(report) {
      @outcome.add((trial.hunt, report.outcome.name))
      @console_outcome.add((trial.hunt, trial.console, report.outcome.name))
      if report.outcome is :crash { @crash.add((trial.hunt, trial.console, trial.build)) }
      if trial.has_own_exclusion { @excluded_result.add((trial.hunt, trial.console)) }
    }

    if trial.has_own_exclusion { return }
    @claimer.add((trial.hunt, trial.console))
    @attempt.add((trial.hunt, trial.build, trial.console))
    match trial.report {
      none => @awaited.add((trial.hunt, trial.expires_at))
      some(report) => @ballot.add((trial.hunt, trial.build, trial.console, report.outcome.name))
    }
  }
}

pub type Exclusions = store.Table<Text, Exclusion, store.InMemory, ExclusionIndexes>

pub data ExclusionIndexes {
  pub hunt: store.Index<Text>,

  // These only have the exclusions that stand.
  pub trial: store.Index<Text>,
  pub console: store.Index<(Text, Text)>,  // by hunt and console
}

ExclusionIndexes is store.Indexes<Text, Exclusion> {
  fn add_keys(edit self, _id: Text, exclusion: Exclusion) {
    @hunt.add(exclusion.hunt)
    if not exclusion.stands() { return }
    match exclusion.target {
      :trial(id) => @trial.add_unique(id)
      :console(name) => @console.add_unique((exclusion.hunt, name))
    }
  }
}

pub type BallotKey = (Text, Int, Text)  // a hunt, a build and a console

pub fn ballot_key(trial: Trial) -> BallotKey { (trial.hunt, trial.build, trial.console) }

pub type Ballots = store.Table<BallotKey, Tally, store.InMemory, BallotIndexes>

pub data BallotIndexes {
  pub rejected: store.Index<(Text, Int)>,   // those that reject their build, by hunt and build
  pub rejecter: store.Index<(Text, Text)>,  // the same, by hunt and console
}

BallotIndexes is store.Indexes<BallotKey, Tally> {
  fn add_keys(edit self, key: BallotKey, ballot: Tally) {
    if is_rejection(ballot) {
      @rejected.add((key.0, key.1))
      @rejecter.add((key.0, key.2))
    }
  }
}
