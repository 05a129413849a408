// The stored data, and the rules that every change to it follows.
import server/saved_state { Tx }
import server/store
import ./evidence { Outcome, Tally }
import ./findings { Findings }
import ./hunt { Hunt, Settings }
import ./trial { Trial }
import ./vote { Vote, is_rejection }

pub type State {
  pub hunts: store.Table<Text, Hunt> = store.Table(),
  pub trials: Trials = store.Table(),
  pub tallies: store.Table<(Text, Int), Tally> = store.Table(),  // by hunt and build
  pub ballots: Ballots = store.Table(),

  // By hunt and build. Counting the ballots of every build would be too slow for each request.
  pub votes: store.Table<(Text, Int), Vote> = store.Table(),
}

pub State is store.Tables

pub const database = saved_state.Database<State>.new()

pub type Trials = store.Table<Text, Trial, store.InMemory, TrialIndexes>

pub data TrialIndexes {
  pub hunt: store.Index<Text>,
  pub build: store.Index<(Text, Int)>,       // by hunt and build
  pub awaited: store.Index<(Text, Moment)>,  // those with no report, by hunt and expiry
  pub console: store.Index<(Text, Text)>,    // by hunt and console
  pub ballot: store.Index<BallotKey>,
  pub outcome: store.Index<(Text, Text)>,                // by hunt and outcome
  pub console_outcome: store.Index<(Text, Text, Text)>,  // by hunt, console and outcome
}

TrialIndexes is store.Indexes<Text, Trial> {
  fn add_keys(edit self, _id: Text, trial: Trial) {
    @hunt.add(trial.hunt)
    @build.add((trial.hunt, trial.build))
    @console.add((trial.hunt, trial.console))
    @ballot.add(ballot_key(trial))
    if trial.report is none { @awaited.add((trial.hunt, trial.expires_at)) }
    if trial.report is some(report) {
      @outcome.add((trial.hunt, report.outcome.name))
      @console_outcome.add((trial.hunt, trial.console, report.outcome.name))
    }
  }
}

pub type BallotKey = (Text, Int, Text)  // a hunt, a build and a console

pub fn ballot_key(trial: Trial) -> BallotKey { (trial.hunt, trial.build, trial.console) }

pub type Ballots = store.Table<BallotKey, Tally, store.InMemory, BallotIndexes>

pub data BallotIndexes {
  pub rejected: store.Index<(Text, Int)>,   // those that reject their build, by hunt and build
  pub rejecter: store.Index<(Text, Text)>,  // the same, by hunt and console
}

BallotIndexes is store.Indexes<BallotKey, Tally> {
  fn add_keys(edit self, key: BallotKey, ballot: Tally) {
    if is_rejection(ballot) {
      @rejected.add((key.0, key.1))
      @rejecter.add((key.0, key.2))
    }
  }
}

// A build has no row until its first result.
pub spec fn State.stored_tally(self, hunt_id: Str, build: Int) -> Tally {
  @tallies.row((hunt_id, build)) else Tally {}
}

pub spec fn State.stored_vote(self, hunt_id: Str, build: Int) -> Vote {
  @votes.row((hunt_id, build)) else Vote {}
}

pub spec fn State.is_rejected(self, hunt_id: Str, build: Int, console: Str) -> Bool {
  @ballots.row((hunt_id, build, console)) is some(ballot) and is_rejection(ballot)
}

// Whether an earlier build of the hunt has crashed.
pub spec fn State.is_ruled_out(self, hunt_id: Str, settings: Settings, build: Int) -> Bool {
  any earlier in settings.first_build..build { @stored_tally(hunt_id, earlier).crashes > 0 }
}

// Returns a tally for each of the hunt's builds, oldest first.
pub fn State.tallies_of(self, hunt_id: Str, settings: Settings) -> List<Tally> {
  claim result.size == settings.build_count()
  claim every build in settings.first_build..=settings.last_build {
    result[build - settings.first_build] == @stored_tally(hunt_id, build)
  }

  // One walk is much quicker than a lookup for each build.
  (first, last) = (settings.first_build, settings.last_build)
  var tallies = List.filled(settings.build_count(), Tally {})
  for row in @tallies.all().from((hunt_id, first)).through((hunt_id, last)) {
    invariant every build in first..=last {
      _rest.rows_left().get((hunt_id, build)) is not none
        or tallies[build - first] == @stored_tally(hunt_id, build)
    }

    tallies[row.key().1 - first] = row.value()
  }

  tallies
}

pub fn State.findings_of(self, hunt_id: Str, settings: Settings) -> Findings {
  claim result.tallies == @tallies_of(hunt_id, settings)
  claim result.has_several_consoles == @is_shared(hunt_id)
  claim every build in settings.first_build..=settings.last_build {
    result.votes[build - settings.first_build] == @stored_vote(hunt_id, build)
  }

  (first, last) = (settings.first_build, settings.last_build)
  var votes = List.filled(settings.build_count(), Vote {})
  for row in @votes.all().from((hunt_id, first)).through((hunt_id, last)) {
    invariant every build in first..=last {
      _rest.rows_left().get((hunt_id, build)) is not none
        or votes[build - first] == @stored_vote(hunt_id, build)
    }

    votes[row.key().1 - first] = row.value()
  }

  Findings {
    tallies: @tallies_of(hunt_id, settings),
    votes,
    has_several_consoles: @has_several_consoles(hunt_id),
  }
}

// Whether two consoles have claimed trials in the hunt.
pub spec fn State.is_shared(self, hunt_id: Str) -> Bool {
  any id: Text, other_id: Text {
    @trials.row(id) is some(trial)
      and @trials.row(other_id) is some(other)
      and trial.hunt == hunt_id
      and other.hunt == hunt_id
      and trial.console != other.console
  }
}

fn State.has_several_consoles(self, hunt_id: Str) -> Bool {
  claim result == @is_shared(hunt_id)

  // Any one of the hunt's trials will do to compare the rest with.
  for row in @trials.all_with_key(it => it.hunt, hunt_id) {
    return @has_other_console(hunt_id, row.value().console)
  }

  false
}

fn State.has_other_console(self, hunt_id: Str, console: Str) -> Bool {
  claim result == any id: Text { @is_by_other(id, hunt_id, console) }

  for row in @trials.all_by(it => it.console).under(hunt_id).before((hunt_id, console)) {
    prove @is_by_other(row.key(), hunt_id, console)
    return true
  }

  for row in @trials.all_by(it => it.console).under(hunt_id).after((hunt_id, console)) {
    prove @is_by_other(row.key(), hunt_id, console)
    return true
  }

  false
}

spec fn State.is_by_other(self, id: Str, hunt_id: Str, console: Str) -> Bool {
  @trials.row(id) is some(trial) and trial.hunt == hunt_id and trial.console != console
}

// Returns whether the console rejects each of the hunt's builds, oldest first.
pub fn State.rejected_by(self, hunt_id: Str, settings: Settings, console: Str) -> List<Bool> {
  claim result.size == settings.build_count()
  claim every build in settings.first_build..=settings.last_build {
    result[build - settings.first_build] == @is_rejected(hunt_id, build, console)
  }

  var rejected = List.filled(settings.build_count(), false)
  for row in @ballots.all_with_key(it => it.rejecter, (hunt_id, console)) {
    invariant every build in settings.first_build..=settings.last_build {
      rejected[build - settings.first_build]
        == (@is_rejected(hunt_id, build, console)
          and _rest.rows_left().get((hunt_id, build, console)) is none)
    }

    rejected[row.key().1 - settings.first_build] = true
  }

  rejected
}

// Saves a console's ballot, and brings its build's vote up to date.
pub fn State.put_ballot(edit self, key: BallotKey, ballot: Tally) {
  (hunt_id, build, _) = key
  @ballots.put(key, ballot)
  @votes.put((hunt_id, build), count_vote(@ballots, hunt_id, build))
}

// Sets these ballots to what their trials say, and then brings their builds' votes up to date.
pub fn State.recount(edit self, keys: [BallotKey]) {
  claim every key: BallotKey {
    @ballots.row(key) == (old @ballots).row(key) or keys.has(key)
  }

  claim every key in keys { @is_vote_current(key.0, key.1) }

  for key in keys { @ballots.put(key, count_ballot(@trials, key)) }
  for done, (hunt_id, build, _) in keys {
    invariant every i in 0..done { @is_vote_current(keys[i].0, keys[i].1) }

    @votes.put((hunt_id, build), count_vote(@ballots, hunt_id, build))
  }
}

fn count_ballot(trials: Trials, key: BallotKey) -> Tally {
  var ballot = Tally {}
  for row in trials.all_with_key(it => it.ballot, key) {
    if row.value().report is some(report) { ballot = ballot.with_outcome(report.outcome) }
  }

  ballot
}

fn count_vote(ballots: Ballots, hunt_id: Str, build: Int) -> Vote {
  Vote {
    consoles: ballots.count_under((hunt_id, build)),
    rejections: ballots.count_by(it => it.rejected, (hunt_id, build)),
  }
}

fn State.is_vote_current(self, hunt_id: Str, build: Int) -> Bool {
  (@votes.get((hunt_id, build)) else Vote {}) == count_vote(@ballots, hunt_id, build)
}

// Whether the trial is one of this hunt's, has no result and hasn't expired.
pub spec fn State.is_running(self, id: Str, hunt_id: Str, now: Moment) -> Bool {
  @trials.row(id) is some(trial)
    and trial.hunt == hunt_id
    and trial.report is none
    and now < trial.expires_at
}

// Returns the ids of the hunt's running trials.
pub fn State.running_ids(self, hunt_id: Str, now: Moment) -> List<Text> {
  claim every id: Text { result.has(id) == @is_running(id, hunt_id, now) }

  // The store's claims don't say that a walk of an index gives each row just once.
  tested claim result.all_distinct(id => id)

  ids = @trials.all_by(it => it.awaited).under(hunt_id).after((hunt_id, now)).keys()
  prove every id in ids { @is_running(id, hunt_id, now) }
  prove every id: Text {
    if @is_running(id, hunt_id, now) { ids.has(id) }
  }

  ids
}

// Returns how many trials are running on each of the hunt's builds, oldest first.
pub fn State.running_by_build(self, hunt_id: Str, settings: Settings, now: Moment) -> List<Size> {
  claim result.size == settings.build_count()
  claim result.sum() == @running_ids(hunt_id, now).size
  claim every position in 0..result.size {
    result[position] == @running_ids(hunt_id, now)
      .count(id => @trials.row(id)?.build == settings.first_build + position)
  }

  var running = List.filled(settings.build_count(), Size(0))
  ids = @running_ids(hunt_id, now)
  for done, id in ids {
    invariant running.sum() == done
    invariant every position in 0..running.size {
      running[position] == ids[..done].count(
        earlier => @trials.row(earlier)?.build == settings.first_build + position
      )
    }

    trial = @trials.get(id) else panic("an index only lists rows that exist")
    running[trial.build - settings.first_build] += 1
  }

  running
}

// Whether the hunt is open, the build is in its range, is usable or in doubt and has no crash
// before it, and the console doesn't reject it.
pub spec fn State.is_worth_trying(self, hunt_id: Str, build: Int, console: Str) -> Bool {
  hunt = @hunts.row(hunt_id) else return false
  vote = @stored_vote(hunt_id, build)
  hunt.closed_at is none
    and hunt.settings.first_build <= build <= hunt.settings.last_build
    and (vote.is_usable() or vote.is_in_doubt())
    and not @is_rejected(hunt_id, build, console)
    and not @is_ruled_out(hunt_id, hunt.settings, build)
}

// The same test, for the rules to run on each new trial.
fn State.may_hand_out(self, hunt_id: Str, build: Int, console: Str) -> Bool {
  claim result == @is_worth_trying(hunt_id, build, console)

  hunt = @hunts.get(hunt_id) else return false
  settings = hunt.settings
  if hunt.closed_at is not none or not settings.first_build <= build <= settings.last_build {
    return false
  }

  for row in @tallies.all().from((hunt_id, settings.first_build)).before((hunt_id, build)) {
    if row.value().crashes > 0 {
      prove @stored_tally(hunt_id, row.key().1).crashes > 0
      return false
    }
  }

  vote = @votes.get((hunt_id, build)) else Vote {}
  vote.allows_trials() and not is_rejection(@ballots.get((hunt_id, build, console)) else Tally {})
}

pub State is saved_state.Stored {
  fn rules(before: State, after: State, edit tx: Tx) {
    State { hunts, trials, tallies: _, ballots, votes } = after

    hunts_are_fixed = hunts.all_changes(before.hunts, (_, old_hunt, new_hunt) => {
      was = old_hunt else return true
      now = new_hunt else return false
      now == was or Hunt { ..now, closed_at: none } == was
    })

    kept_hunts = tx.keeps_rule("a hunt only changes by being closed", hunts_are_fixed)
    proved require kept_hunts

    results_are_final = trials.all_changes(before.trials, (_, old_trial, new_trial) => {
      was = old_trial else return true
      now = new_trial else return false
      now == was or Trial { ..now, report: none } == was
    })

    kept_results =
      tx.keeps_rule("a trial only changes by getting its one result", results_are_final)
    proved require kept_results

    // This looks at the state after the change, so it allows for a result that came with it.
    are_worth_trying = trials.all_changes(before.trials, (_, old_trial, new_trial) => {
      trial = new_trial else return true
      old_trial is not none or after.may_hand_out(trial.hunt, trial.build, trial.console)
    })

    kept_builds =
      tx.keeps_rule("a new trial is of a suspect that its console may run", are_worth_trying)
    proved require kept_builds

    counted_once = counts_match(before, after, :pass, tally => tally.passes)
      and counts_match(before, after, :crash, tally => tally.crashes)
      and counts_match(before, after, :unusable, tally => tally.unusable)
    kept_counts = tx.keeps_rule("each result is counted once, for its own build", counted_once)
    proved require kept_counts

    cast_once = ballots_match(before, after, :pass, ballot => ballot.passes)
      and ballots_match(before, after, :crash, ballot => ballot.crashes)
      and ballots_match(before, after, :unusable, ballot => ballot.unusable)

    // Results that were saved before there were ballots get theirs later (src/upgrade.stet).
    are_ballots_right = cast_once or is_recount(before, after)
    kept_ballots =
      tx.keeps_rule("each result is counted once, for its own console", are_ballots_right)
    proved require kept_ballots

    votes_are_current = ballots.all_changes(
      before.ballots,
      (key, _, _) => after.is_vote_current(key.0, key.1),
    ) and votes.all_changes(before.votes, (key, _, _) => after.is_vote_current(key.0, key.1))
    kept_votes = tx.keeps_rule("a build's vote is the count of its ballots", votes_are_current)
    proved require kept_votes
  }
}

// Whether each build's `count` has moved by as much as its number of trials with this outcome.
inline fn counts_match(
  before: State,
  after: State,
  outcome: Outcome,
  count: fn(Tally) -> Int,
) -> Bool {
  after.trials.totals_match(
    before.trials,
    key: trial => (copy trial.hunt, Int(trial.build)),
    amount: trial => if trial.report?.outcome == outcome { 1 } else { 0 },
    totals: after.tallies,
    totals_before: before.tallies,
    total: count,
  )
}

// The same for each console's ballots.
inline fn ballots_match(
  before: State,
  after: State,
  outcome: Outcome,
  count: fn(Tally) -> Int,
) -> Bool {
  after.trials.totals_match(
    before.trials,
    key: trial => ballot_key(trial),
    amount: trial => if trial.report?.outcome == outcome { 1 } else { 0 },
    totals: after.ballots,
    totals_before: before.ballots,
    total: count,
  )
}

// Whether no trial has changed, and each ballot that has is just what the trials say.
inline fn is_recount(before: State, after: State) -> Bool {
  after.trials.all_changes(before.trials, (_, _, _) => false)
    and after.ballots.all_changes(
      before.ballots,
      (key, _, ballot) => ballot == count_ballot(after.trials, key),
    )
}
