// The stored data: its tables and their indexes. The parts in state/ read it, keep its counts up to
// date and hold the rules for changing it.
import server/saved_state { Tx }
import server/store
import ./evidence { Outcome, Tally }
import ./exclusion { Exclusion, Target }
import ./findings { Findings }
import ./hunt { Hunt, Settings }
import ./trial { Trial }
import ./vote { Vote, is_rejection }

part state/counts, state/rules

pub type State {
  pub hunts: store.Table<Text, Hunt> = store.Table(),
  pub trials: Trials = store.Table(),
  pub exclusions: Exclusions = store.Table(),

  // The rest only count the results that aren't set aside.
  pub tallies: store.Table<(Text, Int), Tally> = store.Table(),  // by hunt and build
  pub ballots: Ballots = store.Table(),

  // By hunt and build. Counting the ballots of every build would be too slow for each request.
  pub votes: store.Table<(Text, Int), Vote> = store.Table(),
}

pub State is store.Tables

pub const database = saved_state.Database<State>.new()

pub type Trials = store.Table<Text, Trial, store.InMemory, TrialIndexes>

pub data TrialIndexes {
  pub hunt: store.Index<Text>,
  pub build: store.Index<(Text, Int)>,  // by hunt and build
  pub console: store.Index<(Text, Text)>,  // by hunt and console
  pub outcome: store.Index<(Text, Text)>,  // by hunt and outcome
  pub console_outcome: store.Index<(Text, Text, Text)>,  // by hunt, console and outcome
  pub crash: store.Index<(Text, Text, Int)>,  // those that crashed, by hunt, console and build

  // Those that have a result and that an exclusion names, by hunt and console.
  pub excluded_result: store.Index<(Text, Text)>,

  // These leave out the trials that an exclusion names.
  pub claimer: store.Index<(Text, Text)>,            // by hunt and console
  pub attempt: store.Index<(Text, Int, Text)>,       // by hunt, build and console
  pub awaited: store.Index<(Text, Moment)>,          // those with no report, by hunt and expiry
  pub ballot: store.Index<(Text, Int, Text, Text)>,  // by hunt, build, console and outcome
}

TrialIndexes is store.Indexes<Text, Trial> {
  fn add_keys(edit self, _id: Text, trial: Trial) {
    @hunt.add(trial.hunt)
    @build.add((trial.hunt, trial.build))
    @console.add((trial.hunt, trial.console))
    if trial.report is some(report) {
      @outcome.add((trial.hunt, report.outcome.name))
      @console_outcome.add((trial.hunt, trial.console, report.outcome.name))
      if report.outcome is :crash { @crash.add((trial.hunt, trial.console, trial.build)) }
      if trial.is_excluded { @excluded_result.add((trial.hunt, trial.console)) }
    }

    if trial.is_excluded { return }
    @claimer.add((trial.hunt, trial.console))
    @attempt.add((trial.hunt, trial.build, trial.console))
    match trial.report {
      none => @awaited.add((trial.hunt, trial.expires_at))
      some(report) => @ballot.add((trial.hunt, trial.build, trial.console, report.outcome.name))
    }
  }
}

pub type Exclusions = store.Table<Text, Exclusion, store.InMemory, ExclusionIndexes>

pub data ExclusionIndexes {
  pub hunt: store.Index<Text>,

  // These only have the exclusions that stand.
  pub trial: store.Index<Text>,
  pub console: store.Index<(Text, Text)>,  // by hunt and console
}

ExclusionIndexes is store.Indexes<Text, Exclusion> {
  fn add_keys(edit self, _id: Text, exclusion: Exclusion) {
    @hunt.add(exclusion.hunt)
    if not exclusion.stands() { return }
    match exclusion.target {
      :trial(id) => @trial.add_unique(id)
      :console(name) => @console.add_unique((exclusion.hunt, name))
    }
  }
}

pub fn State.excludes_trial(self, id: Str) -> Bool {
  claim result == any exclusion_id: Text {
    @exclusions.row(exclusion_id) is some(Exclusion { target: :trial(named), lifted_at: none, .. })
      and named == id
  }

  @exclusions.count_by(it => it.trial, id) > 0
}

pub fn State.excludes_console(self, hunt_id: Str, console: Str) -> Bool {
  claim result == any id: Text {
    @exclusions.row(id) is some(Exclusion { hunt, target: :console(name), lifted_at: none, .. })
      and hunt == hunt_id
      and name == console
  }

  @exclusions.count_by(it => it.console, (hunt_id, console)) > 0
}

// Whether an exclusion of just this trial or console stands.
pub fn State.excludes(self, hunt_id: Str, target: Target) -> Bool {
  match target {
    :trial(id) => @excludes_trial(id)
    :console(name) => @excludes_console(hunt_id, name)
  }
}

// A console's trials aren't marked one by one, since it may have more than one change can write.
pub fn State.is_set_aside(self, trial: Trial) -> Bool {
  trial.is_excluded or @excludes_console(trial.hunt, trial.console)
}

pub type BallotKey = (Text, Int, Text)  // a hunt, a build and a console

pub fn ballot_key(trial: Trial) -> BallotKey { (trial.hunt, trial.build, trial.console) }

pub type Ballots = store.Table<BallotKey, Tally, store.InMemory, BallotIndexes>

pub data BallotIndexes {
  pub rejected: store.Index<(Text, Int)>,   // those that reject their build, by hunt and build
  pub rejecter: store.Index<(Text, Text)>,  // the same, by hunt and console
}

BallotIndexes is store.Indexes<BallotKey, Tally> {
  fn add_keys(edit self, key: BallotKey, ballot: Tally) {
    if is_rejection(ballot) {
      @rejected.add((key.0, key.1))
      @rejecter.add((key.0, key.2))
    }
  }
}

// A build has no row until its first result.
pub spec fn State.stored_tally(self, hunt_id: Str, build: Int) -> Tally {
  @tallies.row((hunt_id, build)) else Tally {}
}

pub spec fn State.stored_vote(self, hunt_id: Str, build: Int) -> Vote {
  @votes.row((hunt_id, build)) else Vote {}
}

pub spec fn State.is_rejected(self, hunt_id: Str, build: Int, console: Str) -> Bool {
  @ballots.row((hunt_id, build, console)) is some(ballot) and is_rejection(ballot)
}

// Whether an earlier build of the hunt has crashed.
pub spec fn State.is_ruled_out(self, hunt_id: Str, settings: Settings, build: Int) -> Bool {
  any earlier in settings.first_build..build { @stored_tally(hunt_id, earlier).crashes > 0 }
}

// Returns a tally for each of the hunt's builds, oldest first.
pub fn State.tallies_of(self, hunt_id: Str, settings: Settings) -> List<Tally> {
  claim result.size == settings.build_count()
  claim every build in settings.first_build..=settings.last_build {
    result[build - settings.first_build] == @stored_tally(hunt_id, build)
  }

  // One walk is much quicker than a lookup for each build.
  (first, last) = (settings.first_build, settings.last_build)
  var tallies = List.filled(settings.build_count(), Tally {})
  for row in @tallies.all().from((hunt_id, first)).through((hunt_id, last)) {
    invariant every build in first..=last {
      _rest.rows_left().get((hunt_id, build)) is not none
        or tallies[build - first] == @stored_tally(hunt_id, build)
    }

    tallies[row.key().1 - first] = row.value()
  }

  tallies
}

pub fn State.findings_of(self, hunt_id: Str, settings: Settings) -> Findings {
  claim result.tallies == @tallies_of(hunt_id, settings)
  claim result.has_several_consoles == @is_shared(hunt_id)
  claim every build in settings.first_build..=settings.last_build {
    result.votes[build - settings.first_build] == @stored_vote(hunt_id, build)
  }

  (first, last) = (settings.first_build, settings.last_build)
  var votes = List.filled(settings.build_count(), Vote {})
  for row in @votes.all().from((hunt_id, first)).through((hunt_id, last)) {
    invariant every build in first..=last {
      _rest.rows_left().get((hunt_id, build)) is not none
        or votes[build - first] == @stored_vote(hunt_id, build)
    }

    votes[row.key().1 - first] = row.value()
  }

  Findings {
    tallies: @tallies_of(hunt_id, settings),
    votes,
    has_several_consoles: @has_several_consoles(hunt_id),
  }
}

// Whether two consoles have claimed trials in the hunt that aren't set aside.
pub spec fn State.is_shared(self, hunt_id: Str) -> Bool {
  any id: Text, other_id: Text {
    @trials.row(id) is some(trial)
      and @trials.row(other_id) is some(other)
      and trial.hunt == hunt_id
      and other.hunt == hunt_id
      and trial.console != other.console
      and not @is_set_aside(trial)
      and not @is_set_aside(other)
  }
}

fn State.has_several_consoles(self, hunt_id: Str) -> Bool {
  claim result == @is_shared(hunt_id)

  // No name is empty, so they all come after "".
  prove every id: Text {
    if @trials.row(id) is some(trial) and trial.hunt == hunt_id and not @is_set_aside(trial) {
      @is_claim_after(id, hunt_id, "")
    }
  }

  first = @counted_trial_after(hunt_id, "") else return false
  @counted_trial_after(hunt_id, first.console) is not none
}

// Returns a trial that isn't set aside, from the next console in order of name that has one. It
// steps over an excluded console's trials all at once.
fn State.counted_trial_after(self, hunt_id: Str, start: Str) -> Trial? {
  claim if result is some(found) {
    not @is_set_aside(found) and any id: Text {
      @trials.row(id) == found and @is_claim_after(id, hunt_id, start)
    }
  }

  claim every id: Text {
    if @trials.row(id) is some(trial)
        and @is_claim_after(id, hunt_id, start)
        and not @is_set_aside(trial) {
      result is some(found) and found.console <= trial.console
    }
  }

  var passed: Text = start
  loop {
    invariant passed >= start
    invariant every id: Text {
      if @trials.row(id) is some(trial)
          and @is_claim_after(id, hunt_id, start)
          and not @is_set_aside(trial) {
        @is_claim_after(id, hunt_id, passed)
      }
    }

    next = try @claim_after(hunt_id, passed)
    if not @is_set_aside(next) { return next }
    passed = next.console
  }
}

// Like `counted_trial_after`, but the trial may be an excluded console's.
fn State.claim_after(self, hunt_id: Str, start: Str) -> Trial? {
  claim if result is some(found) {
    any id: Text {
      @trials.row(id) == found and @is_claim_after(id, hunt_id, start)
    }
  }

  claim every id: Text {
    if @trials.row(id) is some(trial) and @is_claim_after(id, hunt_id, start) {
      result is some(found) and found.console <= trial.console
    }
  }

  id = try first_claim_after(@trials, hunt_id, start).first()
  found = @trials.get(id) else panic("an index only lists rows that exist")
  if found.hunt == hunt_id { found } else { none }
}

// Returns the id that comes next in the `claimer` index, which may be of a later hunt. The prover
// only follows the index's order if the walk isn't narrowed to one hunt.
fn first_claim_after(trials: Trials, hunt_id: Str, start: Str) -> List<Text> {
  claim every id in result {
    trials.row(id) is some(found)
      and not found.is_excluded
      and (found.hunt, found.console) > (hunt_id, start)
  }

  claim every id: Text {
    if trials.row(id) is some(trial)
        and not trial.is_excluded
        and (trial.hunt, trial.console) > (hunt_id, start) {
      result.size == 1
        and trials.row(result[0]) is some(found)
        and (found.hunt, found.console) <= (trial.hunt, trial.console)
    }
  }

  trials.all_by(it => it.claimer).after((hunt_id, start)).limit(1).keys()
}

// Whether the trial is in the hunt, no exclusion names it, and its console's name is after `start`.
spec fn State.is_claim_after(self, id: Str, hunt_id: Str, start: Str) -> Bool {
  @trials.row(id) is some(trial)
    and trial.hunt == hunt_id
    and not trial.is_excluded
    and trial.console > start
}

// Returns up to `limit` of the consoles that have claimed trials in the hunt, in order of name and
// from the first that comes after `start`.
pub fn State.consoles_after(self, hunt_id: Str, start: Str, limit: Size) -> List<Text> {
  var names = List<Text>()
  while names.size < limit {
    later =
      @trials.all_by(it => it.console).under(hunt_id).after((hunt_id, names.last() else start))
    trial = later.limit(1).values().first() else break
    names.push(trial.console)
  }

  names
}

// Returns whether the console rejects each of the hunt's builds, oldest first.
pub fn State.rejected_by(self, hunt_id: Str, settings: Settings, console: Str) -> List<Bool> {
  claim result.size == settings.build_count()
  claim every build in settings.first_build..=settings.last_build {
    result[build - settings.first_build] == @is_rejected(hunt_id, build, console)
  }

  var rejected = List.filled(settings.build_count(), false)
  for row in @ballots.all_with_key(it => it.rejecter, (hunt_id, console)) {
    invariant every build in settings.first_build..=settings.last_build {
      rejected[build - settings.first_build]
        == (@is_rejected(hunt_id, build, console)
          and _rest.rows_left().get((hunt_id, build, console)) is none)
    }

    rejected[row.key().1 - settings.first_build] = true
  }

  rejected
}

// Counts the console's trials of the build that aren't set aside, whether they're running, expired
// or reported.
pub fn State.trial_count(self, hunt_id: Str, build: Int, console: Str) -> Size {
  if @excludes_console(hunt_id, console) { return 0 }
  count_attempts(@trials, (hunt_id, build, console))
}

fn count_attempts(trials: Trials, key: BallotKey) -> Size {
  spec counted = trials.rows_with(it => it.attempt, key)
  claim result == min(counted.size(), 1 << 50)
  claim every id: Text {
    (counted.get(id) is not none)
      == (trials.row(id) is some(trial) and ballot_key(trial) == key and not trial.is_excluded)
  }

  trials.count_by(it => it.attempt, key)
}

// Whether the trial is one of this hunt's, has no result, hasn't expired and isn't set aside.
pub spec fn State.is_running(self, id: Str, hunt_id: Str, now: Moment) -> Bool {
  @trials.row(id) is some(trial)
    and trial.hunt == hunt_id
    and trial.report is none
    and now < trial.expires_at
    and not @is_set_aside(trial)
}

// Returns the ids of the hunt's running trials.
pub fn State.running_ids(self, hunt_id: Str, now: Moment) -> List<Text> {
  claim every id: Text { result.has(id) == @is_running(id, hunt_id, now) }

  // The store's claims don't say that a walk of an index gives each row just once.
  tested claim result.all_distinct(id => id)

  ids = @awaited_ids(hunt_id, now)

  // Most hunts have no exclusions, and needn't read each trial.
  if @exclusions.count_by(it => it.hunt, hunt_id) == 0 { return ids }
  ids.filter(id => @trials.get(id) is some(trial) and not @is_set_aside(trial))
}

// Like `running_ids`, but with the trials of excluded consoles too.
fn State.awaited_ids(self, hunt_id: Str, now: Moment) -> List<Text> {
  claim every id: Text { result.has(id) == @is_awaited(id, hunt_id, now) }

  ids = @trials.all_by(it => it.awaited).under(hunt_id).after((hunt_id, now)).keys()
  prove every id in ids { @is_awaited(id, hunt_id, now) }
  prove every id: Text {
    if @is_awaited(id, hunt_id, now) and @trials.row(id) is some(trial) {
      @trials.rows_with(it => it.awaited, (hunt_id, trial.expires_at)).get(id) is not none
    }
  }

  prove every id: Text {
    if @is_awaited(id, hunt_id, now) { ids.has(id) }
  }

  ids
}

spec fn State.is_awaited(self, id: Str, hunt_id: Str, now: Moment) -> Bool {
  @trials.row(id) is some(trial)
    and trial.hunt == hunt_id
    and trial.report is none
    and now < trial.expires_at
    and not trial.is_excluded
}

// Returns how many trials are running on each of the hunt's builds, oldest first.
pub fn State.running_by_build(self, hunt_id: Str, settings: Settings, now: Moment) -> List<Size> {
  claim result.size == settings.build_count()
  claim result.sum() == @running_ids(hunt_id, now).size
  claim every position in 0..result.size {
    result[position] == @running_ids(hunt_id, now)
      .count(id => @trials.row(id)?.build == settings.first_build + position)
  }

  var running = List.filled(settings.build_count(), Size(0))
  ids = @running_ids(hunt_id, now)
  for done, id in ids {
    invariant running.sum() == done
    invariant every position in 0..running.size {
      running[position] == ids[..done].count(
        earlier => @trials.row(earlier)?.build == settings.first_build + position
      )
    }

    trial = @trials.get(id) else panic("an index only lists rows that exist")
    running[trial.build - settings.first_build] += 1
  }

  running
}

// Whether the hunt is open, the build is in its range, is usable or in doubt and has no crash
// before it, and the console doesn't reject it and isn't excluded.
pub spec fn State.is_worth_trying(self, hunt_id: Str, build: Int, console: Str) -> Bool {
  hunt = @hunts.row(hunt_id) else return false
  vote = @stored_vote(hunt_id, build)
  hunt.closed_at is none
    and hunt.settings.first_build <= build <= hunt.settings.last_build
    and (vote.is_usable() or vote.is_in_doubt())
    and not @is_rejected(hunt_id, build, console)
    and not @excludes_console(hunt_id, console)
    and not @is_ruled_out(hunt_id, hunt.settings, build)
}

// The same test, for the rules to run on each new trial.
fn State.may_hand_out(self, hunt_id: Str, build: Int, console: Str) -> Bool {
  claim result == @is_worth_trying(hunt_id, build, console)

  hunt = @hunts.get(hunt_id) else return false
  settings = hunt.settings
  if hunt.closed_at is not none or not settings.first_build <= build <= settings.last_build {
    return false
  }

  for row in @tallies.all().from((hunt_id, settings.first_build)).before((hunt_id, build)) {
    if row.value().crashes > 0 {
      prove @stored_tally(hunt_id, row.key().1).crashes > 0
      return false
    }
  }

  if @excludes_console(hunt_id, console) { return false }
  vote = @votes.get((hunt_id, build)) else Vote {}
  vote.allows_trials() and not is_rejection(@ballots.get((hunt_id, build, console)) else Tally {})
}
