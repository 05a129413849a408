// The stored data, and the rules that every change to it follows.
import server/saved_state { Tx }
import server/store
import ./evidence { Outcome, Tally }
import ./exclusion { Exclusion, Target }
import ./findings { Findings }
import ./hunt { Hunt, Settings }
import ./trial { Trial }
import ./vote { Vote, is_rejection }

pub type State {
  pub hunts: store.Table<Text, Hunt> = store.Table(),
  pub trials: Trials = store.Table(),
  pub exclusions: Exclusions = store.Table(),

  // The rest only count the results that aren't set aside.
  pub tallies: store.Table<(Text, Int), Tally> = store.Table(),  // by hunt and build
  pub ballots: Ballots = store.Table(),

  // By hunt and build. Counting the ballots of every build would be too slow for each request.
  pub votes: store.Table<(Text, Int), Vote> = store.Table(),
}

pub State is store.Tables

pub const database = saved_state.Database<State>.new()

pub type Trials = store.Table<Text, Trial, store.InMemory, TrialIndexes>

pub data TrialIndexes {
  pub hunt: store.Index<Text>,
  pub build: store.Index<(Text, Int)>,  // by hunt and build
  pub console: store.Index<(Text, Text)>,  // by hunt and console
  pub outcome: store.Index<(Text, Text)>,  // by hunt and outcome
  pub console_outcome: store.Index<(Text, Text, Text)>,  // by hunt, console and outcome
  pub crash: store.Index<(Text, Text, Int)>,  // those that crashed, by hunt, console and build

  // Those that have a result and that an exclusion names, by hunt and console.
  pub excluded_result: store.Index<(Text, Text)>,

  // These leave out the trials that an exclusion names.
  pub claimer: store.Index<(Text, Text)>,            // by hunt and console
  pub attempt: store.Index<(Text, Int, Text)>,       // by hunt, build and console
  pub awaited: store.Index<(Text, Moment)>,          // those with no report, by hunt and expiry
  pub ballot: store.Index<(Text, Int, Text, Text)>,  // by hunt, build, console and outcome
}

TrialIndexes is store.Indexes<Text, Trial> {
  fn add_keys(edit self, _id: Text, trial: Trial) {
    @hunt.add(trial.hunt)
    @build.add((trial.hunt, trial.build))
    @console.add((trial.hunt, trial.console))
    if trial.report is some(report) {
      @outcome.add((trial.hunt, report.outcome.name))
      @console_outcome.add((trial.hunt, trial.console, report.outcome.name))
      if report.outcome is :crash { @crash.add((trial.hunt, trial.console, trial.build)) }
      if trial.is_excluded { @excluded_result.add((trial.hunt, trial.console)) }
    }

    if trial.is_excluded { return }
    @claimer.add((trial.hunt, trial.console))
    @attempt.add((trial.hunt, trial.build, trial.console))
    match trial.report {
      none => @awaited.add((trial.hunt, trial.expires_at))
      some(report) => @ballot.add((trial.hunt, trial.build, trial.console, report.outcome.name))
    }
  }
}

pub type Exclusions = store.Table<Text, Exclusion, store.InMemory, ExclusionIndexes>

pub data ExclusionIndexes {
  pub hunt: store.Index<Text>,

  // These only have the exclusions that stand.
  pub trial: store.Index<Text>,
  pub console: store.Index<(Text, Text)>,  // by hunt and console
}

ExclusionIndexes is store.Indexes<Text, Exclusion> {
  fn add_keys(edit self, _id: Text, exclusion: Exclusion) {
    @hunt.add(exclusion.hunt)
    if not exclusion.stands() { return }
    match exclusion.target {
      :trial(id) => @trial.add_unique(id)
      :console(name) => @console.add_unique((exclusion.hunt, name))
    }
  }
}

pub fn State.excludes_trial(self, id: Str) -> Bool {
  claim result == any exclusion_id: Text {
    @exclusions.row(exclusion_id) is some(Exclusion { target: :trial(named), lifted_at: none, .. })
      and named == id
  }

  @exclusions.count_by(it => it.trial, id) > 0
}

pub fn State.excludes_console(self, hunt_id: Str, console: Str) -> Bool {
  claim result == any id: Text {
    @exclusions.row(id) is some(Exclusion { hunt, target: :console(name), lifted_at: none, .. })
      and hunt == hunt_id
      and name == console
  }

  @exclusions.count_by(it => it.console, (hunt_id, console)) > 0
}

// Whether an exclusion of just this trial or console stands.
pub fn State.excludes(self, hunt_id: Str, target: Target) -> Bool {
  match target {
    :trial(id) => @excludes_trial(id)
    :console(name) => @excludes_console(hunt_id, name)
  }
}

// A console's trials aren't marked one by one, since it may have more than one change can write.
pub fn State.is_set_aside(self, trial: Trial) -> Bool {
  trial.is_excluded or @excludes_console(trial.hunt, trial.console)
}

pub type BallotKey = (Text, Int, Text)  // a hunt, a build and a console

pub fn ballot_key(trial: Trial) -> BallotKey { (trial.hunt, trial.build, trial.console) }

pub type Ballots = store.Table<BallotKey, Tally, store.InMemory, BallotIndexes>

pub data BallotIndexes {
  pub rejected: store.Index<(Text, Int)>,   // those that reject their build, by hunt and build
  pub rejecter: store.Index<(Text, Text)>,  // the same, by hunt and console
}

BallotIndexes is store.Indexes<BallotKey, Tally> {
  fn add_keys(edit self, key: BallotKey, ballot: Tally) {
    if is_rejection(ballot) {
      @rejected.add((key.0, key.1))
      @rejecter.add((key.0, key.2))
    }
  }
}

// A build has no row until its first result.
pub spec fn State.stored_tally(self, hunt_id: Str, build: Int) -> Tally {
  @tallies.row((hunt_id, build)) else Tally {}
}

pub spec fn State.stored_vote(self, hunt_id: Str, build: Int) -> Vote {
  @votes.row((hunt_id, build)) else Vote {}
}

pub spec fn State.is_rejected(self, hunt_id: Str, build: Int, console: Str) -> Bool {
  @ballots.row((hunt_id, build, console)) is some(ballot) and is_rejection(ballot)
}

// Whether an earlier build of the hunt has crashed.
pub spec fn State.is_ruled_out(self, hunt_id: Str, settings: Settings, build: Int) -> Bool {
  any earlier in settings.first_build..build { @stored_tally(hunt_id, earlier).crashes > 0 }
}

// Returns a tally for each of the hunt's builds, oldest first.
pub fn State.tallies_of(self, hunt_id: Str, settings: Settings) -> List<Tally> {
  claim result.size == settings.build_count()
  claim every build in settings.first_build..=settings.last_build {
    result[build - settings.first_build] == @stored_tally(hunt_id, build)
  }

  // One walk is much quicker than a lookup for each build.
  (first, last) = (settings.first_build, settings.last_build)
  var tallies = List.filled(settings.build_count(), Tally {})
  for row in @tallies.all().from((hunt_id, first)).through((hunt_id, last)) {
    invariant every build in first..=last {
      _rest.rows_left().get((hunt_id, build)) is not none
        or tallies[build - first] == @stored_tally(hunt_id, build)
    }

    tallies[row.key().1 - first] = row.value()
  }

  tallies
}

pub fn State.findings_of(self, hunt_id: Str, settings: Settings) -> Findings {
  claim result.tallies == @tallies_of(hunt_id, settings)
  claim result.has_several_consoles == @is_shared(hunt_id)
  claim every build in settings.first_build..=settings.last_build {
    result.votes[build - settings.first_build] == @stored_vote(hunt_id, build)
  }

  (first, last) = (settings.first_build, settings.last_build)
  var votes = List.filled(settings.build_count(), Vote {})
  for row in @votes.all().from((hunt_id, first)).through((hunt_id, last)) {
    invariant every build in first..=last {
      _rest.rows_left().get((hunt_id, build)) is not none
        or votes[build - first] == @stored_vote(hunt_id, build)
    }

    votes[row.key().1 - first] = row.value()
  }

  Findings {
    tallies: @tallies_of(hunt_id, settings),
    votes,
    has_several_consoles: @has_several_consoles(hunt_id),
  }
}

// Whether two consoles have claimed trials in the hunt that aren't set aside.
pub spec fn State.is_shared(self, hunt_id: Str) -> Bool {
  any id: Text, other_id: Text {
    @trials.row(id) is some(trial)
      and @trials.row(other_id) is some(other)
      and trial.hunt == hunt_id
      and other.hunt == hunt_id
      and trial.console != other.console
      and not @is_set_aside(trial)
      and not @is_set_aside(other)
  }
}

fn State.has_several_consoles(self, hunt_id: Str) -> Bool {
  claim result == @is_shared(hunt_id)

  // No name is empty, so they all come after "".
  prove every id: Text {
    if @trials.row(id) is some(trial) and trial.hunt == hunt_id and not @is_set_aside(trial) {
      @is_claim_after(id, hunt_id, "")
    }
  }

  first = @counted_trial_after(hunt_id, "") else return false
  @counted_trial_after(hunt_id, first.console) is not none
}

// Returns a trial that isn't set aside, from the next console in order of name that has one. It
// steps over an excluded console's trials all at once.
fn State.counted_trial_after(self, hunt_id: Str, start: Str) -> Trial? {
  claim if result is some(found) {
    not @is_set_aside(found) and any id: Text {
      @trials.row(id) == found and @is_claim_after(id, hunt_id, start)
    }
  }

  claim every id: Text {
    if @trials.row(id) is some(trial)
        and @is_claim_after(id, hunt_id, start)
        and not @is_set_aside(trial) {
      result is some(found) and found.console <= trial.console
    }
  }

  var passed: Text = start
  loop {
    invariant passed >= start
    invariant every id: Text {
      if @trials.row(id) is some(trial)
          and @is_claim_after(id, hunt_id, start)
          and not @is_set_aside(trial) {
        @is_claim_after(id, hunt_id, passed)
      }
    }

    next = try @claim_after(hunt_id, passed)
    if not @is_set_aside(next) { return next }
    passed = next.console
  }
}

// Like `counted_trial_after`, but the trial may be an excluded console's.
fn State.claim_after(self, hunt_id: Str, start: Str) -> Trial? {
  claim if result is some(found) {
    any id: Text {
      @trials.row(id) == found and @is_claim_after(id, hunt_id, start)
    }
  }

  claim every id: Text {
    if @trials.row(id) is some(trial) and @is_claim_after(id, hunt_id, start) {
      result is some(found) and found.console <= trial.console
    }
  }

  id = try first_claim_after(@trials, hunt_id, start).first()
  found = @trials.get(id) else panic("an index only lists rows that exist")
  if found.hunt == hunt_id { found } else { none }
}

// Returns the id that comes next in the `claimer` index, which may be of a later hunt. The prover
// only follows the index's order if the walk isn't narrowed to one hunt.
fn first_claim_after(trials: Trials, hunt_id: Str, start: Str) -> List<Text> {
  claim every id in result {
    trials.row(id) is some(found)
      and not found.is_excluded
      and (found.hunt, found.console) > (hunt_id, start)
  }

  claim every id: Text {
    if trials.row(id) is some(trial)
        and not trial.is_excluded
        and (trial.hunt, trial.console) > (hunt_id, start) {
      result.size == 1
        and trials.row(result[0]) is some(found)
        and (found.hunt, found.console) <= (trial.hunt, trial.console)
    }
  }

  trials.all_by(it => it.claimer).after((hunt_id, start)).limit(1).keys()
}

// Whether the trial is in the hunt, no exclusion names it, and its console's name is after `start`.
spec fn State.is_claim_after(self, id: Str, hunt_id: Str, start: Str) -> Bool {
  @trials.row(id) is some(trial)
    and trial.hunt == hunt_id
    and not trial.is_excluded
    and trial.console > start
}

// Returns up to `limit` of the consoles that have claimed trials in the hunt, in order of name and
// from the first that comes after `start`.
pub fn State.consoles_after(self, hunt_id: Str, start: Str, limit: Size) -> List<Text> {
  var names = List<Text>()
  while names.size < limit {
    later =
      @trials.all_by(it => it.console).under(hunt_id).after((hunt_id, names.last() else start))
    trial = later.limit(1).values().first() else break
    names.push(trial.console)
  }

  names
}

// Returns whether the console rejects each of the hunt's builds, oldest first.
pub fn State.rejected_by(self, hunt_id: Str, settings: Settings, console: Str) -> List<Bool> {
  claim result.size == settings.build_count()
  claim every build in settings.first_build..=settings.last_build {
    result[build - settings.first_build] == @is_rejected(hunt_id, build, console)
  }

  var rejected = List.filled(settings.build_count(), false)
  for row in @ballots.all_with_key(it => it.rejecter, (hunt_id, console)) {
    invariant every build in settings.first_build..=settings.last_build {
      rejected[build - settings.first_build]
        == (@is_rejected(hunt_id, build, console)
          and _rest.rows_left().get((hunt_id, build, console)) is none)
    }

    rejected[row.key().1 - settings.first_build] = true
  }

  rejected
}

// Counts the console's trials of the build that aren't set aside, whether they're running, expired
// or reported.
pub fn State.trial_count(self, hunt_id: Str, build: Int, console: Str) -> Size {
  if @excludes_console(hunt_id, console) { return 0 }
  count_attempts(@trials, (hunt_id, build, console))
}

fn count_attempts(trials: Trials, key: BallotKey) -> Size {
  spec counted = trials.rows_with(it => it.attempt, key)
  claim result == min(counted.size(), 1 << 50)
  claim every id: Text {
    (counted.get(id) is not none)
      == (trials.row(id) is some(trial) and ballot_key(trial) == key and not trial.is_excluded)
  }

  trials.count_by(it => it.attempt, key)
}

// Saves a change to a trial, and brings the counts that it's in up to date.
pub fn State.update_trial(edit self, id: Str, trial: Trial) {
  was = @trials.get(id) else panic("only a saved trial is updated")
  (lost, gained) = (@counted(was), @counted(trial))
  @trials.put(id, trial)
  if lost == gained { return }
  @move_counts(ballot_key(trial), lost, gained)
  @recount_votes([ballot_key(trial)])
}

// What the trial adds to its build's tally, and to its console's ballot.
fn State.counted(self, trial: Trial) -> Tally {
  report = trial.report else return Tally {}
  if @is_set_aside(trial) { Tally {} } else { Tally {}.with_outcome(report.outcome) }
}

// Brings what an exclusion names into line with it, once it has been made or lifted.
pub fn State.apply(edit self, exclusion: Exclusion) {
  claim if exclusion.target is :console(name) {
    if is_console_recount(old self, self, exclusion.hunt, name) returns is_right { is_right }
  }

  match exclusion.target {
    :trial(id) => {
      trial = @trials.get(id) else panic("an exclusion names a saved trial")
      @update_trial(id, Trial { ..trial, is_excluded: @excludes_trial(id) })
    }
    :console(name) => {
      hunt = @hunts.get(exclusion.hunt) else panic("an exclusion is in a saved hunt")
      @recount_console(
        exclusion.hunt,
        hunt.settings.first_build,
        hunt.settings.last_build + 1,
        name,
      )
    }
  }
}

// Recounts the console's ballots for the builds from `first` up to `end`, and moves the tallies and
// votes with them. The work doesn't depend on how many results the console has.
fn State.recount_console(edit self, hunt_id: Str, first: Int, end: Int, console: Str) {
  claim every build in first..end {
    key: BallotKey = (hunt_id, build, console)
    (@ballots.row(key) else Tally {}) == @count_ballot(key)
      and others_results(@tallies, @ballots, key) == others_results(old @tallies, old @ballots, key)
  }

  claim every key: BallotKey {
    @ballots.row(key) == (old @ballots).row(key)
      or (key.0 == hunt_id
        and first <= key.1 < end
        and key.2 == console
        and @ballots.row(key) != Tally {}
        and @is_vote_current(key.0, key.1))
  }

  claim every key: (Text, Int) {
    @tallies.row(key) == (old @tallies).row(key) or (key.0 == hunt_id and first <= key.1 < end)
  }

  claim every key: (Text, Int) {
    @votes.row(key) == (old @votes).row(key) or @is_vote_current(key.0, key.1)
  }

  var moved = List<BallotKey>()
  for build in first..end {
    invariant every done in first..build {
      key: BallotKey = (hunt_id, done, console)
      (@ballots.row(key) else Tally {}) == @count_ballot(key)
    }

    invariant every done in first..end {
      key: BallotKey = (hunt_id, done, console)
      others_results(@tallies, @ballots, key) == others_results(old @tallies, old @ballots, key)
    }

    invariant every key in moved {
      key.0 == hunt_id and first <= key.1 < end and key.2 == console
    }

    invariant every key: BallotKey {
      @ballots.row(key) == (old @ballots).row(key)
        or (moved.has(key) and @ballots.row(key) != Tally {})
    }

    key: BallotKey = (hunt_id, build, console)
    (lost, gained) = (@ballots.get(key) else Tally {}, @count_ballot(key))
    if lost == gained { continue }
    @move_counts(key, lost, gained)
    moved.push(key)
  }

  @recount_votes(moved)
}

// Moves a console's ballot and its build's tally together. Its vote then needs a recount.
fn State.move_counts(edit self, key: BallotKey, lost: Tally, gained: Tally) {
  tally = @tallies.get((key.0, key.1)) else Tally {}
  @tallies.put((key.0, key.1), tally.replacing(lost, gained))
  ballot = @ballots.get(key) else Tally {}
  save_ballot(edit @ballots, key, ballot.replacing(lost, gained))
}

// A console with no result that counts has no say in the vote, so it has no row.
fn save_ballot(edit ballots: Ballots, key: BallotKey, ballot: Tally) {
  if ballot == Tally {} { ballots.remove(key) } else { ballots.put(key, ballot) }
}

// Sets these ballots to what their trials say, and then brings their builds' votes up to date.
pub fn State.recount(edit self, keys: [BallotKey]) {
  claim every key: BallotKey {
    @ballots.row(key) == (old @ballots).row(key) or keys.has(key)
  }

  claim every key in keys { @is_vote_current(key.0, key.1) }
  claim every key in keys { @is_ballot_current(key) and @ballots.row(key) != Tally {} }
  claim every key: (Text, Int) {
    @votes.row(key) == (old @votes).row(key) or @is_vote_current(key.0, key.1)
  }

  for done, key in keys {
    invariant every i in 0..done { @is_ballot_current(keys[i]) }
    invariant every i in 0..done { @ballots.row(keys[i]) != Tally {} }

    ballot = @count_ballot(key)
    save_ballot(edit @ballots, key, ballot)
  }

  @recount_votes(keys)
}

// Brings the votes up to date, for the builds of these ballots.
fn State.recount_votes(edit self, keys: [BallotKey]) {
  claim every key in keys { @is_vote_current(key.0, key.1) }
  claim every key: (Text, Int) {
    @votes.row(key) == (old @votes).row(key) or @is_vote_current(key.0, key.1)
  }

  for done, (hunt_id, build, _) in keys {
    invariant every i in 0..done { @is_vote_current(keys[i].0, keys[i].1) }

    @votes.put((hunt_id, build), count_vote(@ballots, hunt_id, build))
  }
}

// Counts the console's results for the build that aren't set aside.
fn State.count_ballot(self, key: BallotKey) -> Tally {
  if @excludes_console(key.0, key.2) { return Tally {} }
  Tally {
    passes: count_results(@trials, key, :pass),
    crashes: count_results(@trials, key, :crash),
    unusable: count_results(@trials, key, :unusable),
  }
}

fn count_results(trials: Trials, key: BallotKey, outcome: Outcome) -> Size {
  spec counted = trials.rows_with(it => it.ballot, (key.0, key.1, key.2, outcome.name))
  claim result == min(counted.size(), 1 << 50)
  claim every id: Text {
    (counted.get(id) is not none)
      == (trials.row(id) is some(trial)
        and ballot_key(trial) == key
        and trial.report?.outcome == outcome
        and not trial.is_excluded)
  }

  trials.count_by(it => it.ballot, (key.0, key.1, key.2, outcome.name))
}

fn count_vote(ballots: Ballots, hunt_id: Str, build: Int) -> Vote {
  Vote {
    consoles: ballots.count_under((hunt_id, build)),
    rejections: ballots.count_by(it => it.rejected, (hunt_id, build)),
  }
}

fn State.is_ballot_current(self, key: BallotKey) -> Bool {
  ballot = @count_ballot(key)
  @ballots.get(key) == if ballot == Tally {} { none } else { some(ballot) }
}

fn State.is_vote_current(self, hunt_id: Str, build: Int) -> Bool {
  (@votes.get((hunt_id, build)) else Vote {}) == count_vote(@ballots, hunt_id, build)
}

// Whether the trial is one of this hunt's, has no result, hasn't expired and isn't set aside.
pub spec fn State.is_running(self, id: Str, hunt_id: Str, now: Moment) -> Bool {
  @trials.row(id) is some(trial)
    and trial.hunt == hunt_id
    and trial.report is none
    and now < trial.expires_at
    and not @is_set_aside(trial)
}

// Returns the ids of the hunt's running trials.
pub fn State.running_ids(self, hunt_id: Str, now: Moment) -> List<Text> {
  claim every id: Text { result.has(id) == @is_running(id, hunt_id, now) }

  // The store's claims don't say that a walk of an index gives each row just once.
  tested claim result.all_distinct(id => id)

  ids = @awaited_ids(hunt_id, now)

  // Most hunts have no exclusions, and needn't read each trial.
  if @exclusions.count_by(it => it.hunt, hunt_id) == 0 { return ids }
  ids.filter(id => @trials.get(id) is some(trial) and not @is_set_aside(trial))
}

// Like `running_ids`, but with the trials of excluded consoles too.
fn State.awaited_ids(self, hunt_id: Str, now: Moment) -> List<Text> {
  claim every id: Text { result.has(id) == @is_awaited(id, hunt_id, now) }

  ids = @trials.all_by(it => it.awaited).under(hunt_id).after((hunt_id, now)).keys()
  prove every id in ids { @is_awaited(id, hunt_id, now) }
  prove every id: Text {
    if @is_awaited(id, hunt_id, now) and @trials.row(id) is some(trial) {
      @trials.rows_with(it => it.awaited, (hunt_id, trial.expires_at)).get(id) is not none
    }
  }

  prove every id: Text {
    if @is_awaited(id, hunt_id, now) { ids.has(id) }
  }

  ids
}

spec fn State.is_awaited(self, id: Str, hunt_id: Str, now: Moment) -> Bool {
  @trials.row(id) is some(trial)
    and trial.hunt == hunt_id
    and trial.report is none
    and now < trial.expires_at
    and not trial.is_excluded
}

// Returns how many trials are running on each of the hunt's builds, oldest first.
pub fn State.running_by_build(self, hunt_id: Str, settings: Settings, now: Moment) -> List<Size> {
  claim result.size == settings.build_count()
  claim result.sum() == @running_ids(hunt_id, now).size
  claim every position in 0..result.size {
    result[position] == @running_ids(hunt_id, now)
      .count(id => @trials.row(id)?.build == settings.first_build + position)
  }

  var running = List.filled(settings.build_count(), Size(0))
  ids = @running_ids(hunt_id, now)
  for done, id in ids {
    invariant running.sum() == done
    invariant every position in 0..running.size {
      running[position] == ids[..done].count(
        earlier => @trials.row(earlier)?.build == settings.first_build + position
      )
    }

    trial = @trials.get(id) else panic("an index only lists rows that exist")
    running[trial.build - settings.first_build] += 1
  }

  running
}

// Whether the hunt is open, the build is in its range, is usable or in doubt and has no crash
// before it, and the console doesn't reject it and isn't excluded.
pub spec fn State.is_worth_trying(self, hunt_id: Str, build: Int, console: Str) -> Bool {
  hunt = @hunts.row(hunt_id) else return false
  vote = @stored_vote(hunt_id, build)
  hunt.closed_at is none
    and hunt.settings.first_build <= build <= hunt.settings.last_build
    and (vote.is_usable() or vote.is_in_doubt())
    and not @is_rejected(hunt_id, build, console)
    and not @excludes_console(hunt_id, console)
    and not @is_ruled_out(hunt_id, hunt.settings, build)
}

// The same test, for the rules to run on each new trial.
fn State.may_hand_out(self, hunt_id: Str, build: Int, console: Str) -> Bool {
  claim result == @is_worth_trying(hunt_id, build, console)

  hunt = @hunts.get(hunt_id) else return false
  settings = hunt.settings
  if hunt.closed_at is not none or not settings.first_build <= build <= settings.last_build {
    return false
  }

  for row in @tallies.all().from((hunt_id, settings.first_build)).before((hunt_id, build)) {
    if row.value().crashes > 0 {
      prove @stored_tally(hunt_id, row.key().1).crashes > 0
      return false
    }
  }

  if @excludes_console(hunt_id, console) { return false }
  vote = @votes.get((hunt_id, build)) else Vote {}
  vote.allows_trials() and not is_rejection(@ballots.get((hunt_id, build, console)) else Tally {})
}

pub State is saved_state.Stored {
  fn rules(before: State, after: State, edit tx: Tx) {
    State { hunts, trials, exclusions, tallies: _, ballots, votes } = after

    hunts_are_fixed = hunts.all_changes(before.hunts, (_, old_hunt, new_hunt) => {
      was = old_hunt else return true
      now = new_hunt else return false
      now == was or Hunt { ..now, closed_at: none } == was
    })

    kept_hunts = tx.keeps_rule("a hunt only changes by being closed", hunts_are_fixed)
    proved require kept_hunts

    results_are_final = trials.all_changes(before.trials, (_, old_trial, new_trial) => {
      was = old_trial else return true
      now = new_trial else return false
      unmarked = Trial { ..now, is_excluded: was.is_excluded }
      unmarked == was or Trial { ..unmarked, report: none } == was
    })

    kept_results = tx.keeps_rule(
      "a trial only changes by getting its one result, or its mark",
      results_are_final,
    )
    proved require kept_results

    exclusions_are_kept = exclusions.all_changes(before.exclusions, (_, old_one, new_one) => {
      was = old_one else return true
      now = new_one else return false
      now == was or Exclusion { ..now, lifted_at: none } == was
    })

    kept_exclusions =
      tx.keeps_rule("an exclusion only changes by being lifted", exclusions_are_kept)
    proved require kept_exclusions

    marks_are_wanted = trials.all_changes(before.trials, (id, old_trial, new_trial) => {
      trial = new_trial else return true
      trial.is_excluded == (old_trial?.is_excluded else false)
        or trial.is_excluded == after.excludes_trial(id)
    })

    targets_are_marked = exclusions.all_changes(before.exclusions, (_, _, exclusion) => {
      some(:trial(id)) = exclusion?.target else return true
      trials.get(id)?.is_excluded == after.excludes_trial(id)
    })

    marks_are_right = marks_are_wanted and targets_are_marked
    kept_marks =
      tx.keeps_rule("a trial is marked just while an exclusion names it", marks_are_right)
    proved require kept_marks

    // This looks at the state after the change, so it allows for a result that came with it.
    are_worth_trying = trials.all_changes(before.trials, (_, old_trial, new_trial) => {
      trial = new_trial else return true
      old_trial is not none or after.may_hand_out(trial.hunt, trial.build, trial.console)
    })

    kept_builds =
      tx.keeps_rule("a new trial is of a suspect that its console may run", are_worth_trying)
    proved require kept_builds

    // Excluding a console or lifting that changes no trial, so it has its own rule for the counts.
    consoles_are_recounted = exclusions.all_changes(before.exclusions, (_, _, exclusion) => {
      some(Exclusion { hunt, target: :console(name), .. }) = exclusion else return true
      is_console_recount(before, after, hunt, name)
    })

    kept_consoles = tx.keeps_rule(
      "a console's results count just while it isn't excluded",
      consoles_are_recounted,
    )
    proved require kept_consoles

    changes_one_console = exclusions.all_changes(before.exclusions, (_, _, exclusion) => {
      some(Exclusion { hunt, target: :console(name), .. }) = exclusion else return true
      only_changes_console(before, after, hunt, name)
    })

    kept_others =
      tx.keeps_rule("a console's exclusion changes no other's counts", changes_one_console)
    proved require kept_others

    names_console = not exclusions.all_changes(
      before.exclusions,
      (_, _, exclusion) => exclusion?.target is not some(:console(_)),
    )

    // The trials of an excluded console move no counts, whatever happens to them.
    consoles_count = trials.all_changes(before.trials, (_, _, changed) => {
      trial = changed else return true
      not after.excludes_console(trial.hunt, trial.console)
    })

    counted_once = names_console
      or is_ignored(before, after)
      or (consoles_count
        and counts_match(before, after, :pass, tally => tally.passes)
        and counts_match(before, after, :crash, tally => tally.crashes)
        and counts_match(before, after, :unusable, tally => tally.unusable))
    kept_counts = tx.keeps_rule("each result is counted once, for its own build", counted_once)
    proved require kept_counts

    cast_once = consoles_count
      and ballots_match(before, after, :pass, ballot => ballot.passes)
      and ballots_match(before, after, :crash, ballot => ballot.crashes)
      and ballots_match(before, after, :unusable, ballot => ballot.unusable)

    // Results that were saved before there were ballots get theirs later (src/upgrade.stet).
    are_ballots_right =
      names_console or is_ignored(before, after) or cast_once or is_recount(before, after)
    kept_ballots =
      tx.keeps_rule("each result is counted once, for its own console", are_ballots_right)
    proved require kept_ballots

    votes_are_current = ballots.all_changes(
      before.ballots,
      (key, _, ballot) => ballot != Tally {} and after.is_vote_current(key.0, key.1),
    ) and votes.all_changes(before.votes, (key, _, _) => after.is_vote_current(key.0, key.1))
    kept_votes = tx.keeps_rule("a build's vote is the count of its ballots", votes_are_current)
    proved require kept_votes
  }
}

// Whether only the trials of excluded consoles have changed, and no count has.
inline fn is_ignored(before: State, after: State) -> Bool {
  after.trials.all_changes(before.trials, (_, _, changed) => {
    changed is some(trial) and after.excludes_console(trial.hunt, trial.console)
  })
    and after.tallies.all_changes(before.tallies, (_, _, _) => false)
    and after.ballots.all_changes(before.ballots, (_, _, _) => false)
}

// Whether each build's `count` has moved by as much as its number of trials that have this
// outcome and aren't excluded.
inline fn counts_match(
  before: State,
  after: State,
  outcome: Outcome,
  count: fn(Tally) -> Int,
) -> Bool {
  after.trials.totals_match(
    before.trials,
    key: trial => (copy trial.hunt, Int(trial.build)),
    amount: trial => if trial.report?.outcome == outcome and not trial.is_excluded { 1 } else { 0 },
    totals: after.tallies,
    totals_before: before.tallies,
    total: count,
  )
}

// The same for each console's ballots.
inline fn ballots_match(
  before: State,
  after: State,
  outcome: Outcome,
  count: fn(Tally) -> Int,
) -> Bool {
  after.trials.totals_match(
    before.trials,
    key: trial => ballot_key(trial),
    amount: trial => if trial.report?.outcome == outcome and not trial.is_excluded { 1 } else { 0 },
    totals: after.ballots,
    totals_before: before.ballots,
    total: count,
  )
}

// Whether no trial has changed, and each ballot that has is just what the trials say.
inline fn is_recount(before: State, after: State) -> Bool {
  after.trials.all_changes(before.trials, (_, _, _) => false)
    and after.ballots.all_changes(before.ballots, (key, _, _) => after.is_ballot_current(key))
}

// Whether the console's ballots are just what its trials say, and the tallies have moved with them.
inline fn is_console_recount(before: State, after: State, hunt_id: Str, console: Str) -> Bool {
  settings = after.hunts.get(hunt_id)?.settings else return false
  every build in settings.first_build..=settings.last_build {
    key: BallotKey = (hunt_id, build, console)
    (after.ballots.get(key) else Tally {}) == after.count_ballot(key)
      and others_results(after.tallies, after.ballots, key)
        == others_results(before.tallies, before.ballots, key)
  }
}

// Whether no trial has changed, and no ballot or tally but those that `is_console_recount` tests.
inline fn only_changes_console(before: State, after: State, hunt_id: Str, console: Str) -> Bool {
  settings = after.hunts.get(hunt_id)?.settings else return false
  (first, last) = (settings.first_build, settings.last_build)
  after.trials.all_changes(before.trials, (_, _, _) => false)
    and after.ballots.all_changes(
      before.ballots,
      (key, _, _) => key.0 == hunt_id and first <= key.1 <= last and key.2 == console,
    )
    and after.tallies.all_changes(
      before.tallies,
      (key, _, _) => key.0 == hunt_id and first <= key.1 <= last,
    )
}

// The passes, crashes and unusable reports in a build's tally that aren't in this console's ballot.
fn others_results(
  tallies: store.Table<(Text, Int), Tally>,
  ballots: Ballots,
  key: BallotKey,
) -> (Int, Int, Int) {
  tally = tallies.get((key.0, key.1)) else Tally {}
  own = ballots.get(key) else Tally {}
  (tally.passes - own.passes, tally.crashes - own.crashes, tally.unusable - own.unusable)
}
