// Keeps the tallies, ballots and votes in step with the trials and the exclusions.
//
// A ballot counts one console's results for a build, and a tally counts every console's, so
// `move_counts` changes the two together. A vote is worked out from its build's ballots, so
// `refresh_votes` has to follow.
part of state

// Saves a change to a trial, and brings the counts that it's in up to date.
pub fn State.update_trial(edit self, id: Str, trial: Trial) {
  was = @trials.get(id) else panic("only a saved trial is updated")
  (lost, gained) = (@counted(was), @counted(trial))
  @trials.put(id, trial)
  if lost == gained { return }
  @move_counts(ballot_key(trial), lost, gained)
  @refresh_votes([ballot_key(trial)])
}

// What the trial adds to its build's tally, and to its console's ballot.
fn State.counted(self, trial: Trial) -> Tally {
  report = trial.report else return Tally {}
  if @is_set_aside(trial) { Tally {} } else { Tally {}.with_outcome(report.outcome) }
}

// Call this once an exclusion has been made or lifted. It sets aside or lets back the trial or the
// console that it names, in the tallies, the ballots and the votes.
pub fn State.apply_exclusion(edit self, exclusion: Exclusion) {
  claim if exclusion.target is :console(name) {
    if is_console_recount(old self, self, exclusion.hunt, name) returns is_right { is_right }
  }

  match exclusion.target {
    :trial(id) => {
      trial = @trials.get(id) else panic("an exclusion names a saved trial")
      @update_trial(id, Trial { ..trial, has_own_exclusion: @has_own_exclusion(id) })
    }
    :console(name) => {
      hunt = @hunts.get(exclusion.hunt) else panic("an exclusion is in a saved hunt")
      @recount_console(
        exclusion.hunt,
        hunt.settings.first_build,
        hunt.settings.last_build + 1,
        name,
      )
    }
  }
}

// Recounts the console's ballots for the builds from `first` up to `end`, and moves the tallies and
// votes with them. The work doesn't depend on how many results the console has.
fn State.recount_console(edit self, hunt_id: Str, first: Int, end: Int, console: Str) {
  claim every build in first..end {
    key: BallotKey = (hunt_id, build, console)
    (@ballots.row(key) else Tally {}) == @count_ballot(key)
      and others_results(@tallies, @ballots, key) == others_results(old @tallies, old @ballots, key)
  }

  claim every key: BallotKey {
    @ballots.row(key) == (old @ballots).row(key)
      or (key.0 == hunt_id
        and first <= key.1 < end
        and key.2 == console
        and @ballots.row(key) != Tally {}
        and @is_vote_current(key.0, key.1))
  }

  claim every key: (Text, Int) {
    @tallies.row(key) == (old @tallies).row(key) or (key.0 == hunt_id and first <= key.1 < end)
  }

  claim every key: (Text, Int) {
    @votes.row(key) == (old @votes).row(key) or @is_vote_current(key.0, key.1)
  }

  var moved = List<BallotKey>()
  for build in first..end {
    invariant every done in first..build {
      key: BallotKey = (hunt_id, done, console)
      (@ballots.row(key) else Tally {}) == @count_ballot(key)
    }

    invariant every done in first..end {
      key: BallotKey = (hunt_id, done, console)
      others_results(@tallies, @ballots, key) == others_results(old @tallies, old @ballots, key)
    }

    invariant every key in moved {
      key.0 == hunt_id and first <= key.1 < end and key.2 == console
    }

    invariant every key: BallotKey {
      @ballots.row(key) == (old @ballots).row(key)
        or (moved.has(key) and @ballots.row(key) != Tally {})
    }

    key: BallotKey = (hunt_id, build, console)
    (lost, gained) = (@ballots.get(key) else Tally {}, @count_ballot(key))
    if lost == gained { continue }
    @move_counts(key, lost, gained)
    moved.push(key)
  }

  @refresh_votes(moved)
}

// Moves a console's ballot and its build's tally together. Its vote then needs refreshing.
fn State.move_counts(edit self, key: BallotKey, lost: Tally, gained: Tally) {
  tally = @tallies.get((key.0, key.1)) else Tally {}
  @tallies.put((key.0, key.1), tally.replacing(lost, gained))
  ballot = @ballots.get(key) else Tally {}
  save_ballot(edit @ballots, key, ballot.replacing(lost, gained))
}

// A console with no result that counts has no say in the vote, so it has no row.
fn save_ballot(edit ballots: Ballots, key: BallotKey, ballot: Tally) {
  if ballot == Tally {} { ballots.remove(key) } else { ballots.put(key, ballot) }
}

// Brings the votes up to date, for the builds of these ballots. It changes no tally or ballot.
fn State.refresh_votes(edit self, keys: [BallotKey]) {
  claim every key in keys { @is_vote_current(key.0, key.1) }
  claim every key: (Text, Int) {
    @votes.row(key) == (old @votes).row(key) or @is_vote_current(key.0, key.1)
  }

  for done, (hunt_id, build, _) in keys {
    invariant every i in 0..done { @is_vote_current(keys[i].0, keys[i].1) }

    @votes.put((hunt_id, build), count_vote(@ballots, hunt_id, build))
  }
}

// Counts the console's results for the build that aren't set aside.
fn State.count_ballot(self, key: BallotKey) -> Tally {
  if @excludes_console(key.0, key.2) { return Tally {} }
  Tally {
    passes: count_results(@trials, key, :pass),
    crashes: count_results(@trials, key, :crash),
    unusable: count_results(@trials, key, :unusable),
  }
}

fn count_results(trials: Trials, key: BallotKey, outcome: Outcome) -> Size {
  spec counted = trials.rows_with(it => it.ballot, (key.0, key.1, key.2, outcome.name))
  claim result == min(counted.size(), 1 << 50)
  claim every id: Text {
    (counted.get(id) is not none)
      == (trials.row(id) is some(trial)
        and ballot_key(trial) == key
        and trial.report?.outcome == outcome
        and not trial.has_own_exclusion)
  }

  trials.count_by(it => it.ballot, (key.0, key.1, key.2, outcome.name))
}

fn count_vote(ballots: Ballots, hunt_id: Str, build: Int) -> Vote {
  Vote {
    consoles: ballots.count_under((hunt_id, build)),
    rejections: ballots.count_by(it => it.rejected, (hunt_id, build)),
  }
}

fn State.is_vote_current(self, hunt_id: Str, build: Int) -> Bool {
  (@votes.get((hunt_id, build)) else Vote {}) == count_vote(@ballots, hunt_id, build)
}
