// Gives ballots to results that were saved before there were any. Only src/upgrade.stet and the
// tests need this.
part of state

// Sets these ballots to what their trials say, and then brings their builds' votes up to date. It
// moves no tallies, since those already count the old results.
pub fn State.backfill_ballots(edit self, keys: [BallotKey]) {
  claim every key: BallotKey {
    @ballots.row(key) == (old @ballots).row(key) or keys.has(key)
  }

  claim every key in keys { @is_vote_current(key.0, key.1) }

  // A current ballot is never empty, but the proof of `votes_are_right` needs that spelled out.
  claim every key in keys { @is_ballot_current(key) and @ballots.row(key) != Tally {} }
  claim every key: (Text, Int) {
    @votes.row(key) == (old @votes).row(key) or @is_vote_current(key.0, key.1)
  }

  for done, key in keys {
    invariant every i in 0..done { @is_ballot_current(keys[i]) }
    invariant every i in 0..done { @ballots.row(keys[i]) != Tally {} }

    ballot = @count_ballot(key)
    save_ballot(edit @ballots, key, ballot)
  }

  @refresh_votes(keys)
}

fn State.is_ballot_current(self, key: BallotKey) -> Bool {
  ballot = @count_ballot(key)
  @ballots.get(key) == if ballot == Tally {} { none } else { some(ballot) }
}
