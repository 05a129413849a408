// The rules that every change to the stored data follows.
part of state

// Each rule is tested on every write, and its `proved require` says that no route can break it.
pub State is saved_state.Stored {
  fn rules(before: State, after: State, edit tx: Tx) {
    // A new table has to be added here, as a reminder to give it rules.
    State { hunts: _, trials: _, exclusions: _, tallies: _, ballots: _, votes: _ } = after

    kept_hunts = tx.keeps_rule("a hunt only changes by being closed", hunts_are_kept(before, after))
    proved require kept_hunts

    kept_trials = tx.keeps_rule(
      "a trial only changes by getting its one result, or its mark",
      trials_are_kept(before, after),
    )
    proved require kept_trials

    kept_exclusions =
      tx.keeps_rule("an exclusion only changes by being lifted", exclusions_are_kept(before, after))
    proved require kept_exclusions

    kept_marks = tx.keeps_rule(
      "a trial is marked just while an exclusion names it",
      marks_are_right(before, after),
    )
    proved require kept_marks

    kept_builds = tx.keeps_rule(
      "a new trial is of a suspect that its console may run",
      new_trials_are_allowed(before, after),
    )
    proved require kept_builds

    kept_consoles = tx.keeps_rule(
      "a console's results count just while it isn't excluded",
      consoles_are_recounted(before, after),
    )
    proved require kept_consoles

    kept_others = tx.keeps_rule(
      "a console's exclusion changes no other's counts",
      other_consoles_are_kept(before, after),
    )
    proved require kept_others

    kind = kind_of_change(before, after)
    kept_tallies = tx.keeps_rule(
      "each result is counted once, for its own build",
      tallies_are_right(kind, before, after),
    )
    proved require kept_tallies

    kept_ballots = tx.keeps_rule(
      "each result is counted once, for its own console",
      ballots_are_right(kind, before, after),
    )
    proved require kept_ballots

    kept_votes =
      tx.keeps_rule("a build's vote is the count of its ballots", votes_are_right(before, after))
    proved require kept_votes
  }
}

inline fn hunts_are_kept(before: State, after: State) -> Bool {
  after.hunts.all_changes(before.hunts, (_, old_hunt, new_hunt) => {
    was = old_hunt else return true
    now = new_hunt else return false
    now == was or Hunt { ..now, closed_at: none } == was
  })
}

inline fn trials_are_kept(before: State, after: State) -> Bool {
  after.trials.all_changes(before.trials, (_, old_trial, new_trial) => {
    was = old_trial else return true
    now = new_trial else return false
    unmarked = Trial { ..now, has_own_exclusion: was.has_own_exclusion }
    unmarked == was or Trial { ..unmarked, report: none } == was
  })
}

inline fn exclusions_are_kept(before: State, after: State) -> Bool {
  after.exclusions.all_changes(before.exclusions, (_, old_exclusion, new_exclusion) => {
    was = old_exclusion else return true
    now = new_exclusion else return false
    now == was or Exclusion { ..now, lifted_at: none } == was
  })
}

// A trial's mark is its `has_own_exclusion`, which a change to either table could put out of step.
inline fn marks_are_right(before: State, after: State) -> Bool {
  marks_are_wanted = after.trials.all_changes(before.trials, (id, old_trial, new_trial) => {
    trial = new_trial else return true
    trial.has_own_exclusion == (old_trial?.has_own_exclusion else false)
      or trial.has_own_exclusion == after.has_own_exclusion(id)
  })

  targets_are_marked = after.exclusions.all_changes(before.exclusions, (_, _, exclusion) => {
    some(:trial(id)) = exclusion?.target else return true
    after.trials.get(id)?.has_own_exclusion == after.has_own_exclusion(id)
  })

  marks_are_wanted and targets_are_marked
}

// This looks at the state after the change, so it allows for a result that came with it.
inline fn new_trials_are_allowed(before: State, after: State) -> Bool {
  after.trials.all_changes(before.trials, (_, old_trial, new_trial) => {
    trial = new_trial else return true
    old_trial is not none or after.allows_new_trial(trial.hunt, trial.build, trial.console)
  })
}

// A change's kind is the first of these that fits, and decides how it may move the counts.
type ChangeKind =
  // It excludes a console or lifts that, and so has to recount that console and change no trial.
  | console_exclusion
  // It moves no count, and only changes trials of excluded consoles, as their late results do.
  | uncounted
  // It changes no such trial. The counts move by the results that it adds, sets aside or lets back.
  | ordinary
  // It changes such a trial, and also a count or another console's trial. That's never allowed.
  | mixed

inline fn kind_of_change(before: State, after: State) -> ChangeKind {
  if not after.exclusions.all_changes(
    before.exclusions,
    (_, _, exclusion) => exclusion?.target is not some(:console(_)),
  ) {
    return :console_exclusion
  }

  if is_uncounted(before, after) { return :uncounted }
  is_ordinary = after.trials.all_changes(before.trials, (_, _, changed) => {
    trial = changed else return true
    not after.excludes_console(trial.hunt, trial.console)
  })

  if is_ordinary { :ordinary } else { :mixed }
}

inline fn is_uncounted(before: State, after: State) -> Bool {
  after.trials.all_changes(before.trials, (_, _, changed) => {
    changed is some(trial) and after.excludes_console(trial.hunt, trial.console)
  })
    and after.tallies.all_changes(before.tallies, (_, _, _) => false)
    and after.ballots.all_changes(before.ballots, (_, _, _) => false)
}

inline fn consoles_are_recounted(before: State, after: State) -> Bool {
  after.exclusions.all_changes(before.exclusions, (_, _, exclusion) => {
    some(Exclusion { hunt, target: :console(name), .. }) = exclusion else return true
    is_console_recount(before, after, hunt, name)
  })
}

inline fn other_consoles_are_kept(before: State, after: State) -> Bool {
  after.exclusions.all_changes(before.exclusions, (_, _, exclusion) => {
    some(Exclusion { hunt, target: :console(name), .. }) = exclusion else return true
    only_changes_console(before, after, hunt, name)
  })
}

inline fn tallies_are_right(kind: ChangeKind, before: State, after: State) -> Bool {
  match kind {
    :console_exclusion => true  // The two rules above cover it.
    :uncounted => true
    :mixed => false
    :ordinary => tallies_match(before, after, :pass, tally => tally.passes)
      and tallies_match(before, after, :crash, tally => tally.crashes)
      and tallies_match(before, after, :unusable, tally => tally.unusable)
  }
}

inline fn ballots_are_right(kind: ChangeKind, before: State, after: State) -> Bool {
  match kind {
    :console_exclusion => true  // The same two rules cover it.
    :uncounted => true
    :mixed => false
    :ordinary => (ballots_match(before, after, :pass, ballot => ballot.passes)
        and ballots_match(before, after, :crash, ballot => ballot.crashes)
        and ballots_match(before, after, :unusable, ballot => ballot.unusable))
      or is_backfill(before, after)
  }
}

inline fn votes_are_right(before: State, after: State) -> Bool {
  after.ballots.all_changes(
    before.ballots,
    (key, _, ballot) => ballot != Tally {} and after.is_vote_current(key.0, key.1),
  ) and after.votes.all_changes(before.votes, (key, _, _) => after.is_vote_current(key.0, key.1))
}

// Whether each build's `count` has moved by as much as its number of trials that have this
// outcome and no exclusion of their own.
inline fn tallies_match(
  before: State,
  after: State,
  outcome: Outcome,
  count: fn(Tally) -> Int,
) -> Bool {
  after.trials.totals_match(
    before.trials,
    key: trial => (copy trial.hunt, Int(trial.build)),
    amount: trial => if trial.report?.outcome == outcome and not trial.has_own_exclusion {
      1
    } else {
      0
    },
    totals: after.tallies,
    totals_before: before.tallies,
    total: count,
  )
}

// The same for each console's ballots.
inline fn ballots_match(
  before: State,
  after: State,
  outcome: Outcome,
  count: fn(Tally) -> Int,
) -> Bool {
  after.trials.totals_match(
    before.trials,
    key: trial => ballot_key(trial),
    amount: trial => if trial.report?.outcome == outcome and not trial.has_own_exclusion {
      1
    } else {
      0
    },
    totals: after.ballots,
    totals_before: before.ballots,
    total: count,
  )
}

// Whether no trial has changed, and each ballot that has is just what the trials say. That's how
// results that were saved before there were ballots get theirs (src/upgrade.stet).
inline fn is_backfill(before: State, after: State) -> Bool {
  after.trials.all_changes(before.trials, (_, _, _) => false)
    and after.ballots.all_changes(before.ballots, (key, _, _) => after.is_ballot_current(key))
}

// Whether the console's ballots are just what its trials say, and the tallies have moved with them.
inline fn is_console_recount(before: State, after: State, hunt_id: Str, console: Str) -> Bool {
  settings = after.hunts.get(hunt_id)?.settings else return false
  every build in settings.first_build..=settings.last_build {
    key: BallotKey = (hunt_id, build, console)
    (after.ballots.get(key) else Tally {}) == after.count_ballot(key)
      and others_results(after.tallies, after.ballots, key)
        == others_results(before.tallies, before.ballots, key)
  }
}

// Whether no trial has changed, and no ballot or tally but those that `is_console_recount` tests.
inline fn only_changes_console(before: State, after: State, hunt_id: Str, console: Str) -> Bool {
  settings = after.hunts.get(hunt_id)?.settings else return false
  (first, last) = (settings.first_build, settings.last_build)
  after.trials.all_changes(before.trials, (_, _, _) => false)
    and after.ballots.all_changes(
      before.ballots,
      (key, _, _) => key.0 == hunt_id and first <= key.1 <= last and key.2 == console,
    )
    and after.tallies.all_changes(
      before.tallies,
      (key, _, _) => key.0 == hunt_id and first <= key.1 <= last,
    )
}

// The passes, crashes and unusable reports in a build's tally that aren't in this console's ballot.
fn others_results(
  tallies: store.Table<(Text, Int), Tally>,
  ballots: Ballots,
  key: BallotKey,
) -> (Int, Int, Int) {
  tally = tallies.get((key.0, key.1)) else Tally {}
  own = ballots.get(key) else Tally {}
  (tally.passes - own.passes, tally.crashes - own.crashes, tally.unusable - own.unusable)
}
