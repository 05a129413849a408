// What is known of each of a hunt's builds, and whether a console may be handed it.
part of state

// A build has no row until its first result.
pub spec fn State.stored_tally(self, hunt_id: Str, build: Int) -> Tally {
  @tallies.row((hunt_id, build)) else Tally {}
}

pub spec fn State.stored_vote(self, hunt_id: Str, build: Int) -> Vote {
  @votes.row((hunt_id, build)) else Vote {}
}

pub spec fn State.is_rejected(self, hunt_id: Str, build: Int, console: Str) -> Bool {
  @ballots.row((hunt_id, build, console)) is some(ballot) and is_rejection(ballot)
}

// Whether an earlier build of the hunt has crashed.
pub spec fn State.is_ruled_out(self, hunt_id: Str, settings: Settings, build: Int) -> Bool {
  any earlier in settings.first_build..build { @stored_tally(hunt_id, earlier).crashes > 0 }
}

// Returns a tally for each of the hunt's builds, oldest first.
pub fn State.tallies_of(self, hunt_id: Str, settings: Settings) -> List<Tally> {
  claim result.size == settings.build_count()
  claim every build in settings.first_build..=settings.last_build {
    result[build - settings.first_build] == @stored_tally(hunt_id, build)
  }

  // One walk is much quicker than a lookup for each build.
  (first, last) = (settings.first_build, settings.last_build)
  var tallies = List.filled(settings.build_count(), Tally {})
  for row in @tallies.all().from((hunt_id, first)).through((hunt_id, last)) {
    invariant every build in first..=last {
      _rest.rows_left().get((hunt_id, build)) is not none
        or tallies[build - first] == @stored_tally(hunt_id, build)
    }

    tallies[row.key().1 - first] = row.value()
  }

  tallies
}

pub fn State.findings_of(self, hunt_id: Str, settings: Settings) -> Findings {
  claim result.tallies == @tallies_of(hunt_id, settings)
  claim result.has_several_consoles == @is_shared(hunt_id)
  claim every build in settings.first_build..=settings.last_build {
    result.votes[build - settings.first_build] == @stored_vote(hunt_id, build)
  }

  (first, last) = (settings.first_build, settings.last_build)
  var votes = List.filled(settings.build_count(), Vote {})
  for row in @votes.all().from((hunt_id, first)).through((hunt_id, last)) {
    invariant every build in first..=last {
      _rest.rows_left().get((hunt_id, build)) is not none
        or votes[build - first] == @stored_vote(hunt_id, build)
    }

    votes[row.key().1 - first] = row.value()
  }

  Findings {
    tallies: @tallies_of(hunt_id, settings),
    votes,
    has_several_consoles: @has_several_consoles(hunt_id),
  }
}

// Returns whether the console rejects each of the hunt's builds, oldest first.
pub fn State.rejected_by(self, hunt_id: Str, settings: Settings, console: Str) -> List<Bool> {
  claim result.size == settings.build_count()
  claim every build in settings.first_build..=settings.last_build {
    result[build - settings.first_build] == @is_rejected(hunt_id, build, console)
  }

  // Listing the keys is quicker than walking the rows, and a console may reject every build.
  keys = @ballots.all_with_key(it => it.rejecter, (hunt_id, console)).keys()
  var rejected = List.filled(settings.build_count(), false)
  for done, key in keys {
    invariant every build in settings.first_build..=settings.last_build {
      rejected[build - settings.first_build] == keys[..done].has((hunt_id, build, console))
    }

    rejected[key.1 - settings.first_build] = true
  }

  rejected
}

// Counts the console's trials of the build that aren't set aside, whether they're running, expired
// or reported.
pub fn State.trial_count(self, hunt_id: Str, build: Int, console: Str) -> Size {
  if @excludes_console(hunt_id, console) { return 0 }
  count_attempts(@trials, hunt_id, build, console)
}

// Like `trial_count`, but the console may be excluded.
fn count_attempts(trials: Trials, hunt_id: Str, build: Int, console: Str) -> Size {
  spec counted = trials.rows_with(it => it.attempt, (hunt_id, build, console))
  claim result == min(counted.size(), 1 << 50)
  claim every id: Text {
    (counted.get(id) is not none)
      == (trials.row(id) is some(trial)
        and trial.hunt == hunt_id
        and trial.build == build
        and trial.console == console
        and not trial.has_own_exclusion)
  }

  trials.count_by(it => it.attempt, (hunt_id, build, console))
}

// Whether the console may be handed the build: the hunt is open, the build is in its range, is
// usable or in doubt and has no crash before it, and the console doesn't reject it and isn't
// excluded.
pub spec fn State.may_be_handed(self, hunt_id: Str, build: Int, console: Str) -> Bool {
  hunt = @hunts.row(hunt_id) else return false
  vote = @stored_vote(hunt_id, build)
  hunt.closed_at is none
    and hunt.settings.first_build <= build <= hunt.settings.last_build
    and (vote.is_usable() or vote.is_in_doubt())
    and not @is_rejected(hunt_id, build, console)
    and not @excludes_console(hunt_id, console)
    and not @is_ruled_out(hunt_id, hunt.settings, build)
}

// The same test, for the rules to run on each new trial.
fn State.allows_new_trial(self, hunt_id: Str, build: Int, console: Str) -> Bool {
  claim result == @may_be_handed(hunt_id, build, console)

  hunt = @hunts.get(hunt_id) else return false
  settings = hunt.settings
  if hunt.closed_at is not none or not settings.first_build <= build <= settings.last_build {
    return false
  }

  for row in @tallies.all().from((hunt_id, settings.first_build)).before((hunt_id, build)) {
    if row.value().crashes > 0 {
      prove @stored_tally(hunt_id, row.key().1).crashes > 0
      return false
    }
  }

  if @excludes_console(hunt_id, console) { return false }
  vote = @votes.get((hunt_id, build)) else Vote {}
  vote.allows_trials() and not is_rejection(@ballots.get((hunt_id, build, console)) else Tally {})
}
