// Which consoles have claimed trials in a hunt.
part of state

// Whether two consoles have claimed trials in the hunt that aren't set aside.
pub spec fn State.is_shared(self, hunt_id: Str) -> Bool {
  any id: Text, other_id: Text {
    @trials.row(id) is some(trial)
      and @trials.row(other_id) is some(other)
      and trial.hunt == hunt_id
      and other.hunt == hunt_id
      and trial.console != other.console
      and not @is_set_aside(trial)
      and not @is_set_aside(other)
  }
}

fn State.has_several_consoles(self, hunt_id: Str) -> Bool {
  claim result == @is_shared(hunt_id)

  // No name is empty, so they all come after "".
  prove every id: Text {
    if @trials.row(id) is some(trial) and trial.hunt == hunt_id and not @is_set_aside(trial) {
      @is_claim_after(id, hunt_id, "")
    }
  }

  first = @counted_trial_after(hunt_id, "") else return false
  @counted_trial_after(hunt_id, first.console) is not none
}

// Returns a trial that isn't set aside, from the next console in order of name that has one. It
// steps over an excluded console's trials all at once.
fn State.counted_trial_after(self, hunt_id: Str, start: Str) -> Trial? {
  claim if result is some(found) {
    not @is_set_aside(found) and any id: Text {
      @trials.row(id) == found and @is_claim_after(id, hunt_id, start)
    }
  }

  claim every id: Text {
    if @trials.row(id) is some(trial)
        and @is_claim_after(id, hunt_id, start)
        and not @is_set_aside(trial) {
      result is some(found) and found.console <= trial.console
    }
  }

  var passed: Text = start
  loop {
    invariant passed >= start
    invariant every id: Text {
      if @trials.row(id) is some(trial)
          and @is_claim_after(id, hunt_id, start)
          and not @is_set_aside(trial) {
        @is_claim_after(id, hunt_id, passed)
      }
    }

    next = try @claim_after(hunt_id, passed)
    if not @is_set_aside(next) { return next }
    passed = next.console
  }
}

// Like `counted_trial_after`, but the trial may be an excluded console's.
fn State.claim_after(self, hunt_id: Str, start: Str) -> Trial? {
  claim if result is some(found) {
    any id: Text {
      @trials.row(id) == found and @is_claim_after(id, hunt_id, start)
    }
  }

  claim every id: Text {
    if @trials.row(id) is some(trial) and @is_claim_after(id, hunt_id, start) {
      result is some(found) and found.console <= trial.console
    }
  }

  id = try first_claim_after(@trials, hunt_id, start).first()
  found = @trials.get(id) else panic("an index only lists rows that exist")
  if found.hunt == hunt_id { found } else { none }
}

// Returns the id that comes next in the `claimer` index, which may be of a later hunt. The prover
// only follows the index's order if the walk isn't narrowed to one hunt.
fn first_claim_after(trials: Trials, hunt_id: Str, start: Str) -> List<Text> {
  claim every id in result {
    trials.row(id) is some(found)
      and not found.is_excluded
      and (found.hunt, found.console) > (hunt_id, start)
  }

  claim every id: Text {
    if trials.row(id) is some(trial)
        and not trial.is_excluded
        and (trial.hunt, trial.console) > (hunt_id, start) {
      result.size == 1
        and trials.row(result[0]) is some(found)
        and (found.hunt, found.console) <= (trial.hunt, trial.console)
    }
  }

  trials.all_by(it => it.claimer).after((hunt_id, start)).limit(1).keys()
}

// Whether the trial is in the hunt, no exclusion names it, and its console's name is after `start`.
spec fn State.is_claim_after(self, id: Str, hunt_id: Str, start: Str) -> Bool {
  @trials.row(id) is some(trial)
    and trial.hunt == hunt_id
    and not trial.is_excluded
    and trial.console > start
}

// Returns up to `limit` of the consoles that have claimed trials in the hunt, in order of name and
// from the first that comes after `start`.
pub fn State.consoles_after(self, hunt_id: Str, start: Str, limit: Size) -> List<Text> {
  var names = List<Text>()
  while names.size < limit {
    later =
      @trials.all_by(it => it.console).under(hunt_id).after((hunt_id, names.last() else start))
    trial = later.limit(1).values().first() else break
    names.push(trial.console)
  }

  names
}
