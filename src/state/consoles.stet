// Which consoles have claimed trials in a hunt.
part of state

// Whether two consoles have claimed trials in the hunt that aren't set aside.
pub spec fn State.is_shared(self, hunt_id: Str) -> Bool {
  any id: Text, other_id: Text {
    @trials.row(id) is some(trial)
      and @trials.row(other_id) is some(other)
      and trial.hunt == hunt_id
      and other.hunt == hunt_id
      and trial.console != other.console
      and not @is_set_aside(trial)
      and not @is_set_aside(other)
  }
}

fn State.has_several_consoles(self, hunt_id: Str) -> Bool {
  claim result == @is_shared(hunt_id)

  // No name is empty, so they all come after "".
  prove every id: Text {
    if @trials.row(id) is some(trial) { trial.console > "" }
  }

  first = @next_counted_console(hunt_id, "") else return false
  @next_counted_console(hunt_id, first) is not none
}

// Returns the first console after `start`, in order of name, that has a trial in the hunt that
// isn't set aside. It steps over an excluded console's trials all at once.
fn State.next_counted_console(self, hunt_id: Str, start: Str) -> Text? {
  claim if result is some(console) {
    console > start and any id: Text {
      @trials.row(id) is some(trial)
        and trial.hunt == hunt_id
        and trial.console == console
        and not @is_set_aside(trial)
    }
  }

  claim every id: Text {
    if @trials.row(id) is some(trial)
        and trial.hunt == hunt_id
        and trial.console > start
        and not @is_set_aside(trial) {
      result is some(console) and console <= trial.console
    }
  }

  var passed: Text = start
  loop {
    invariant passed >= start
    invariant every id: Text {
      if @trials.row(id) is some(trial)
          and trial.hunt == hunt_id
          and trial.console > start
          and not @is_set_aside(trial) {
        trial.console > passed
      }
    }

    id = try step_claimer_index(@trials, hunt_id, passed).first()
    next = @trials.get(id) else panic("an index only lists rows that exist")
    if next.hunt != hunt_id { return none }
    if not @is_set_aside(next) { return next.console }
    passed = next.console
  }
}

// Returns the id that comes next in the `claimer` index, which may be of a later hunt. The prover
// only follows the index's order if the walk isn't narrowed to one hunt.
fn step_claimer_index(trials: Trials, hunt_id: Str, start: Str) -> List<Text> {
  claim every id in result {
    trials.row(id) is some(found)
      and not found.has_own_exclusion
      and (found.hunt, found.console) > (hunt_id, start)
  }

  claim every id: Text {
    if trials.row(id) is some(trial)
        and not trial.has_own_exclusion
        and (trial.hunt, trial.console) > (hunt_id, start) {
      result.size == 1
        and trials.row(result[0]) is some(found)
        and (found.hunt, found.console) <= (trial.hunt, trial.console)
    }
  }

  trials.all_by(it => it.claimer).after((hunt_id, start)).limit(1).keys()
}

// Returns up to `limit` of the consoles that have claimed trials in the hunt, in order of name and
// from the first that comes after `start`.
pub fn State.consoles_after(self, hunt_id: Str, start: Str, limit: Size) -> List<Text> {
  var names = List<Text>()
  while names.size < limit {
    later =
      @trials.all_by(it => it.console).under(hunt_id).after((hunt_id, names.last() else start))
    trial = later.limit(1).values().first() else break
    names.push(trial.console)
  }

  names
}
