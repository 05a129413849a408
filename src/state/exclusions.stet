// What the standing exclusions set aside.
part of state

// Whether a standing exclusion names this trial itself, as opposed to its console.
pub fn State.has_own_exclusion(self, id: Str) -> Bool {
  claim result == any exclusion_id: Text {
    @exclusions.row(exclusion_id) is some(Exclusion { target: :trial(named), lifted_at: none, .. })
      and named == id
  }

  @exclusions.count_by(it => it.trial, id) > 0
}

pub fn State.excludes_console(self, hunt_id: Str, console: Str) -> Bool {
  claim result == any id: Text {
    @exclusions.row(id) is some(Exclusion { hunt, target: :console(name), lifted_at: none, .. })
      and hunt == hunt_id
      and name == console
  }

  @exclusions.count_by(it => it.console, (hunt_id, console)) > 0
}

// Whether an exclusion of just this trial or console stands.
pub fn State.excludes(self, hunt_id: Str, target: Target) -> Bool {
  match target {
    :trial(id) => @has_own_exclusion(id)
    :console(name) => @excludes_console(hunt_id, name)
  }
}

// Whether the trial counts for nothing, for either reason. A console's trials aren't marked one by
// one, since it may have more than one change can write.
pub fn State.is_set_aside(self, trial: Trial) -> Bool {
  trial.has_own_exclusion or @excludes_console(trial.hunt, trial.console)
}
