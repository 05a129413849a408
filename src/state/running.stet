// Which of a hunt's trials are running.
part of state

// Whether the trial is one of this hunt's, has no result, hasn't expired and isn't set aside.
pub spec fn State.is_running(self, id: Str, hunt_id: Str, now: Moment) -> Bool {
  @trials.row(id) is some(trial)
    and trial.hunt == hunt_id
    and trial.report is none
    and now < trial.expires_at
    and not @is_set_aside(trial)
}

// Returns the ids of the hunt's running trials.
pub fn State.running_ids(self, hunt_id: Str, now: Moment) -> List<Text> {
  claim every id: Text { result.has(id) == @is_running(id, hunt_id, now) }

  // The store's claims don't say that a walk of an index gives each row just once.
  tested claim result.all_distinct(id => id)

  ids = @awaited_ids(hunt_id, now)

  // Most hunts have no exclusions, and needn't read each trial.
  if @exclusions.count_by(it => it.hunt, hunt_id) == 0 { return ids }
  ids.filter(id => @trials.get(id) is some(trial) and not @is_set_aside(trial))
}

// Like `running_ids`, but with the trials of excluded consoles too.
fn State.awaited_ids(self, hunt_id: Str, now: Moment) -> List<Text> {
  claim every id: Text { result.has(id) == @is_awaited(id, hunt_id, now) }

  ids = @trials.all_by(it => it.awaited).under(hunt_id).after((hunt_id, now)).keys()
  prove every id in ids { @is_awaited(id, hunt_id, now) }
  prove every id: Text {
    if @is_awaited(id, hunt_id, now) and @trials.row(id) is some(trial) {
      @trials.rows_with(it => it.awaited, (hunt_id, trial.expires_at)).get(id) is not none
    }
  }

  prove every id: Text {
    if @is_awaited(id, hunt_id, now) { ids.has(id) }
  }

  ids
}

spec fn State.is_awaited(self, id: Str, hunt_id: Str, now: Moment) -> Bool {
  @trials.row(id) is some(trial)
    and trial.hunt == hunt_id
    and trial.report is none
    and now < trial.expires_at
    and not trial.has_own_exclusion
}

// Returns how many trials are running on each of the hunt's builds, oldest first.
pub fn State.running_by_build(self, hunt_id: Str, settings: Settings, now: Moment) -> List<Size> {
  claim result.size == settings.build_count()
  claim result.sum() == @running_ids(hunt_id, now).size
  claim every position in 0..result.size {
    result[position] == @running_ids(hunt_id, now)
      .count(id => @trials.row(id)?.build == settings.first_build + position)
  }

  var running = List.filled(settings.build_count(), Size(0))
  ids = @running_ids(hunt_id, now)
  for done, id in ids {
    invariant running.sum() == done
    invariant every position in 0..running.size {
      running[position] == ids[..done].count(
        earlier => @trials.row(earlier)?.build == settings.first_build + position
      )
    }

    trial = @trials.get(id) else panic("an index only lists rows that exist")
    running[trial.build - settings.first_build] += 1
  }

  running
}
