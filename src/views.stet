// The bodies of the replies.
import error
import format { Flat }
import json { Json }
import ./evidence { Outcome, Tally, suspect_count, total }
import ./hunt { Hunt, Settings }
import ./odds
import ./state { State }
import ./suspects { Status, Suspect }
import ./trial { Trial }

pub data TrialView {
  id: Text,
  hunt: Text,
  build: Int,
  console: Text,
  claimed_at: Moment,
  expires_at: Moment,
  outcome: Outcome?,
  reported_at: Moment?,
}

pub TrialView is Json { writes_null = true }

pub fn trial_view(id: Str, trial: Trial) -> TrialView {
  TrialView {
    id,
    hunt: trial.hunt,
    build: trial.build,
    console: trial.console,
    claimed_at: trial.claimed_at,
    expires_at: trial.expires_at,
    outcome: trial.report?.outcome,
    reported_at: trial.report?.reported_at,
  }
}

pub data HuntView {
  id: Text,
  settings: Flat<Settings>,
  opened_at: Moment,
  closed_at: Moment?,
  status: Status,
}

pub HuntView is Json { writes_null = true }

pub fn hunt_view(state: State, id: Str, hunt: Hunt) -> HuntView {
  outlook = suspects.outlook(hunt.settings, state.tallies_of(id, hunt.settings))
  HuntView {
    id,
    settings: Flat(hunt.settings),
    opened_at: hunt.opened_at,
    closed_at: hunt.closed_at,
    status: outlook.status,
  }
}

pub data HuntReport {
  hunt: Flat<HuntView>,
  results: Tally,
  running: Int,
  earliest_crash: Int?,
  estimated_crash_rate: F64,
  suspect_count: Int,
  suspects: List<SuspectView>,  // the likeliest first
}

pub data SuspectView { first_build: Int, last_build: Int, probability: F64, evidence: Evidence }

pub data Evidence {
  previous_build: Tally?,  // Its passes suggest that the crash began no earlier.
  own_builds: Tally,       // A crash here shows that it began no later.
  later_builds: Tally,     // These show how often a bad build crashes.
}

pub Evidence is Json { writes_null = true }
pub HuntReport is Json { writes_null = true }

pub fn hunt_report(state: State, id: Str, max_suspects: Size, now: Moment) -> HuntReport {
  hunt = error.found(state.hunts.get(id))
  settings = hunt.settings
  tallies = state.tallies_of(id, settings)
  ranked = suspects.outlook(settings, tallies).suspects
  HuntReport {
    hunt: Flat(hunt_view(state, id, hunt)),
    results: total(tallies),
    running: state.running_by_build(id, settings, now).sum(),
    earliest_crash: tallies
      .find_where(tally => tally.crashes > 0)
      .map(position => settings.first_build + position),
    estimated_crash_rate: odds.estimated_rate(settings.crash_rate, tallies),
    suspect_count: ranked.size,
    suspects: ranked.first_items(max_suspects)
      .map(suspect => suspect_view(settings, tallies, suspect)),
  }
}

fn suspect_view(settings: Settings, tallies: [Tally], suspect: Suspect) -> SuspectView {
  SuspectView {
    first_build: settings.first_build + suspect.first,
    last_build: settings.first_build + suspect.last,
    probability: suspect.probability,
    evidence: Evidence {
      previous_build: tallies[..suspect.first].last(),
      own_builds: total(tallies[suspect.first..suspect.last + 1]),
      later_builds: total(tallies[suspect.last + 1..]),
    },
  }
}

pub data BuildList is Json { builds: List<BuildView> }

pub data BuildView {
  build: Int,
  probability: F64,
  ruled_out: Bool,
  usable: Bool,
  results: Tally,
  running: Int,
}

pub fn build_list(state: State, id: Str, now: Moment) -> BuildList {
  settings = error.found(state.hunts.get(id)).settings
  tallies = state.tallies_of(id, settings)
  probabilities = odds.probabilities(settings.crash_rate, tallies)
  running = state.running_by_build(id, settings, now)
  remaining = suspect_count(tallies)
  builds = List.filled_by(tallies.size, position => BuildView {
    build: settings.first_build + position,
    probability: probabilities[position],
    ruled_out: position >= remaining,
    usable: tallies[position].is_usable(),
    results: tallies[position],
    running: running[position],
  })

  BuildList { builds }
}
