// The bodies of the replies.
import error
import format { Flat }
import json { Json }
import ./evidence { Outcome, Tally, builds_remaining, earliest_crash, total }
import ./exclusion { Exclusion }
import ./findings { Findings }
import ./hunt { Hunt, Settings }
import ./odds
import ./state { State }
import ./suspects { Status, Suspect }
import ./trial { Trial }

pub data TrialView {
  id: Text,
  hunt: Text,
  build: Int,
  console: Text,
  claimed_at: Moment,
  expires_at: Moment,
  outcome: Outcome?,
  reported_at: Moment?,
  set_aside: Bool,
}

pub TrialView is Json { writes_null = true }

pub fn trial_view(state: State, id: Str, trial: Trial) -> TrialView {
  // A console tries this build, and sends its result under this id.
  claim result.id == id and result.build == trial.build and result.outcome == trial.report?.outcome
  claim result.set_aside
    == (trial.has_own_exclusion or state.excludes_console(trial.hunt, trial.console))

  TrialView {
    id,
    hunt: trial.hunt,
    build: trial.build,
    console: trial.console,
    claimed_at: trial.claimed_at,
    expires_at: trial.expires_at,
    outcome: trial.report?.outcome,
    reported_at: trial.report?.reported_at,
    set_aside: state.is_set_aside(trial),
  }
}

pub data ExclusionView {
  id: Text,
  hunt: Text,
  trial: Text?,
  console: Text?,
  reason: Text,
  made_at: Moment,
  lifted_at: Moment?,
}

pub ExclusionView is Json { writes_null = true }

pub fn exclusion_view(id: Str, exclusion: Exclusion) -> ExclusionView {
  ExclusionView {
    id,
    hunt: exclusion.hunt,
    trial: if exclusion.target is :trial(trial) { some(trial) } else { none },
    console: if exclusion.target is :console(name) { some(name) } else { none },
    reason: exclusion.reason,
    made_at: exclusion.made_at,
    lifted_at: exclusion.lifted_at,
  }
}

pub data HuntView {
  id: Text,
  settings: Flat<Settings>,
  opened_at: Moment,
  closed_at: Moment?,
  status: Status,
}

pub HuntView is Json { writes_null = true }

fn HuntView.new(id: Str, hunt: Hunt, status: Status) -> HuntView {
  HuntView {
    id,
    settings: Flat(hunt.settings),
    opened_at: hunt.opened_at,
    closed_at: hunt.closed_at,
    status,
  }
}

pub fn hunt_view(state: State, id: Str, hunt: Hunt) -> HuntView {
  claim result.id == id
    and result.settings.value == hunt.settings
    and result.closed_at == hunt.closed_at
  claim result.status
    == suspects.outlook(hunt.settings, state.findings_of(id, hunt.settings)).status

  HuntView(id, hunt, suspects.outlook(hunt.settings, state.findings_of(id, hunt.settings)).status)
}

pub data HuntReport {
  hunt: Flat<HuntView>,
  results: Tally,
  results_set_aside: Int,
  running: Int,
  earliest_crash: Int?,
  estimated_crash_rate: F64,
  suspect_count: Int,
  suspects: List<SuspectView>,  // the likeliest first
}

pub data SuspectView {
  first_build: Int,
  last_build: Int,
  probability: F64,
  builds_in_doubt: Int,
  evidence: Evidence,
}

pub data Evidence {
  previous_build: Tally?,  // Its passes suggest that the crash began no earlier.
  own_builds: Tally,       // A crash here shows that it began no later.
  later_builds: Tally,     // These show how often a bad build crashes.
}

pub Evidence is Json { writes_null = true }
pub HuntReport is Json { writes_null = true }

pub fn hunt_report(state: State, id: Str, max_suspects: Size, now: Moment) -> HuntReport {
  claim succeeds == (state.hunts.row(id) is not none)
  claim if succeeds and state.hunts.row(id) is some(hunt) {
    settings = hunt.settings
    findings = state.findings_of(id, settings)
    outlook = suspects.outlook(settings, findings)
    result.hunt.value.status == outlook.status
      and result.suspect_count == outlook.suspects.size
      and result.suspects.size == min(outlook.suspects.size, max_suspects)
      and every rank, shown in result.suspects {
        shown.shows(outlook.suspects[rank], settings, findings)
      }
  }

  claim if succeeds and state.hunts.row(id) is some(hunt) {
    tallies = state.tallies_of(id, hunt.settings)
    result.results.is_total_of(tallies)
      and result.running == state.running_ids(id, now).size
      and identical(
        result.estimated_crash_rate,
        odds.estimated_rate(hunt.settings.crash_rate, tallies),
      )
  }

  claim if succeeds and state.hunts.row(id) is some(hunt) {
    (result.earliest_crash is none) == (result.results.crashes == 0)
      and every build in hunt.settings.first_build..=hunt.settings.last_build {
        (result.earliest_crash == build)
          == (state.stored_tally(id, build).crashes > 0
            and not state.is_ruled_out(id, hunt.settings, build))
      }
  }

  // An engineer is never shown a culprit with no crash in its evidence, or below their confidence.
  claim if succeeds
      and result.hunt.value.status is :found
      and result.suspects.first() is some(culprit) {
    culprit.evidence.own_builds.crashes > 0
      and culprit.probability >= result.hunt.value.settings.value.confidence
  }

  // Once a second console has come, no hunt ends on one console's word that a build can't be run.
  claim if succeeds
      and state.is_shared(id)
      and result.hunt.value.status is :found | :stuck
      and result.suspects.first() is some(leader) {
    every build in leader.first_build..=leader.last_build {
      vote = state.stored_vote(id, build)
      vote.is_usable() or vote.rejections >= 2 or state.stored_tally(id, build).crashes > 0
    }
  }

  hunt = error.found(state.hunts.get(id))
  settings = hunt.settings
  findings = state.findings_of(id, settings)
  tallies = findings.tallies
  outlook = suspects.outlook(settings, findings)
  results = total(tallies)
  reported = Outcome.all.sum(outcome => state.trials.count_by(it => it.outcome, (id, outcome.name)))
  HuntReport {
    hunt: Flat(HuntView(id, hunt, outlook.status)),
    results,
    results_set_aside: reported - results.runs() - results.unusable,
    running: state.running_by_build(id, settings, now).sum(),
    earliest_crash: earliest_crash(tallies).map(position => settings.first_build + position),
    estimated_crash_rate: odds.estimated_rate(settings.crash_rate, tallies),
    suspect_count: outlook.suspects.size,
    suspects: outlook.suspects.first_items(max_suspects)
      .map(suspect => suspect_view(settings, findings, suspect)),
  }
}

// Whether this gives the suspect's builds by their numbers, with its probability and its evidence.
spec fn SuspectView.shows(self, suspect: Suspect, settings: Settings, findings: Findings) -> Bool {
  Findings { tallies, votes, .. } = findings
  first = @first_build - settings.first_build
  last = @last_build - settings.first_build
  0 <= first <= last < tallies.size
    and first == suspect.first
    and last == suspect.last
    and identical(@probability, suspect.probability)
    and @builds_in_doubt == votes[first..last + 1].count(vote => vote.is_in_doubt())
    and @evidence.previous_build == (if first == 0 { none } else { some(tallies[first - 1]) })
    and @evidence.own_builds.is_total_of(tallies[first..last + 1])
    and @evidence.later_builds.is_total_of(tallies[last + 1..])
}

fn suspect_view(settings: Settings, findings: Findings, suspect: Suspect) -> SuspectView {
  claim if suspect.first <= suspect.last { result.shows(suspect, settings, findings) }

  // This follows from the claim above. But without it, the proof in `hunt_report` that a culprit
  // shows a crash takes a long search.
  claim if suspect.first <= suspect.last < findings.tallies.size {
    result.evidence.own_builds.crashes >= findings.tallies[suspect.last].crashes
  }

  Findings { tallies, votes, .. } = findings
  SuspectView {
    first_build: settings.first_build + suspect.first,
    last_build: settings.first_build + suspect.last,
    probability: suspect.probability,
    builds_in_doubt: votes[suspect.first..suspect.last + 1].count(vote => vote.is_in_doubt()),
    evidence: Evidence {
      previous_build: tallies[..suspect.first].last(),
      own_builds: total(tallies[suspect.first..suspect.last + 1]),
      later_builds: total(tallies[suspect.last + 1..]),
    },
  }
}

pub data BuildList is Json { builds: List<BuildView> }

pub data BuildView {
  build: Int,
  probability: F64,
  ruled_out: Bool,
  usable: Bool,
  in_doubt: Bool,
  results: Tally,
  running: Int,
}

pub fn build_list(state: State, id: Str, now: Moment) -> BuildList {
  claim succeeds == (state.hunts.row(id) is not none)
  claim if succeeds and state.hunts.row(id) is some(hunt) {
    result.builds.size == hunt.settings.last_build - hunt.settings.first_build + 1
      and every position, shown in result.builds {
        shown.build == hunt.settings.first_build + position
          and shown.results == state.stored_tally(id, shown.build)
          and shown.usable == state.stored_vote(id, shown.build).is_usable()
          and shown.in_doubt == state.stored_vote(id, shown.build).is_in_doubt()
          and shown.ruled_out == state.is_ruled_out(id, hunt.settings, shown.build)
          and if shown.ruled_out { shown.probability == 0.0 } else { shown.probability > 0.0 }
      }
  }

  claim if succeeds and state.hunts.row(id) is some(hunt) {
    probabilities =
      odds.probabilities(hunt.settings.crash_rate, state.tallies_of(id, hunt.settings))
    running = state.running_ids(id, now)
    every position, shown in result.builds {
      shown.probability == probabilities[position]
        and shown.running == running.count(trial => state.trials.row(trial)?.build == shown.build)
    }
  }

  settings = error.found(state.hunts.get(id)).settings
  Findings { tallies, votes, .. } = state.findings_of(id, settings)
  probabilities = odds.probabilities(settings.crash_rate, tallies)
  running = state.running_by_build(id, settings, now)
  remaining = builds_remaining(tallies)
  builds = List.filled_by(tallies.size, position => BuildView {
    build: settings.first_build + position,
    probability: probabilities[position],
    ruled_out: position >= remaining,
    usable: votes[position].is_usable(),
    in_doubt: votes[position].is_in_doubt(),
    results: tallies[position],
    running: running[position],
  })

  BuildList { builds }
}

// So that an engineer can judge the console, `results` and `earliest_crash` include what's set
// aside.
pub data ConsoleView {
  console: Text,
  excluded: Bool,
  running: Int,
  results: Tally,
  results_set_aside: Int,
  earliest_crash: Int?,
}

pub ConsoleView is Json { writes_null = true }

pub fn console_views(state: State, hunt_id: Str, names: [Text], now: Moment) -> List<ConsoleView> {
  running = state.trials.get_all(state.running_ids(hunt_id, now))
  names.map(name => {
    results = Tally {
      passes: count_outcome(state, hunt_id, name, :pass),
      crashes: count_outcome(state, hunt_id, name, :crash),
      unusable: count_outcome(state, hunt_id, name, :unusable),
    }

    excluded = state.excludes_console(hunt_id, name)
    crashes = state.trials.all_by(it => it.crash).under((hunt_id, name))
    ConsoleView {
      console: name,
      excluded,
      running: running.count(((_, trial)) => trial.console == name),
      results,
      results_set_aside: if excluded {
        results.runs() + results.unusable
      } else {
        state.trials.count_by(it => it.excluded_result, (hunt_id, name))
      },
      earliest_crash: crashes.limit(1).values().first()?.build,
    }
  })
}

fn count_outcome(state: State, hunt_id: Str, console: Str, outcome: Outcome) -> Size {
  state.trials.count_by(it => it.console_outcome, (hunt_id, console, outcome.name))
}
