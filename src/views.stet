// The bodies of the replies.
import json { Json }
import ./evidence { Outcome }
import ./trial { Trial }

pub data TrialView {
  id: Text,
  hunt: Text,
  build: Int,
  console: Text,
  claimed_at: Moment,
  expires_at: Moment,
  outcome: Outcome?,
  reported_at: Moment?,
}

pub TrialView is Json { writes_null = true }

pub fn trial_view(id: Str, trial: Trial) -> TrialView {
  TrialView {
    id,
    hunt: trial.hunt,
    build: trial.build,
    console: trial.console,
    claimed_at: trial.claimed_at,
    expires_at: trial.expires_at,
    outcome: trial.report?.outcome,
    reported_at: trial.report?.reported_at,
  }
}
