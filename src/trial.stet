// One console's try of one build.
import server/store
import ./evidence { Outcome }
import ./hunt { Build }

pub type ConsoleName = Text where 1 <= it.char_count() <= 100

pub data Report { outcome: Outcome, reported_at: Moment }

pub data Trial {
  hunt: Text,
  build: Build,
  console: ConsoleName,
  claimed_at: Moment,
  expires_at: Moment,  // From then on, other trials are no longer planned around this one.
  report: Report? = none,

  // A copy of `State.has_own_exclusion`, for the indexes. It's false if only the trial's console is
  // excluded, so ask `State.is_set_aside` whether the trial counts.
  has_own_exclusion: Bool = false,
}

// Saved trials have the field under its first name.
Trial is store.Row { has_own_exclusion as "is_excluded" }
