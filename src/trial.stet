// One console's try of one build.
import ./evidence { Outcome }
import ./hunt { Build }

pub type ConsoleName = Text where 1 <= it.char_count() <= 100

pub data Report { outcome: Outcome, reported_at: Moment }

pub data Trial {
  hunt: Text,
  build: Build,
  console: ConsoleName,
  claimed_at: Moment,
  expires_at: Moment,  // From then on, other trials are no longer planned around this one.
  report: Report? = none,
  is_excluded: Bool = false,  // Whether a standing exclusion names this trial itself.
}
