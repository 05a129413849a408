// One console's try of one build.
import ./hunt { Build }

pub type ConsoleName = Text where 1 <= it.char_count() <= 100

pub data Trial {
  hunt: Text,
  build: Build,
  console: ConsoleName,
  claimed_at: Moment,
  expires_at: Moment,  // From then on, other trials are no longer planned around this one.
}
