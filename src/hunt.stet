// A hunt, and the settings that an engineer opens it with.
import json { Json }

pub const max_builds = 5000

pub type Title = Text where 1 <= it.char_count() <= 200

// Every JSON reader can hold 15 digits exactly.
pub type Build = Int where 0 <= it <= 999_999_999_999_999

// A probability that is neither impossible nor certain.
pub type Chance = F64 where 0.000001 <= it <= 0.999999, "must be 0.000001 to 0.999999"

pub type TrialSeconds = Int where 1 <= it <= 30 * 24 * 3600

pub data Settings is Json {
  title: Title,
  first_build: Build,
  last_build: Build,
  crash_rate: Chance,                  // A rough guess at how often a trial of a bad build crashes.
  confidence: Chance = 0.95,           // How likely a suspect has to be for the hunt to name it.
  trial_seconds: TrialSeconds = 3600,  // How long a trial with no result counts as running.
}
  where first_build <= last_build, "last_build can't be before first_build",
    last_build - first_build < max_builds, "a hunt can have at most 5000 builds"

pub fn Settings.build_count(self) -> Size { @last_build - @first_build + 1 }

pub data Hunt { settings: Settings, opened_at: Moment, closed_at: Moment? = none }
