// An engineer's decision that some of a hunt's trials shouldn't count.
import ./trial { ConsoleName }

// A trial by its id, or all of a console's trials in the hunt.
pub type Target = trial(Text) | console(ConsoleName)

pub type Reason = Text where 1 <= it.char_count() <= 500

pub data Exclusion {
  hunt: Text,
  target: Target,
  reason: Reason,
  made_at: Moment,
  lifted_at: Moment? = none,
}

pub fn Exclusion.stands(self) -> Bool { @lifted_at is none }
