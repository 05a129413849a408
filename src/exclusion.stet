// An engineer's decision that some of a hunt's trials shouldn't count.

pub type Reason = Text where 1 <= it.char_count() <= 500

pub data Exclusion {
  hunt: Text,
  trial: Text,
  reason: Reason,
  made_at: Moment,
  lifted_at: Moment? = none,
}

pub fn Exclusion.stands(self) -> Bool { @lifted_at is none }
