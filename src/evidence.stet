// What the trials of a hunt have shown. Only counts are kept, so the order of the results can't
// matter.
//
// A hunt's evidence is a list with a Tally for each of its builds, oldest first. Here, and in the
// modules that reason about that list, a build is named by its position in it.
import json { Json }

pub type Outcome = pass | crash | unusable

// How many of a build's trials ended in each way.
pub data Tally is Json { passes: Size = 0, crashes: Size = 0, unusable: Size = 0 }

pub fn Tally.with_outcome(self, outcome: Outcome) -> Tally {
  claim result.passes == @passes + if outcome is :pass { 1 } else { 0 }
  claim result.crashes == @crashes + if outcome is :crash { 1 } else { 0 }
  claim result.unusable == @unusable + if outcome is :unusable { 1 } else { 0 }

  match outcome {
    :pass => Tally { ..self, passes: @passes + 1 }
    :crash => Tally { ..self, crashes: @crashes + 1 }
    :unusable => Tally { ..self, unusable: @unusable + 1 }
  }
}

// Takes the results in `lost` out, which have to be in it, and adds those in `gained`.
pub fn Tally.replacing(self, lost: Tally, gained: Tally) -> Tally {
  Tally {
    passes: @passes - lost.passes + gained.passes,
    crashes: @crashes - lost.crashes + gained.crashes,
    unusable: @unusable - lost.unusable + gained.unusable,
  }
}

pub proof fn order_is_ignored(tally: Tally, a: Outcome, b: Outcome) {
  require tally.passes + tally.crashes + tally.unusable < 1 << 55  // No count overflows.

  claim tally.with_outcome(a).with_outcome(b) == tally.with_outcome(b).with_outcome(a)
}

// How many trials ran the build, and so are evidence.
pub fn Tally.runs(self) -> Int { @passes + @crashes }

pub spec fn Tally.is_total_of(self, tallies: [Tally]) -> Bool {
  @passes == tallies.sum(tally => tally.passes)
    and @crashes == tallies.sum(tally => tally.crashes)
    and @unusable == tallies.sum(tally => tally.unusable)
}

pub fn total(tallies: [Tally]) -> Tally {
  claim result.is_total_of(tallies)

  Tally {
    passes: tallies.sum(tally => tally.passes),
    crashes: tallies.sum(tally => tally.crashes),
    unusable: tallies.sum(tally => tally.unusable),
  }
}

// Returns the builds from `first` up to, but not including, `end`.
pub fn builds_in(first: Size, end: Size) -> List<Size> {
  claim every build in result { first <= build < end }
  claim every build in first..end { result.has(build) }

  List.filled_by(end - first, offset => Size(first + offset))
}

pub spec fn has_crash_before(tallies: [Tally], build: Int) -> Bool {
  any earlier in 0..tallies.size { earlier < build and tallies[earlier].crashes > 0 }
}

// Returns the earliest build that has crashed.
pub fn earliest_crash(tallies: [Tally]) -> Size? { tallies.find_where(tally => tally.crashes > 0) }

// Returns how many builds remain, which means that they aren't ruled out. They are the first ones
// in the list.
pub fn builds_remaining(tallies: [Tally]) -> Size {
  claim result <= tallies.size
  claim every build in 0..tallies.size { (build >= result) == has_crash_before(tallies, build) }

  crash = earliest_crash(tallies) else return tallies.size
  crash + 1
}
