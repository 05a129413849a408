// All that a hunt's status depends on, besides its settings.
import ./evidence { Tally }
import ./vote { Vote }

// Each list has an item for each of the hunt's builds, oldest first.
pub data Findings {
  tallies: List<Tally>,
  votes: List<Vote>,
  has_several_consoles: Bool,  // Whether two or more have claimed trials, even with no result.
} where not tallies.is_empty() and votes.size == tallies.size

// Whether the build is in doubt and hasn't crashed, so that another console's trial of it could
// split its suspect or confirm it.
pub fn Findings.lacks_second_word(self, build: Int) -> Bool {
  require 0 <= build < @votes.size

  @votes[build].is_in_doubt() and @tallies[build].crashes == 0
}
